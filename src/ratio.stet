// Exact fractions. A description's numbers stay exact for as long as possible, so that
// 0.1 + 0.2 - 0.3 is zero, and turns of 30.1 and 59.9 degrees make a right angle.
import big { Integer }
import ./axes { Quarters }
import ./divisors { gcd }
import ./fractions { Fraction }

pub type Ratio { numerator: Integer, denominator: Integer }
  where not denominator.negative and not denominator.is_zero()
  // It's in lowest terms, so `==` compares values.
  claim gcd(@numerator.value(), @denominator.value()) == 1

pub spec fn Ratio.value(self) -> Fraction {
  Fraction { top: @numerator.value(), bottom: @denominator.value() }
}

pub proof fn equals_by_value(a: Ratio, b: Ratio) {
  claim (a == b) == (a.value() == b.value())

  a.numerator.equals_by_value(b.numerator)
  a.denominator.equals_by_value(b.denominator)
}

pub fn whole(number: Int) -> Ratio {
  claim result.value() == fractions.whole(number)

  Ratio { numerator: Integer.from_int(number), denominator: Integer.from_int(1) }
}

fn in_lowest_terms(numerator: Integer, denominator: Integer) -> Ratio {
  proved require denominator.value() != 0
  claim result.value() == fractions.of(numerator.value(), denominator.value())

  size = divisors.greatest_common(numerator, denominator)
  common = if denominator.negative { size.neg() } else { size }
  spec rest = divisors.cofactors(numerator.value(), denominator.value())
  spec sign = denominator.value().sign()
  proof unfold fractions.of(numerator.value(), denominator.value())
  top = divide(numerator, common)
  bottom = divide(denominator, common)
  proof divides_exactly(numerator.value(), common.value(), top, sign * rest.a)
  proof divides_exactly(denominator.value(), common.value(), bottom, sign * rest.b)
  Ratio { numerator: top.quotient, denominator: bottom.quotient }
}

proof fn divides_exactly(number: Int, divisor: Int, found: big.Division, quotient: Int) {
  require number == quotient * divisor
  require number == found.quotient.value() * divisor + found.remainder.value()
  require found.remainder.value().abs() < divisor.abs()
  claim found.quotient.value() == quotient
}

fn divide(number: Integer, divisor: Integer) -> big.Division {
  number.div_rem_floor(divisor) else panic("a denominator is never zero")
}

// Reads a number such as 12, -0.35 or 1.5e-3. Returns none for anything else, and for a number
// that's too large or too near zero for a double, since the printed code couldn't hold it.
pub fn from_decimal(text: Str) -> Ratio? {
  nearest = try text.to_float()
  lowered = text.lower_ascii()
  (mantissa, exponent) = lowered.cut('e')
  (before_point, after_point) = mantissa.cut('.')
  fraction = after_point else ""
  digits = try Integer.parse_decimal("{before_point}{fraction}", text.size)
  if digits.is_zero() { return whole(0) }
  if nearest.abs() < F64.smallest_normal() { return none }

  // The number is in a double's range, so this power is at most a few hundred digits longer than
  // the text.
  power = (try (exponent else "0").to_int()) - fraction.size
  scale = Integer.from_int(10).pow(power.abs())
  if power < 0 { return in_lowest_terms(digits, scale) }
  Ratio { numerator: digits.mul(scale), denominator: Integer.from_int(1) }
}

pub fn Ratio.is_zero(self) -> Bool {
  claim result == (@value().top == 0)
  claim result == (@value() == fractions.whole(0))

  @numerator.is_zero()
}

pub fn Ratio.is_negative(self) -> Bool {
  claim result == (@value().top < 0)

  @numerator.sign() < 0
}

pub fn Ratio.negated(self) -> Ratio {
  claim result.value() == @value().negated()

  proof divisors.gcd_ignores_sign(@numerator.value(), @denominator.value())
  Ratio { ..self, numerator: @numerator.neg() }
}

pub fn Ratio.plus(self, other: Ratio) -> Ratio {
  claim result.value() == @value().plus(other.value())

  in_lowest_terms(
    @numerator.mul(other.denominator).add(other.numerator.mul(@denominator)),
    @denominator.mul(other.denominator),
  )
}

pub fn Ratio.times(self, other: Ratio) -> Ratio {
  claim result.value() == @value().times(other.value())

  in_lowest_terms(@numerator.mul(other.numerator), @denominator.mul(other.denominator))
}

pub fn Ratio.divided_by(self, other: Ratio) -> Ratio? {
  spec a = @value()
  spec b = other.value()
  claim (result is none) == (b.top == 0)
  claim if result is some(quotient) {
    quotient.value() == fractions.of(a.top * b.bottom, a.bottom * b.top)
  }

  if other.is_zero() { return none }
  in_lowest_terms(@numerator.mul(other.denominator), @denominator.mul(other.numerator))
}

// Returns the nearest double, which is an infinity for a number that's too large.
pub fn Ratio.to_float(self) -> F64 {
  overflow = if @is_negative() { -F64.infinity() } else { F64.infinity() }
  @numerator.divide_to_float(@denominator) else overflow
}

// Splits an angle in degrees into right angles and what's left over, and drops whole turns.
pub fn Ratio.split_right_angles(self) -> (Quarters, Ratio) {
  spec degree = @denominator.value()
  claim result.1.denominator == @denominator
  claim -45 * degree < result.1.numerator.value() <= 45 * degree
  claim (@numerator.value() - 90 * result.0 * degree - result.1.numerator.value()) % (360 * degree)
    == 0

  // A multiple of 90 degrees leaves nothing to take a sine of.
  claim every count: Int {
    if @numerator.value() == 90 * count * degree { result.1.is_zero() }
  }

  claim result.1.value().is_within_45()
  claim if @value().right_angles() is some(count) {
    result.0 == count.floor_mod(4) and result.1.value() == fractions.whole(0)
  }

  eighth = @denominator.mul_int(45)
  right_angles = divide(eighth.sub(@numerator), @denominator.mul_int(90))
  turns = divide(right_angles.quotient.neg(), Integer.from_int(4))
  quarters = turns.remainder.to_int() else panic("a remainder of 4 is small")
  proof divisors.gcd_ignores_multiples(
    @numerator.value(),
    degree,
    -90 * right_angles.quotient.value(),
  )
  (quarters, Ratio { ..self, numerator: eighth.sub(right_angles.remainder) })
}
