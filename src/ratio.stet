// Exact fractions. A description's numbers stay exact for as long as possible, so that
// 0.1 + 0.2 - 0.3 is zero, and turns of 30.1 and 59.9 degrees make a right angle.
import big { Integer }
import ./axes { Quarters }

// Always in lowest terms, so `==` compares values.
pub type Ratio { numerator: Integer, denominator: Integer }
  where not denominator.negative and not denominator.is_zero()

pub fn whole(number: Int) -> Ratio {
  Ratio { numerator: Integer.from_int(number), denominator: Integer.from_int(1) }
}

fn in_lowest_terms(numerator: Integer, denominator: Integer) -> Ratio {
  common = Integer.from_sign_and_magnitude(
    denominator.negative,
    numerator.magnitude.gcd(denominator.magnitude),
  )
  Ratio {
    numerator: divide(numerator, common).quotient,
    denominator: divide(denominator, common).quotient,
  }
}

fn divide(number: Integer, divisor: Integer) -> big.Division {
  number.div_rem_floor(divisor) else panic("a denominator is never zero")
}

// Reads a number such as 12, -0.35 or 1.5e-3. Returns none for anything else, and for a number
// that's too large or too near zero for a double, since the printed code couldn't hold it.
pub fn from_decimal(text: Str) -> Ratio? {
  nearest = try text.to_float()
  lowered = text.lower_ascii()
  (mantissa, exponent) = lowered.cut('e')
  (before_point, after_point) = mantissa.cut('.')
  fraction = after_point else ""
  digits = try Integer.parse_decimal("{before_point}{fraction}", text.size)
  if digits.is_zero() { return whole(0) }
  if nearest.abs() < F64.smallest_normal() { return none }

  // The number is in a double's range, so this power is at most a few hundred digits longer than
  // the text.
  power = (try (exponent else "0").to_int()) - fraction.size
  scale = Integer.from_int(10).pow(power.abs())
  if power < 0 { return in_lowest_terms(digits, scale) }
  Ratio { numerator: digits.mul(scale), denominator: Integer.from_int(1) }
}

pub fn Ratio.is_zero(self) -> Bool { @numerator.is_zero() }
pub fn Ratio.is_negative(self) -> Bool { @numerator.negative }
pub fn Ratio.negated(self) -> Ratio { Ratio { ..self, numerator: @numerator.neg() } }

pub fn Ratio.plus(self, other: Ratio) -> Ratio {
  in_lowest_terms(
    @numerator.mul(other.denominator).add(other.numerator.mul(@denominator)),
    @denominator.mul(other.denominator),
  )
}

pub fn Ratio.times(self, other: Ratio) -> Ratio {
  in_lowest_terms(@numerator.mul(other.numerator), @denominator.mul(other.denominator))
}

// Returns none if `other` is zero.
pub fn Ratio.divided_by(self, other: Ratio) -> Ratio? {
  if other.is_zero() { return none }
  in_lowest_terms(@numerator.mul(other.denominator), @denominator.mul(other.numerator))
}

// Returns the nearest double, which is an infinity for a number that's too large.
pub fn Ratio.to_float(self) -> F64 {
  overflow = if @is_negative() { -F64.infinity() } else { F64.infinity() }
  @numerator.divide_to_float(@denominator) else overflow
}

// Splits an angle in degrees into right angles and what's left over, and drops whole turns.
pub fn Ratio.split_right_angles(self) -> (Quarters, Ratio) {
  spec degree = @denominator.value()
  claim result.1.denominator == @denominator
  claim -45 * degree < result.1.numerator.value() <= 45 * degree
  claim (@numerator.value() - 90 * result.0 * degree - result.1.numerator.value()) % (360 * degree)
    == 0

  // A multiple of 90 degrees leaves nothing to take a sine of.
  claim every count: Int {
    if @numerator.value() == 90 * count * degree { result.1.is_zero() }
  }

  eighth = @denominator.mul_int(45)
  right_angles = divide(eighth.sub(@numerator), @denominator.mul_int(90))
  turns = divide(right_angles.quotient.neg(), Integer.from_int(4))
  quarters = turns.remainder.to_int() else panic("a remainder of 4 is small")
  (quarters, Ratio { ..self, numerator: eighth.sub(right_angles.remainder) })
}
