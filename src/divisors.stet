// Greatest common divisors. `big` has its own, but nothing is proved of that one's result, and the
// rule that equal fractions are `==` rests on it.
import big { Integer }

// Euclid's definition.
pub spec fn gcd(a: Int, b: Int) -> Int {
  decreases b.abs()
  claim result >= 0
  claim (result == 0) == (a == 0 and b == 0)

  if b == 0 { a.abs() } else { gcd(b, a.floor_mod(b)) }
}

pub fn greatest_common(a: Integer, b: Integer) -> Integer {
  claim result.value() == gcd(a.value(), b.value())

  var x = a, y = b
  while x.div_rem_floor(y) is some(division) {
    invariant gcd(x.value(), y.value()) == gcd(a.value(), b.value())

    (x, y) = skip_ahead(y, division.remainder)
  }

  x.abs()
}

// Lehmer's shortcut for long numbers, which a long train of gears makes. It takes many of Euclid's
// steps on just the leading bits, and then applies them all at once. A quotient that's a little off
// does no harm, since any quotient keeps the same divisors. x is at least as long as y.
fn skip_ahead(take x: Integer, take y: Integer) -> (Integer, Integer) {
  claim gcd(result.0.value(), result.1.value()) == gcd(x.value(), y.value())

  if y.magnitude.bit_length() <= 64 { return (x, y) }
  shift = Size(x.magnitude.bit_length() - 62)
  var first = Mix { of_x: 1, of_y: 0, leading: leading_bits(x, shift) }
  var second = Mix { of_x: 0, of_y: 1, leading: leading_bits(y, shift) }
  while second.leading.abs() >= 1 << 32 {
    quotient = first.leading / second.leading
    proof gcd_ignores_multiples(first.value(x, y), second.value(x, y), quotient)
    (first, second) = (second, first.minus(quotient, second))
  }

  (
    x.mul_int(first.of_x).add(y.mul_int(first.of_y)),
    x.mul_int(second.of_x).add(y.mul_int(second.of_y)),
  )
}

// A sum of multiples of x and y, and the same sum of their leading bits.
data Mix { of_x: Int, of_y: Int, leading: Int }

spec fn Mix.value(self, x: Integer, y: Integer) -> Int { x.value() * @of_x + y.value() * @of_y }

fn Mix.minus(self, count: Int, other: Mix) -> Mix {
  Mix {
    of_x: @of_x - count * other.of_x,
    of_y: @of_y - count * other.of_y,
    leading: @leading - count * other.leading,
  }
}

fn leading_bits(number: Integer, shift: Size) -> Int {
  number.shr(shift).to_int() else panic("neither number is longer than the first")
}

pub spec data Cofactors { a: Int, b: Int }

// What's left of two numbers once their greatest common divisor is taken out.
pub spec fn cofactors(a: Int, b: Int) -> Cofactors {
  decreases b.abs()
  claim result.a * gcd(a, b) == a and result.b * gcd(a, b) == b

  if b == 0 { return Cofactors { a: a.sign(), b: 0 } }
  next = cofactors(b, a.floor_mod(b))
  Cofactors { a: a.floor_div(b) * next.a + next.b, b: next.a }
}

pub proof fn gcd_scales(factor: Int, a: Int, b: Int) {
  decreases b.abs()
  claim gcd(factor * a, factor * b) == factor.abs() * gcd(a, b)

  if b != 0 and factor != 0 {
    prove (factor * a).floor_mod(factor * b) == factor * a.floor_mod(b)
    gcd_scales(factor, b, a.floor_mod(b))
  }
}

pub proof fn gcd_ignores_sign(a: Int, b: Int) {
  claim gcd(-a, b) == gcd(a, b)

  // Each of the two divides the other.
  left = cofactors(a, b)
  gcd_scales(gcd(a, b), -left.a, left.b)
  right = cofactors(-a, b)
  gcd_scales(gcd(-a, b), -right.a, right.b)
}

pub proof fn gcd_ignores_multiples(a: Int, b: Int, count: Int) {
  claim gcd(b, a - count * b) == gcd(a, b)
  claim gcd(a - count * b, b) == gcd(a, b)

  prove if b != 0 { (a - count * b).floor_mod(b) == a.floor_mod(b) }

  // Each of the two divides the other.
  left = cofactors(a, b)
  gcd_scales(gcd(a, b), left.b, left.a - count * left.b)
  prove gcd(b, a - count * b) >= gcd(a, b)
  right = cofactors(b, a - count * b)
  gcd_scales(gcd(b, a - count * b), right.b + count * right.a, right.a)
}

test "the greatest common divisor agrees with the library's, on long numbers too" (
  a: List<u64>,
  b: List<u64>,
  shared: List<u64>,
) {
  factor = big.Nat.from_limbs(shared)
  (x, y) = (big.Nat.from_limbs(a).mul(factor), big.Nat.from_limbs(b).mul(factor))
  found = greatest_common(
    Integer.from_sign_and_magnitude(each(false, true), x),
    Integer.from_sign_and_magnitude(each(false, true), y),
  )
  expect found == x.gcd(y).to_integer()
}
