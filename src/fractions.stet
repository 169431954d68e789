// Fractions as mathematics has them. Claims use these to say what exact arithmetic should give.
import ./divisors { cofactors, gcd, gcd_ignores_sign, gcd_scales }

// It's in lowest terms, so two that have the same value are `==`, as `same_value_is_equal` shows.
pub spec data Fraction { top: Int, bottom: Int } where bottom > 0 and gcd(top, bottom) == 1

pub spec fn whole(number: Int) -> Fraction { Fraction { top: number, bottom: 1 } }

pub spec fn of(top: Int, bottom: Int) -> Fraction {
  opaque

  require bottom != 0
  claim result.top * bottom == top * result.bottom
  claim (result.top == 0) == (top == 0)
  claim if bottom > 0 and gcd(top, bottom) == 1 { result.top == top and result.bottom == bottom }

  rest = cofactors(top, bottom)
  proof gcd_scales(gcd(top, bottom), rest.a, rest.b)
  proof gcd_scales(-1, rest.a, rest.b)
  if bottom > 0 {
    Fraction { top: rest.a, bottom: rest.b }
  } else {
    Fraction { top: -rest.a, bottom: -rest.b }
  }
}

// How many right angles this many degrees make, if it's a whole number of them.
pub spec fn Fraction.right_angles(self) -> Int? {
  if @bottom == 1 and @top % 90 == 0 { @top / 90 } else { none }
}

// Whether this many degrees have no nearer right angle than zero.
pub spec fn Fraction.is_within_45(self) -> Bool { -45 * @bottom < @top <= 45 * @bottom }

pub spec fn Fraction.negated(self) -> Fraction {
  proof gcd_ignores_sign(@top, @bottom)

  Fraction { top: -@top, bottom: @bottom }
}

pub spec fn Fraction.plus(self, other: Fraction) -> Fraction {
  opaque

  claim if other == whole(0) { result == self }
  claim if self == whole(0) { result == other }

  of(@top * other.bottom + other.top * @bottom, @bottom * other.bottom)
}

pub spec fn Fraction.times(self, other: Fraction) -> Fraction {
  opaque

  claim (result == whole(0)) == (self == whole(0) or other == whole(0))

  of(@top * other.top, @bottom * other.bottom)
}

pub proof fn same_value_is_equal(a: Fraction, b: Fraction) {
  require a.top * b.bottom == b.top * a.bottom
  claim a == b

  gcd_scales(b.bottom, a.top, a.bottom)
  gcd_scales(a.bottom, b.top, b.bottom)
}
