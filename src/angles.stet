// Reduces an angle to the one whose sine and cosine it can borrow.
import ./fractions { Fraction }
import ./axes { Quarters }
import ./linear { Linear }
import ./robot { JointId }

// The whole angle is `base` plus the right angles, and the opposite of that if it's reversed.
pub data Reduced { base: Linear, quarters: Quarters, is_reversed: Bool }

// The base starts with a positive term, and has a constant of at most 45 degrees.
pub fn reduce(angle: Linear) -> Reduced {
  claim result.is_reversed == starts_negative(angle)
  claim result.base.terms.is_empty() == angle.terms.is_empty()
  claim every joint: JointId {
    result.base.factor(joint) == signed(angle.factor(joint), result.is_reversed)
  }

  claim result.base.constant.value().is_within_45()
  claim differ_by_right_angles(
    signed(angle.constant.value(), result.is_reversed),
    result.base.constant.value(),
  )

  is_reversed = angle.terms.first() is some(first) and first.factor.is_negative()
  forward = if is_reversed { angle.negated() } else { angle }
  (quarters, degrees) = forward.constant.split_right_angles()
  Reduced { base: forward.with_constant(degrees), quarters, is_reversed }
}

// Whether two angles are equal, or else opposite, apart from any number of right angles. Each then
// has the other's sine and cosine, up to their signs and their order.
pub spec fn are_related(a: Linear, b: Linear, are_opposite: Bool) -> Bool {
  differ_by_right_angles(signed(a.constant.value(), are_opposite), b.constant.value())
    and every joint: JointId { b.factor(joint) == signed(a.factor(joint), are_opposite) }
}

spec fn differ_by_right_angles(a: Fraction, b: Fraction) -> Bool {
  a.bottom == b.bottom and (a.top - b.top) % (90 * a.bottom) == 0
}

spec fn signed(number: Fraction, is_negated: Bool) -> Fraction {
  if is_negated { number.negated() } else { number }
}

spec fn starts_negative(angle: Linear) -> Bool {
  angle.terms.first() is some(first) and first.factor.value().top < 0
}

pub proof fn related_angles_have_one_base(a: Linear, b: Linear, are_opposite: Bool) {
  require not a.terms.is_empty() and are_related(a, b, are_opposite)
  claim reduce(a).base == reduce(b).base

  prove a.has(a.terms[0].joint) and b.has(a.terms[0].joint)
  prove b.has(b.terms[0].joint) and a.has(b.terms[0].joint)
  prove a.terms[0].joint == b.terms[0].joint
  prove starts_negative(b) == (starts_negative(a) != are_opposite)

  one_rest(
    a.constant.value(),
    b.constant.value(),
    are_opposite,
    starts_negative(a),
    reduce(a).base.constant.value(),
    reduce(b).base.constant.value(),
  )
  linear.equals_by_value(reduce(a).base, reduce(b).base)
}

proof fn one_rest(
  a: Fraction,
  b: Fraction,
  are_opposite: Bool,
  is_reversed: Bool,
  rest_a: Fraction,
  rest_b: Fraction,
) {
  require differ_by_right_angles(signed(a, are_opposite), b)
  require differ_by_right_angles(signed(a, is_reversed), rest_a) and rest_a.is_within_45()
  require differ_by_right_angles(signed(b, is_reversed != are_opposite), rest_b)
    and rest_b.is_within_45()
  claim rest_a == rest_b

  right = 90 * a.bottom
  between = (signed(a, are_opposite).top - b.top) / right
  from_a = (signed(a, is_reversed).top - rest_a.top) / right
  from_b = (signed(b, is_reversed != are_opposite).top - rest_b.top) / right
  count = from_b - from_a + if is_reversed != are_opposite { -between } else { between }
  prove rest_a.top - rest_b.top == count * right
  prove count == 0
}
