// Exact sums of joints and a constant, such as shoulder - 2 * elbow + 30. Every angle and every
// length in a chain is one of these.
import ./ratio { Ratio }
import ./robot { JointId, Robot }

pub data Term { joint: JointId, factor: Ratio }

// The terms are in order of their joints, and no factor is zero, so `==` compares values. In an
// angle, the constant is in degrees and the terms are in radians.
pub type Linear { pub readonly terms: List<Term>, pub readonly constant: Ratio }

pub fn of_constant(take constant: Ratio) -> Linear { Linear { terms: [], constant } }
pub fn zero() -> Linear { of_constant(ratio.whole(0)) }

pub fn of_joint(joint: JointId) -> Linear {
  Linear { terms: [Term { joint, factor: ratio.whole(1) }], constant: ratio.whole(0) }
}

// Returns each joint's value, in terms of the joints that aren't geared.
pub fn of_joints(robot: Robot) -> List<Linear> {
  var values = List.filled(robot.joints.size, zero())
  for id in robot.drive_order {
    joint = robot.joints[id]
    var value = if joint.is_geared() { zero() } else { of_joint(id) }
    for driver in joint.drivers {
      value = value.plus(values[Int(driver.joint)].times(driver.ratio))
    }

    values[Int(id)] = value
  }

  values
}

pub fn Linear.is_zero(self) -> Bool { @terms.is_empty() and @constant.is_zero() }
pub fn Linear.with_constant(self, take constant: Ratio) -> Linear { Linear { ..self, constant } }

// Returns how fast the sum changes with this joint.
pub fn Linear.factor_of(self, joint: JointId) -> Ratio {
  at = @terms.partition_point(earlier => earlier.joint < joint)
  if @terms.get(at) is some(term) and term.joint == joint { term.factor } else { ratio.whole(0) }
}

pub fn Linear.negated(self) -> Linear {
  Linear {
    terms: @terms.map(term => Term { ..term, factor: term.factor.negated() }),
    constant: @constant.negated(),
  }
}

fn Linear.times(self, by: Ratio) -> Linear {
  if by.is_zero() { return zero() }
  Linear {
    terms: @terms.map(term => Term { ..term, factor: term.factor.times(by) }),
    constant: @constant.times(by),
  }
}

pub fn Linear.plus(self, other: Linear) -> Linear {
  var terms = copy @terms
  for term in other.terms {
    at = terms.partition_point(earlier => earlier.joint < term.joint)
    if at < terms.size and terms[at].joint == term.joint {
      terms[at].factor = terms[at].factor.plus(term.factor)
    } else {
      terms.insert(at, term)
    }
  }

  terms.retain(term => not term.factor.is_zero())
  Linear { terms, constant: @constant.plus(other.constant) }
}
