// Exact sums of joints and a constant, such as shoulder - 2 * elbow + 30. Every angle and every
// length in a chain is one of these.
import ./fractions { Fraction }
import ./ratio { Ratio }
import ./robot { Driver, JointId, Robot, Step }

pub data Term { joint: JointId, factor: Ratio }

// In an angle, the constant is in degrees and the terms are in radians.
pub type Linear { pub readonly terms: List<Term>, pub readonly constant: Ratio }
  // A sum can only be written in one way, so `==` compares values, as `equals_by_value` shows.
  claim are_in_order(@terms)
  claim every term in @terms { term.factor.value() != fractions.whole(0) }

// What the sum multiplies this joint by.
pub spec fn Linear.factor(self, joint: JointId) -> Fraction { factor_in(@terms, joint) }

pub spec fn Linear.has(self, joint: JointId) -> Bool { @factor(joint) != fractions.whole(0) }

// A joint's factor, or the constant if `joint` is none.
pub spec fn Linear.part(self, joint: JointId?) -> Fraction {
  if joint is some(id) { @factor(id) } else { @constant.value() }
}

spec fn factor_in(terms: [Term], joint: JointId) -> Fraction {
  at = terms.find_where(term => term.joint == joint) else return fractions.whole(0)
  terms[at].factor.value()
}

spec fn are_in_order(terms: [Term]) -> Bool {
  every later in 0..terms.size {
    every earlier in 0..later { terms[earlier].joint < terms[later].joint }
  }
}

pub proof fn equals_by_value(a: Linear, b: Linear) {
  require a.constant.value() == b.constant.value()
  require every joint: JointId { a.factor(joint) == b.factor(joint) }
  claim a == b

  ratio.equals_by_value(a.constant, b.constant)
  same_factors_make_same_terms(a.terms, b.terms)
}

proof fn same_factors_make_same_terms(a: [Term], b: [Term]) {
  require are_in_order(a), are_in_order(b)
  require every term in a { term.factor.value() != fractions.whole(0) }
  require every term in b { term.factor.value() != fractions.whole(0) }
  require every joint: JointId { factor_in(a, joint) == factor_in(b, joint) }
  decreases a.size
  claim a == b

  prove if a.size > 0 { factor_in(b, a[0].joint) == a[0].factor.value() }
  prove if b.size > 0 { factor_in(a, b[0].joint) == b[0].factor.value() }

  if a.size > 0 {
    ratio.equals_by_value(a[0].factor, b[0].factor)

    same_factors_make_same_terms(a[1..], b[1..])
  }
}

pub fn of_constant(take constant: Ratio) -> Linear {
  claim result.terms.is_empty() and result.constant == constant

  Linear { terms: [], constant }
}

pub fn zero() -> Linear {
  claim result.terms.is_empty() and result.constant.value() == fractions.whole(0)

  of_constant(ratio.whole(0))
}

pub fn of_joint(joint: JointId) -> Linear {
  claim result.constant.value() == fractions.whole(0)
  claim every other: JointId {
    result.factor(other) == fractions.whole(if other == joint { 1 } else { 0 })
  }

  Linear { terms: [Term { joint, factor: ratio.whole(1) }], constant: ratio.whole(0) }
}

// Returns each joint's value, in terms of the joints that aren't geared.
pub fn of_joints(robot: Robot) -> List<Linear> {
  claim result.size == robot.joints.size
  claim every id in robot.drive_order { follows_gears(robot, result, id) }
  claim every value in result { value.constant.value() == fractions.whole(0) }

  // A geared joint isn't an input, so none is left in any value.
  claim every value in result {
    every input: JointId {
      if value.has(input) { robot.is_input(input) }
    }
  }

  var values = List.filled(robot.joints.size, zero())
  for at, id in robot.drive_order {
    invariant values.size == robot.joints.size
    invariant every done in 0..at { follows_gears(robot, values, robot.drive_order[done]) }
    invariant every value in values { value.constant.value() == fractions.whole(0) }
    invariant every value in values {
      every input: JointId {
        if value.has(input) { robot.is_input(input) }
      }
    }

    joint = robot.joints[id]
    spec before = values
    values[Int(id)] = if joint.is_geared() {
      of_drivers(joint.drivers, values)
    } else {
      of_joint(id)
    }

    prove every done in 0..=at { follows_gears(robot, values, robot.drive_order[done]) } by {
      drivers = robot.joints[robot.drive_order[done]].drivers
      prove every driver in drivers { driver.joint != id }
      only_drivers_matter(drivers, before, values)
    }
  }

  values
}

// A joint that isn't geared stands for itself, and one that is for the sum of its drivers.
spec fn follows_gears(robot: Robot, values: [Linear], id: JointId) -> Bool {
  require Int(id) < robot.joints.size and values.size == robot.joints.size

  every input: JointId {
    values[Int(id)].factor(input)
      == if robot.joints[id].drivers.is_empty() {
        fractions.whole(if input == id { 1 } else { 0 })
      } else {
        driven_factor(robot.joints[id].drivers, values, input)
      }
  }
}

// The sum of each driver's factor of `input`, times its ratio.
spec fn driven_factor(drivers: [Driver], values: [Linear], input: JointId) -> Fraction {
  last = drivers.last() else return fractions.whole(0)
  factor = if values.get(Int(last.joint)) is some(value) {
    value.factor(input)
  } else {
    fractions.whole(0)
  }

  driven_factor(drivers[..drivers.size - 1], values, input).plus(factor.times(last.ratio.value()))
}

proof fn only_drivers_matter(drivers: [Driver], a: [Linear], b: [Linear]) {
  require every driver in drivers { a.get(Int(driver.joint)) == b.get(Int(driver.joint)) }
  claim every input: JointId {
    driven_factor(drivers, a, input) == driven_factor(drivers, b, input)
  }

  if drivers.size > 0 { only_drivers_matter(drivers[..drivers.size - 1], a, b) }
}

fn of_drivers(drivers: [Driver], values: [Linear]) -> Linear {
  proved require every value in values { value.constant.value() == fractions.whole(0) }
  claim result.constant.value() == fractions.whole(0)
  claim every input: JointId {
    result.factor(input) == driven_factor(drivers, values, input)
  }

  claim every input: JointId {
    if result.has(input) {
      any value in values { value.has(input) }
    }
  }

  var sum = zero()
  for done, driver in drivers {
    invariant every input: JointId {
      sum.factor(input) == driven_factor(drivers[..done], values, input)
    }

    invariant every input: JointId {
      if sum.has(input) {
        any value in values { value.has(input) }
      }
    }

    sum = sum.plus(values[Int(driver.joint)].times(driver.ratio))
  }

  sum
}

// Whether a joint is in the chain or drives one that is, by ratios that don't cancel.
pub spec fn moves(input: JointId, chain: [Step], joint_values: [Linear]) -> Bool {
  any step in chain {
    step.amount is :joint(id) and joint_values.get(Int(id)) is some(value) and value.has(input)
  }
}

pub fn moving_joints(chain: [Step], joint_values: [Linear]) -> Set<JointId> {
  claim every input: JointId { result.has(input) == moves(input, chain, joint_values) }

  var joints = Set<JointId>()
  for step in chain {
    :joint(id) = step.amount else continue
    joint_values[Int(id)].add_joints_to(edit joints)
  }

  joints
}

fn Linear.add_joints_to(self, edit joints: Set<JointId>) {
  claim every joint: JointId {
    joints.has(joint) == ((old joints).has(joint) or @has(joint))
  }

  for term in @terms { joints.add(term.joint) }
}

pub fn Linear.is_zero(self) -> Bool {
  claim result == (@terms.is_empty() and @constant.value() == fractions.whole(0))

  @terms.is_empty() and @constant.is_zero()
}

pub fn Linear.with_constant(self, take constant: Ratio) -> Linear { Linear { ..self, constant } }

// Returns how fast the sum changes with this joint.
pub fn Linear.factor_of(self, joint: JointId) -> Ratio {
  claim result.value() == @factor(joint)

  at = @terms.partition_point(earlier => earlier.joint < joint)
  if @terms.get(at) is some(term) and term.joint == joint { term.factor } else { ratio.whole(0) }
}

pub fn Linear.negated(self) -> Linear {
  claim result.constant.value() == @constant.value().negated()
  claim every joint: JointId { result.factor(joint) == @factor(joint).negated() }

  Linear {
    terms: @terms.map(term => Term { ..term, factor: term.factor.negated() }),
    constant: @constant.negated(),
  }
}

fn Linear.times(self, by: Ratio) -> Linear {
  claim result.constant.value() == @constant.value().times(by.value())
  claim every joint: JointId { result.factor(joint) == @factor(joint).times(by.value()) }

  if by.is_zero() { return zero() }
  Linear {
    terms: @terms.map(term => Term { ..term, factor: term.factor.times(by) }),
    constant: @constant.times(by),
  }
}

pub fn Linear.plus(self, other: Linear) -> Linear {
  claim result.constant.value() == @constant.value().plus(other.constant.value())
  claim every joint: JointId {
    result.factor(joint) == @factor(joint).plus(other.factor(joint))
  }

  var terms = copy @terms
  for done, term in other.terms {
    invariant every joint: JointId {
      factor_in(terms, joint) == @factor(joint).plus(factor_in(other.terms[..done], joint))
    }

    add_term(edit terms, term)
  }

  drop_zeros(edit terms)
  Linear { terms, constant: @constant.plus(other.constant) }
}

fn add_term(edit terms: List<Term>, term: Term) {
  proved require are_in_order(terms)
  claim are_in_order(terms)
  claim factor_in(terms, term.joint) == factor_in(old terms, term.joint).plus(term.factor.value())
  claim every joint: JointId {
    joint == term.joint or factor_in(terms, joint) == factor_in(old terms, joint)
  }

  at = terms.partition_point(earlier => earlier.joint < term.joint)
  if at < terms.size and terms[at].joint == term.joint {
    terms[at].factor = terms[at].factor.plus(term.factor)
  } else {
    terms.insert(at, term)
  }
}

fn drop_zeros(edit terms: List<Term>) {
  proved require are_in_order(terms)
  claim are_in_order(terms)
  claim every term in terms { term.factor.value() != fractions.whole(0) }
  claim every joint: JointId { factor_in(terms, joint) == factor_in(old terms, joint) }

  terms.retain(term => not term.factor.is_zero())
}
