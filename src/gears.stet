// Works out how the joints follow the inputs, for the check.
//
// Following a train of gears in doubles loses more digits at each one that subtracts. So each
// joint's net ratios to the inputs are worked out exactly, and then rounded once. The formulas get
// theirs from linear.stet, and this must share nothing with that, or one slip would change both.
import ./fractions { Fraction }
import ./ratio { Ratio }
import ./robot { Driver, JointId, Robot }

// A ratio that's too small for a double is 0.0 here. One that's really zero has no term.
pub data Term { input: JointId, ratio: F64 }

// Each joint's value is the sum of its terms. An input's only term is itself.
pub type Gears { pub readonly by_joint: List<List<Term>>, pub readonly is_geared: List<Bool> }
  claim @is_geared.size == @by_joint.size
  claim every terms in @by_joint {
    every term in terms { @is_geared.get(Int(term.input)) == false }
  }

type NetRatios = Map<JointId, Ratio>

pub fn Gears.new(robot: Robot) -> Gears {
  claim result.by_joint.size == robot.joints.size
  claim every at, joint in robot.joints { result.is_geared[at] == joint.is_geared() }
  claim every at, exact in net_ratios(robot) { is_rounding_of(exact, result.by_joint[at]) }

  Gears {
    by_joint: net_ratios(robot).map(exact => rounded(exact)),
    is_geared: robot.joints.map(joint => joint.is_geared()),
  }
}

fn net_ratios(robot: Robot) -> List<NetRatios> {
  claim result.size == robot.joints.size
  claim every id in robot.drive_order { is_in_mesh(robot, result, id) }
  claim every exact in result { has_only_inputs(robot, exact) }

  var by_joint = List.filled(robot.joints.size, NetRatios())
  for at, id in robot.drive_order {
    invariant by_joint.size == robot.joints.size
    invariant every done in 0..at { is_in_mesh(robot, by_joint, robot.drive_order[done]) }
    invariant every exact in by_joint { has_only_inputs(robot, exact) }

    joint = robot.joints[id]
    spec before = by_joint
    by_joint[Int(id)] = if joint.is_geared() {
      through_drivers(joint.drivers, by_joint)
    } else {
      Map.of_pairs([(id, ratio.whole(1))])
    }

    prove every done in 0..=at { is_in_mesh(robot, by_joint, robot.drive_order[done]) } by {
      drivers = robot.joints[robot.drive_order[done]].drivers
      prove every driver in drivers { driver.joint != id }
      only_drivers_matter(drivers, before, by_joint)
    }
  }

  by_joint
}

fn through_drivers(drivers: [Driver], by_joint: [NetRatios]) -> NetRatios {
  claim every input: JointId {
    ratio_to(input, result) == sum_of_drivers(drivers, by_joint, input)
  }

  claim every input: JointId {
    if result.has(input) {
      any exact in by_joint { exact.has(input) }
    }
  }

  var sum = NetRatios()
  for done, driver in drivers {
    invariant every input: JointId {
      ratio_to(input, sum) == sum_of_drivers(drivers[..done], by_joint, input)
    }

    invariant every input: JointId {
      if sum.has(input) {
        any exact in by_joint { exact.has(input) }
      }
    }

    add_scaled(edit sum, by_joint[Int(driver.joint)], driver.ratio)
  }

  sum.retain((_, net) => not net.is_zero())
  sum
}

fn add_scaled(edit sum: NetRatios, other: NetRatios, by: Ratio) {
  claim every input: JointId {
    ratio_to(input, sum) == ratio_to(input, old sum).plus(ratio_to(input, other).times(by.value()))
      and sum.has(input) == ((old sum).has(input) or other.has(input))
  }

  for input, net in other {
    part = net.times(by)
    sum[input] = if sum.get(input) is some(so_far) { so_far.plus(part) } else { part }
  }
}

// The terms are in the inputs' order, so a sample doesn't depend on how the gears are written.
fn rounded(exact: NetRatios) -> List<Term> {
  exact.keys().sorted().map(input => Term { input, ratio: exact[input].to_float() })
}

// A pose has a value for each of the robot's joints. This sets the geared ones from the others.
// Gears are linear, so it does the same for the joints' speeds.
pub fn Gears.apply(self, take pose: List<F64>) -> List<F64> {
  require pose.size == @by_joint.size
  claim @are_obeyed_by(result)
  claim every at, is_geared in @is_geared { is_geared or identical(result[at], pose[at]) }

  for at, terms in @by_joint {
    if @is_geared[at] {
      pose[at] = terms.sum(term => term.ratio * pose[Int(term.input)])
    }
  }

  pose
}

pub spec fn Gears.are_obeyed_by(self, pose: [F64]) -> Bool {
  pose.size == @by_joint.size and every at, terms in @by_joint {
    if @is_geared[at] { identical(pose[at], sum_of_terms(terms, pose)) }
  }
}

spec fn sum_of_terms(terms: [Term], pose: [F64]) -> F64 {
  last = terms.last() else return 0.0
  sum_of_terms(terms[..terms.size - 1], pose) + last.ratio * (pose.get(Int(last.input)) else 0.0)
}

// An input follows just itself, and a geared joint is exactly the sum of its drivers, each times
// its ratio.
spec fn is_in_mesh(robot: Robot, by_joint: [NetRatios], id: JointId) -> Bool {
  require Int(id) < robot.joints.size and by_joint.size == robot.joints.size

  every input: JointId {
    ratio_to(input, by_joint[Int(id)])
      == if robot.is_input(id) {
        fractions.whole(if input == id { 1 } else { 0 })
      } else {
        sum_of_drivers(robot.joints[id].drivers, by_joint, input)
      }
  }
}

spec fn sum_of_drivers(drivers: [Driver], by_joint: [NetRatios], input: JointId) -> Fraction {
  last = drivers.last() else return fractions.whole(0)
  net = if by_joint.get(Int(last.joint)) is some(exact) {
    ratio_to(input, exact)
  } else {
    fractions.whole(0)
  }

  sum_of_drivers(drivers[..drivers.size - 1], by_joint, input).plus(net.times(last.ratio.value()))
}

proof fn only_drivers_matter(drivers: [Driver], a: [NetRatios], b: [NetRatios]) {
  require every driver in drivers {
    identical(a.get(Int(driver.joint)), b.get(Int(driver.joint)))
  }

  claim every input: JointId {
    sum_of_drivers(drivers, a, input) == sum_of_drivers(drivers, b, input)
  }

  if drivers.size > 0 { only_drivers_matter(drivers[..drivers.size - 1], a, b) }
}

spec fn ratio_to(input: JointId, exact: NetRatios) -> Fraction {
  if exact.get(input) is some(net) { net.value() } else { fractions.whole(0) }
}

spec fn has_only_inputs(robot: Robot, exact: NetRatios) -> Bool {
  every input, _ in exact { robot.is_input(input) }
}

// Whether there's one term for each ratio, with that ratio as a double.
spec fn is_rounding_of(exact: NetRatios, terms: [Term]) -> Bool {
  terms.map(term => term.input) == exact.keys().sorted() and every term in terms {
    exact.get(term.input) is some(net) and identical(term.ratio, net.to_float())
  }
}
