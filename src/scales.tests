import ./robot { Robot }
import ./testing/poses { follow_gears }
import ./testing/robots { arm }

// The check's claims take the scales as they come, so these tests say what they are.
test "a tool's extent is what its own chain could add up to" {
  robot =
    arm("move x -3, turn y 40, turning a about z, sliding b along x, gear b = -2 * a, move y 1")
  tools = robot.tools()
  [extent] = extents_of(Sampler(robot, tools), tools) else panic("there's one tool")
  expect extent.reach.is_near(4.0 + 2.0 * pi, 1e-12)
  expect extent.top_speed.is_near(2.0 * pi + pi * (4.0 + 2.0 * pi), 1e-12)
}

// The furthest that the gears take a joint, with each input within pi of zero.
fn furthest_value(robot: Robot, joint: Size) -> F64 {
  var total = 0.0
  for input in 0..robot.joints.size {
    var pose = List.filled(robot.joints.size, 0.0)
    pose[input] = 1.0
    total += pi * follow_gears(robot, pose)[joint].abs()
  }

  total
}

// Doubles hold these ratios exactly, so `furthest_value` is zero just where they cancel.
type Halves = Int where -6 <= it <= 6
type Few<T> = List<T> where it.size <= 12

test "a joint is never allowed for as going further than it can" (trains: Few<Few<(u8, Halves)>>) {
  var steps = "sliding j0 along x"
  for last, drivers in trains {
    steps.add(", sliding j{last + 1} along x")
    if not drivers.is_empty() { steps.add(", gear j{last + 1} =") }
    for (driver, halves) in drivers {
      sign = if halves < 0 { "-" } else { "+" }
      steps.add(" {sign} {halves.abs()}/2 * j{Int(driver) % (last + 1)}")
    }
  }

  robot = arm(steps)
  for joint, bound in joint_bounds(Sampler(robot, robot.tools())) {
    furthest = furthest_value(robot, joint)
    expect bound.is_near(furthest, 1e-12 * furthest)
  }
}
