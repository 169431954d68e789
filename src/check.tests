import ./description
import ./examples { arm, random_description }

fn verdict(robot: Robot) -> F64 { verify(robot, formulas.derive(robot), 20) }

const polar = "move z 3, turning a about z, turning b about y, sliding c along z"

test "right formulas pass, far inside the tolerance" (seed_value: u32) {
  expect verdict(description.parse(random_description(seed_value))) < 1e-13
}

test "the unit of length doesn't matter, and nor do gears that only cancel exactly" {
  expect verdict(arm("turning a about z, move x {each("1e-200", "1e200")}")) < 1e-13
  expect verdict(description.parse("""
    link motor on base
      turning a about z
    tool tip on base
      {each("sliding b along x", "turning b about z\nmove x 1")}
    gear b = 0.1 * a + 0.2 * a - 0.3 * a
    """))
    < 1e-13
}

test "formulas for an arm that's a millionth different are refused" {
  other = arm(each(polar.replace("3", "3.000001"), "turn x 0.00006, {polar}"))
  expect verify(arm(polar), formulas.derive(other), 20) fails :disagrees("tip", :position, _, _)
}

test "a rate that's missing or has the wrong sign is refused" {
  var wrong = formulas.derive(arm(polar))
  joint = each(0..3)
  if each(false, true) {
    _ = wrong.tools[0].rates.remove(joint)
  } else {
    edit output = wrong.tools[0].rates[joint].vector[each(0, 1)]
    output.is_negated = not output.is_negated
  }

  expect verify(arm(polar), wrong, 20) fails :disagrees("tip", :velocity, _, _)
}

test "numbers that overflow are refused" {
  steps = each(
    "move x 1e308, move x 1e308",
    "{polar}, gear b = 1e200 * a, gear c = 1e200 * b",
    "{polar}, gear c = 1e200 * a, gear b = 1e200 * c",
  )
  expect verdict(arm(steps)) fails :too_large("tip")
}

const two_arms = """
  tool left on base
    turning a about z
    move x 1
  tool right on base
    turning b about z
    move x 1
  """

test "a joint from another chain is refused, even where it cancels" {
  robot = description.parse(two_arms)
  var wrong = formulas.derive(robot)
  b = wrong.code.line_for(:input(JointId.at(robot.joints, 1)))
  wrong.tools[0].position[2].line = wrong.code.line_for(:difference(b, b))
  expect verify(robot, wrong, 20) fails :outside_joint("left", "b")
}

test "a rate for a joint from another chain is refused, even if it's zero" {
  robot = description.parse(two_arms)
  var wrong = formulas.derive(robot)
  zero = wrong.tools[0].position[2]
  wrong.tools[0].rates.push(formulas.Rate { joint: JointId.at(robot.joints, 1), vector: [zero; 3] })
  expect verify(robot, wrong, 20) fails :outside_joint("left", "b")
}

test "a joint from another chain appears if it drives one inside, and not the other way around" {
  robot = description.parse("{two_arms}\ngear a = 2 * b")
  derived = formulas.derive(robot)
  expect verify(robot, derived, 20) < 1e-13
  for tool in derived.tools {
    expect joints_used(derived.code, tool).map(id => Int(id)) == [1, 1]
  }
}

test "a driver whose ratios cancel to zero is refused like any other outside joint" {
  gears = each("gear a = b - b", "gear a = 0 * b", "gear a = 1/3 * c - b\ngear c = 3 * b")
  robot = description.parse("{two_arms}\nlink drum on base\nturning c about z\n{gears}")
  var wrong = formulas.derive(robot)
  expect verify(robot, wrong, 20) < 1e-13
  zero = wrong.tools[0].position[2]
  wrong.tools[0].rates.push(formulas.Rate { joint: JointId.at(robot.joints, 1), vector: [zero; 3] })
  expect verify(robot, wrong, 20) fails :outside_joint("left", "b")
}

test "a geared joint is refused as an input, even in its own chain" {
  robot = arm("sliding a along x, sliding b along y, gear b = a")
  var wrong = formulas.derive(robot)
  wrong.tools[0].position[1].line = wrong.code.line_for(:input(JointId.at(robot.joints, 1)))
  expect verify(robot, wrong, 20) fails :outside_joint("tip", "b")
}
