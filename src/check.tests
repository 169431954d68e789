import ./description
import ./testing/robots {
  arm, encoder_arm, random_description, random_robot, snake, with_orientation,
}

// Checks the robot's own formulas, and fails if they're refused.
fn largest_error(robot: Robot) -> F64 { verify(robot, formulas.derive(robot), 20) }

const polar = "move z 3, turning a about z, turning b about y, sliding c along z"

const two_arms = """
  tool left on base
    turning a about z
    move x 1
  tool right on base
    turning b about z
    move x 1
  """

// Positions and rates

test "right formulas pass, far inside the tolerance" (seed_value: u32) {
  expect largest_error(random_robot(seed_value, may_orient: each(false, true))) < 1e-13
}

test "right formulas pass, whatever the unit of length" {
  expect largest_error(arm("turning a about z, move x {each("1e-200", "1e200")}")) < 1e-13
}

test "formulas for an arm that's a millionth different are refused" {
  other = arm(each(polar.replace("3", "3.000001"), "turn x 0.00006, {polar}"))
  expect verify(arm(polar), formulas.derive(other), 20) fails :disagrees("tip", :position, _, _)
}

test "a rate that's missing or has the wrong sign is refused" {
  var wrong = formulas.derive(arm(polar))
  joint = each(0..3)
  if each(false, true) {
    _ = wrong.tools[0].rates.remove(joint)
  } else {
    edit output = wrong.tools[0].rates[joint].vector[each(0, 1)]
    output.is_negated = not output.is_negated
  }

  expect verify(arm(polar), wrong, 20) fails :disagrees("tip", :velocity, _, _)
}

test "formulas for tools that are missing, extra or misnamed are refused" {
  robot = description.parse(two_arms)
  var wrong = formulas.derive(robot)
  match each(0..3) {
    0 => wrong.tools.truncate(1)
    1 => wrong.tools.push(wrong.tools[0])
    else => (wrong.tools[0].name, wrong.tools[1].name) = ("right", "left")
  }

  expect verify(robot, wrong, 20) fails :wrong_tools
}

// Axes and spins

// No entry of its axes is zero, and no entry of c's spin.
const gimbal = "turning a about z, turning b about y, turning c about x, turn z 20"

// Returns the formulas for `robot`, after a change to the first tool's axes or spins.
fn tampered(robot: Robot, change: fn(edit OrientationFormulas)) -> Formulas {
  var derived = formulas.derive(robot)
  edit orientation = derived.tools[0].orientation else panic("the tool asked for it")
  change(edit orientation)
  derived
}

test "an axis or a spin with one wrong sign is refused" {
  (robot, own, axis) = (arm(gimbal, is_oriented: true), each(0..3), each(0..3))
  wrong_axis = tampered(robot, (edit found) => {
    found.own_axes[own][axis].is_negated = not found.own_axes[own][axis].is_negated
  })

  match own {
    0 => expect verify(robot, wrong_axis, 1) fails :disagrees("tip", :x_axis, _, _)
    1 => expect verify(robot, wrong_axis, 1) fails :disagrees("tip", :y_axis, _, _)
    else => expect verify(robot, wrong_axis, 1) fails :disagrees("tip", :z_axis, _, _)
  }

  wrong_spin = tampered(robot, (edit found) => {
    found.spins[2].vector[axis].is_negated = not found.spins[2].vector[axis].is_negated
  })

  expect verify(robot, wrong_spin, 1) fails :disagrees("tip", :spin, _, _)
}

test "axes that are a millionth off are refused, whatever the unit of length" {
  steps = "move x {each("0", "1e-200", "1e200")}, {gimbal}"
  other = formulas.derive(arm("{steps}, turn z 0.00006", is_oriented: true))
  expect verify(arm(steps, is_oriented: true), other, 20) fails :disagrees("tip", :x_axis, _, _)
}

test "a tiny spin that's a millionth off is refused, beside large ones" {
  // An input in the chain isn't stretched, so the axes can't show this.
  steps = "{gimbal}, sliding counts along z"
  robot = arm("{steps}, gear b = 7.5e-9 * counts", is_oriented: true)
  other = formulas.derive(arm("{steps}, gear b = 7.500008e-9 * counts", is_oriented: true))
  expect verify(robot, other, 20) fails :disagrees("tip", :spin, _, _)
}

test "an axis is refused if a tiny ratio from outside the chain is a millionth off" {
  // An input outside the chain is stretched, until it turns the tool enough to show this.
  steps = "{gimbal}, link motor on base, turning counts about z"
  robot = arm("{steps}, gear b = 7.5e-9 * counts", is_oriented: true)
  other = formulas.derive(arm("{steps}, gear b = 7.500008e-9 * counts", is_oriented: true))
  expect verify(robot, other, 20) fails :disagrees("tip", :x_axis, _, _)
}

test "a sliding joint may only spin the tool through its gears" {
  robot = arm("turning a about z, sliding b along x", is_oriented: true)
  wrong = tampered(robot, (edit found) => { found.spins[1].vector = found.spins[0].vector })
  expect verify(robot, wrong, 20) fails :disagrees("tip", :spin, _, _)
  expect largest_error(
    arm("turning a about z, sliding b along x, gear a = 2 * b", is_oriented: true)
  ) < 1e-13
}

test "a spin that's missing, extra or out of order is refused, even if it's zero" {
  robot = arm("sliding a along x, sliding b along y", is_oriented: true)
  wrong = tampered(robot, (edit found) => match each(0..3) {
    0 => found.spins.truncate(1)
    1 => found.spins.push(found.spins[0])
    else => found.spins.reverse()
  })

  expect verify(robot, wrong, 20) fails :wrong_vectors("tip")
}

test "orientation is refused where it wasn't asked for, and missed where it was" {
  (plain, oriented) = (arm(gimbal), arm(gimbal, is_oriented: true))
  expect verify(plain, formulas.derive(oriented), 20) fails :wrong_vectors("tip")
  expect verify(oriented, formulas.derive(plain), 20) fails :wrong_vectors("tip")
}

test "right spins pass where ratios only cancel exactly, or are very small" {
  gear = each(
    "b = 0.1 * a + 0.2 * a - 0.3 * a",
    "b = 0.1 * a + 0.2 * a - 0.3 * a + d",
    "b = 1e-200 * a",
    "b = 1e-200 * d, gear d = 1e-120 * a",
    "b = 1e-200 * d, gear d = 1e-200 * a",
  )
  steps = "sliding a along x, turning c about x, turn y 20, turning b about z"
  expect largest_error(arm("{steps}, sliding d along y, gear {gear}", is_oriented: true)) < 1e-13
}

// Gears that cancel, or go through other gears

test "right formulas pass where ratios only cancel exactly" {
  expect largest_error(description.parse("""
    link motor on base
      turning a about z
    tool tip on base
      {each("sliding b along x", "turning b about z\nmove x 1")}
    gear b = 0.1 * a + 0.2 * a - 0.3 * a
    """))
    < 1e-13
}

test "right formulas pass where a joint follows one whose ratios cancel" {
  steps = "sliding c along x, link motor on base, turning a about z, turning b about z"
  expect largest_error(arm("{steps}, gear b = 0.1 * a + 0.2 * a - 0.3 * a, gear c = 100 * b"))
    < 1e-13
}

test "missing rates are refused behind a long train of gears that subtract" {
  // Each joint bends as much more than the last as that one did.
  robot = description.parse(snake(40, 2, i => "2 * j{i - 1} - j{i - 2}"))
  var wrong = formulas.derive(robot)
  expect verify(robot, wrong, 20) succeeds
  wrong.tools[0].rates.clear()
  expect verify(robot, wrong, 20) fails :disagrees("t", :velocity, _, _)
}

// Rewrites each gear to go through two more joints, which leaves its net ratios as they are.
fn with_detours(text: Str, edit rng: random.Rng) -> Text {
  lines = text.lines().map(line => {
    ["gear", name, "=", ..] = line.words().list() else return "{line}"
    sum = line.cut('=').1 else ""
    driver = sum.words().last() else ""
    (added, scaled) = (rng.between(-300, 300), rng.between(-300, 300))
    """
      link drum_{name} on base
        turning mixed_{name} about z
        turning scaled_{name} about z
      gear mixed_{name} = {sum} + 7e{added} * {driver}
      gear scaled_{name} = 1e{scaled}/3 * mixed_{name}
      gear {name} = 3e{-scaled} * scaled_{name} - 7e{added} * {driver}
      """
  })

  lines.join("\n")
}

test "right formulas pass, however their gears are written" (seed_value: u32) {
  var rng = random.new(seed_value)
  text = with_orientation(random_description(seed_value), _ => rng.chance(0.5))
  expect largest_error(description.parse(with_detours(text, edit rng))) < 1e-13
}

test "a ratio that's a millionth off is refused, however its gear is written" (seed_value: u32) {
  var rng = random.new(seed_value)
  text = "tool tip on base\n{polar.replace(",", "\n")}\ngear {each("b", "c")} = 2 * a"
  other = formulas.derive(description.parse(text.replace("2 * a", "2.000002 * a")))
  robot = description.parse(with_detours(text, edit rng))
  expect verify(robot, other, 20) fails :disagrees("tip", :position, _, _)
}

// Very large numbers

// README.md gives this limit.
const ratio_limit = 300_000

test "right formulas pass where the sizes of the ratios add up to the limit" (seed_value: u32) {
  var rng = random.new(seed_value), steps = "", motors = "link motors on base"
  (joint_count, input_count) = (rng.between(1, 6), rng.between(1, 6))
  for input in 0..input_count { motors.add(", turning m{input} about z") }
  shares = List.filled_by(joint_count * input_count, _ => rng.between(1, 10).pow(6))
  for joint in 0..joint_count {
    axis = if rng.chance(0.7) { "z" } else { "x" }
    steps.add("turning j{joint} about {axis}, turn z 20, move y 0.3, gear j{joint} =")
    for input in 0..input_count {
      size = "{ratio_limit * shares[joint * input_count + input]}/{shares.sum()}"
      steps.add(" {if rng.chance(0.5) { "+" } else { "-" }} {size} * m{input}")
    }

    steps.add(",")
  }

  expect largest_error(arm(steps + motors, is_oriented: true)) succeeds
}

test "right formulas pass where hundreds of free joints are added to an angle geared to the limit" {
  var steps = "turning a about z, turning m about z, gear m = {ratio_limit - 401} * a"
  for joint in 0..400 { steps.add(", turning j{joint} about z") }
  robot = arm(steps, is_oriented: true)
  expect verify(robot, formulas.derive(robot), 100) succeeds
}

test "numbers that overflow are refused" {
  steps = each(
    "move x 1e308, move x 1e308",
    "{polar}, gear b = 1e200 * a, gear c = 1e200 * b",
    "{polar}, gear c = 1e200 * a, gear b = 1e200 * c",
  )
  expect largest_error(arm(steps)) fails :too_large("tip")
}

// Very small numbers

test "a wrong ratio on an input in encoder counts is refused" {
  robot = description.parse(encoder_arm)
  expect verify(robot, formulas.derive(robot), 100) < 1e-13
  wrong = formulas.derive(description.parse(encoder_arm.replace("7.5e-9", "7.875e-9")))
  expect verify(robot, wrong, 100) fails :disagrees("tip", :position, _, _)
}

type Power = Int where 1 <= it <= 300

test "a ratio that's a millionth off is refused, however fine its input is" (power: Power) {
  steps = each("turning b about z, move x 0.25", "sliding b along y")
  gear = each(
    "b = RATIO * counts",
    "b = a - RATIO * counts",
    "b = 1e-7 * drum, gear drum = RATIO * fast",
  )
  text = "turning a about z, move x 0.4, {steps}, link motor on base, turning counts about z, "
    + "turning fast about z, turning drum about z, gear fast = 1e7 * counts, gear {gear}"
  robot = arm(text.replace("RATIO", "7e-{power}"))
  right = formulas.derive(robot)
  expect verify(robot, right, 20) < 1e-13
  wrong = formulas.derive(arm(text.replace("RATIO", "7.000007e-{power}")))
  expect verify(robot, wrong, 20) fails :disagrees("tip", :position, _, _)

  // A wrong rate is refused too, though the position is right.
  var stuck = copy right
  _ = stuck.tools[0].rates.pop()
  expect verify(robot, stuck, 20) fails :disagrees("tip", :velocity, _, _)
}

// A tiny ratio is the product of two gears here, so it may be too small for a double.
type Exponent = Int where 0 <= it <= 170

test "right formulas pass, however small their ratios and lengths are" (
  turn: Exponent,
  slide: Exponent,
  length: Exponent,
) {
  steps = each(
    "turning b about z, turn y 20, move x 3e-{length}, link rest on base, sliding c along x",
    "turning b about z, turn y 20, move x 3e-{length}, sliding c along x",
    "turn y 20, sliding c along x, link rest on base, turning b about z",
  )
  robot = arm(
    """
      {steps}, link motors on base
      turning m about z, turning half_b about z, turning n about z, turning half_c about z
      gear half_b = 7e-{turn} * m, gear b = 1e-{turn} * half_b
      gear half_c = 7e-{slide} * {each("m", "n")}, gear c = 1e-{slide} * half_c
      """,
    is_oriented: true,
  )
  expect largest_error(robot) succeeds
}

test "right formulas pass where inputs would be stretched further than a double holds" {
  gears = each(
    "gear b = 2.3e-308 * m + 2.3e-308 * n, gear c = a",
    "gear c = 2.3e-308 * m - 2.3e-308 * n, gear b = a",
    "gear b = 1e-200 * m, gear c = 1e-200 * n",
    "gear b = 1e-9 * m, gear c = a, gear n = 1e305 * m",
  )
  steps = "turning a about y, turning b about z, move x 1, sliding c along x"
  robot = arm(
    "{steps}, link motors on base, turning m about z, turning n about z, {gears}",
    is_oriented: true,
  )
  var derived = formulas.derive(robot)
  expect verify(robot, derived, 100) < 1e-13

  // The rate of the free joint is still checked.
  _ = derived.tools[0].rates.remove(0)
  expect verify(robot, derived, 100) fails :disagrees("tip", :velocity, _, _)
}

test "an angle keeps its sign when its first term is too small for a double" {
  joints = "turning a about x, turning b about x, turning c about z, move x 1, sliding d along x"
  expect largest_error(arm("{joints}, gear b = 1e-200 * a, gear c = 1e-200 * b - d")) < 1e-13
}

// Joints from outside a tool's chain

test "a joint from another chain is refused, even where it cancels" {
  robot = description.parse(two_arms)
  var wrong = formulas.derive(robot)
  b = wrong.code.line_for(:input(JointId.at(robot.joints, 1)))
  wrong.tools[0].position[2].line = wrong.code.line_for(:difference(b, b))
  expect verify(robot, wrong, 20) fails :outside_joint("left", "b")
}

test "a rate for a joint from another chain is refused, even if it's zero" {
  robot = description.parse(two_arms)
  var wrong = formulas.derive(robot)
  zero = wrong.tools[0].position[2]
  wrong.tools[0].rates.push(formulas.Rate { joint: JointId.at(robot.joints, 1), vector: [zero; 3] })
  expect verify(robot, wrong, 20) fails :outside_joint("left", "b")
}

test "a joint from another chain is refused in axes and spins, even where it cancels" {
  robot = description.parse(with_orientation(two_arms, _ => true))
  var wrong = formulas.derive(robot)
  outside = JointId.at(robot.joints, 1)
  b = wrong.code.line_for(:input(outside))
  zero = Output { line: wrong.code.line_for(:difference(b, b)), is_negated: false }
  edit found = wrong.tools[0].orientation else panic("the tool asked for it")
  match each(0..3) {
    0 => found.own_axes[2][0] = zero
    1 => found.spins[0].vector[0] = zero
    else => found.spins.push(formulas.Rate { joint: outside, vector: [found.own_axes[2][0]; 3] })
  }

  expect verify(robot, wrong, 20) fails :outside_joint("left", "b")
}

test "a joint from another chain appears if it drives one inside, and not the other way around" {
  robot = description.parse("{two_arms}\ngear a = 2 * b")
  derived = formulas.derive(robot)
  expect verify(robot, derived, 20) < 1e-13
  for tool in derived.tools {
    expect joints_used(derived.code, tool).map(id => Int(id)) == [1, 1]
  }
}

test "a driver whose ratios cancel to zero is refused like any other outside joint" {
  gears = each("gear a = b - b", "gear a = 0 * b", "gear a = 1/3 * c - b\ngear c = 3 * b")
  robot = description.parse("{two_arms}\nlink drum on base\nturning c about z\n{gears}")
  var wrong = formulas.derive(robot)
  expect verify(robot, wrong, 20) < 1e-13
  zero = wrong.tools[0].position[2]
  wrong.tools[0].rates.push(formulas.Rate { joint: JointId.at(robot.joints, 1), vector: [zero; 3] })
  expect verify(robot, wrong, 20) fails :outside_joint("left", "b")
}

test "a geared joint is refused as an input, even in its own chain" {
  robot = arm("sliding a along x, sliding b along y, gear b = a")
  var wrong = formulas.derive(robot)
  wrong.tools[0].position[1].line = wrong.code.line_for(:input(JointId.at(robot.joints, 1)))
  expect verify(robot, wrong, 20) fails :outside_joint("tip", "b")
}

// Messages

test "a refusal says what's wrong" {
  expect "{Refusal.too_large("tip")}" == "the numbers for `tip` get too large for a double"
  expect "{Refusal.wrong_vectors("tip")}"
    == "the formulas for `tip` don't have the axes and spins that it asks for"
  expect "{Refusal.outside_joint("tip", "b")}"
    == "the formulas for `tip` use `b`, which can't move it"
}
