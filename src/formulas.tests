import ./description
import ./matrices { Point }
import ./testing/poses { follow_gears, is_near, random_pose }
import ./testing/robots { arm, random_description, random_robot, with_orientation }

fn point(vector: [Output; 3], values: [F64]) -> Point {
  by_axis(axis => vector[axis].value(values))
}

test "positions and rates agree with the matrices" (seed: u32) {
  robot = random_robot(seed, may_orient: each(false, true))
  formulas = derive(robot)
  pose = random_pose(robot, seed)
  values = formulas.code.evaluate(pose)
  for at, tool in robot.tools() {
    expect is_near(point(formulas.tools[at].position, values), matrices.position(tool.chain, pose))
    var rates = List.filled(pose.size, [0.0; 3])
    for rate in formulas.tools[at].rates { rates[Int(rate.joint)] = point(rate.vector, values) }
    for joint, rate in rates {
      var speeds = List.filled(pose.size, 0.0)
      speeds[joint] = 1.0
      speeds = follow_gears(robot, speeds)
      expect is_near(rate, matrices.velocity(matrices.rates(tool.chain, pose), speeds))
    }
  }
}

test "no line is unused, and none adds a zero or multiplies by a zero or a one" (seed: u32) {
  formulas = derive(random_robot(seed, may_orient: each(false, true)))
  lines = formulas.code.lines
  expect formulas.code.needed_for(formulas.tools.flat_map(tool => tool.lines())).size == lines.size
  for line in lines {
    expect not line.operands().any(operand => lines[operand] == :number(F64(0).bits()))
    if line is :product(a, b) {
      expect not [a, b].any(operand => lines[operand] == :number(F64(1).bits()))
    }
  }
}

test "no two sines or cosines are the same, even apart from their signs" (seed: u32) {
  robot = random_robot(seed, may_orient: each(false, true))
  code = derive(robot).code
  values = code.evaluate(random_pose(robot, seed))
  var sizes = List<F64>()
  for at, line in code.lines {
    if line is not :sine(_) | :cosine(_) { continue }
    expect not sizes.any(size => size.is_near(values[at].abs(), 1e-14))
    sizes.push(values[at].abs())
  }
}

test "with only right angles, nothing is multiplied, and no zero is nearly zero" (seed: u32) {
  code = derive(random_robot(seed, may_orient: each(false, true), only_right_angles: true)).code
  for line in code.lines {
    expect line is not :product(_, _) | :sine(_) | :cosine(_)
    if line is :number(bits) { expect bits == 0 or F64.from_bits(bits) > 0.01 }
  }
}

test "a planar arm takes one sine and one cosine for each link, and its rates come free" {
  code = derive(arm("turning a about z, move x 3, turning b about z, move x 2")).code
  expect code.lines.count(line => line is :sine(_) | :cosine(_)) == 4
  expect code.lines.count(line => line is :product(_, _)) == 4
}

const right_turns: List<Text> = [
  "x 90",
  "-y 90",
  "z 270",
  "y -180",
  "-z 450",
  "x 30.1, turn x 59.9",
]

test "right angles along a chain give exact zeros and ones, before and after a joint" {
  (first, second) = (each(right_turns), each(right_turns))
  joint = each("", "turning a about x", "turning a about -z")
  along = each("x", "y", "-z")
  for third in right_turns {
    robot = arm("turn {first}, turn {second}, {joint}, turn {third}, move {along} 1")
    formulas = derive(robot)
    for line in formulas.code.lines {
      if line is :number(bits) {
        expect F64.from_bits(bits) == 0.0 or F64.from_bits(bits) == 1.0
      }
    }

    pose = robot.joints.map(_ => 0.0)
    plain = matrices.position(robot.tools()[0].chain, pose)
    expect point(formulas.tools[0].position, formulas.code.evaluate(pose))
      == by_axis(axis => plain[axis].round())
  }
}

test "tools share the sine of an angle, however their chains and gears reach it" {
  robot = description.parse("""
    tool left on base
      turning a about z
      turning b about z
      turn z {each(0, 90, -270)}
      move x 1
    tool right on base
      turn x 90
      turning c about {each("y", "-y")}
      turn y {each(0, 180)}
      move z 2
    gear c = {each("a + b", "b + a", "-a - b", "1/3 * b + a + 2/3 * b")}
    """)
  expect derive(robot).code.lines.count(line => line is :sine(_) | :cosine(_)) == 2
}

fn orientation_of(tool: ToolFormulas) -> OrientationFormulas {
  tool.orientation else panic("the tool asked for it")
}

test "axes and spins agree with the matrices, for just the tools that ask" (seed: u32) {
  robot = random_robot(seed, may_orient: true)
  formulas = derive(robot)
  pose = random_pose(robot, seed)
  values = formulas.code.evaluate(pose)
  for at, tool in robot.tools() {
    derived = formulas.tools[at]
    expect (derived.orientation is not none) == tool.wants_orientation
    orientation = derived.orientation else continue
    for own, plain in matrices.end_axes(tool.chain, pose) {
      expect is_near(point(orientation.own_axes[own], values), plain)
    }

    expect orientation.spins.map(spin => spin.joint) == derived.rates.map(rate => rate.joint)
    for spin in orientation.spins {
      var speeds = List.filled(pose.size, 0.0)
      speeds[Int(spin.joint)] = 1.0
      speeds = follow_gears(robot, speeds)
      expect is_near(
        point(spin.vector, values),
        matrices.velocity(matrices.spins(tool.chain, pose), speeds),
      )
    }
  }
}

test "right angles give exact zeros and ones in axes and spins" {
  (first, second) = (each(right_turns), each(right_turns))
  joint = each("", "turning a about x", "turning a about -z")
  for third in right_turns {
    robot = arm("turn {first}, turn {second}, {joint}, turn {third}", is_oriented: true)
    formulas = derive(robot)
    expect formulas.code.lines.all(line => line is :number(_) | :input(_) | :sine(_) | :cosine(_))

    (chain, pose) = (robot.tools()[0].chain, robot.joints.map(_ => 0.0))
    (found, values) = (orientation_of(formulas.tools[0]), formulas.code.evaluate(pose))
    for own, plain in matrices.end_axes(chain, pose) {
      expect point(found.own_axes[own], values) == by_axis(axis => plain[axis].round())
    }

    for at, plain in matrices.spins(chain, pose) {
      expect point(found.spins[at].vector, values) == by_axis(axis => plain[axis].round())
    }
  }
}

test "turns that gears cancel leave axes and spins that are plain numbers" {
  joints = "turning a about z, turning b about z, turning c about -z"
  formulas = derive(arm("{joints}, gear b = -0.7 * a, gear c = -3/7 * b", is_oriented: true))
  expect formulas.code.lines == [:number(F64(0).bits()), :number(F64(1).bits())]
}

fn operation_count(robot: Robot) -> Int {
  derive(robot).code.lines.count(line => line is :sum(_, _) | :difference(_, _) | :product(_, _))
}

// The operations that a tool's orientation may add, in a description without gears.
fn allowance(tool: Tool) -> Int {
  20 * tool.chain.count(step => {
    step.motion == :turn and match step.amount {
      :joint(_) => true
      :fixed(degrees) => (degrees.to_float() / 90.0).round() * 90.0 != degrees.to_float()
    }
  })
}

test "a tool's orientation adds at most 20 operations for each turn" (seed: u32, others_ask: Bool) {
  text = random_description(seed).cut_text("gear").0
  for tool in description.parse(text).tools() {
    before = description.parse(with_orientation(text, name => others_ask and name != tool.name))
    after = description.parse(with_orientation(text, name => others_ask or name == tool.name))
    expect operation_count(after) - operation_count(before) <= allowance(tool)
  }
}

test "orientation takes at most 20 operations for each turn, in a long chain of nothing but turns" (
  turns: List<(Direction, u8?)>,
) {
  var steps = ""
  for at, (direction, degrees) in turns {
    axis = "{if direction.is_negative { "-" } else { "" }}{direction.axis.name}"
    steps.add(
      if degrees is some(count) { "turn {axis} {count}," } else { "turning j{at} about {axis}," }
    )
  }

  robot = arm(steps, is_oriented: true)
  expect operation_count(robot) <= allowance(robot.tools()[0])
}
