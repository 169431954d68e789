import crc
import math { pi }
import ./description
import ./linear
import ./robot { JointId }
import ./testing/robots { arm, random_description }

// Returns the values of each of the first samples: its pose, and then its speeds.
fn drawn(robot: Robot, count: Int, take rng: random.Rng) -> List<List<F64>> {
  sampler = Sampler(robot, robot.tools())
  var all = List<List<F64>>()
  for _ in 0..count {
    sample = sampler.draw(rng)
    rng = sample.rng
    all.push(sample.pose + sample.speeds)
  }

  all
}

// The check's claims take the samples as they come, so these tests say what they are.
test "samples move every joint over its whole range, each in its own way" {
  robot = arm("move z 3, turning a about z, turning b about y, sliding c along z")
  samples = drawn(robot, 100, random.new(1))
  expect Set.of(samples.flat_map(values => values.map(value => value.bits()))).size == 600
  for at in 0..6 {
    expect samples.all(values => values[at].abs() <= pi)
    for low in -3..3 { expect samples.any(values => values[at].floor() == F64(low)) }
  }
}

// The largest size of an input's ratios to the joints in tools' chains.
fn largest_ratio(robot: Robot, input: Size) -> F64 {
  var largest = 0.0
  for step in robot.tools().flat_map(tool => tool.chain) {
    :joint(id) = step.amount else continue
    ratio = linear.of_joints(robot)[Int(id)].factor_of(JointId.at(robot.joints, input))
    largest = max(largest, ratio.to_float().abs())
  }

  largest
}

// A random description's ratios are all near 1, so few of its inputs need a stretch. This shrinks
// its ratios of 2 and 1/2 to about 10 to the minus `power`.
fn with_fine_gears(text: Str, power: Int) -> Text {
  text.replace("+ 2 * ", "+ 2e-{power} * ").replace("- 1/2 * ", "- 1e-{power} * ")
}

test "each input and its speed are sampled just widely enough to move some joint by pi" (
  seed: u32,
) {
  var rng = random.new(seed)
  robot = description.parse(with_fine_gears(random_description(seed), rng.below(20)))
  count = robot.joints.size
  var furthest = List.filled(2 * count, 0.0)
  for values in drawn(robot, 200, rng) {
    for at, value in values { furthest[at] = max(furthest[at], value.abs()) }
  }

  for at, value in furthest {
    if robot.joints[at % count].is_geared() { continue }
    ratio = largest_ratio(robot, at % count)
    travel = if 0.0 < ratio < 1.0 { ratio * value } else { value }
    expect 2.7 < travel <= pi
  }
}

// A change to any sample could change a description's verdict, or the error that's reported for it.
test "the samples keep every bit, with no gears, fine ones, or ones too fine for a double" {
  (gears, expected) = each(
    ("", 3_729_779_571),
    ("gear b = 2 * m", 753_821_886),
    ("gear b = 7.5e-9 * m", 3_643_556_910),
    ("gear b = 2.3e-308 * m", 3_357_927_690),
    ("gear b = 1e-200 * m, gear c = 1e-200 * n", 819_175_849),
  )
  motors = "link motors on base, turning m about z, turning n about z"
  robot = arm("turning b about z, sliding c along x, {motors}, {gears}")
  var checksum: u32 = 0
  for values in drawn(robot, 100, random.new(1)) {
    for value in values { checksum = crc.crc32(checksum, value.bits().le_bytes()) }
  }

  expect checksum == expected
}
