// Checks formulas against plain matrix multiplication, before they're printed.
//
// Each sample is a pose and a speed for every joint. The speeds differ from sample to sample, so a
// wrong or missing rate shows up in the tool's velocity. Spins are compared one at a time.
import random
import ./axes { by_axis }
import ./code { Code }
import ./formulas { Formulas, OrientationFormulas, Output, Rate, ToolFormulas }
import ./gears { Gears }
import ./linear { Linear }
import ./matrices { Point }
import ./robot { JointId, Robot, Tool }
import ./samples { Sample, Sampler, rounding_scale }

pub type SampleCount = Int where it >= 1, "must be at least 1"

// The largest error that's allowed, as a part of the most that the quantity could be.
const tolerance = 1e-9

// The samples are the same on every run, so a description always gets the same verdict.
const seed = 1

pub type Quantity = position | velocity | x_axis | y_axis | z_axis | spin

const axis_quantities: [Quantity; 3] = [:x_axis, :y_axis, :z_axis]

pub type Refusal =
  | wrong_tools
  | wrong_vectors(tool: Text)
  | too_large(tool: Text)
  | outside_joint(tool: Text, joint: Text)
  | disagrees(tool: Text, Quantity, found: Point, expected: Point)

pub Refusal is Shown {
  fn text(self) -> Text {
    match self {
      :wrong_tools => "the formulas aren't for the robot's tools"
      :wrong_vectors(tool) =>
        "the formulas for `{tool}` don't have the axes and spins that it asks for"
      :too_large(tool) => "the numbers for `{tool}` get too large for a double"
      :outside_joint(tool, joint) => "the formulas for `{tool}` use `{joint}`, which can't move it"
      :disagrees(tool, quantity, found, expected) => "at a sample pose, the {quantity.name} of `{tool}` is {found} by the formulas, but {expected} by the matrices"
    }
  }
}

// What it means for formulas to pass: they're for the robot's own tools, none mentions a joint that
// can't move its tool, and they agree with the matrices at every sample.
pub spec fn passes(robot: Robot, formulas: Formulas, sample_count: Int) -> Bool {
  opaque

  tools = robot.tools()
  sampler = Sampler(robot, tools)
  formulas.tools.size == tools.size
    and (every at, tool in tools { formulas.tools[at].name == tool.name })
    and (every at, tool in tools {
      stays_inside(tool, linear.of_joints(robot), formulas.code, formulas.tools[at])
    })
    and every number in 0..sample_count {
      all_agree(sampler, tools, extents_of(sampler, tools), formulas, rng_after(sampler, number))
    }
}

// Whether every tool agrees with the matrices at the next sample that `rng` gives.
spec fn all_agree(
  sampler: Sampler,
  tools: [Tool],
  extents: [Extent],
  formulas: Formulas,
  rng: random.Rng,
) -> Bool {
  opaque

  if sampler.draw(rng) returns sample and formulas.code.evaluate(sample.pose) returns values {
    extents.size == tools.size == formulas.tools.size and every at, tool in tools {
      agrees(tool, extents[at], sample, formulas.tools[at], values)
    }
  }
}

spec fn stays_inside(
  tool: Tool,
  joint_values: [Linear],
  code: Code,
  derived: ToolFormulas,
) -> Bool {
  every joint: JointId {
    if derived.mentions(code, joint) { linear.moves(joint, tool.chain, joint_values) }
  }
}

spec fn agrees(
  tool: Tool,
  limits: Extent,
  sample: Sample,
  derived: ToolFormulas,
  values: [F64],
) -> Bool {
  if point_of(derived.position, values) returns position
      and velocity_of(derived, values, sample.speeds) returns velocity
      and matrices.position(tool.chain, sample.pose) returns plain_position
      and matrices.rates(tool.chain, sample.pose) returns plain_rates
      and matrices.velocity(plain_rates, sample.speeds) returns plain_velocity {
    is_within_a_billionth(position, plain_position, limits.reach)
      and is_within_a_billionth(velocity, plain_velocity, limits.top_speed)
      and (derived.orientation is not none) == tool.wants_orientation
      and if derived.orientation is some(orientation) {
        axes_agree(tool, sample.pose, orientation, values)
          and spins_agree(tool, limits.drives, sample.pose, orientation, values)
      }
  }
}

spec fn axes_agree(tool: Tool, pose: [F64], derived: OrientationFormulas, values: [F64]) -> Bool {
  if matrices.end_axes(tool.chain, pose) returns plain {
    every own in 0..3 {
      if point_of(derived.own_axes[own], values) returns found {
        is_within_a_billionth(found, plain[own], 1.0)
      }
    }
  }
}

spec fn spins_agree(
  tool: Tool,
  drives: [Drive],
  pose: [F64],
  derived: OrientationFormulas,
  values: [F64],
) -> Bool {
  derived.spins.size == drives.size
    and if matrices.spins(tool.chain, pose) returns by_joint {
      every at, drive in drives { spin_agrees(drive, by_joint, derived.spins[at], values) }
    }
}

spec fn spin_agrees(drive: Drive, by_joint: [Point], spin: Rate, values: [F64]) -> Bool {
  spin.joint == drive.input
    and if point_of(spin.vector, values) returns found
        and drive.spin(by_joint) returns plain
        and drive.top_spin() returns limit {
          is_within_a_billionth(found, plain, limit)
        }
}

// No NaN or infinity can pass for agreement.
spec fn is_within_a_billionth(found: Point, expected: Point, scale: F64) -> Bool {
  scale.is_finite() and every axis in 0..3 {
    error = (found[axis] - expected[axis]).abs()
    error.is_finite() and error <= 1e-9 * scale
  }
}

spec fn rng_after(sampler: Sampler, sample_count: Int) -> random.Rng {
  if sample_count <= 0 { return random.new(seed) }
  sampler.draw(rng_after(sampler, sample_count - 1)).rng
}

// Returns the largest error that it saw, measured as `tolerance` is.
pub fn verify(robot: Robot, formulas: Formulas, sample_count: SampleCount) -> F64 {
  claim if succeeds { passes(robot, formulas, sample_count) }

  tools = robot.tools()
  if formulas.tools.map(tool => tool.name) != tools.map(tool => tool.name) {
    fail Refusal.wrong_tools
  }

  joint_values = linear.of_joints(robot)
  for at, tool in tools {
    invariant every done in 0..at {
      stays_inside(tools[done], joint_values, formulas.code, formulas.tools[done])
    }

    refuse_outside_joints(robot, joint_values, tool, formulas.code, formulas.tools[at])
  }

  sampler = Sampler(robot, tools)
  extents = extents_of(sampler, tools)
  var rng = random.new(seed), worst = 0.0
  for number in 0..sample_count {
    invariant rng == rng_after(sampler, number)
    invariant every done in 0..number {
      all_agree(sampler, tools, extents, formulas, rng_after(sampler, done))
    }

    worst = max(worst, compare_next_sample(sampler, tools, extents, formulas, edit rng))
  }

  worst
}

// Samples can't see a joint whose terms cancel, so this looks at the code itself.
fn refuse_outside_joints(
  robot: Robot,
  joint_values: [Linear],
  tool: Tool,
  code: Code,
  derived: ToolFormulas,
) {
  claim if succeeds { stays_inside(tool, joint_values, code, derived) }

  allowed = linear.moving_joints(tool.chain, joint_values)
  for id in joints_used(code, derived) {
    if not allowed.has(id) { fail Refusal.outside_joint(tool.name, robot.joints[id].name) }
  }
}

fn joints_used(code: Code, derived: ToolFormulas) -> List<JointId> {
  claim every joint: JointId {
    if derived.mentions(code, joint) { result.has(joint) }
  }

  joints = code.joints_read(derived.lines()) + derived.rates.map(rate => rate.joint)
  orientation = derived.orientation else return joints
  joints + orientation.spins.map(spin => spin.joint)
}

fn compare_next_sample(
  sampler: Sampler,
  tools: [Tool],
  extents: [Extent],
  formulas: Formulas,
  edit rng: random.Rng,
) -> F64 {
  require extents.size == tools.size == formulas.tools.size
  claim if succeeds { all_agree(sampler, tools, extents, formulas, old rng) }
  claim rng == sampler.draw(old rng).rng

  sample = sampler.draw(rng)
  rng = sample.rng
  values = formulas.code.evaluate(sample.pose)
  var worst = 0.0
  for at, tool in tools {
    invariant every done in 0..at {
      agrees(tools[done], extents[done], sample, formulas.tools[done], values)
    }

    worst = max(worst, compare_tool(tool, extents[at], sample, formulas.tools[at], values))
  }

  worst
}

// `values` has the value of each line at the sample's pose.
fn compare_tool(
  tool: Tool,
  limits: Extent,
  sample: Sample,
  derived: ToolFormulas,
  values: [F64],
) -> F64 {
  claim if succeeds { agrees(tool, limits, sample, derived, values) }

  position = point_of(derived.position, values)
  plain_position = matrices.position(tool.chain, sample.pose)
  position_error = compare(tool, :position, position, plain_position, limits.reach)

  velocity = velocity_of(derived, values, sample.speeds)
  plain_velocity = matrices.velocity(matrices.rates(tool.chain, sample.pose), sample.speeds)
  error = max(position_error, compare(tool, :velocity, velocity, plain_velocity, limits.top_speed))

  if (derived.orientation is not none) != tool.wants_orientation {
    fail Refusal.wrong_vectors(tool.name)
  }

  orientation = derived.orientation else return error
  axes_error = compare_axes(tool, sample.pose, orientation, values)
  max(error, max(axes_error, compare_spins(tool, limits.drives, sample.pose, orientation, values)))
}

fn compare_axes(tool: Tool, pose: [F64], derived: OrientationFormulas, values: [F64]) -> F64 {
  claim if succeeds { axes_agree(tool, pose, derived, values) }

  plain = matrices.end_axes(tool.chain, pose)
  var worst = 0.0
  for own in 0..3 {
    found = point_of(derived.own_axes[own], values)
    worst = max(worst, compare(tool, axis_quantities[own], found, plain[own], 1.0))
  }

  worst
}

// Each spin has its own limit, so that a large one can't hide a mistake in a small one.
fn compare_spins(
  tool: Tool,
  drives: [Drive],
  pose: [F64],
  derived: OrientationFormulas,
  values: [F64],
) -> F64 {
  claim if succeeds { spins_agree(tool, drives, pose, derived, values) }

  if derived.spins.map(spin => spin.joint) != drives.map(drive => drive.input) {
    fail Refusal.wrong_vectors(tool.name)
  }

  by_joint = matrices.spins(tool.chain, pose)
  var worst = 0.0
  for at, drive in drives {
    invariant every done in 0..at {
      spin_agrees(drives[done], by_joint, derived.spins[done], values)
    }

    found = point_of(derived.spins[at].vector, values)
    worst = max(worst, compare(tool, :spin, found, drive.spin(by_joint), drive.top_spin()))
  }

  worst
}

fn point_of(vector: [Output; 3], values: [F64]) -> Point {
  by_axis(axis => vector[axis].value(values))
}

fn velocity_of(tool: ToolFormulas, values: [F64], speeds: [F64]) -> Point {
  by_axis(axis => {
    tool.rates.sum(rate => rate.vector[axis].value(values) * speeds[Int(rate.joint)])
  })
}

// Returns the error as a part of `scale`.
fn compare(tool: Tool, quantity: Quantity, found: Point, expected: Point, scale: F64) -> F64 {
  claim succeeds == is_within_a_billionth(found, expected, scale)

  var worst = 0.0
  for axis in 0..3 {
    error = (found[axis] - expected[axis]).abs()
    if not error.is_finite() or not scale.is_finite() { fail Refusal.too_large(tool.name) }
    if error > tolerance * scale { fail Refusal.disagrees(tool.name, quantity, found, expected) }
    if error > 0.0 { worst = max(worst, error / scale) }
  }

  worst
}

// How far and how fast a tool could go in a sample, if none of its steps canceled. Rounding errors
// grow with these, even where the true answer is zero. A tool that asks for orientation has a drive
// for each input that moves it.
data Extent { reach: F64, top_speed: F64, drives: List<Drive> }

// How fast each of a chain's turning joints goes, for a unit of one input's speed.
data Drive { input: JointId, ratios: List<(JointId, F64)> }

// `by_joint` has each joint's spin, if it moves alone.
fn Drive.spin(self, by_joint: [Point]) -> Point {
  by_axis(axis => @ratios.sum(((joint, ratio)) => ratio * by_joint[Int(joint)][axis]))
}

fn Drive.top_spin(self) -> F64 { rounding_scale(@ratios.sum(((_, ratio)) => ratio.abs())) }

fn drives_of(tool: Tool, gears: Gears) -> List<Drive> {
  if not tool.wants_orientation { return [] }
  var by_input = Map<JointId, List<(JointId, F64)>>()
  for step in tool.chain {
    :joint(id) = step.amount else continue
    for term in gears.by_joint[Int(id)] {
      edit ratios = by_input.get_or_insert(term.input, [])
      if step.motion == :turn { ratios.push((id, term.ratio)) }
    }
  }

  by_input.keys().sorted().map(input => Drive { input, ratios: by_input[input] })
}

fn extents_of(sampler: Sampler, tools: [Tool]) -> List<Extent> {
  bounds = sampler.joint_bounds()
  tools.map(tool => extent(tool, sampler, bounds))
}

fn extent(tool: Tool, sampler: Sampler, joint_bounds: [F64]) -> Extent {
  var fixed_length = 0.0, sliding = 0.0, turning = 0.0
  for step in tool.chain {
    match (step.amount, step.motion) {
      (:fixed(length), :slide) => fixed_length += length.to_float().abs()
      (:fixed(_), :turn) => {}
      (:joint(id), :slide) => sliding += joint_bounds[Int(id)]
      (:joint(id), :turn) => turning += joint_bounds[Int(id)]
    }
  }

  reach = fixed_length + sliding

  // A rate's constant may be rounded off to nothing, and is then multiplied by stretched inputs.
  top_speed = max(sliding + turning * reach, F64.smallest_normal() * sampler.magnification(tool))
  Extent { reach, top_speed, drives: drives_of(tool, sampler.gears) }
}
