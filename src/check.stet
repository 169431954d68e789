// Checks formulas against plain matrix multiplication, before they're printed.
//
// Each sample is a pose and a speed for every joint. The speeds differ from sample to sample, so a
// wrong or missing rate shows up in the tool's velocity. Spins are compared one at a time.
part check/passing

import random
import ./axes { by_axis }
import ./code { Code }
import ./expected_spins { TurnRatios, turn_ratios_of }
import ./formulas { Formulas, OrientationFormulas, Output, Rate, ToolFormulas }
import ./linear { Linear }
import ./matrices { Point }
import ./robot { JointId, Robot, Tool }
import ./samples { Sample, Sampler }
import ./scales { Extent, axis_scale, extents_of, spin_scale, tolerance }

pub type SampleCount = Int where it >= 1, "must be at least 1"

// The samples are the same on every run, so a description always gets the same verdict.
const seed = 1

pub type Quantity = position | velocity | x_axis | y_axis | z_axis | spin

const axis_quantities: [Quantity; 3] = [:x_axis, :y_axis, :z_axis]

pub type Refusal =
  | wrong_tools
  | wrong_vectors(tool: Text)
  | too_large(tool: Text)
  | outside_joint(tool: Text, joint: Text)
  | disagrees(tool: Text, Quantity, found: Point, expected: Point)

pub Refusal is Shown {
  fn text(self) -> Text {
    match self {
      :wrong_tools => "the formulas aren't for the robot's tools"
      :wrong_vectors(tool) =>
        "the formulas for `{tool}` don't have the axes and spins that it asks for"
      :too_large(tool) => "the numbers for `{tool}` get too large for a double"
      :outside_joint(tool, joint) => "the formulas for `{tool}` use `{joint}`, which can't move it"
      :disagrees(tool, quantity, found, expected) => "at a sample pose, the {quantity.name} of `{tool}` is {found} by the formulas, but {expected} by the matrices"
    }
  }
}

// Returns the largest error that it saw, measured as `tolerance` is.
pub fn verify(robot: Robot, formulas: Formulas, sample_count: SampleCount) -> F64 {
  claim if succeeds { passes(robot, formulas, sample_count) }

  tools = robot.tools()
  if formulas.tools.map(tool => tool.name) != tools.map(tool => tool.name) {
    fail Refusal.wrong_tools
  }

  joint_values = linear.of_joints(robot)
  for at, tool in tools {
    invariant every done in 0..at {
      stays_inside(tools[done], joint_values, formulas.code, formulas.tools[done])
    }

    refuse_outside_joints(robot, joint_values, tool, formulas.code, formulas.tools[at])
  }

  sampler = Sampler(robot, tools)
  extents = extents_of(sampler, tools)
  turns_by_tool = tools.map(tool => turn_ratios_of(tool, sampler.gears))
  var rng = random.new(seed), worst = 0.0
  for number in 0..sample_count {
    invariant rng == rng_after(sampler, number)
    invariant every done in 0..number {
      all_agree(sampler, tools, extents, turns_by_tool, formulas, rng_after(sampler, done))
    }

    error = compare_next_sample(sampler, tools, extents, turns_by_tool, formulas, edit rng)
    worst = max(worst, error)
  }

  worst
}

// Samples can't see a joint whose terms cancel, so this looks at the code itself.
fn refuse_outside_joints(
  robot: Robot,
  joint_values: [Linear],
  tool: Tool,
  code: Code,
  derived: ToolFormulas,
) {
  claim if succeeds { stays_inside(tool, joint_values, code, derived) }

  allowed = linear.moving_joints(tool.chain, joint_values)
  for id in joints_used(code, derived) {
    if not allowed.has(id) { fail Refusal.outside_joint(tool.name, robot.joints[id].name) }
  }
}

fn joints_used(code: Code, derived: ToolFormulas) -> List<JointId> {
  claim every joint: JointId {
    if derived.mentions(code, joint) { result.has(joint) }
  }

  joints = code.joints_read(derived.lines()) + derived.rates.map(rate => rate.joint)
  orientation = derived.orientation else return joints
  joints + orientation.spins.map(spin => spin.joint)
}

fn compare_next_sample(
  sampler: Sampler,
  tools: [Tool],
  extents: [Extent],
  turns_by_tool: [List<TurnRatios>],
  formulas: Formulas,
  edit rng: random.Rng,
) -> F64 {
  require extents.size == turns_by_tool.size == tools.size == formulas.tools.size
  claim if succeeds {
    all_agree(sampler, tools, extents, turns_by_tool, formulas, old rng)
  }

  claim rng == sampler.draw(old rng).rng

  sample = sampler.draw(rng)
  rng = sample.rng
  values = formulas.code.evaluate(sample.pose)
  var worst = 0.0
  for at, tool in tools {
    invariant every done in 0..at {
      motion_agrees(tools[done], extents[done], sample, formulas.tools[done], values)
    }

    invariant every done in 0..at {
      orientation_agrees(
        tools[done],
        turns_by_tool[done],
        sample.pose,
        formulas.tools[done],
        values,
      )
    }

    derived = formulas.tools[at]
    worst = max(worst, compare_motion(tool, extents[at], sample, derived, values))
    worst = max(worst, compare_orientation(tool, turns_by_tool[at], sample.pose, derived, values))
  }

  worst
}

// `values` has the value of each line at the sample's pose.
fn compare_motion(
  tool: Tool,
  extent: Extent,
  sample: Sample,
  derived: ToolFormulas,
  values: [F64],
) -> F64 {
  claim if succeeds { motion_agrees(tool, extent, sample, derived, values) }

  position = point_of(derived.position, values)
  plain_position = matrices.position(tool.chain, sample.pose)
  position_error = compare(tool, :position, position, plain_position, extent.reach)

  velocity = velocity_of(derived, values, sample.speeds)
  plain_velocity = matrices.velocity(matrices.rates(tool.chain, sample.pose), sample.speeds)
  max(position_error, compare(tool, :velocity, velocity, plain_velocity, extent.top_speed))
}

fn compare_orientation(
  tool: Tool,
  turns_by_input: [TurnRatios],
  pose: [F64],
  derived: ToolFormulas,
  values: [F64],
) -> F64 {
  claim if succeeds {
    orientation_agrees(tool, turns_by_input, pose, derived, values)
  }

  if (derived.orientation is not none) != tool.wants_orientation {
    fail Refusal.wrong_vectors(tool.name)
  }

  orientation = derived.orientation else return 0.0
  axes_error = compare_axes(tool, pose, orientation, values)
  max(axes_error, compare_spins(tool, turns_by_input, pose, orientation, values))
}

fn compare_axes(tool: Tool, pose: [F64], derived: OrientationFormulas, values: [F64]) -> F64 {
  claim if succeeds { axes_agree(tool, pose, derived, values) }

  plain = matrices.end_axes(tool.chain, pose)
  var worst = 0.0
  for own in 0..3 {
    found = point_of(derived.own_axes[own], values)
    worst = max(worst, compare(tool, axis_quantities[own], found, plain[own], axis_scale))
  }

  worst
}

fn compare_spins(
  tool: Tool,
  turns_by_input: [TurnRatios],
  pose: [F64],
  derived: OrientationFormulas,
  values: [F64],
) -> F64 {
  claim if succeeds { spins_agree(tool, turns_by_input, pose, derived, values) }

  if derived.spins.map(spin => spin.joint) != turns_by_input.map(turns => turns.input) {
    fail Refusal.wrong_vectors(tool.name)
  }

  by_joint = matrices.spins(tool.chain, pose)
  var worst = 0.0
  for at, turns in turns_by_input {
    invariant every done in 0..at {
      spin_agrees(turns_by_input[done], by_joint, derived.spins[done], values)
    }

    found = point_of(derived.spins[at].vector, values)
    worst = max(worst, compare(tool, :spin, found, turns.spin(by_joint), spin_scale(turns)))
  }

  worst
}

fn point_of(vector: [Output; 3], values: [F64]) -> Point {
  by_axis(axis => vector[axis].value(values))
}

fn velocity_of(tool: ToolFormulas, values: [F64], speeds: [F64]) -> Point {
  by_axis(axis => {
    tool.rates.sum(rate => rate.vector[axis].value(values) * speeds[Int(rate.joint)])
  })
}

// Returns the error as a part of `scale`.
fn compare(tool: Tool, quantity: Quantity, found: Point, expected: Point, scale: F64) -> F64 {
  claim succeeds == is_within_a_billionth(found, expected, scale)

  var worst = 0.0
  for axis in 0..3 {
    error = (found[axis] - expected[axis]).abs()
    if not error.is_finite() or not scale.is_finite() { fail Refusal.too_large(tool.name) }
    if error > tolerance * scale { fail Refusal.disagrees(tool.name, quantity, found, expected) }
    if error > 0.0 { worst = max(worst, error / scale) }
  }

  worst
}
