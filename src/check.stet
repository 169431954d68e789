// Checks formulas against plain matrix multiplication, before they're printed.
//
// Each sample is a pose and a speed for every joint. The speeds differ from sample to sample, so a
// wrong or missing rate shows up in the tool's velocity.
import math { pi }
import random
import ./axes { by_axis }
import ./code { Code }
import ./formulas { Formulas, ToolFormulas }
import ./linear { Linear }
import ./matrices { Point }
import ./robot { JointId, Robot, Tool }

pub type SampleCount = Int where it >= 1, "must be at least 1"

// The largest error that's allowed, as a part of the tool's reach or of its top speed.
const tolerance = 1e-9

// The samples are the same on every run, so a description always gets the same verdict.
const seed = 1

pub type Quantity = position | velocity

pub type Refusal =
  | too_large(tool: Text)
  | outside_joint(tool: Text, joint: Text)
  | disagrees(tool: Text, Quantity, found: Point, expected: Point)

pub Refusal is Shown {
  fn text(self) -> Text {
    match self {
      :too_large(tool) => "the numbers for `{tool}` get too large for a double"
      :outside_joint(tool, joint) => "the formulas for `{tool}` use `{joint}`, which can't move it"
      :disagrees(tool, quantity, found, expected) => "at a sample pose, the {quantity.name} of `{tool}` is {found} by the formulas, but {expected} by the matrices"
    }
  }
}

// Returns the largest error that it saw, measured as `tolerance` is.
pub fn verify(robot: Robot, formulas: Formulas, sample_count: SampleCount) -> F64 {
  tools = robot.tools()
  joint_values = linear.of_joints(robot)
  for at, tool in tools {
    refuse_outside_joints(robot, joint_values, tool, formulas.code, formulas.tools[at])
  }

  bounds = joint_bounds(robot)
  extents = tools.map(tool => extent(tool, bounds))
  var rng = random.new(seed), worst = 0.0
  for _ in 0..sample_count {
    pose = sample(robot, edit rng)
    speeds = sample(robot, edit rng)
    values = formulas.code.evaluate(pose)
    for at, tool in tools {
      position = by_axis(axis => formulas.tools[at].position[axis].value(values))
      plain_position = matrices.position(tool.chain, pose)
      worst = max(worst, compare(tool, :position, position, plain_position, extents[at].reach))

      velocity = velocity_of(formulas.tools[at], values, speeds)
      plain_velocity = matrices.velocity(matrices.rates(tool.chain, pose), speeds)
      worst = max(worst, compare(tool, :velocity, velocity, plain_velocity, extents[at].top_speed))
    }
  }

  worst
}

// Samples can't see a joint whose terms cancel, so this looks at the code itself.
fn refuse_outside_joints(
  robot: Robot,
  joint_values: [Linear],
  tool: Tool,
  code: Code,
  derived: ToolFormulas,
) {
  allowed = linear.moving_joints(tool.chain, joint_values)
  for id in joints_used(code, derived) {
    if not allowed.has(id) { fail Refusal.outside_joint(tool.name, robot.joints[id].name) }
  }
}

fn joints_used(code: Code, derived: ToolFormulas) -> List<JointId> {
  inputs = code.needed_for(derived.lines())
    .filter_map(line => if code.lines[line] is :input(id) { id } else { none })
  inputs + derived.rates.map(rate => rate.joint)
}

// Gives each joint that isn't geared a value within pi of zero.
fn sample(robot: Robot, edit rng: random.Rng) -> List<F64> {
  matrices.apply_gears(robot, robot.joints.map(_ => (2.0 * rng.float() - 1.0) * pi))
}

fn velocity_of(tool: ToolFormulas, values: [F64], speeds: [F64]) -> Point {
  by_axis(axis => {
    tool.rates.sum(rate => rate.vector[axis].value(values) * speeds[Int(rate.joint)])
  })
}

// Returns the error as a part of `scale`.
fn compare(tool: Tool, quantity: Quantity, found: Point, expected: Point, scale: F64) -> F64 {
  var worst = 0.0
  for axis in 0..3 {
    error = (found[axis] - expected[axis]).abs()
    if not error.is_finite() or not scale.is_finite() { fail Refusal.too_large(tool.name) }
    if error > tolerance * scale { fail Refusal.disagrees(tool.name, quantity, found, expected) }
    if error > 0.0 { worst = max(worst, error / scale) }
  }

  worst
}

// How far and how fast a tool could go in a sample, if nothing canceled. Rounding errors grow with
// these, even where the true answer is zero.
data Extent { reach: F64, top_speed: F64 }

fn extent(tool: Tool, joint_bounds: [F64]) -> Extent {
  var fixed_length = 0.0, sliding = 0.0, turning = 0.0
  for step in tool.chain {
    match (step.amount, step.motion) {
      (:fixed(length), :slide) => fixed_length += length.to_float().abs()
      (:fixed(_), :turn) => {}
      (:joint(id), :slide) => sliding += joint_bounds[Int(id)]
      (:joint(id), :turn) => turning += joint_bounds[Int(id)]
    }
  }

  reach = fixed_length + sliding
  Extent { reach, top_speed: sliding + turning * reach }
}

// The most that each joint's value or speed could be in a sample.
fn joint_bounds(robot: Robot) -> List<F64> {
  var bounds = List.filled(robot.joints.size, pi)
  for id in robot.drive_order {
    joint = robot.joints[id]
    if not joint.is_geared() { continue }
    bounds[Int(id)] =
      joint.drivers.sum(driver => driver.ratio.to_float().abs() * bounds[Int(driver.joint)])
  }

  bounds
}
