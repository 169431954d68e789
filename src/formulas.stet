// Derives each tool's formulas, as one piece of straight-line code.
//
// It works from the tool back to the base, turning a vector at each frame. That takes four products
// for a turn, where a matrix takes twelve, and it never builds a sin² + cos² that would then have
// to be recognized as 1. Only a tool's orientation, which is a whole matrix, goes the other way.
import ./algebra { Rotation, Rotations, Value }
import ./axes { Axis, Direction, by_axis }
import ./code { Code }
import ./fractions
import ./frames { Frame, Simplified }
import ./linear { Linear }
import ./robot { JointId, Robot, Tool }

// `code` has no line that the tools don't need.
pub data Formulas { code: Code, tools: List<ToolFormulas> }

pub data ToolFormulas {
  name: Text,
  comment: Text? = none,
  position: [Output; 3],
  rates: List<Rate>,
  orientation: OrientationFormulas? = none,
}

// The tool's own x, y and z axes, and its angular velocity for each joint that it has a rate for.
pub data OrientationFormulas { own_axes: [[Output; 3]; 3], spins: List<Rate> }

// How fast the position changes, or the tool turns, with one joint. A tool has one for each joint
// that isn't geared, and is in its chain or drives one that is.
pub data Rate { joint: JointId, vector: [Output; 3] }

pub data Output { line: Size, is_negated: Bool }

type Vector = [Value; 3]

const zero_vector: Vector = [algebra.zero; 3]

pub fn derive(robot: Robot) -> Formulas {
  // A joint that can't move a tool is nowhere in its formulas, and one that can has a rate.
  claim result.tools.size == robot.tools().size
  claim every at, tool in robot.tools() {
    result.tools[at].has_just_joints_of(tool, linear.of_joints(robot), result.code)
  }

  // Just the tools that ask get axes and spins, with a spin for each rate, in the same order.
  claim every at, tool in robot.tools() { result.tools[at].is_oriented_as(tool) }

  // A comment stays with its own tool's name.
  claim every at, tool in robot.tools() { result.tools[at].is_labeled_as(tool) }

  // Across all the tools, no base angle has its sine and cosine derived twice, and there's no other
  // way to get one.
  claim before algebra.of_varying_angle(_, base) {
    every algebra.of_varying_angle(_, earlier) returned _ { earlier != base }
  }

  claim never uses Code.sine_and_cosine_for except [algebra.of_varying_angle]

  // Simplifying leaves lines behind that nothing uses, so it's done in a draft.
  var draft = Code(), known = Rotations(), formulas = Formulas { code: Code(), tools: [] }
  joint_values = linear.of_joints(robot)
  tools = robot.tools()
  for at, tool in tools {
    invariant known.are_in(draft) and formulas.tools.size == at
    invariant every done in 0..at {
      formulas.tools[done].has_just_joints_of(tools[done], joint_values, formulas.code)
    }

    invariant every done in 0..at { formulas.tools[done].is_oriented_as(tools[done]) }
    invariant every done in 0..at { formulas.tools[done].is_labeled_as(tools[done]) }
    invariant every algebra.of_varying_angle(_, base) returned _ { known.by_base.has(base) }

    drafted = derive_tool(edit draft, edit known, tool, joint_values)
    moved = formulas.code.copy_from(draft, drafted.lines())
    formulas.tools.push(drafted.renumbered(moved))
  }

  formulas
}

spec fn ToolFormulas.has_just_joints_of(
  self,
  tool: Tool,
  joint_values: [Linear],
  code: Code,
) -> Bool {
  every joint: JointId {
    linear.moves(joint, tool.chain, joint_values) == (any rate in @rates { rate.joint == joint })
      and (linear.moves(joint, tool.chain, joint_values) or @avoids(code, joint))
  }
}

spec fn ToolFormulas.is_oriented_as(self, tool: Tool) -> Bool {
  orientation = @orientation else return not tool.wants_orientation
  tool.wants_orientation and have_same_joints(orientation.spins, @rates)
}

spec fn ToolFormulas.is_labeled_as(self, tool: Tool) -> Bool {
  @name == tool.name and @comment == tool.comment
}

spec fn have_same_joints(a: [Rate], b: [Rate]) -> Bool {
  a.size == b.size and every at, rate in a { rate.joint == b[at].joint }
}

spec fn ToolFormulas.avoids(self, code: Code, joint: JointId) -> Bool {
  outputs_avoid(@position, code, joint)
    and (every rate in @rates { outputs_avoid(rate.vector, code, joint) })
    and if @orientation is some(orientation) { orientation.avoids(code, joint) }
}

spec fn OrientationFormulas.avoids(self, code: Code, joint: JointId) -> Bool {
  (every vector in @own_axes { outputs_avoid(vector, code, joint) })
    and every spin in @spins { outputs_avoid(spin.vector, code, joint) }
}

spec fn outputs_avoid(vector: [Output; 3], code: Code, joint: JointId) -> Bool {
  every output in vector { code.avoids(output.line, joint) }
}

spec fn avoid(values: [Value], code: Code, joint: JointId) -> Bool {
  every value in values { value.avoids(code, joint) }
}

spec fn vectors_avoid(vectors: [Vector], code: Code, joint: JointId) -> Bool {
  every vector in vectors { avoid(vector, code, joint) }
}

spec fn rotations_avoid(rotations: [Rotation], code: Code, joint: JointId) -> Bool {
  every rotation in rotations { rotation.avoids(code, joint) }
}

// Whether a joint appears in a tool's formulas: as one that it has a rate or a spin for, or as an
// input.
pub spec fn ToolFormulas.mentions(self, code: Code, joint: JointId) -> Bool {
  any_reads(code, @position, joint)
    or any_mentions(code, @rates, joint)
    or (@orientation is some(orientation) and orientation.mentions(code, joint))
}

spec fn OrientationFormulas.mentions(self, code: Code, joint: JointId) -> Bool {
  (any vector in @own_axes { any_reads(code, vector, joint) }) or any_mentions(code, @spins, joint)
}

spec fn any_mentions(code: Code, rates: [Rate], joint: JointId) -> Bool {
  any rate in rates { rate.joint == joint or any_reads(code, rate.vector, joint) }
}

spec fn any_reads(code: Code, vector: [Output; 3], joint: JointId) -> Bool {
  any output in vector { code.reads(output.line, joint) }
}

// Returns the lines that hold the tool's results.
pub fn ToolFormulas.lines(self) -> List<Size> {
  claim every output in @position { result.has(output.line) }
  claim every rate in @rates {
    every output in rate.vector { result.has(output.line) }
  }

  claim if @orientation is some(orientation) { orientation.is_among(result) }

  lines = @position.map(output => output.line) + lines_of_rates(@rates)
  orientation = @orientation else return lines
  lines + orientation.lines()
}

spec fn OrientationFormulas.is_among(self, lines: [Size]) -> Bool {
  (every vector in @own_axes {
    every output in vector { lines.has(output.line) }
  })
    and every spin in @spins {
      every output in spin.vector { lines.has(output.line) }
    }
}

fn OrientationFormulas.lines(self) -> List<Size> {
  claim @is_among(result)

  @own_axes.flat_map(vector => vector.map(output => output.line)) + lines_of_rates(@spins)
}

fn lines_of_rates(rates: [Rate]) -> List<Size> {
  claim every rate in rates {
    every output in rate.vector { result.has(output.line) }
  }

  rates.flat_map(rate => rate.vector.map(output => output.line))
}

fn ToolFormulas.renumbered(self, moved: Map<Size, Size>) -> ToolFormulas {
  claim result.name == @name and result.comment == @comment
  claim is_renumbered(@position, result.position, moved)
  claim are_renumbered(@rates, result.rates, moved)
  claim (result.orientation is none) == (@orientation is none)
  claim if @orientation is some(before) and result.orientation is some(after) {
    are_renumbered(before.spins, after.spins, moved) and every own in 0..3 {
      is_renumbered(before.own_axes[own], after.own_axes[own], moved)
    }
  }

  ToolFormulas {
    name: @name,
    comment: @comment,
    position: renumber(@position, moved),
    rates: renumber_rates(@rates, moved),
    orientation: @orientation.map(orientation => orientation.renumbered(moved)),
  }
}

fn OrientationFormulas.renumbered(self, moved: Map<Size, Size>) -> OrientationFormulas {
  OrientationFormulas {
    own_axes: by_axis(own => renumber(@own_axes[own], moved)),
    spins: renumber_rates(@spins, moved),
  }
}

fn renumber_rates(rates: [Rate], moved: Map<Size, Size>) -> List<Rate> {
  claim are_renumbered(rates, result, moved)

  rates.map(rate => Rate { ..rate, vector: renumber(rate.vector, moved) })
}

spec fn are_renumbered(before: [Rate], after: [Rate], moved: Map<Size, Size>) -> Bool {
  after.size == before.size and every at, rate in before {
    after[at].joint == rate.joint and is_renumbered(rate.vector, after[at].vector, moved)
  }
}

spec fn is_renumbered(before: [Output; 3], after: [Output; 3], moved: Map<Size, Size>) -> Bool {
  every axis in 0..3 { moved.get(before[axis].line) == after[axis].line }
}

fn renumber(vector: [Output; 3], moved: Map<Size, Size>) -> [Output; 3] {
  by_axis(axis => Output { ..vector[axis], line: moved[vector[axis].line] })
}

// `values` has the value of each line.
pub fn Output.value(self, values: [F64]) -> F64 {
  if @is_negated { -values[@line] } else { values[@line] }
}

fn derive_tool(
  edit code: Code,
  edit known: Rotations,
  tool: Tool,
  joint_values: [Linear],
) -> ToolFormulas {
  proved require every value in joint_values { value.constant.value() == fractions.whole(0) }
  proved require known.are_in(code)
  claim known.are_in(code)
  claim result.has_just_joints_of(tool, joint_values, code)
  claim result.is_oriented_as(tool)
  claim result.is_labeled_as(tool)

  // Right angles take no arithmetic, so they can't round anything.
  claim if frames.has_only_right_angles(tool.chain) and not frames.has_turning_joint(tool.chain) {
    rotate never called
  }

  simplified = frames.of_chain(tool.chain, joint_values)
  chain = simplified.frames
  rotations = rotation_by_frame(edit code, edit known, chain)
  spec rotated = code
  travel = travel_by_frame(edit code, chain, rotations)
  position = outputs(edit code, travel[0])
  joints = linear.moving_joints(tool.chain, joint_values).keys().sorted()
  prove code.extends(rotated)
  prove every joint: JointId {
    if frames.avoid(chain, joint) { rotations_avoid(rotations, rotated, joint) }
  }

  prove every joint: JointId {
    if frames.avoid(chain, joint) { rotations_avoid(rotations, code, joint) }
  }

  prove every joint: JointId {
    if frames.avoid(chain, joint) { vectors_avoid(travel, code, joint) }
  }

  rates = rates_for(edit code, chain, rotations, travel, joints)
  prove code.extends(rotated)
  prove every joint: JointId {
    joints.has(joint) == linear.moves(joint, tool.chain, joint_values)
  }

  (name, comment) = (tool.name, tool.comment)
  if not tool.wants_orientation { return ToolFormulas { name, comment, position, rates } }
  orientation = derive_orientation(edit code, simplified, rotations, joints)
  ToolFormulas { name, comment, position, rates, orientation }
}

fn rotation_by_frame(edit code: Code, edit known: Rotations, chain: [Frame]) -> List<Rotation> {
  proved require known.are_in(code)
  claim known.are_in(code)
  claim every joint: JointId {
    if frames.avoid(chain, joint) { rotations_avoid(result, code, joint) }
  }

  var rotations = List<Rotation>()
  for frame in chain {
    invariant known.are_in(code)
    invariant every joint: JointId {
      if frames.avoid(chain, joint) { rotations_avoid(rotations, code, joint) }
    }

    rotations.push(algebra.of_angle(edit code, edit known, frame.turn?.angle else linear.zero()))
  }

  rotations
}

fn rates_for(
  edit code: Code,
  chain: [Frame],
  rotations: [Rotation],
  travel: [Vector],
  inputs: [JointId],
) -> List<Rate> {
  claim result.size == inputs.size and every at, rate in result { rate.joint == inputs[at] }
  claim code.extends(old code)
  claim every joint: JointId {
    if rotations_avoid(rotations, old code, joint) and vectors_avoid(travel, old code, joint) {
      every rate in result { outputs_avoid(rate.vector, code, joint) }
    }
  }

  var rates = List<Rate>()
  for input in inputs {
    vector = rate_of_travel(edit code, chain, rotations, travel, input)
    rates.push(Rate { joint: input, vector: outputs(edit code, vector) })
  }

  rates
}

// Returns how far the chain travels in each frame and those below it, along the axes of the frame's
// parent. The first is therefore the tool's position.
fn travel_by_frame(edit code: Code, chain: [Frame], rotations: [Rotation]) -> List<Vector> {
  claim code.extends(old code)
  claim every joint: JointId {
    if frames.avoid(chain, joint) and rotations_avoid(rotations, old code, joint) {
      vectors_avoid(result, code, joint)
    }
  }

  var travel = List.filled(chain.size, zero_vector)
  for at, frame in reverse chain {
    invariant code.extends(old code)
    invariant every joint: JointId {
      if frames.avoid(chain, joint) and rotations_avoid(rotations, old code, joint) {
        vectors_avoid(travel, code, joint)
      }
    }

    own = of_offset(edit code, frame.offset)
    travel[at] = add(edit code, own, travel[at])
    turn = frame.turn else continue
    travel[at] = rotate(edit code, travel[at], turn.axis, rotations[at])
    travel[turn.parent] = add(edit code, travel[at], travel[turn.parent])
  }

  travel
}

// The derivative of `travel_by_frame`. Where w = R(a) v, w' = R(a) v' + a' (axis × w), and since
// w is already known, the second term takes no new products.
fn rate_of_travel(
  edit code: Code,
  chain: [Frame],
  rotations: [Rotation],
  travel: [Vector],
  input: JointId,
) -> Vector {
  claim code.extends(old code)
  claim every joint: JointId {
    if rotations_avoid(rotations, old code, joint) and vectors_avoid(travel, old code, joint) {
      avoid(result, code, joint)
    }
  }

  var rates = List.filled(chain.size, zero_vector)
  for at, frame in reverse chain {
    invariant code.extends(old code)
    invariant every joint: JointId {
      if rotations_avoid(rotations, old code, joint) and vectors_avoid(travel, old code, joint) {
        vectors_avoid(rates, code, joint)
      }
    }

    own = by_axis(axis => algebra.constant(frame.offset[axis].factor_of(input).to_float()))
    rates[at] = add(edit code, own, rates[at])
    turn = frame.turn else continue
    carried = rotate(edit code, rates[at], turn.axis, rotations[at])
    swept = sweep(travel[at], turn.axis, turn.angle.factor_of(input).to_float())
    rates[at] = add(edit code, swept, carried)
    rates[turn.parent] = add(edit code, rates[at], rates[turn.parent])
  }

  rates[0]
}

// Returns the velocity of a vector's end, as it turns about an axis.
fn sweep(vector: Vector, about: Axis, speed: F64) -> Vector {
  (u, v) = (Int(about.next), Int(about.next.next))
  var velocity = zero_vector
  velocity[u] = vector[v].scaled(-speed)
  velocity[v] = vector[u].scaled(speed)
  velocity
}

// A turn's angle, and its axis in the base's frame.
data Hinge { angle: Linear, direction: Vector }

spec fn hinges_avoid(hinges: [Hinge], code: Code, joint: JointId) -> Bool {
  every hinge in hinges { avoid(hinge.direction, code, joint) }
}

// This multiplies the rotation matrix out from the base, which takes at most 18 operations for a
// turn. Each turn's axis is a column of the product so far, so without gears the spins come free.
fn derive_orientation(
  edit code: Code,
  chain: Simplified,
  rotations: [Rotation],
  inputs: [JointId],
) -> OrientationFormulas {
  claim result.spins.size == inputs.size
    and every at, spin in result.spins { spin.joint == inputs[at] }
  claim code.extends(old code)
  claim every joint: JointId {
    if rotations_avoid(rotations, old code, joint) { result.avoids(code, joint) }
  }

  claim if chain.frames.size == 1 and chain.frames[0].turn is none { rotate never called }

  var rows = by_axis(row => unit_vector(row)), hinges = List<Hinge>()
  for (frame, turn) in chain.lasting_turns() {
    invariant code.extends(old code)
    invariant every joint: JointId {
      if rotations_avoid(rotations, old code, joint) {
        vectors_avoid(rows, code, joint) and hinges_avoid(hinges, code, joint)
      }
    }

    hinges.push(Hinge { angle: turn.angle, direction: column(rows, Direction { axis: turn.axis }) })

    // A row is one of the base's axes as the frame sees it, so it turns the opposite way.
    rows = by_axis(row => rotate(edit code, rows[row], turn.axis, rotations[frame].reversed()))
  }

  own_axes = by_axis(own => {
    direction = chain.right_angles.direction_of(Direction { axis: Axis.all[own] })
    outputs(edit code, column(rows, direction))
  })

  OrientationFormulas { own_axes, spins: spins_for(edit code, hinges, inputs) }
}

fn unit_vector(along: Size) -> Vector {
  by_axis(axis => if axis == along { algebra.constant(1.0) } else { algebra.zero })
}

// Returns where one of a frame's directions points, given the rows of the frame's matrix.
fn column(rows: [Vector; 3], direction: Direction) -> Vector {
  sign = if direction.is_negative { -1.0 } else { 1.0 }
  by_axis(row => rows[row][Int(direction.axis)].scaled(sign))
}

fn spins_for(edit code: Code, hinges: [Hinge], inputs: [JointId]) -> List<Rate> {
  claim result.size == inputs.size and every at, rate in result { rate.joint == inputs[at] }
  claim code.extends(old code)
  claim every joint: JointId {
    if hinges_avoid(hinges, old code, joint) {
      every rate in result { outputs_avoid(rate.vector, code, joint) }
    }
  }

  var spins = List<Rate>()
  for input in inputs {
    vector = total_spin(edit code, hinges, input)
    spins.push(Rate { joint: input, vector: outputs(edit code, vector) })
  }

  spins
}

fn total_spin(edit code: Code, hinges: [Hinge], input: JointId) -> Vector {
  claim code.extends(old code)
  claim every joint: JointId {
    if hinges_avoid(hinges, old code, joint) { avoid(result, code, joint) }
  }

  var total = zero_vector
  for hinge in hinges {
    speed = hinge.angle.factor_of(input).to_float()
    total = add(edit code, total, by_axis(axis => hinge.direction[axis].scaled(speed)))
  }

  total
}

fn of_offset(edit code: Code, offset: [Linear; 3]) -> Vector {
  claim code.extends(old code)
  claim every joint: JointId {
    if (every length in offset { not length.has(joint) }) { avoid(result, code, joint) }
  }

  by_axis(axis => algebra.of_length(edit code, offset[axis]))
}

fn add(edit code: Code, a: Vector, b: Vector) -> Vector {
  claim code.extends(old code)
  claim every joint: JointId {
    if avoid(a, old code, joint) and avoid(b, old code, joint) { avoid(result, code, joint) }
  }

  by_axis(axis => algebra.add(edit code, a[axis], b[axis]))
}

fn rotate(edit code: Code, vector: Vector, about: Axis, by: Rotation) -> Vector {
  claim code.extends(old code)
  claim every joint: JointId {
    if avoid(vector, old code, joint) and by.avoids(old code, joint) { avoid(result, code, joint) }
  }

  (u, v) = (Int(about.next), Int(about.next.next))
  var turned = vector
  turned[u] = dot(edit code, [by.cosine, by.sine.negated()], [vector[u], vector[v]])
  turned[v] = dot(edit code, [by.sine, by.cosine], [vector[u], vector[v]])
  turned
}

fn dot(edit code: Code, a: [Value; 2], b: [Value; 2]) -> Value {
  claim code.extends(old code)
  claim every joint: JointId {
    if avoid(a, old code, joint) and avoid(b, old code, joint) { result.avoids(code, joint) }
  }

  first = algebra.multiply(edit code, a[0], b[0])
  second = algebra.multiply(edit code, a[1], b[1])
  algebra.add(edit code, first, second)
}

fn outputs(edit code: Code, vector: Vector) -> [Output; 3] {
  claim code.extends(old code)
  claim every joint: JointId {
    if avoid(vector, old code, joint) { outputs_avoid(result, code, joint) }
  }

  by_axis(axis => Output {
    line: vector[axis].unsigned_line(edit code),
    is_negated: vector[axis].factor < 0.0,
  })
}
