// Derives each tool's formulas, as one piece of straight-line code.
//
// It works from the tool back to the base, turning a vector at each frame. That takes four products
// for a turn, where a matrix takes twelve, and it never builds a sin² + cos² that would then have
// to be recognized as 1.
import ./algebra { Rotation, Rotations, Value }
import ./axes { Axis, by_axis }
import ./code { Code }
import ./fractions
import ./frames { Frame }
import ./linear { Linear }
import ./robot { JointId, Robot, Tool }

// `code` has no line that the tools don't need.
pub data Formulas { code: Code, tools: List<ToolFormulas> }
pub data ToolFormulas { name: Text, position: [Output; 3], rates: List<Rate> }

// How fast the position changes with one joint. A tool has one for each joint that isn't geared,
// and is in its chain or drives one that is.
pub data Rate { joint: JointId, vector: [Output; 3] }

pub data Output { line: Size, is_negated: Bool }

type Vector = [Value; 3]

const zero_vector: Vector = [algebra.zero; 3]

pub fn derive(robot: Robot) -> Formulas {
  // Across all the tools, no base angle has its sine and cosine derived twice, and there's no other
  // way to get one.
  claim before algebra.of_varying_angle(_, base) {
    every algebra.of_varying_angle(_, earlier) returned _ { earlier != base }
  }

  claim never uses Code.sine_and_cosine_for except [algebra.of_varying_angle]

  // Simplifying leaves lines behind that nothing uses, so it's done in a draft.
  var draft = Code(), known = Rotations(), formulas = Formulas { code: Code(), tools: [] }
  joint_values = linear.of_joints(robot)
  for tool in robot.tools() {
    invariant every algebra.of_varying_angle(_, base) returned _ { known.by_base.has(base) }

    drafted = derive_tool(edit draft, edit known, tool, joint_values)
    moved = formulas.code.copy_from(draft, drafted.lines())
    formulas.tools.push(drafted.renumbered(moved))
  }

  formulas
}

// Whether a joint appears in a tool's formulas: as one that it has a rate for, or as an input.
pub spec fn ToolFormulas.mentions(self, code: Code, joint: JointId) -> Bool {
  any_reads(code, @position, joint)
    or any rate in @rates { rate.joint == joint or any_reads(code, rate.vector, joint) }
}

spec fn any_reads(code: Code, vector: [Output; 3], joint: JointId) -> Bool {
  any output in vector { code.reads(output.line, joint) }
}

// Returns the lines that hold the tool's results.
pub fn ToolFormulas.lines(self) -> List<Size> {
  claim every output in @position { result.has(output.line) }
  claim every rate in @rates {
    every output in rate.vector { result.has(output.line) }
  }

  @position.map(output => output.line)
    + @rates.flat_map(rate => rate.vector.map(output => output.line))
}

fn ToolFormulas.renumbered(self, moved: Map<Size, Size>) -> ToolFormulas {
  rates = @rates.map(rate => Rate { ..rate, vector: renumber(rate.vector, moved) })
  ToolFormulas { ..self, position: renumber(@position, moved), rates }
}

fn renumber(vector: [Output; 3], moved: Map<Size, Size>) -> [Output; 3] {
  by_axis(axis => Output { ..vector[axis], line: moved[vector[axis].line] })
}

// `values` has the value of each line.
pub fn Output.value(self, values: [F64]) -> F64 {
  if @is_negated { -values[@line] } else { values[@line] }
}

fn derive_tool(
  edit code: Code,
  edit known: Rotations,
  tool: Tool,
  joint_values: [Linear],
) -> ToolFormulas {
  proved require every value in joint_values { value.constant.value() == fractions.whole(0) }

  chain = frames.of_chain(tool.chain, joint_values)
  rotations = chain.map(
    frame => algebra.of_angle(edit code, edit known, frame.turn?.angle else linear.zero())
  )
  travel = travel_by_frame(edit code, chain, rotations)
  position = outputs(edit code, travel[0])
  rates = linear.moving_joints(tool.chain, joint_values).keys().sorted().map(joint => {
    rate = rate_of_travel(edit code, chain, rotations, travel, joint)
    Rate { joint, vector: outputs(edit code, rate) }
  })

  ToolFormulas { name: tool.name, position, rates }
}

// Returns how far the chain travels in each frame and those below it, along the axes of the frame's
// parent. The first is therefore the tool's position.
fn travel_by_frame(edit code: Code, chain: [Frame], rotations: [Rotation]) -> List<Vector> {
  var travel = List.filled(chain.size, zero_vector)
  for at, frame in reverse chain {
    own = by_axis(axis => algebra.of_length(edit code, frame.offset[axis]))
    travel[at] = add(edit code, own, travel[at])
    turn = frame.turn else continue
    travel[at] = rotate(edit code, travel[at], turn.axis, rotations[at])
    travel[turn.parent] = add(edit code, travel[at], travel[turn.parent])
  }

  travel
}

// The derivative of `travel_by_frame`. Where w = R(a) v, w' = R(a) v' + a' (axis × w), and since
// w is already known, the second term takes no new products.
fn rate_of_travel(
  edit code: Code,
  chain: [Frame],
  rotations: [Rotation],
  travel: [Vector],
  joint: JointId,
) -> Vector {
  var rates = List.filled(chain.size, zero_vector)
  for at, frame in reverse chain {
    own = by_axis(axis => algebra.constant(frame.offset[axis].factor_of(joint).to_float()))
    rates[at] = add(edit code, own, rates[at])
    turn = frame.turn else continue
    carried = rotate(edit code, rates[at], turn.axis, rotations[at])
    swept = sweep(travel[at], turn.axis, turn.angle.factor_of(joint).to_float())
    rates[at] = add(edit code, swept, carried)
    rates[turn.parent] = add(edit code, rates[at], rates[turn.parent])
  }

  rates[0]
}

// Returns the velocity of a vector's end, as it turns about an axis.
fn sweep(vector: Vector, about: Axis, speed: F64) -> Vector {
  (u, v) = (Int(about.next), Int(about.next.next))
  var velocity = zero_vector
  velocity[u] = vector[v].scaled(-speed)
  velocity[v] = vector[u].scaled(speed)
  velocity
}

fn add(edit code: Code, a: Vector, b: Vector) -> Vector {
  by_axis(axis => algebra.add(edit code, a[axis], b[axis]))
}

fn rotate(edit code: Code, vector: Vector, about: Axis, by: Rotation) -> Vector {
  (u, v) = (Int(about.next), Int(about.next.next))
  var turned = vector
  turned[u] = dot(edit code, [by.cosine, by.sine.negated()], [vector[u], vector[v]])
  turned[v] = dot(edit code, [by.sine, by.cosine], [vector[u], vector[v]])
  turned
}

fn dot(edit code: Code, a: [Value; 2], b: [Value; 2]) -> Value {
  first = algebra.multiply(edit code, a[0], b[0])
  second = algebra.multiply(edit code, a[1], b[1])
  algebra.add(edit code, first, second)
}

fn outputs(edit code: Code, vector: Vector) -> [Output; 3] {
  by_axis(axis => Output {
    line: vector[axis].unsigned_line(edit code),
    is_negated: vector[axis].factor < 0.0,
  })
}
