// Derives each tool's formulas, as one piece of straight-line code.
//
// It works from the tool back to the base, turning a vector at each frame. That takes four products
// for a turn, where a matrix takes twelve, and it never builds a sin² + cos² that would then have
// to be recognized as 1.
import arrays
import ./algebra { Rotation, Value }
import ./axes { Axis }
import ./code { Code }
import ./frames { Frame }
import ./linear
import ./robot { Robot, Tool }

// `code` has no line that the tools don't need.
pub data Formulas { code: Code, tools: List<ToolFormulas> }
pub data ToolFormulas { name: Text, position: [Output; 3] }
pub data Output { line: Size, is_negated: Bool }

type Vector = [Value; 3]

const zero_vector: Vector = [algebra.zero; 3]

pub fn derive(robot: Robot) -> Formulas {
  // Simplifying leaves lines behind that nothing uses, so it's done in a draft.
  var draft = Code(), formulas = Formulas { code: Code(), tools: [] }
  for tool in robot.tools() {
    drafted = derive_tool(edit draft, tool)
    moved = formulas.code.copy_from(draft, drafted.lines())
    formulas.tools.push(drafted.renumbered(moved))
  }

  formulas
}

// Returns the lines that hold the tool's results.
pub fn ToolFormulas.lines(self) -> List<Size> { @position.map(output => output.line) }

fn ToolFormulas.renumbered(self, moved: Map<Size, Size>) -> ToolFormulas {
  ToolFormulas { ..self, position: renumber(@position, moved) }
}

fn renumber(vector: [Output; 3], moved: Map<Size, Size>) -> [Output; 3] {
  arrays.map(vector, output => Output { ..output, line: moved[output.line] })
}

// `values` has the value of each line.
pub fn Output.value(self, values: [F64]) -> F64 {
  if @is_negated { -values[@line] } else { values[@line] }
}

fn derive_tool(edit code: Code, tool: Tool) -> ToolFormulas {
  chain = frames.of_chain(tool.chain)
  rotations = chain.map(frame => algebra.of_angle(edit code, frame.turn?.angle else linear.zero()))
  travel = travel_by_frame(edit code, chain, rotations)
  ToolFormulas { name: tool.name, position: outputs(edit code, travel[0]) }
}

// Returns how far the chain travels in each frame and those below it, along the axes of the frame's
// parent. The first is therefore the tool's position.
fn travel_by_frame(edit code: Code, chain: [Frame], rotations: [Rotation]) -> List<Vector> {
  var travel = List.filled(chain.size, zero_vector)
  for at, frame in reverse chain {
    own = arrays.map(frame.offset, length => algebra.of_length(edit code, length))
    travel[at] = add(edit code, own, travel[at])
    turn = frame.turn else continue
    travel[at] = rotate(edit code, travel[at], turn.axis, rotations[at])
    travel[turn.parent] = add(edit code, travel[at], travel[turn.parent])
  }

  travel
}

fn add(edit code: Code, a: Vector, b: Vector) -> Vector {
  arrays.map([0, 1, 2], axis => algebra.add(edit code, a[axis], b[axis]))
}

fn rotate(edit code: Code, vector: Vector, about: Axis, by: Rotation) -> Vector {
  (u, v) = (Int(about.next), Int(about.next.next))
  var turned = vector
  turned[u] = dot(edit code, [by.cosine, by.sine.negated()], [vector[u], vector[v]])
  turned[v] = dot(edit code, [by.sine, by.cosine], [vector[u], vector[v]])
  turned
}

fn dot(edit code: Code, a: [Value; 2], b: [Value; 2]) -> Value {
  first = algebra.multiply(edit code, a[0], b[0])
  second = algebra.multiply(edit code, a[1], b[1])
  algebra.add(edit code, first, second)
}

fn outputs(edit code: Code, vector: Vector) -> [Output; 3] {
  arrays.map(vector, value => Output {
    line: value.unsigned_line(edit code),
    is_negated: value.factor < 0.0,
  })
}
