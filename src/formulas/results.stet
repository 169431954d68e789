// What deriving gives: straight-line code, and which of its lines hold each tool's vectors.
part of formulas

// `code` has no line that the tools don't need.
pub data Formulas { code: Code, tools: List<ToolFormulas> }

pub data ToolFormulas {
  name: Text,
  comment: Text? = none,
  position: [Output; 3],
  rates: List<Rate>,
  orientation: OrientationFormulas? = none,
}

// The tool's own x, y and z axes, and its angular velocity for each joint that it has a rate for.
pub data OrientationFormulas { own_axes: [[Output; 3]; 3], spins: List<Rate> }

// How fast the position changes, or the tool turns, with one joint. A tool has one for each joint
// that isn't geared, and is in its chain or drives one that is.
pub data Rate { joint: JointId, vector: [Output; 3] }

pub data Output { line: Size, is_negated: Bool }

// `values` has the value of each line.
pub fn Output.value(self, values: [F64]) -> F64 {
  if @is_negated { -values[@line] } else { values[@line] }
}

// Returns the lines that hold the tool's results.
pub fn ToolFormulas.lines(self) -> List<Size> {
  claim every output in @position { result.has(output.line) }
  claim every rate in @rates {
    every output in rate.vector { result.has(output.line) }
  }

  claim if @orientation is some(orientation) { orientation.is_among(result) }

  lines = @position.map(output => output.line) + lines_of_rates(@rates)
  orientation = @orientation else return lines
  lines + orientation.lines()
}

fn OrientationFormulas.lines(self) -> List<Size> {
  claim @is_among(result)

  @own_axes.flat_map(vector => vector.map(output => output.line)) + lines_of_rates(@spins)
}

fn lines_of_rates(rates: [Rate]) -> List<Size> {
  claim every rate in rates {
    every output in rate.vector { result.has(output.line) }
  }

  rates.flat_map(rate => rate.vector.map(output => output.line))
}

spec fn OrientationFormulas.is_among(self, lines: [Size]) -> Bool {
  (every vector in @own_axes {
    every output in vector { lines.has(output.line) }
  })
    and every spin in @spins {
      every output in spin.vector { lines.has(output.line) }
    }
}
