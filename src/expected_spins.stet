// Works out the spins that a tool should have, from the gears and the matrices.
import ./axes { by_axis }
import ./gears { Gears }
import ./matrices { Point }
import ./robot { JointId, Tool }

// How fast each of a chain's turning joints goes, for a unit of one input's speed.
pub data TurnRatios { input: JointId, ratios: List<(JointId, F64)> }

// Returns one for each spin that the tool should have, in the same order. An input that only drives
// slides has no ratios, and so a spin of zero.
pub fn turn_ratios_of(tool: Tool, gears: Gears) -> List<TurnRatios> {
  if not tool.wants_orientation { return [] }
  var by_input = Map<JointId, List<(JointId, F64)>>()
  for step in tool.chain {
    :joint(id) = step.amount else continue
    for term in gears.by_joint[Int(id)] {
      edit ratios = by_input.get_or_insert(term.input, [])
      if step.motion == :turn { ratios.push((id, term.ratio)) }
    }
  }

  by_input.keys().sorted().map(input => TurnRatios { input, ratios: by_input[input] })
}

// `by_joint` has each joint's spin, if it moves alone.
pub fn TurnRatios.spin(self, by_joint: [Point]) -> Point {
  by_axis(axis => @ratios.sum(((joint, ratio)) => ratio * by_joint[Int(joint)][axis]))
}
