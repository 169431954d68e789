// Derives each tool's formulas, as one piece of straight-line code.
//
// `derive_tool` takes one tool through the steps. frames.stet simplifies its chain, and each turn
// that's left gets a sine and a cosine. Those give its position and rates, and then its orientation
// if it asks. `derive` keeps just the lines that the results need, and renumbers them.
part formulas/positions, formulas/orientation, formulas/vectors
part formulas/results, formulas/renumbering, formulas/claim_terms

import ./algebra { Rotation, Rotations, Value }
import ./axes { Axis, Direction, by_axis }
import ./code { Code }
import ./fractions
import ./frames { Frame, Simplified }
import ./linear { Linear }
import ./robot { JointId, Robot, Tool }

pub fn derive(robot: Robot) -> Formulas {
  // A joint that can't move a tool is nowhere in its formulas, and one that can has a rate.
  claim result.tools.size == robot.tools().size
  claim every at, tool in robot.tools() {
    result.tools[at].has_just_joints_of(tool, linear.of_joints(robot), result.code)
  }

  // Just the tools that ask get axes and spins, with a spin for each rate, in the same order.
  claim every at, tool in robot.tools() { result.tools[at].is_oriented_as(tool) }

  // A comment stays with its own tool's name.
  claim every at, tool in robot.tools() { result.tools[at].is_labeled_as(tool) }

  // Across all the tools, no base angle has its sine and cosine derived twice, and there's no other
  // way to get one.
  claim before algebra.of_varying_angle(_, base) {
    every algebra.of_varying_angle(_, earlier) returned _ { earlier != base }
  }

  claim never uses Code.sine_and_cosine_for except [algebra.of_varying_angle]

  // Simplifying leaves lines behind that nothing uses, so it's done in a draft.
  var draft = Code(), known = Rotations(), formulas = Formulas { code: Code(), tools: [] }
  joint_values = linear.of_joints(robot)
  tools = robot.tools()
  for at, tool in tools {
    invariant known.are_in(draft) and formulas.tools.size == at
    invariant every done in 0..at {
      formulas.tools[done].has_just_joints_of(tools[done], joint_values, formulas.code)
    }

    invariant every done in 0..at { formulas.tools[done].is_oriented_as(tools[done]) }
    invariant every done in 0..at { formulas.tools[done].is_labeled_as(tools[done]) }
    invariant every algebra.of_varying_angle(_, base) returned _ { known.by_base.has(base) }

    drafted = derive_tool(edit draft, edit known, tool, joint_values)
    moved = formulas.code.copy_from(draft, drafted.lines())
    formulas.tools.push(drafted.renumbered(moved))
  }

  formulas
}

fn derive_tool(
  edit code: Code,
  edit known: Rotations,
  tool: Tool,
  joint_values: [Linear],
) -> ToolFormulas {
  proved require every value in joint_values { value.constant.value() == fractions.whole(0) }
  proved require known.are_in(code)
  claim known.are_in(code)
  claim result.has_just_joints_of(tool, joint_values, code)
  claim result.is_oriented_as(tool)
  claim result.is_labeled_as(tool)

  // Right angles take no arithmetic, so they can't round anything.
  claim if frames.has_only_right_angles(tool.chain) and not frames.has_turning_joint(tool.chain) {
    rotate never called
  }

  simplified = frames.of_chain(tool.chain, joint_values)
  chain = simplified.frames
  rotations = rotation_by_frame(edit code, edit known, chain)
  spec rotated = code
  travel = travel_by_frame(edit code, chain, rotations)
  position = outputs(edit code, travel[0])
  joints = linear.moving_joints(tool.chain, joint_values).keys().sorted()
  prove code.extends(rotated)
  prove every joint: JointId {
    if frames.avoid(chain, joint) { rotations_avoid(rotations, rotated, joint) }
  }

  prove every joint: JointId {
    if frames.avoid(chain, joint) { rotations_avoid(rotations, code, joint) }
  }

  prove every joint: JointId {
    if frames.avoid(chain, joint) { vectors_avoid(travel, code, joint) }
  }

  rates = rates_for(edit code, chain, rotations, travel, joints)
  prove code.extends(rotated)
  prove every joint: JointId {
    joints.has(joint) == linear.moves(joint, tool.chain, joint_values)
  }

  (name, comment) = (tool.name, tool.comment)
  if not tool.wants_orientation { return ToolFormulas { name, comment, position, rates } }
  orientation = derive_orientation(edit code, simplified, rotations, joints)
  ToolFormulas { name, comment, position, rates, orientation }
}

fn rotation_by_frame(edit code: Code, edit known: Rotations, chain: [Frame]) -> List<Rotation> {
  proved require known.are_in(code)
  claim known.are_in(code)
  claim every joint: JointId {
    if frames.avoid(chain, joint) { rotations_avoid(result, code, joint) }
  }

  var rotations = List<Rotation>()
  for frame in chain {
    invariant known.are_in(code)
    invariant every joint: JointId {
      if frames.avoid(chain, joint) { rotations_avoid(rotations, code, joint) }
    }

    rotations.push(algebra.of_angle(edit code, edit known, frame.turn?.angle else linear.zero()))
  }

  rotations
}
