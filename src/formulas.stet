// Derives each tool's formulas, as one piece of straight-line code.
//
// It works from the tool back to the base, turning a vector at each frame. That takes four products
// for a turn, where a matrix takes twelve, and it never builds a sin² + cos² that would then have
// to be recognized as 1. Only a tool's orientation, which is a whole matrix, goes the other way.
part formulas/results, formulas/renumbering, formulas/claim_terms

import ./algebra { Rotation, Rotations, Value }
import ./axes { Axis, Direction, by_axis }
import ./code { Code }
import ./fractions
import ./frames { Frame, Simplified }
import ./linear { Linear }
import ./robot { JointId, Robot, Tool }

type Vector = [Value; 3]

const zero_vector: Vector = [algebra.zero; 3]

pub fn derive(robot: Robot) -> Formulas {
  // A joint that can't move a tool is nowhere in its formulas, and one that can has a rate.
  claim result.tools.size == robot.tools().size
  claim every at, tool in robot.tools() {
    result.tools[at].has_just_joints_of(tool, linear.of_joints(robot), result.code)
  }

  // Just the tools that ask get axes and spins, with a spin for each rate, in the same order.
  claim every at, tool in robot.tools() { result.tools[at].is_oriented_as(tool) }

  // A comment stays with its own tool's name.
  claim every at, tool in robot.tools() { result.tools[at].is_labeled_as(tool) }

  // Across all the tools, no base angle has its sine and cosine derived twice, and there's no other
  // way to get one.
  claim before algebra.of_varying_angle(_, base) {
    every algebra.of_varying_angle(_, earlier) returned _ { earlier != base }
  }

  claim never uses Code.sine_and_cosine_for except [algebra.of_varying_angle]

  // Simplifying leaves lines behind that nothing uses, so it's done in a draft.
  var draft = Code(), known = Rotations(), formulas = Formulas { code: Code(), tools: [] }
  joint_values = linear.of_joints(robot)
  tools = robot.tools()
  for at, tool in tools {
    invariant known.are_in(draft) and formulas.tools.size == at
    invariant every done in 0..at {
      formulas.tools[done].has_just_joints_of(tools[done], joint_values, formulas.code)
    }

    invariant every done in 0..at { formulas.tools[done].is_oriented_as(tools[done]) }
    invariant every done in 0..at { formulas.tools[done].is_labeled_as(tools[done]) }
    invariant every algebra.of_varying_angle(_, base) returned _ { known.by_base.has(base) }

    drafted = derive_tool(edit draft, edit known, tool, joint_values)
    moved = formulas.code.copy_from(draft, drafted.lines())
    formulas.tools.push(drafted.renumbered(moved))
  }

  formulas
}

fn derive_tool(
  edit code: Code,
  edit known: Rotations,
  tool: Tool,
  joint_values: [Linear],
) -> ToolFormulas {
  proved require every value in joint_values { value.constant.value() == fractions.whole(0) }
  proved require known.are_in(code)
  claim known.are_in(code)
  claim result.has_just_joints_of(tool, joint_values, code)
  claim result.is_oriented_as(tool)
  claim result.is_labeled_as(tool)

  // Right angles take no arithmetic, so they can't round anything.
  claim if frames.has_only_right_angles(tool.chain) and not frames.has_turning_joint(tool.chain) {
    rotate never called
  }

  simplified = frames.of_chain(tool.chain, joint_values)
  chain = simplified.frames
  rotations = rotation_by_frame(edit code, edit known, chain)
  spec rotated = code
  travel = travel_by_frame(edit code, chain, rotations)
  position = outputs(edit code, travel[0])
  joints = linear.moving_joints(tool.chain, joint_values).keys().sorted()
  prove code.extends(rotated)
  prove every joint: JointId {
    if frames.avoid(chain, joint) { rotations_avoid(rotations, rotated, joint) }
  }

  prove every joint: JointId {
    if frames.avoid(chain, joint) { rotations_avoid(rotations, code, joint) }
  }

  prove every joint: JointId {
    if frames.avoid(chain, joint) { vectors_avoid(travel, code, joint) }
  }

  rates = rates_for(edit code, chain, rotations, travel, joints)
  prove code.extends(rotated)
  prove every joint: JointId {
    joints.has(joint) == linear.moves(joint, tool.chain, joint_values)
  }

  (name, comment) = (tool.name, tool.comment)
  if not tool.wants_orientation { return ToolFormulas { name, comment, position, rates } }
  orientation = derive_orientation(edit code, simplified, rotations, joints)
  ToolFormulas { name, comment, position, rates, orientation }
}

fn rotation_by_frame(edit code: Code, edit known: Rotations, chain: [Frame]) -> List<Rotation> {
  proved require known.are_in(code)
  claim known.are_in(code)
  claim every joint: JointId {
    if frames.avoid(chain, joint) { rotations_avoid(result, code, joint) }
  }

  var rotations = List<Rotation>()
  for frame in chain {
    invariant known.are_in(code)
    invariant every joint: JointId {
      if frames.avoid(chain, joint) { rotations_avoid(rotations, code, joint) }
    }

    rotations.push(algebra.of_angle(edit code, edit known, frame.turn?.angle else linear.zero()))
  }

  rotations
}

fn rates_for(
  edit code: Code,
  chain: [Frame],
  rotations: [Rotation],
  travel: [Vector],
  inputs: [JointId],
) -> List<Rate> {
  claim result.size == inputs.size and every at, rate in result { rate.joint == inputs[at] }
  claim code.extends(old code)
  claim every joint: JointId {
    if rotations_avoid(rotations, old code, joint) and vectors_avoid(travel, old code, joint) {
      every rate in result { outputs_avoid(rate.vector, code, joint) }
    }
  }

  var rates = List<Rate>()
  for input in inputs {
    vector = rate_of_travel(edit code, chain, rotations, travel, input)
    rates.push(Rate { joint: input, vector: outputs(edit code, vector) })
  }

  rates
}

// Returns how far the chain travels in each frame and those below it, along the axes of the frame's
// parent. The first is therefore the tool's position.
fn travel_by_frame(edit code: Code, chain: [Frame], rotations: [Rotation]) -> List<Vector> {
  claim code.extends(old code)
  claim every joint: JointId {
    if frames.avoid(chain, joint) and rotations_avoid(rotations, old code, joint) {
      vectors_avoid(result, code, joint)
    }
  }

  var travel = List.filled(chain.size, zero_vector)
  for at, frame in reverse chain {
    invariant code.extends(old code)
    invariant every joint: JointId {
      if frames.avoid(chain, joint) and rotations_avoid(rotations, old code, joint) {
        vectors_avoid(travel, code, joint)
      }
    }

    own = of_offset(edit code, frame.offset)
    travel[at] = add(edit code, own, travel[at])
    turn = frame.turn else continue
    travel[at] = rotate(edit code, travel[at], turn.axis, rotations[at])
    travel[turn.parent] = add(edit code, travel[at], travel[turn.parent])
  }

  travel
}

// The derivative of `travel_by_frame`. Where w = R(a) v, w' = R(a) v' + a' (axis × w), and since
// w is already known, the second term takes no new products.
fn rate_of_travel(
  edit code: Code,
  chain: [Frame],
  rotations: [Rotation],
  travel: [Vector],
  input: JointId,
) -> Vector {
  claim code.extends(old code)
  claim every joint: JointId {
    if rotations_avoid(rotations, old code, joint) and vectors_avoid(travel, old code, joint) {
      avoid(result, code, joint)
    }
  }

  var rates = List.filled(chain.size, zero_vector)
  for at, frame in reverse chain {
    invariant code.extends(old code)
    invariant every joint: JointId {
      if rotations_avoid(rotations, old code, joint) and vectors_avoid(travel, old code, joint) {
        vectors_avoid(rates, code, joint)
      }
    }

    own = by_axis(axis => algebra.constant(frame.offset[axis].factor_of(input).to_float()))
    rates[at] = add(edit code, own, rates[at])
    turn = frame.turn else continue
    carried = rotate(edit code, rates[at], turn.axis, rotations[at])
    swept = sweep(travel[at], turn.axis, turn.angle.factor_of(input).to_float())
    rates[at] = add(edit code, swept, carried)
    rates[turn.parent] = add(edit code, rates[at], rates[turn.parent])
  }

  rates[0]
}

// Returns the velocity of a vector's end, as it turns about an axis.
fn sweep(vector: Vector, about: Axis, speed: F64) -> Vector {
  (u, v) = (Int(about.next), Int(about.next.next))
  var velocity = zero_vector
  velocity[u] = vector[v].scaled(-speed)
  velocity[v] = vector[u].scaled(speed)
  velocity
}

// A turn's angle, and its axis in the base's frame.
data Hinge { angle: Linear, direction: Vector }

// This multiplies the rotation matrix out from the base, which takes at most 18 operations for a
// turn. Each turn's axis is a column of the product so far, so without gears the spins come free.
fn derive_orientation(
  edit code: Code,
  chain: Simplified,
  rotations: [Rotation],
  inputs: [JointId],
) -> OrientationFormulas {
  claim result.spins.size == inputs.size
    and every at, spin in result.spins { spin.joint == inputs[at] }
  claim code.extends(old code)
  claim every joint: JointId {
    if rotations_avoid(rotations, old code, joint) { result.avoids(code, joint) }
  }

  claim if chain.frames.size == 1 and chain.frames[0].turn is none { rotate never called }

  var rows = by_axis(row => unit_vector(row)), hinges = List<Hinge>()
  for (frame, turn) in chain.lasting_turns() {
    invariant code.extends(old code)
    invariant every joint: JointId {
      if rotations_avoid(rotations, old code, joint) {
        vectors_avoid(rows, code, joint) and hinges_avoid(hinges, code, joint)
      }
    }

    hinges.push(Hinge { angle: turn.angle, direction: column(rows, Direction { axis: turn.axis }) })

    // A row is one of the base's axes as the frame sees it, so it turns the opposite way.
    rows = by_axis(row => rotate(edit code, rows[row], turn.axis, rotations[frame].reversed()))
  }

  own_axes = by_axis(own => {
    direction = chain.right_angles.direction_of(Direction { axis: Axis.all[own] })
    outputs(edit code, column(rows, direction))
  })

  OrientationFormulas { own_axes, spins: spins_for(edit code, hinges, inputs) }
}

fn unit_vector(along: Size) -> Vector {
  by_axis(axis => if axis == along { algebra.constant(1.0) } else { algebra.zero })
}

// Returns where one of a frame's directions points, given the rows of the frame's matrix.
fn column(rows: [Vector; 3], direction: Direction) -> Vector {
  sign = if direction.is_negative { -1.0 } else { 1.0 }
  by_axis(row => rows[row][Int(direction.axis)].scaled(sign))
}

fn spins_for(edit code: Code, hinges: [Hinge], inputs: [JointId]) -> List<Rate> {
  claim result.size == inputs.size and every at, rate in result { rate.joint == inputs[at] }
  claim code.extends(old code)
  claim every joint: JointId {
    if hinges_avoid(hinges, old code, joint) {
      every rate in result { outputs_avoid(rate.vector, code, joint) }
    }
  }

  var spins = List<Rate>()
  for input in inputs {
    vector = total_spin(edit code, hinges, input)
    spins.push(Rate { joint: input, vector: outputs(edit code, vector) })
  }

  spins
}

fn total_spin(edit code: Code, hinges: [Hinge], input: JointId) -> Vector {
  claim code.extends(old code)
  claim every joint: JointId {
    if hinges_avoid(hinges, old code, joint) { avoid(result, code, joint) }
  }

  var total = zero_vector
  for hinge in hinges {
    speed = hinge.angle.factor_of(input).to_float()
    total = add(edit code, total, by_axis(axis => hinge.direction[axis].scaled(speed)))
  }

  total
}

fn of_offset(edit code: Code, offset: [Linear; 3]) -> Vector {
  claim code.extends(old code)
  claim every joint: JointId {
    if (every length in offset { not length.has(joint) }) { avoid(result, code, joint) }
  }

  by_axis(axis => algebra.of_length(edit code, offset[axis]))
}

fn add(edit code: Code, a: Vector, b: Vector) -> Vector {
  claim code.extends(old code)
  claim every joint: JointId {
    if avoid(a, old code, joint) and avoid(b, old code, joint) { avoid(result, code, joint) }
  }

  by_axis(axis => algebra.add(edit code, a[axis], b[axis]))
}

fn rotate(edit code: Code, vector: Vector, about: Axis, by: Rotation) -> Vector {
  claim code.extends(old code)
  claim every joint: JointId {
    if avoid(vector, old code, joint) and by.avoids(old code, joint) { avoid(result, code, joint) }
  }

  (u, v) = (Int(about.next), Int(about.next.next))
  var turned = vector
  turned[u] = dot(edit code, [by.cosine, by.sine.negated()], [vector[u], vector[v]])
  turned[v] = dot(edit code, [by.sine, by.cosine], [vector[u], vector[v]])
  turned
}

fn dot(edit code: Code, a: [Value; 2], b: [Value; 2]) -> Value {
  claim code.extends(old code)
  claim every joint: JointId {
    if avoid(a, old code, joint) and avoid(b, old code, joint) { result.avoids(code, joint) }
  }

  first = algebra.multiply(edit code, a[0], b[0])
  second = algebra.multiply(edit code, a[1], b[1])
  algebra.add(edit code, first, second)
}

fn outputs(edit code: Code, vector: Vector) -> [Output; 3] {
  claim code.extends(old code)
  claim every joint: JointId {
    if avoid(vector, old code, joint) { outputs_avoid(result, code, joint) }
  }

  by_axis(axis => Output {
    line: vector[axis].unsigned_line(edit code),
    is_negated: vector[axis].factor < 0.0,
  })
}
