// Derives a tool's own axes, and its spin for each input.
//
// The axes are a whole matrix, so unlike the position they're worked out from the base to the tool.
part of formulas

// A turn's angle, and its axis in the base's frame.
data Hinge { angle: Linear, direction: Vector }

// This multiplies the rotation matrix out from the base, which takes at most 18 operations for a
// turn. Each turn's axis is a column of the product so far, so without gears the spins come free.
fn derive_orientation(
  edit code: Code,
  chain: Simplified,
  rotations: [Rotation],
  inputs: [JointId],
) -> OrientationFormulas {
  claim result.spins.size == inputs.size
    and every at, spin in result.spins { spin.joint == inputs[at] }
  claim code.extends(old code)
  claim every joint: JointId {
    if rotations_avoid(rotations, old code, joint) { result.avoids(code, joint) }
  }

  claim if chain.frames.size == 1 and chain.frames[0].turn is none { rotate never called }

  var rows = by_axis(row => unit_vector(row)), hinges = List<Hinge>()
  for (frame, turn) in chain.lasting_turns() {
    invariant code.extends(old code)
    invariant every joint: JointId {
      if rotations_avoid(rotations, old code, joint) {
        vectors_avoid(rows, code, joint) and hinges_avoid(hinges, code, joint)
      }
    }

    hinges.push(Hinge { angle: turn.angle, direction: column(rows, Direction { axis: turn.axis }) })

    // A row is one of the base's axes as the frame sees it, so it turns the opposite way.
    rows = by_axis(row => rotate(edit code, rows[row], turn.axis, rotations[frame].reversed()))
  }

  own_axes = by_axis(own => {
    direction = chain.right_angles.direction_of(Direction { axis: Axis.all[own] })
    outputs(edit code, column(rows, direction))
  })

  OrientationFormulas { own_axes, spins: spins_for(edit code, hinges, inputs) }
}

// Returns where one of a frame's directions points, given the rows of the frame's matrix.
fn column(rows: [Vector; 3], direction: Direction) -> Vector {
  sign = if direction.is_negative { -1.0 } else { 1.0 }
  by_axis(row => rows[row][Int(direction.axis)].scaled(sign))
}

fn spins_for(edit code: Code, hinges: [Hinge], inputs: [JointId]) -> List<Rate> {
  claim result.size == inputs.size and every at, rate in result { rate.joint == inputs[at] }
  claim code.extends(old code)
  claim every joint: JointId {
    if hinges_avoid(hinges, old code, joint) {
      every rate in result { outputs_avoid(rate.vector, code, joint) }
    }
  }

  var spins = List<Rate>()
  for input in inputs {
    vector = total_spin(edit code, hinges, input)
    spins.push(Rate { joint: input, vector: outputs(edit code, vector) })
  }

  spins
}

fn total_spin(edit code: Code, hinges: [Hinge], input: JointId) -> Vector {
  claim code.extends(old code)
  claim every joint: JointId {
    if hinges_avoid(hinges, old code, joint) { avoid(result, code, joint) }
  }

  var total = zero_vector
  for hinge in hinges {
    speed = hinge.angle.factor_of(input).to_float()
    total = add(edit code, total, by_axis(axis => hinge.direction[axis].scaled(speed)))
  }

  total
}
