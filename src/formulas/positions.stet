// Derives a tool's position, and its rate for each input.
//
// It works from the tool back to the base, turning a vector at each frame. That takes four products
// for a turn, where a matrix takes twelve, and it never builds a sin² + cos² that would then have
// to be recognized as 1.
part of formulas

// Returns how far the chain travels in each frame and those below it, along the axes of the frame's
// parent. The first is therefore the tool's position.
fn travel_by_frame(edit code: Code, chain: [Frame], rotations: [Rotation]) -> List<Vector> {
  claim code.extends(old code)
  claim every joint: JointId {
    if frames.avoid(chain, joint) and rotations_avoid(rotations, old code, joint) {
      vectors_avoid(result, code, joint)
    }
  }

  var travel = List.filled(chain.size, zero_vector)
  for at, frame in reverse chain {
    invariant code.extends(old code)
    invariant every joint: JointId {
      if frames.avoid(chain, joint) and rotations_avoid(rotations, old code, joint) {
        vectors_avoid(travel, code, joint)
      }
    }

    own = of_offset(edit code, frame.offset)
    travel[at] = add(edit code, own, travel[at])
    turn = frame.turn else continue
    travel[at] = rotate(edit code, travel[at], turn.axis, rotations[at])
    travel[turn.parent] = add(edit code, travel[at], travel[turn.parent])
  }

  travel
}

fn rates_for(
  edit code: Code,
  chain: [Frame],
  rotations: [Rotation],
  travel: [Vector],
  inputs: [JointId],
) -> List<Rate> {
  claim result.size == inputs.size and every at, rate in result { rate.joint == inputs[at] }
  claim code.extends(old code)
  claim every joint: JointId {
    if rotations_avoid(rotations, old code, joint) and vectors_avoid(travel, old code, joint) {
      every rate in result { outputs_avoid(rate.vector, code, joint) }
    }
  }

  var rates = List<Rate>()
  for input in inputs {
    vector = rate_of_travel(edit code, chain, rotations, travel, input)
    rates.push(Rate { joint: input, vector: outputs(edit code, vector) })
  }

  rates
}

// The derivative of `travel_by_frame`. Where w = R(a) v, w' = R(a) v' + a' (axis × w), and since
// w is already known, the second term takes no new products.
fn rate_of_travel(
  edit code: Code,
  chain: [Frame],
  rotations: [Rotation],
  travel: [Vector],
  input: JointId,
) -> Vector {
  claim code.extends(old code)
  claim every joint: JointId {
    if rotations_avoid(rotations, old code, joint) and vectors_avoid(travel, old code, joint) {
      avoid(result, code, joint)
    }
  }

  var rates = List.filled(chain.size, zero_vector)
  for at, frame in reverse chain {
    invariant code.extends(old code)
    invariant every joint: JointId {
      if rotations_avoid(rotations, old code, joint) and vectors_avoid(travel, old code, joint) {
        vectors_avoid(rates, code, joint)
      }
    }

    own = by_axis(axis => algebra.constant(frame.offset[axis].factor_of(input).to_float()))
    rates[at] = add(edit code, own, rates[at])
    turn = frame.turn else continue
    carried = rotate(edit code, rates[at], turn.axis, rotations[at])
    swept = sweep(travel[at], turn.axis, turn.angle.factor_of(input).to_float())
    rates[at] = add(edit code, swept, carried)
    rates[turn.parent] = add(edit code, rates[at], rates[turn.parent])
  }

  rates[0]
}

// Returns the velocity of a vector's end, as it turns about an axis.
fn sweep(vector: Vector, about: Axis, speed: F64) -> Vector {
  (u, v) = (Int(about.next), Int(about.next.next))
  var velocity = zero_vector
  velocity[u] = vector[v].scaled(-speed)
  velocity[v] = vector[u].scaled(speed)
  velocity
}
