// Multiplies a chain's transformations symbolically, in exact arithmetic.
//
// The orientation after any step is kept as a product of turns about x, y or z, followed by right
// angles. Right angles only rename axes, so a new turn can be moved in front of them. If it then
// has the same axis as the last turn, the two are parallel, and their angles are added.
import ./axes { Axis, Direction, Orientation }
import ./linear { Linear }
import ./robot { Step }

// The frame that's reached by turning the parent frame. The angle isn't zero, its constant is at
// most 45 degrees either way, and the axis isn't that of the parent's own turn.
pub data Turn { parent: Size, axis: Axis, angle: Linear }

// `offset` is how far the chain travels along each of this frame's axes.
pub data Frame { turn: Turn?, offset: [Linear; 3] }

type Walk {
  frames: List<Frame> = [new_frame(none)],
  frame_by_turn: Map<Turn, Size> = Map(),
  current: Size = 0,
  right_angles: Orientation = axes.unturned(),
}

// The chain ends at the sum of the frames' offsets. The first frame is the base's, which has no
// turn, and every other comes after its parent.
pub fn of_chain(chain: [Step], joint_values: [Linear]) -> List<Frame> {
  var walk = Walk {}
  for step in chain {
    direction = walk.right_angles.direction_of(step.direction)
    amount = match step.amount {
      :fixed(number) => linear.of_constant(number)
      :joint(id) => joint_values[Int(id)]
    }

    signed = if direction.is_negative { amount.negated() } else { amount }
    match step.motion {
      :slide => walk.slide(direction.axis, signed)
      :turn => walk.turn(direction.axis, signed)
    }
  }

  walk.frames
}

fn new_frame(take turn: Turn?) -> Frame {
  Frame { turn, offset: [linear.zero(), linear.zero(), linear.zero()] }
}

// Returns the current frame's own turn, if it's about this axis.
fn Walk.parallel_turn(self, axis: Axis) -> Turn? {
  if @frames[@current].turn is some(turn) and turn.axis == axis { turn } else { none }
}

fn Walk.slide(edit self, axis: Axis, length: Linear) {
  // A turn doesn't affect travel along its own axis, which therefore belongs to the parent frame.
  frame = @parallel_turn(axis)?.parent else @current
  edit offset = @frames[frame].offset[Int(axis)]
  offset = offset.plus(length)
}

fn Walk.turn(edit self, axis: Axis, angle: Linear) {
  so_far = @parallel_turn(axis) else Turn { parent: @current, axis, angle: linear.zero() }
  total = so_far.angle.plus(angle)
  (quarters, rest) = total.constant.split_right_angles()
  @right_angles = @right_angles.turned(axis, quarters)
  @enter(Turn { ..so_far, angle: total.with_constant(rest) })
}

// A chain that comes back to an earlier orientation, as a parallelogram does, reuses its frame.
fn Walk.enter(edit self, turn: Turn) {
  if turn.angle.is_zero() {
    @current = turn.parent
    return
  }

  @current = @frame_by_turn.get_or_insert(turn, @frames.size)
  if @current == @frames.size { @frames.push(new_frame(turn)) }
}
