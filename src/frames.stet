// Multiplies a chain's transformations symbolically, in exact arithmetic.
//
// The orientation after any step is kept as a product of turns about x, y or z, followed by right
// angles. Right angles only rename axes, so a new turn can be moved in front of them. If it then
// has the same axis as the last turn, the two are parallel, and their angles are added.
import ./axes { Axis, Direction, RightAngles }
import ./fractions { Fraction }
import ./linear { Linear }
import ./robot { JointId, Step }

// The frame that's reached by turning the parent frame. The angle isn't zero, its constant is at
// most 45 degrees either way, and the axis isn't that of the parent's own turn.
pub data Turn { parent: Size, axis: Axis, angle: Linear }

// `offset` is how far the chain travels along each of this frame's axes.
pub data Frame { turn: Turn?, offset: [Linear; 3] }

// The chain ends at the sum of the frames' offsets. The first frame is the base's, which has no
// turn, and every other comes after its parent. The chain's end faces as the frame `last` does,
// after the right angles.
pub data Simplified { frames: List<Frame>, last: Size, right_angles: RightAngles }

type Walk {
  frames: List<Frame> = [new_frame(none)],
  frame_by_turn: Map<Turn, Size> = Map(),
  current: Size = 0,
  right_angles: RightAngles = axes.unturned(),
}
  claim @current < @frames.size and are_simplified(@frames)
  claim every turn, at in @frame_by_turn { at < @frames.size and @frames[at].turn == turn }

// However its angle was added up, no turn is left that's a fixed right angle, whose cosine a double
// would make 6e-17.
pub spec fn are_simplified(frames: [Frame]) -> Bool {
  frames.size > 0 and frames[0].turn is none and every at, frame in frames {
    if frame.turn is some(turn) {
      turn.parent < at and not turn.angle.is_zero() and turn.angle.constant.value().is_within_45()
    }
  }
}

// Whether a joint has no part in any of the frames' angles or offsets.
pub spec fn avoid(frames: [Frame], joint: JointId) -> Bool {
  every frame in frames {
    (every length in frame.offset { not length.has(joint) })
      and if frame.turn is some(turn) { not turn.angle.has(joint) }
  }
}

// Whether every fixed turn is a multiple of 90 degrees.
pub spec fn has_only_right_angles(chain: [Step]) -> Bool {
  every step in chain {
    if step.motion == :turn and step.amount is :fixed(degrees) {
      degrees.value().right_angles() is not none
    }
  }
}

pub spec fn has_turning_joint(chain: [Step]) -> Bool {
  any step in chain { step.motion == :turn and step.amount is :joint(_) }
}

spec fn has_no_fixed_turn(frames: [Frame]) -> Bool {
  every frame in frames {
    if frame.turn is some(turn) { turn.angle.constant.value() == fractions.whole(0) }
  }
}

// Where a direction of the chain's last frame points in the base's, counting only right angles.
spec fn heading(chain: [Step], local: Direction) -> Direction {
  last = chain.last() else return local
  earlier = chain[..chain.size - 1]
  if last.motion == :turn
      and last.amount is :fixed(degrees)
      and degrees.value().right_angles() is some(count) {
    return heading(earlier, local.after_turn(last.direction, count))
  }

  heading(earlier, local)
}

// How far such a chain goes along one of the base's axes: for each unit of an input, or by its
// fixed moves if `input` is none. Each move counts exactly once, forward or backward, or not at
// all.
pub spec fn exact_travel(
  chain: [Step],
  joint_values: [Linear],
  axis: Axis,
  input: JointId?,
) -> Fraction {
  last = chain.last() else return fractions.whole(0)
  earlier = chain[..chain.size - 1]
  so_far = exact_travel(earlier, joint_values, axis, input)
  direction = heading(earlier, last.direction)
  if last.motion == :turn or direction.axis != axis { return so_far }
  length = match last.amount {
    :fixed(number) => if input is none { number.value() } else { fractions.whole(0) }
    :joint(id) => if joint_values.get(Int(id)) is some(value) {
      value.part(input)
    } else {
      fractions.whole(0)
    }
  }

  so_far.plus(if direction.is_negative { length.negated() } else { length })
}

pub fn of_chain(chain: [Step], joint_values: [Linear]) -> Simplified {
  proved require every value in joint_values { value.constant.value() == fractions.whole(0) }
  claim are_simplified(result.frames)
  claim every joint: JointId {
    linear.moves(joint, chain, joint_values) or avoid(result.frames, joint)
  }

  // Right angles leave nothing behind to round: what's left of each turn is just joints.
  claim if has_only_right_angles(chain) { has_no_fixed_turn(result.frames) }

  // With no turning joint, no turn is left at all. The offset is exactly where the chain ends, and
  // the right angles are exactly where its axes point.
  claim if has_only_right_angles(chain) and not has_turning_joint(chain) {
    is_exact(result.frames, chain, joint_values) and every local: Direction {
      result.right_angles.direction_of(local) == heading(chain, local)
    }
  }

  var walk = Walk {}
  for at, step in chain {
    spec done = chain[..at]

    invariant if has_only_right_angles(done) { has_no_fixed_turn(walk.frames) }
    invariant if has_only_right_angles(done) { walk.faces_as(done) }
    invariant if has_only_right_angles(done) and not has_turning_joint(done) {
      is_exact(walk.frames, done, joint_values)
    }

    walk.take_step(step, joint_values, proof_only(chain[..at]))
  }

  Simplified { frames: walk.frames, last: walk.current, right_angles: walk.right_angles }
}

// Returns the turns that lead from the base to the last frame, each with the frame that it reaches.
// Turns that were undone on the way aren't among them.
pub fn Simplified.lasting_turns(self) -> List<(Size, Turn)> {
  claim if @frames.size == 1 and @frames[0].turn is none { result.is_empty() }

  var turns = List<(Size, Turn)>(), at = @last
  while @frames[at].turn is some(turn) {
    turns.push((at, turn))
    at = turn.parent
  }

  turns.reversed()
}

pub spec fn is_exact(frames: [Frame], chain: [Step], joint_values: [Linear]) -> Bool {
  frames.size == 1 and every axis: Axis {
    every input: JointId? {
      frames[0].offset[Int(axis)].part(input) == exact_travel(chain, joint_values, axis, input)
    }
  }
}

spec fn Walk.faces_as(self, chain: [Step]) -> Bool {
  every local: Direction { @right_angles.direction_of(local) == heading(chain, local) }
}

// `done` is the steps that it has taken so far.
fn Walk.take_step(edit self, step: Step, joint_values: [Linear], done: ProofOnly<List<Step>>) {
  spec was_square =
    has_only_right_angles([step]) and has_no_fixed_turn(old @frames) and (old self).faces_as(done)
  proved require every value in joint_values { value.constant.value() == fractions.whole(0) }
  claim every joint: JointId {
    if avoid(old @frames, joint) {
      avoid(@frames, joint) or linear.moves(joint, [step], joint_values)
    }
  }

  claim if was_square { has_no_fixed_turn(@frames) and @faces_as(done + [step]) }
  claim if was_square
      and not has_turning_joint([step])
      and is_exact(old @frames, done, joint_values) {
    is_exact(@frames, done + [step], joint_values)
  }

  direction = @right_angles.direction_of(step.direction)
  amount = match step.amount {
    :fixed(number) => linear.of_constant(number)
    :joint(id) => joint_values[Int(id)]
  }

  signed = if direction.is_negative { amount.negated() } else { amount }
  prove (done + [step])[..done.size] == done
  match step.motion {
    :slide => @slide(direction.axis, signed)
    :turn => {
      spec count = amount.constant.value().right_angles() else 0
      proof axes.own_axis_is_an_outer_one(
        @right_angles,
        step.direction,
        count,
        (if direction.is_negative { -count } else { count }).floor_mod(4),
      )
      @turn(direction.axis, signed)
    }
  }
}

fn new_frame(take turn: Turn?) -> Frame {
  Frame { turn, offset: [linear.zero(), linear.zero(), linear.zero()] }
}

// Returns the current frame's own turn, if it's about this axis.
fn Walk.parallel_turn(self, axis: Axis) -> Turn? {
  if @frames[@current].turn is some(turn) and turn.axis == axis { turn } else { none }
}

fn Walk.slide(edit self, axis: Axis, length: Linear) {
  claim every joint: JointId {
    if avoid(old @frames, joint) { avoid(@frames, joint) or length.has(joint) }
  }

  claim @right_angles == old @right_angles and @frames.size == old @frames.size
  claim every at, frame in @frames { frame.turn == (old @frames)[at].turn }
  claim if @frames.size == 1 {
    every along: Axis {
      every input: JointId? {
        was = (old @frames)[0].offset[Int(along)].part(input)
        @frames[0].offset[Int(along)].part(input)
          == if along == axis { was.plus(length.part(input)) } else { was }
      }
    }
  }

  // A turn doesn't affect travel along its own axis, which therefore belongs to the parent frame.
  frame = @parallel_turn(axis)?.parent else @current
  edit offset = @frames[frame].offset[Int(axis)]
  offset = offset.plus(length)
}

fn Walk.turn(edit self, axis: Axis, angle: Linear) {
  claim every joint: JointId {
    if avoid(old @frames, joint) { avoid(@frames, joint) or angle.has(joint) }
  }

  claim if has_no_fixed_turn(old @frames) and angle.constant.value().right_angles() is some(count) {
    has_no_fixed_turn(@frames)
      and @right_angles == (old @right_angles).turned(axis, count.floor_mod(4))
      and if old @frames.size == 1 and angle.terms.is_empty() { @frames == old @frames }
  }

  so_far = @parallel_turn(axis) else Turn { parent: @current, axis, angle: linear.zero() }
  total = so_far.angle.plus(angle)
  (quarters, rest) = total.constant.split_right_angles()

  prove if so_far.angle.terms.is_empty() and angle.terms.is_empty() { total.terms.is_empty() } by {
    prove if total.terms.size > 0 { total.has(total.terms[0].joint) }
  }

  @right_angles = @right_angles.turned(axis, quarters)
  @enter(Turn { ..so_far, angle: total.with_constant(rest) })
}

// A chain that comes back to an earlier orientation, as a parallelogram does, reuses its frame.
fn Walk.enter(edit self, turn: Turn) {
  proved require turn.parent < @frames.size and turn.angle.constant.value().is_within_45()
  claim every joint: JointId {
    if avoid(old @frames, joint) { avoid(@frames, joint) or turn.angle.has(joint) }
  }

  claim @right_angles == old @right_angles
  claim @frames == old @frames
    or (not turn.angle.is_zero()
      and @frames.size == old @frames.size + 1
      and (old @frames).is_prefix_of(@frames)
      and @frames[old @frames.size].turn == turn)

  if turn.angle.is_zero() {
    @current = turn.parent
    return
  }

  @current = @frame_by_turn.get_or_insert(turn, @frames.size)
  if @current == @frames.size { @frames.push(new_frame(turn)) }
}
