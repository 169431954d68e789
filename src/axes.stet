// Axes, and the 24 ways that right-angle turns can leave them. Such a turn only swaps axes and
// changes their signs, so it takes no arithmetic, and nothing can be rounded.

// A positive turn about an axis takes its `next` toward the one after that.
pub table Axis | next: Axis {
  x            | :y
  y            | :z
  z            | :x
}

// Builds a vector from its entries, which are numbered from 0 for x.
pub fn by_axis<T>(entry: fn(Size) -> T) -> [T; 3] { [entry(0), entry(1), entry(2)] }

pub data Direction { axis: Axis, is_negative: Bool = false }

// A number of right-angle turns.
pub type Quarters = Int where 0 <= it <= 3

// Where a frame's own axes point, after nothing but right-angle turns.
pub type RightAngles { x: Direction, y: Direction, z: Direction }
  // It's a rotation and never a mirror image, in which turns would go the wrong way.
  claim every axis: Axis { component(@z, axis) == cross(@x, @y, axis) }

pub fn unturned() -> RightAngles {
  claim every local: Direction { result.direction_of(local) == local }

  RightAngles { x: Direction { axis: :x }, y: Direction { axis: :y }, z: Direction { axis: :z } }
}

// Returns where one of the frame's own directions points.
pub fn RightAngles.direction_of(self, local: Direction) -> Direction {
  column = match local.axis {
    :x => @x
    :y => @y
    :z => @z
  }

  Direction { axis: column.axis, is_negative: column.is_negative != local.is_negative }
}

// Turns the frame about an axis of the frame around it.
pub fn RightAngles.turned(self, about: Axis, quarters: Quarters) -> RightAngles {
  claim every local: Direction {
    every axis: Axis {
      component(result.direction_of(local), axis)
        == rodrigues(@direction_of(local), about, quarters, axis)
    }
  }

  RightAngles {
    x: @x.turned(about, quarters),
    y: @y.turned(about, quarters),
    z: @z.turned(about, quarters),
  }
}

fn Direction.turned(self, about: Axis, quarters: Quarters) -> Direction {
  match quarters {
    0 => self
    1 => @quarter_turned(about)
    2 => @quarter_turned(about).quarter_turned(about)
    3 => @quarter_turned(about).quarter_turned(about).quarter_turned(about)
  }
}

fn Direction.quarter_turned(self, about: Axis) -> Direction {
  if @axis == about { return self }
  if @axis == about.next { return Direction { ..self, axis: @axis.next } }
  Direction { axis: about.next, is_negative: not @is_negative }
}

// Where a direction points after `count` right angles about another.
pub spec fn Direction.after_turn(self, about: Direction, count: Int) -> Direction {
  spec quarters = (if about.is_negative { -count } else { count }).floor_mod(4)
  claim every axis: Axis {
    component(result, axis) == rodrigues(self, about.axis, quarters, axis)
  }

  @turned(about.axis, (if about.is_negative { -count } else { count }).floor_mod(4))
}

// A description turns a frame about one of its own axes, and `RightAngles.turned` about an outer
// one. They come to the same thing.
pub proof fn own_axis_is_an_outer_one(
  frame: RightAngles,
  about: Direction,
  count: Int,
  quarters: Quarters,
) {
  spec outer = frame.direction_of(about)

  require quarters == (if outer.is_negative { -count } else { count }).floor_mod(4)

  claim every local: Direction {
    frame.turned(outer.axis, quarters).direction_of(local)
      == frame.direction_of(local.after_turn(about, count))
  }

  prove every local: Direction {
    frame.turned(outer.axis, quarters).direction_of(local)
      == frame.direction_of(local.after_turn(about, count))
  } by {
    prove frame.turned(outer.axis, quarters).direction_of(local)
      == frame.direction_of(local).turned(outer.axis, quarters)
    own = (if about.is_negative { -count } else { count }).floor_mod(4)
    prove quarters == if outer.is_negative == about.is_negative { own } else { (4 - own) % 4 }
    turns_commute(frame, about.axis, own, local)
  }
}

proof fn turns_commute(frame: RightAngles, about: Axis, quarters: Quarters, local: Direction) {
  spec outer = frame.direction_of(Direction { axis: about })
  claim frame.direction_of(local.turned(about, quarters)) == frame.direction_of(local)
    .turned(outer.axis, if outer.is_negative { (4 - quarters) % 4 } else { quarters })

  prove frame.x.axis != frame.y.axis
    and frame.z.axis != frame.x.axis
    and frame.z.axis != frame.y.axis
  prove frame.z.is_negative
    == ((frame.x.is_negative != frame.y.is_negative) != (frame.x.axis.next != frame.y.axis))
}

// One entry of a direction's unit vector, which is exactly 0, 1 or -1.
spec fn component(direction: Direction, axis: Axis) -> Int {
  if direction.axis != axis { 0 } else if direction.is_negative { -1 } else { 1 }
}

// One entry of the cross product of a and b.
spec fn cross(a: Direction, b: Direction, axis: Axis) -> Int {
  match axis {
    :x => component(a, :y) * component(b, :z) - component(a, :z) * component(b, :y)
    :y => component(a, :z) * component(b, :x) - component(a, :x) * component(b, :z)
    :z => component(a, :x) * component(b, :y) - component(a, :y) * component(b, :x)
  }
}

// One entry of the vector v after a turn about the axis k, by Rodrigues' formula:
// v cos + (k × v) sin + k (k · v) (1 - cos).
spec fn rodrigues(v: Direction, about: Axis, quarters: Int, axis: Axis) -> Int {
  (cos, sin) = match quarters {
    0 => (1, 0)
    1 => (0, 1)
    2 => (-1, 0)
    else => (0, -1)
  }

  k = Direction { axis: about }
  component(v, axis) * cos
    + cross(k, v, axis) * sin
    + component(k, axis) * component(v, about) * (1 - cos)
}

test "a right angle about z takes x to y, and y to -x" {
  turned = unturned().turned(:z, 1)
  expect turned.direction_of(Direction { axis: :x }) == Direction { axis: :y }
  expect turned.direction_of(Direction { axis: :y }) == Direction { axis: :x, is_negative: true }
  expect turned.turned(:z, 3) == unturned()
}
