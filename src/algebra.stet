// Arithmetic on symbolic values. It folds constants, drops zero terms and factors of one, and adds
// a line of code only for what's left.
import ./angles
import ./code { Code }
import ./linear { Linear }
import ./ratio { Ratio }
import ./robot { JointId }

// `factor` times what a line computes, or just `factor` if there's no line. Keeping the factor
// apart makes signs free, and lets like terms be combined. Zero never has a line.
pub type Value { pub readonly factor: F64, pub readonly line: Size? }

pub spec fn Value.avoids(self, code: Code, joint: JointId) -> Bool {
  if @line is some(line) { code.avoids(line, joint) }
}

pub const zero = Value { factor: 0.0, line: none }

pub fn constant(number: F64) -> Value { Value { factor: 1.0, line: none }.scaled(number) }
fn of_line(line: Size) -> Value { Value { factor: 1.0, line } }

pub fn Value.is_zero(self) -> Bool { @factor == 0.0 }
pub fn Value.negated(self) -> Value { @scaled(-1.0) }

pub fn Value.scaled(self, by: F64) -> Value {
  factor = @factor * by
  if factor == 0.0 { zero } else { Value { ..self, factor } }
}

// Returns the line that computes this value, apart from its sign.
pub fn Value.unsigned_line(self, edit code: Code) -> Size {
  claim code.extends(old code)
  claim every joint: JointId {
    if @avoids(old code, joint) { code.avoids(result, joint) }
  }

  size = @factor.abs()
  if @line is some(line) and size == 1.0 { return line }
  number = code.line_for(:number(size.bits()))
  line = @line else return number
  code.line_for(:product(number, line))
}

pub fn add(edit code: Code, a: Value, b: Value) -> Value {
  claim code.extends(old code)
  claim every joint: JointId {
    if a.avoids(old code, joint) and b.avoids(old code, joint) { result.avoids(code, joint) }
  }

  if a.is_zero() { return b }
  if b.is_zero() { return a }
  if a.line == b.line {
    return Value { ..a, factor: 1.0 }.scaled(a.factor + b.factor)
  }

  // k * x + k * y takes one product fewer as k * (x + y).
  if a.line is some(x) and b.line is some(y) and a.factor.abs() == b.factor.abs() {
    return add_lines(edit code, x, a.factor < 0.0, y, b.factor < 0.0).scaled(a.factor.abs())
  }

  x = a.unsigned_line(edit code)
  y = b.unsigned_line(edit code)
  add_lines(edit code, x, a.factor < 0.0, y, b.factor < 0.0)
}

// Reuses a line that has the same operands the other way around.
fn add_lines(edit code: Code, x: Size, is_x_negated: Bool, y: Size, is_y_negated: Bool) -> Value {
  claim code.extends(old code)
  claim every joint: JointId {
    if (old code).avoids(x, joint) and (old code).avoids(y, joint) { result.avoids(code, joint) }
  }

  if is_x_negated == is_y_negated {
    sum = of_line(code.find(:sum(y, x)) else code.line_for(:sum(x, y)))
    return if is_x_negated { sum.negated() } else { sum }
  }

  (plus, minus) = if is_y_negated { (x, y) } else { (y, x) }
  if code.find(:difference(minus, plus)) is some(line) { return of_line(line).negated() }
  of_line(code.line_for(:difference(plus, minus)))
}

pub fn multiply(edit code: Code, a: Value, b: Value) -> Value {
  claim code.extends(old code)
  claim every joint: JointId {
    if a.avoids(old code, joint) and b.avoids(old code, joint) { result.avoids(code, joint) }
  }

  if a.line is none { return b.scaled(a.factor) }
  if b.line is none { return a.scaled(b.factor) }
  x = a.unsigned_line(edit code)
  y = b.unsigned_line(edit code)
  line = code.find(:product(y, x)) else code.line_for(:product(x, y))
  of_line(line).scaled(a.factor.sign() * b.factor.sign())
}

pub fn of_length(edit code: Code, length: Linear) -> Value {
  claim code.extends(old code)
  claim every joint: JointId { length.has(joint) or result.avoids(code, joint) }

  joints = of_terms(edit code, length)
  add(edit code, joints, constant(length.constant.to_float()))
}

// Adding from the left lets a + b + c reuse a + b.
fn of_terms(edit code: Code, sum: Linear) -> Value {
  claim code.extends(old code)
  claim every joint: JointId { sum.has(joint) or result.avoids(code, joint) }

  var total = zero
  for term in sum.terms {
    input = of_line(code.line_for(:input(term.joint)))
    total = add(edit code, total, input.scaled(term.factor.to_float()))
  }

  total
}

// A turn, as the cosine and sine of its angle.
pub data Rotation { cosine: Value, sine: Value }

pub fn Rotation.reversed(self) -> Rotation { Rotation { ..self, sine: @sine.negated() } }

pub spec fn Rotation.avoids(self, code: Code, joint: JointId) -> Bool {
  @cosine.avoids(code, joint) and @sine.avoids(code, joint)
}

// Whether both are just a line or its negative, with no factor that was rounded.
spec fn Rotation.is_of_lines(self) -> Bool {
  @sine.line is not none
    and @sine.factor.abs() == 1.0
    and @cosine.line is not none
    and @cosine.factor.abs() == 1.0
}

pub spec fn Rotation.has_lines_of(self, other: Rotation) -> Bool {
  @is_of_lines()
    and ((@sine.line, @cosine.line) == (other.sine.line, other.cosine.line)
      or (@sine.line, @cosine.line) == (other.cosine.line, other.sine.line))
}

// The sines and cosines that one piece of code has so far, by their angles' bases.
pub type Rotations { pub readonly by_base: Map<Linear, Rotation> }
  claim every _, rotation in @by_base { rotation.is_of_lines() }

// Whether each one's lines are in `code`, and read only the joints of its own angle.
pub spec fn Rotations.are_in(self, code: Code) -> Bool {
  every base, rotation in @by_base {
    every joint: JointId { base.has(joint) or rotation.avoids(code, joint) }
  }
}

pub fn Rotations.new() -> Rotations { Rotations { by_base: Map() } }

// Related angles have one base, and so get the same two lines.
pub fn of_angle(edit code: Code, edit known: Rotations, angle: Linear) -> Rotation {
  spec base = angles.reduce(angle).base
  proved require known.are_in(code)
  claim known.are_in(code)
  claim code.extends(old code)
  claim every joint: JointId { angle.has(joint) or result.avoids(code, joint) }

  claim if not angle.terms.is_empty() {
    known.by_base.get(base) is some(shared) and result.has_lines_of(shared)
  }

  // No line is added for a fixed angle or a base that's known, and what's known stays as it is.
  claim if angle.terms.is_empty() or (old known).by_base.has(base) {
    code.lines == (old code).lines
  }

  claim every earlier, rotation in (old known).by_base {
    identical(known.by_base.get(earlier), some(rotation))
  }

  reduced = angles.reduce(angle)
  var rotation = if reduced.base.terms.is_empty() {
    of_fixed_angle(reduced.base.constant)
  } else {
    copy known.by_base.get_or_insert_by(
      reduced.base,
      () => of_varying_angle(edit code, reduced.base),
    )
  }

  spec unturned = rotation
  for _ in 0..reduced.quarters {
    invariant every joint: JointId { angle.has(joint) or rotation.avoids(code, joint) }
    invariant if unturned.is_of_lines() {
      rotation.is_of_lines() and rotation.has_lines_of(unturned)
    }

    rotation = Rotation { cosine: rotation.sine.negated(), sine: rotation.cosine }
  }

  if reduced.is_reversed { rotation.sine = rotation.sine.negated() }
  rotation
}

fn of_varying_angle(edit code: Code, angle: Linear) -> Rotation {
  claim result.is_of_lines()
  claim code.extends(old code)
  claim every joint: JointId { angle.has(joint) or result.avoids(code, joint) }

  joints = of_terms(edit code, angle)
  radians = add(edit code, joints, constant(angle.constant.to_float().to_radians()))
  line = radians.unsigned_line(edit code)
  (sine_line, cosine_line) = code.sine_and_cosine_for(line)
  (sine, cosine) = (of_line(sine_line), of_line(cosine_line))
  Rotation { cosine, sine: if radians.factor < 0.0 { sine.negated() } else { sine } }
}

// The two special cases let terms cancel that would otherwise differ in their last digit.
fn of_fixed_angle(degrees: Ratio) -> Rotation {
  claim result.sine.line is none and result.cosine.line is none

  size = degrees.to_float().abs()
  (cosine, sine) = if size == 45.0 {
    (F64(0.5).sqrt(), F64(0.5).sqrt())
  } else if size == 30.0 {
    (F64(0.75).sqrt(), 0.5)
  } else {
    (size.to_radians().cos(), size.to_radians().sin())
  }

  Rotation {
    cosine: constant(cosine),
    sine: constant(if degrees.is_negative() { -sine } else { sine }),
  }
}
