// Arithmetic on symbolic values. It folds constants, drops zero terms and factors of one, and adds
// a line of code only for what's left.
import ./code { Code }
import ./linear { Linear }
import ./ratio { Ratio }

// `factor` times what a line computes, or just `factor` if there's no line. Keeping the factor
// apart makes signs free, and lets like terms be combined. Zero never has a line.
pub type Value { pub readonly factor: F64, pub readonly line: Size? }

pub const zero = Value { factor: 0.0, line: none }

pub fn constant(number: F64) -> Value { Value { factor: 1.0, line: none }.scaled(number) }
fn of_line(line: Size) -> Value { Value { factor: 1.0, line } }

pub fn Value.is_zero(self) -> Bool { @factor == 0.0 }
pub fn Value.negated(self) -> Value { @scaled(-1.0) }

pub fn Value.scaled(self, by: F64) -> Value {
  factor = @factor * by
  if factor == 0.0 { zero } else { Value { ..self, factor } }
}

// Returns the line that computes this value, apart from its sign.
pub fn Value.unsigned_line(self, edit code: Code) -> Size {
  size = @factor.abs()
  if @line is some(line) and size == 1.0 { return line }
  number = code.line_for(:number(size.bits()))
  line = @line else return number
  code.line_for(:product(number, line))
}

pub fn add(edit code: Code, a: Value, b: Value) -> Value {
  if a.is_zero() { return b }
  if b.is_zero() { return a }
  if a.line == b.line {
    return Value { ..a, factor: 1.0 }.scaled(a.factor + b.factor)
  }

  // k * x + k * y takes one product fewer as k * (x + y).
  if a.line is some(x) and b.line is some(y) and a.factor.abs() == b.factor.abs() {
    return add_lines(edit code, x, a.factor < 0.0, y, b.factor < 0.0).scaled(a.factor.abs())
  }

  x = a.unsigned_line(edit code)
  y = b.unsigned_line(edit code)
  add_lines(edit code, x, a.factor < 0.0, y, b.factor < 0.0)
}

// Reuses a line that has the same operands the other way around.
fn add_lines(edit code: Code, x: Size, is_x_negated: Bool, y: Size, is_y_negated: Bool) -> Value {
  if is_x_negated == is_y_negated {
    sum = of_line(code.find(:sum(y, x)) else code.line_for(:sum(x, y)))
    return if is_x_negated { sum.negated() } else { sum }
  }

  (plus, minus) = if is_y_negated { (x, y) } else { (y, x) }
  if code.find(:difference(minus, plus)) is some(line) { return of_line(line).negated() }
  of_line(code.line_for(:difference(plus, minus)))
}

pub fn multiply(edit code: Code, a: Value, b: Value) -> Value {
  if a.line is none { return b.scaled(a.factor) }
  if b.line is none { return a.scaled(b.factor) }
  x = a.unsigned_line(edit code)
  y = b.unsigned_line(edit code)
  line = code.find(:product(y, x)) else code.line_for(:product(x, y))
  of_line(line).scaled(a.factor.sign() * b.factor.sign())
}

pub fn of_length(edit code: Code, length: Linear) -> Value {
  joints = of_terms(edit code, length)
  add(edit code, joints, constant(length.constant.to_float()))
}

// Adding from the left lets a + b + c reuse a + b.
fn of_terms(edit code: Code, sum: Linear) -> Value {
  var total = zero
  for term in sum.terms {
    input = of_line(code.line_for(:input(term.joint)))
    total = add(edit code, total, input.scaled(term.factor.to_float()))
  }

  total
}

// A turn, as the cosine and sine of its angle.
pub data Rotation { cosine: Value, sine: Value }

// Angles that differ only by their sign or by right angles get the same two lines, since each is
// reduced to one that starts with a positive term, and has a constant of at most 45 degrees.
pub fn of_angle(edit code: Code, angle: Linear) -> Rotation {
  is_reversed = angle.terms.first() is some(first) and first.factor.is_negative()
  forward = if is_reversed { angle.negated() } else { angle }
  (quarters, degrees) = forward.constant.split_right_angles()
  var rotation = if forward.terms.is_empty() {
    of_fixed_angle(degrees)
  } else {
    of_varying_angle(edit code, forward.with_constant(degrees))
  }

  for _ in 0..quarters {
    rotation = Rotation { cosine: rotation.sine.negated(), sine: rotation.cosine }
  }

  if is_reversed { rotation.sine = rotation.sine.negated() }
  rotation
}

fn of_varying_angle(edit code: Code, angle: Linear) -> Rotation {
  joints = of_terms(edit code, angle)
  radians = add(edit code, joints, constant(angle.constant.to_float().to_radians()))
  line = radians.unsigned_line(edit code)
  sine = of_line(code.line_for(:sine(line)))
  cosine = of_line(code.line_for(:cosine(line)))
  Rotation { cosine, sine: if radians.factor < 0.0 { sine.negated() } else { sine } }
}

// The two special cases let terms cancel that would otherwise differ in their last digit.
fn of_fixed_angle(degrees: Ratio) -> Rotation {
  size = degrees.to_float().abs()
  (cosine, sine) = if size == 45.0 {
    (F64(0.5).sqrt(), F64(0.5).sqrt())
  } else if size == 30.0 {
    (F64(0.75).sqrt(), 0.5)
  } else {
    (size.to_radians().cos(), size.to_radians().sin())
  }

  Rotation {
    cosine: constant(cosine),
    sine: constant(if degrees.is_negative() { -sine } else { sine }),
  }
}
