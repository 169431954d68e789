// Reads the printed header as a C compiler would, to confirm that it's the code that was checked.
//
// Each expression is parsed by C's rules of precedence, and has to come to exactly the line that
// the formulas have for it. This shares nothing with c_header.stet, not even how names are spelled,
// so that a slip in one shows up in the other. It refuses any C that it doesn't know.
import crc
import scan { Scanner }
import ./code { Code, Operation }
import ./formulas { Formulas, Output }
import ./robot { JointId, Robot }

pub data Misprint { line: Int, message: Text }

pub Misprint is Shown {
  fn text(self) -> Text {
    "line {@line} of the C doesn't match the formulas: {@message}"
  }
}

const name_bytes = ascii_set_where(c => c is 'a'..='z' | 'A'..='Z' | '0'..='9' | '_')
const number_bytes = ascii_set("0123456789.e+-")
const checksum_bytes = ascii_set("0123456789ABCDEF")

// GCC joins two lines even if these come between the backslash and the LF.
const blank_bytes = ascii_set(" \t\u{b}\u{c}\u{0}")

type Reader {
  input: Scanner,
  code: read Code,
  joints: Map<Text, JointId> = Map(),     // By their fields' names.
  unassigned: Map<Text, Output> = Map(),  // By names such as tool_tip.position[0].
  variables: Map<Str, Output> = Map(),
  sines_and_cosines: Set<Size> = Set(),
}

pub fn confirm(header: Str, name: Str, robot: Robot, formulas: Formulas) {
  confirm_line_ends(header)
  var reader = Reader { input: scan.new(header, scan.Comments { line: "//" }), code: formulas.code }
  reader.read_header(header, name, robot, formulas) catch e {
    fail Misprint { line: e.line, message: e.message }
  }
}

// The scanner ends a comment at each LF and nowhere else, so a compiler has to do the same.
fn confirm_line_ends(header: Str) {
  var number = 0
  for line in header.split('\n') {
    number += 1
    if line.has('\r') {
      fail Misprint { line: number, message: "a CR would end it early" }
    }

    visible = line.trim_chars(blank_bytes)
    if visible.ends_with("\\") or visible.ends_with("??/") {
      fail Misprint { line: number, message: "C would join the next line to it" }
    }
  }
}

fn Reader.read_header(edit self, header: Str, name: Str, robot: Robot, formulas: Formulas) {
  @read_guard(header, name)
  @input.expect_token("#include <math.h>\n")
  if not robot.joints.is_empty() { @read_joints_struct(name, robot) }
  @read_tools_struct(name, robot, formulas)

  @input.expect_token("static inline void {name}_kinematics(")
  if not robot.joints.is_empty() { @input.expect_token("const struct {name}_joints *in,") }
  @input.expect_token("struct {name}_tools *out)")
  @input.expect_token("\{")
  if not robot.joints.is_empty() { _ = @input.eat_token("(void)in;") }
  while not @input.eat_token("}\n") { @read_statement() }
  if @unassigned.keys().first() is some(field) { fail @input.error("{field} is never set") }
  @input.expect_token("#endif\n")
  @input.expect_end()
}

fn Reader.read_guard(edit self, header: Str, name: Str) {
  @input.expect_token("#ifndef JOINTGEN_{name}_")
  digits = @input.eat_while(checksum_bytes)
  if not @input.eat("_H\n#define JOINTGEN_{name}_{digits}_H\n") {
    fail @input.error("the guard that's tested isn't the one that's defined")
  }

  rest = header.bytes[@input.offset()..]
  if digits.size != 8 or digits.parse_digits(16) != Int(crc.crc32(0, rest)) {
    fail @input.error("the guard doesn't have the checksum of what follows it")
  }
}

fn Reader.read_joints_struct(edit self, name: Str, robot: Robot) {
  @input.expect_token("struct {name}_joints \{")
  for id: JointId, joint in robot.joints {
    if joint.is_geared() { continue }
    @input.expect_token("double q_{joint.name};")
    @joints["q_{joint.name}"] = id
  }

  @input.expect_token("};")
}

fn Reader.read_tools_struct(edit self, name: Str, robot: Robot, formulas: Formulas) {
  @input.expect_token("struct {name}_tools \{")
  for tool in formulas.tools {
    @input.expect_token("struct \{")
    @read_field(tool.name, "position", tool.position)
    for rate in tool.rates {
      @read_field(tool.name, "per_{robot.joints[rate.joint].name}", rate.vector)
    }

    if tool.orientation is some(orientation) {
      @read_field(tool.name, "x_axis", orientation.own_axes[0])
      @read_field(tool.name, "y_axis", orientation.own_axes[1])
      @read_field(tool.name, "z_axis", orientation.own_axes[2])
      for spin in orientation.spins {
        @read_field(tool.name, "spin_{robot.joints[spin.joint].name}", spin.vector)
      }
    }

    @input.expect_token("} tool_{tool.name};")
  }

  @input.expect_token("};")
}

fn Reader.read_field(edit self, tool: Str, field: Str, vector: [Output; 3]) {
  @input.expect_token("double {field}[3];")
  for axis, output in vector {
    if @unassigned.put("tool_{tool}.{field}[{axis}]", output) is not none {
      fail @input.error("{field} is declared twice")
    }
  }
}

fn Reader.read_statement(edit self) {
  if @input.eat_token("const double ") { @read_definition() } else { @read_assignment() }
  @input.expect_token(";")
}

fn Reader.read_definition(edit self) {
  // No keyword, parameter or function that the code uses has such a name.
  name = @input.eat_word(name_bytes)
  if name.bytes is not ['s' | 'c' | 't', '0'..='9' | '_', ..] {
    fail @input.error("`{name}` isn't a safe name")
  }

  @input.expect_token("=")
  value = @read_sum()
  if @variables.put(name, value) is not none { fail @input.error("{name} is defined twice") }
}

fn Reader.read_assignment(edit self) {
  @input.expect_token("out->")
  field = @input.eat_until(' ')
  expected = @unassigned.swap_remove(field)
    else fail @input.error("{field} isn't a field that's still to be set")
  @input.expect_token("=")
  if @read_sum() != expected { fail @input.error("{field} gets the wrong value") }
}

fn Reader.read_sum(edit self) -> Output {
  var left = @read_product()
  loop {
    is_sum = @input.eat_token("+")
    if not is_sum and not @input.eat_token("-") { return left }
    right = @read_product()
    if left.is_negated or right.is_negated { fail @input.error("a term has a sign of its own") }
    left =
      @find(if is_sum { :sum(left.line, right.line) } else { :difference(left.line, right.line) })
  }
}

// C takes -a * b as (-a) * b, which is exactly -(a * b).
fn Reader.read_product(edit self) -> Output {
  var is_negated = @input.eat_token("-"), left = @read_factor()
  while @input.eat_token("*") {
    right = @read_factor()
    is_negated = is_negated != (left.is_negated != right.is_negated)
    left = @find(:product(left.line, right.line))
  }

  Output { line: left.line, is_negated: is_negated != left.is_negated }
}

fn Reader.read_factor(edit self) -> Output {
  if @input.skip_to_token() is some('0'..='9') { return @read_number() }
  match @input.eat_word(name_bytes) {
    "" => @read_bracketed()
    "in" => @read_joint()
    "sin" => @read_trigonometric(angle => :sine(angle))
    "cos" => @read_trigonometric(angle => :cosine(angle))
    name => @variables.get(name) else fail @input.error("{name} is used before it's defined")
  }
}

fn Reader.read_bracketed(edit self) -> Output {
  @input.expect_token("(")
  inside = @read_sum()
  @input.expect_token(")")
  inside
}

fn Reader.read_number(edit self) -> Output {
  // With only digits it would be an int, which C can overflow or read as octal.
  digits = @input.eat_word(number_bytes)
  if not digits.has('.') and not digits.has('e') { fail @input.error("{digits} isn't a double") }
  number = digits.to_float() else fail @input.error("{digits} isn't a double")
  @find(:number(number.bits()))
}

fn Reader.read_joint(edit self) -> Output {
  @input.expect_token("->")
  field = @input.eat_word(name_bytes)
  @find(:input(@joints.get(field) else fail @input.error("{field} isn't an input")))
}

fn Reader.read_trigonometric(edit self, operation: fn(Size) -> Operation) -> Output {
  angle = @read_bracketed()
  if angle.is_negated { fail @input.error("an angle has a sign of its own") }
  found = @find(operation(angle.line))
  if not @sines_and_cosines.add(found.line) {
    fail @input.error("a sine or cosine is computed twice")
  }

  found
}

fn Reader.find(self, operation: Operation) -> Output {
  line = @code.find(operation) else fail @input.error("the formulas have no such operation")
  Output { line, is_negated: false }
}
