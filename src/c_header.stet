// Prints formulas as a C header. The C does the same operations in the same order as
// `Code.evaluate`, so even the parentheses that only affect rounding are kept.
//
// Every name from the description gets a prefix, since it might be a keyword or a macro in C. The
// include guard starts with none of those prefixes, and ends unlike the structs and the function.
import crc
import ./axes { Axis }
import ./code { Operation }
import ./formulas { Formulas, Output, ToolFormulas }
import ./robot { Robot }

// A piece that's used once is written where it's used, unless it's longer than this.
const max_inline_width = 40

const invisible_bytes = ascii_set_where(c => c <= ' ' or c == 0x7f)

type Form = atom | product | sum
type Expression { text: Text, form: Form }

type Printer {
  robot: read Robot,
  lines: [Operation],
  use_counts: List<Int>,
  expressions: List<Expression> = [],  // How to refer to each line that has been reached.
  angle_numbers: Map<Size, Int> = Map(),
  temporary_count: Int = 0,
  body: Text = "",
}

pub fn print(robot: Robot, formulas: Formulas, name: Str) -> Text {
  parameters = if robot.joints.is_empty() { "" } else { "const struct {name}_joints *in, " }
  guarded = """

    #include <math.h>

    {joints_struct(robot, name)}{tools_struct(robot, formulas, name)}
    static inline void {name}_kinematics({parameters}struct {name}_tools *out)
    \{
    {body(robot, formulas)}}

    #endif

    """

  // C skips a header whose guard it has seen. With the checksum, it reads one that has the same
  // name but differs, and refuses the second definitions.
  guard = "JOINTGEN_{name}_{crc.crc32(0, guarded).hex(8).upper_ascii()}_H"
  """
    // Generated by jointgen. Change the robot's description, and not this file.
    #ifndef {guard}
    #define {guard}
    {guarded}
    """
}

fn joints_struct(robot: Robot, name: Str) -> Text {
  if robot.joints.is_empty() { return "" }  // C has no empty structs.
  var text = "struct {name}_joints \{\n"
  for joint in robot.joints {
    if joint.is_geared() { continue }
    unit = match joint.motion {
      :turn => "radians"
      :slide => "length"
    }

    text.add("    double q_{joint.name};  // {unit}{comment_after(": ", joint.comment)}\n")
  }

  text + "};\n\n"
}

fn tools_struct(robot: Robot, formulas: Formulas, name: Str) -> Text {
  var text = """
    // Each vector is x, y and z in the base's frame. per_JOINT is how fast the position changes with
    // that joint, for each radian or unit of length.

    """
  if formulas.tools.any(tool => tool.orientation is not none) {
    text.add("""
      // x_axis, y_axis and z_axis are the tool's own axes. spin_JOINT is how fast the tool turns with
      // that joint, in radians for each radian or unit of length.

      """)
  }

  text.add("struct {name}_tools \{\n")
  for tool in formulas.tools {
    text.add("    struct \{\n")
    for (field, _) in fields(robot, tool) { text.add("        double {field}[3];\n") }
    text.add("    } tool_{tool.name};{comment_after("  // ", tool.comment)}\n")
  }

  text + "};\n"
}

// Returns the end of a line that carries a comment from the description, or "" if there's none.
fn comment_after(separator: Str, comment: Text?) -> Text {
  text = comment else return ""
  if would_join_next_line(text) { "{separator}{text} //" } else { "{separator}{text}" }
}

// C joins the next line to one that ends in a backslash, even in a comment, and C99 also spells
// that ??/. Compilers differ in which invisible characters they look past to find one.
fn would_join_next_line(comment: Str) -> Bool {
  visible = comment.trim_chars(invisible_bytes)
  visible.ends_with("\\") or visible.ends_with("??/")
}

// Returns a tool's vectors in the order that they're printed, each with its field's name.
fn fields(robot: Robot, tool: ToolFormulas) -> List<(Text, [Output; 3])> {
  var all: List<(Text, [Output; 3])> = [("position", tool.position)]
  for rate in tool.rates {
    all.push(("per_{robot.joints[rate.joint].name}", rate.vector))
  }

  orientation = tool.orientation else return all
  for own in Axis.all {
    all.push(("{own.name}_axis", orientation.own_axes[Int(own)]))
  }

  for spin in orientation.spins {
    all.push(("spin_{robot.joints[spin.joint].name}", spin.vector))
  }

  all
}

fn body(robot: Robot, formulas: Formulas) -> Text {
  lines = formulas.code.lines
  var printer = Printer { robot, lines, use_counts: count_uses(formulas) }
  if not robot.joints.is_empty() and not lines.any(line => line is :input(_)) {
    printer.body.add("    (void)in;\n")
  }

  for at, tool in formulas.tools {
    if at > 0 { printer.body.add("\n") }
    printer.body.add("    // {tool.name}{comment_after(": ", tool.comment)}\n")
    for line in tool.lines() { printer.compute_through(line) }
    for (field, vector) in fields(robot, tool) {
      printer.assign("tool_{tool.name}.{field}", vector)
    }
  }

  printer.body
}

fn count_uses(formulas: Formulas) -> List<Int> {
  var counts = List.filled(formulas.code.lines.size, 0)
  for line in formulas.code.lines.flat_map(operation => operation.operands()) { counts[line] += 1 }
  for line in formulas.tools.flat_map(tool => tool.lines()) { counts[line] += 1 }
  counts
}

fn Printer.compute_through(edit self, last: Size) {
  for line in @expressions.size..last + 1 {
    expression = @compute(line)
    @expressions.push(expression)
  }
}

fn Printer.compute(edit self, line: Size) -> Expression {
  expression = match @lines[line] {
    :input(joint) => return atom("in->q_{@robot.joints[joint].name}")
    :number(bits) => return atom(literal(F64.from_bits(bits)))
    :sine(angle) => return @define_trigonometric("s", "sin", angle)
    :cosine(angle) => return @define_trigonometric("c", "cos", angle)
    :sum(a, b) => @binary(:sum, a, "+", b)
    :difference(a, b) => @binary(:sum, a, "-", b)
    :product(a, b) => @binary(:product, a, "*", b)
  }

  if @use_counts[line] == 1 and expression.text.size <= max_inline_width { return expression }
  @temporary_count += 1
  @define("t{@temporary_count}", expression.text)
}

fn Printer.binary(self, form: Form, a: Size, symbol: Str, b: Size) -> Expression {
  (left, right) = (@expressions[a], @expressions[b])
  left_text = left.bracketed_if(left.form == :sum and form == :product)
  right_text = right.bracketed_if(right.form == :sum or right.form == form)
  Expression { text: "{left_text} {symbol} {right_text}", form }
}

// The sine of one joint is named as in s_elbow, and that of any other angle as in s1.
fn Printer.define_trigonometric(edit self, prefix: Str, function: Str, angle: Size) -> Expression {
  suffix = if @lines[angle] is :input(joint) {
    "_{@robot.joints[joint].name}"
  } else {
    "{@angle_numbers.get_or_insert(angle, @angle_numbers.size + 1)}"
  }

  @define("{prefix}{suffix}", "{function}({@expressions[angle].text})")
}

fn Printer.define(edit self, name: Str, value: Str) -> Expression {
  @body.add("    const double {name} = {value};\n")
  atom(name)
}

fn Printer.assign(edit self, field: Str, vector: [Output; 3]) {
  for axis, output in vector {
    value = @expressions[output.line]
    text = if output.is_negated { "-{value.bracketed_if(value.form == :sum)}" } else { value.text }
    @body.add("    out->{field}[{axis}] = {text};\n")
  }
}

fn atom(take text: Text) -> Expression { Expression { text, form: :atom } }

fn Expression.bracketed_if(self, is_needed: Bool) -> Text {
  if is_needed { "({@text})" } else { @text }
}

// C reads this back as exactly the same double.
fn literal(number: F64) -> Text {
  text = "{number}"
  if text.has('.') or text.has('e') { text } else { text + ".0" }
}
