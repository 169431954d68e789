import ./c_header
import ./testing/guards { with_fresh_guard, with_guard }
import ./testing/robots { arm, random_robot }

// Prints the robot's header, changes it, and says what the reader makes of that.
fn exact_verdict(robot: Robot, change: fn(Text) -> Text) -> Text {
  derived = formulas.derive(robot)
  confirm(change(c_header.print(robot, derived, "arm")), "arm", robot, derived) catch misprint {
    return misprint.message
  }

  "accepted"
}

// The same, but the guard is brought up to date, so that it isn't what gives the change away.
fn verdict(robot: Robot, change: fn(Text) -> Text) -> Text {
  exact_verdict(robot, text => with_fresh_guard(change(text)))
}

test "the printed C reads back as the formulas" (seed: u32) {
  expect exact_verdict(random_robot(seed, may_orient: each(false, true)), text => text)
    == "accepted"
}

test "the C reads back with extreme numbers, names from C, unused joints or none" {
  steps = each(
    "move x 1e300, move y -2.5e-300, move z 1e21, turn x 1e-7, move y 1e15",
    "turning in about z, move x 1, turning sin about x, turning t1 about y, sliding double along z",
    "turning roll about z, move z 1",
    "",
  )
  expect verdict(arm(steps), text => text) == "accepted"
}

test "brackets and spaces that C ignores are ignored" {
  robot = arm("sliding a along -x, gear b = 2 * a, sliding b along -y")
  for other in ["-(2.0 * in->q_a)", "(-2.0)*in->q_a", "2.0 * (-in->q_a)", "-(-(-2e0)) * in->q_a"] {
    expect verdict(robot, text => changed(text, "-2.0 * in->q_a", other)) == "accepted"
  }
}

fn changed(text: Str, from: Str, to: Str) -> Text {
  (before, after) = text.cut_text(from)
  "{before}{to}{after else panic("the header has no `{from}`:\n{text}")}"
}

const wrist =
  "turning a about z, move x 2, turning b about y, sliding c along -x, move -x 3, move z 1"

const no_such_operation = "the formulas have no such operation"

const slips: List<(Text, Text, Text)> = [
  ("c_b + s_b * t1", "(c_b + s_b) * t1", no_such_operation),
  ("s_b - c_b * t1", "s_b - c_b * in->q_c + 3.0", no_such_operation),
  ("s_b - c_b", "s_b + c_b", no_such_operation),
  ("2.0 + t3", "-2.0 + t3", "a term has a sign of its own"),
  ("sin(in->q_a)", "sin(-in->q_a)", "an angle has a sign of its own"),
  ("= -t6", "= t6", "tool_tip.per_a[0] gets the wrong value"),
  ("= t5", "= t6", "tool_tip.position[0] gets the wrong value"),
  ("3.0", "3.0000000000000004", no_such_operation),
  ("3.0", "3", "3 isn't a double"),
  ("3.0", "3.0.", "3.0. isn't a double"),
  ("q_c + ", "q_b + ", no_such_operation),
  ("q_c + ", "c + ", "c isn't an input"),
  ("double t6", "double t5", "t5 is defined twice"),
  ("double t6", "double sin", "`sin` isn't a safe name"),
  ("2.0 + t3", "2.0 + t4", "t4 is used before it's defined"),
  ("= s_b;", "= sin(in->q_b);", "a sine or cosine is computed twice"),
  ("per_c[2] =", "per_c[1] =", "tool_tip.per_c[1] isn't a field that's still to be set"),
  ("out->tool_tip.per_c[2]", "// ", "tool_tip.per_c[2] is never set"),
  ("double q_b;", "float q_b;", "expected `double q_b;`"),
  ("per_b[3]", "per_b[2]", "expected `double per_b[3];`"),
]

test "a slip in a bracket, a sign, a number or a name is refused" {
  (from, to, message) = slips[each(0..slips.size)]
  expect verdict(arm(wrist), text => changed(text, from, to)) == message
}

const orientation_slips: List<(Text, Text, Text)> = [
  ("y_axis[0] = -s_a", "y_axis[0] = s_a", "tool_tip.y_axis[0] gets the wrong value"),
  ("spin_b[1] = c_a", "spin_b[1] = s_a", "tool_tip.spin_b[1] gets the wrong value"),
  ("out->tool_tip.z_axis[2]", "// ", "tool_tip.z_axis[2] is never set"),
  ("out->tool_tip.spin_a[0]", "// ", "tool_tip.spin_a[0] is never set"),
  ("double x_axis[3];", "", "expected `double x_axis[3];`"),
  ("double spin_b[3];", "", "expected `double spin_b[3];`"),
]

test "a slip in an axis or a spin is refused" {
  (from, to, message) = orientation_slips[each(0..orientation_slips.size)]
  expect verdict(arm(wrist, is_oriented: true), text => changed(text, from, to)) == message
}

test "a guard has to be the checksum of all that follows it, in eight upper-case digits" {
  robot = arm("turning a about z, move x 0.25")
  digits = each("93E074A8", "93E074A9", "093E074A8", "")
  stale = "the guard doesn't have the checksum of what follows it"
  expect exact_verdict(robot, text => with_guard(text, "JOINTGEN_arm_{digits}_H"))
    == if digits == "93E074A8" { "accepted" } else { stale }
  expect exact_verdict(robot, text => changed(text, "// tip", "// top")) == stale
  expect exact_verdict(robot, text => text + "\n") == stale

  mismatched = "the guard that's tested isn't the one that's defined"
  expect exact_verdict(robot, text => changed(text, "93E074A8", "93E074A9")) == mismatched
  expect exact_verdict(robot, text => text.replace("93E074A8", "93e074a8")) == mismatched
}

test "a comment that would swallow the next line is refused" {
  comment = each("// tip", "// radians")
  ending = each("\\", "??/") + each("", " \t", "\u{0}", "\u{b}\u{c} \u{0}")
  expect verdict(arm(wrist), text => changed(text, comment, comment + ending))
    == "C would join the next line to it"
  expect verdict(arm(wrist), text => changed(text, comment, "{comment}{ending}.")) == "accepted"
}

test "a comment whose end C would take as code is refused" {
  expect verdict(arm(wrist), text => changed(text, "// tip", "// tip\rreturn;"))
    == "a CR would end it early"
}

test "no sign, bracket, digit or statement of the function can change unnoticed" (
  seed: u32,
  position: u16,
) {
  robot = random_robot(seed, may_orient: each(false, true))
  found = verdict(robot, text => {
    var lines = text.lines().map(line => "{line}")
    statements = List.filled_by(lines.size, at => at).filter(at => lines[at].contains(" = "))
    at = statements[Int(position) % statements.size]
    (target, value) = lines[at].cut('=')
    rest = value else ""
    lines[at] = match each(0..4) {
      0 if rest.contains(" + ") => "{target}={changed(rest, " + ", " - ")}"
      1 if rest.has('(') => "{target}={rest.replace("(", "").replace(")", "")}"
      2 if rest.has('.') => "{target}={changed(rest, ".", "1.")}"
      else => ""
    }

    lines.join("\n") + "\n"
  })

  expect found != "accepted"
}

test "two rates for one joint are refused" {
  robot = arm("sliding a along x")
  var wrong = formulas.derive(robot)
  wrong.tools[0].rates.push(wrong.tools[0].rates[0])
  confirm(c_header.print(robot, wrong, "arm"), "arm", robot, wrong) catch misprint {
    expect "{misprint}" == "line 17 of the C doesn't match the formulas: per_a is declared twice"
    return
  }

  expect false
}

type Operator = plus | minus | times

type Shape =
  | input(Bool)
  | number(u8)
  | wave(Bool, Box<Shape>)
  | binary(Operator, Box<Shape>, Box<Shape>)

fn line_of(edit code: Code, shape: Shape) -> Size {
  match shape {
    :input(is_second) => code.line_for(:input(JointId(if is_second { 1 } else { 0 })))
    :number(eighths) => code.line_for(:number((F64(eighths) / 8.0).bits()))
    :wave(is_sine, angle) => {
      line = line_of(edit code, angle)
      (sine, cosine) = code.sine_and_cosine_for(line)
      if is_sine { sine } else { cosine }
    }
    :binary(operator, left, right) => {
      a = line_of(edit code, left)
      b = line_of(edit code, right)
      code.line_for(match operator {
        :plus => :sum(a, b)
        :minus => :difference(a, b)
        :times => :product(a, b)
      })
    }
  }
}

// Robots seldom give some shapes, such as a sum that's used once, on the left of a product.
test "an expression of any shape reads back" (a: Shape, b: Shape, c: Shape, is_negated: Bool) {
  (outer, inner) = (each(Operator.all), each(Operator.all))
  shape: Shape = if each(false, true) {
    :binary(outer, Box.of(:binary(inner, Box.of(a), Box.of(b))), Box.of(c))
  } else {
    :binary(outer, Box.of(a), Box.of(:binary(inner, Box.of(b), Box.of(c))))
  }

  var code = Code()
  x = Output { line: line_of(edit code, shape), is_negated }
  zero = Output { line: line_of(edit code, :number(0)), is_negated: false }
  tool = formulas.ToolFormulas { name: "tip", position: [x, zero, zero], rates: [] }
  (robot, made_up) = (arm("sliding a along x, sliding b along y"), Formulas { code, tools: [tool] })
  expect confirm(c_header.print(robot, made_up, "arm"), "arm", robot, made_up) succeeds
}
