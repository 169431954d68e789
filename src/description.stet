// Reads the text that describes a robot. README.md has the format.
import scan { Scanner }
import unicode
import ./axes { Axis, Direction }
import ./ratio { Ratio }
import ./robot { Driver, Joint, JointId, Link, LinkId, Motion, Robot, Step }

// `line` is none if the mistake is in the description as a whole.
pub data Mistake { line: Int?, message: Text }

pub Mistake is Shown {
  fn text(self) -> Text {
    if @line is some(line) { "line {line}: {@message}" } else { @message }
  }
}

// Names go into the printed code, so they only have characters that C allows.
const name_bytes = ascii_set_where(c => c is 'a'..='z' | 'A'..='Z' | '0'..='9' | '_')

// This has letters too, so that "90deg" is refused as a whole.
const number_bytes = ascii_set_where(c => c is 'a'..='z' | 'A'..='Z' | '0'..='9' | '.' | '+' | '-')

type Reader {
  links: List<Link> = [],
  joints: List<Joint> = [],
  link_ids: Map<Text, LinkId> = Map(),
  joint_ids: Map<Text, JointId> = Map(),
  gears: Map<Text, Gear> = Map(),  // By the geared joint's name.
}

// A gear may name joints that come later, so its names are looked up at the end.
data Gear { line: Int, drivers: List<(Text, Ratio)> }

// With `keeps_comments`, each link and joint has the comment from its own line.
pub fn parse(text: Str, keeps_comments: Bool = false) -> Robot {
  var reader = Reader {}
  for index, line in text.trim_prefix("\u{feff}").lines() {
    if hidden_break(line) is some(name) {
      fail Mistake { line: index + 1, message: "a line has to end with LF, and not just {name}" }
    }

    (statement, comment) = line.cut('#')
    var input = scan.new(statement)
    if input.skip_to_token() is none { continue }
    kept = if keeps_comments { comment_text(comment) } else { none }
    reader.read_statement(edit input, index + 1, kept) catch e {
      fail Mistake { line: index + 1, message: e.message }
    }
  }

  reader.connect_gears()
  robot = reader.assemble()
  if not robot.links.any(link => link.is_tool) {
    fail Mistake { line: none, message: "there's no tool; add a line such as `tool tip on base`" }
  }

  robot
}

// An editor may show these as line breaks. A comment would then hide the steps after one, or land
// on the joint before one.
table break_name(character: Char) -> Str? {
  '\r'       => "CR"
  '\u{b}'    => "a vertical tab"
  '\u{c}'    => "a form feed"
  '\u{85}'   => "U+0085"
  '\u{2028}' => "U+2028"
  '\u{2029}' => "U+2029"
  else       => none
}

// Names a line break that has more than white space on both sides of it.
fn hidden_break(line: Str) -> Text? {
  for character in unicode.trim(line).chars {
    if break_name(character) is some(name) { return name }
  }

  none
}

// A comment that's only white space is no comment.
fn comment_text(after_sign: Str?) -> Text? {
  text = unicode.trim(try after_sign)
  if text.is_empty() { none } else { text }
}

pub fn is_name(word: Str) -> Bool {
  word.get(0) is some(first) and first.is_letter() and word.bytes.all(c => name_bytes.has(c))
}

fn Reader.read_statement(edit self, edit input: Scanner, line: Int, comment: Text?) {
  match input.eat_word(name_bytes) {
    "link" => @read_link(edit input, comment, is_tool: false)
    "tool" => @read_link(edit input, comment, is_tool: true)
    "move" => @add_step(read_fixed_step(edit input, :slide), input)
    "turn" => @add_step(read_fixed_step(edit input, :turn), input)
    "sliding" => @read_joint(edit input, comment, :slide, "along")
    "turning" => @read_joint(edit input, comment, :turn, "about")
    "gear" => @read_gear(edit input, line)
    else => fail input.error("expected link, tool, move, turn, sliding, turning or gear")
  }

  if input.skip_to_token() is not none { fail input.error("expected the end of the line") }
}

fn Reader.read_link(edit self, edit input: Scanner, comment: Text?, is_tool: Bool) {
  name = read_name(edit input)
  if name == "base" or @link_ids.has(name) { fail input.error("`{name}` is already a link") }
  read_keyword(edit input, "on")
  parent_name = read_name(edit input)
  parent = @link_ids.get(parent_name)
  if parent is none and parent_name != "base" {
    fail input.error("there's no link named `{parent_name}` above this line")
  }

  wants_orientation = input.eat_keyword("with", name_bytes)
  if wants_orientation {
    read_keyword(edit input, "orientation")
    if not is_tool { fail input.error("only a tool can be `with orientation`") }
  }

  @links.push(Link { name, parent, is_tool, wants_orientation, comment })
  @link_ids[name] = LinkId(@links.size - 1)
}

fn Reader.read_joint(
  edit self,
  edit input: Scanner,
  comment: Text?,
  motion: Motion,
  preposition: Str,
) {
  name = read_name(edit input)
  if @joint_ids.has(name) { fail input.error("`{name}` is already a joint") }
  read_keyword(edit input, preposition)
  direction = read_direction(edit input)
  @joints.push(Joint { name, motion, comment })
  id = JointId(@joints.size - 1)
  @joint_ids[name] = id
  @add_step(Step { motion, direction, amount: :joint(id) }, input)
}

fn Reader.add_step(edit self, take step: Step, input: Scanner) {
  edit link = @links.last() else fail input.error("a step has to follow a link or a tool")
  link.steps.push(step)
}

fn Reader.read_gear(edit self, edit input: Scanner, line: Int) {
  name = read_name(edit input)
  if @gears.has(name) { fail input.error("`{name}` is already geared") }
  if not input.eat_token("=") { fail input.error("expected `=`") }
  var drivers: List<(Text, Ratio)> = [read_driver(edit input)]
  while input.skip_to_token() is some('+' | '-') { drivers.push(read_driver(edit input)) }
  @gears[name] = Gear { line, drivers }
}

// Reads a term such as "elbow", "+ elbow" or "- 1/3 * elbow".
fn read_driver(edit input: Scanner) -> (Text, Ratio) {
  is_negative = not input.eat_token("+") and input.eat_token("-")
  var factor = ratio.whole(1)
  if input.skip_to_token() is some('0'..='9' | '.') {
    factor = read_number(edit input)
    if not input.eat_token("*") { fail input.error("expected `*` and a joint after the ratio") }
  }

  (read_name(edit input), if is_negative { factor.negated() } else { factor })
}

fn Reader.connect_gears(edit self) {
  for name, gear in @gears {
    geared = @find_joint(name, gear.line)
    @joints[Int(geared)].drivers = gear.drivers.map(((driver, factor)) => {
      Driver { joint: @find_joint(driver, gear.line), ratio: factor }
    })
  }
}

fn Reader.find_joint(self, name: Str, line: Int) -> JointId {
  @joint_ids.get(name) else fail Mistake { line, message: "there's no joint named `{name}`" }
}

fn Reader.assemble(self) -> Robot {
  Robot(@links, @joints) catch circle {
    name = @joints[Int(circle.joint)].name
    fail Mistake { line: @gears[name].line, message: "the gears make `{name}` drive itself" }
  }
}

fn read_fixed_step(edit input: Scanner, motion: Motion) -> Step {
  direction = read_direction(edit input)
  Step { motion, direction, amount: :fixed(read_number(edit input)) }
}

fn read_direction(edit input: Scanner) -> Direction {
  is_negative = input.eat_token("-")
  axis = Axis.from_name(input.eat_word(name_bytes))
    else fail input.error("expected x, y, z, -x, -y or -z")
  Direction { axis, is_negative }
}

fn read_keyword(edit input: Scanner, keyword: Str) {
  if input.eat_word(name_bytes) != keyword { fail input.error("expected `{keyword}`") }
}

fn read_name(edit input: Scanner) -> Text {
  name = input.eat_word(name_bytes)
  if not is_name(name) {
    fail input.error("expected a name, which starts with a letter")
  }

  name
}

// Reads a decimal, or a fraction such as 360/7.
fn read_number(edit input: Scanner) -> Ratio {
  numerator = read_decimal(edit input)
  if not input.eat_token("/") { return numerator }
  fraction =
    numerator.divided_by(read_decimal(edit input)) else fail input.error("division by zero")
  if not fraction.is_zero()
      and not F64.smallest_normal() <= fraction.to_float().abs() <= F64.max_value() {
    fail input.error("this fraction isn't a number that a double can hold")
  }

  fraction
}

fn read_decimal(edit input: Scanner) -> Ratio {
  word = input.eat_word(number_bytes)
  if word.is_empty() { fail input.error("expected a number") }
  ratio.from_decimal(word) else fail input.error("`{word}` isn't a number that a double can hold")
}
