import unicode
import ./testing/robots { random_description }

fn refusal(text: Str) -> Text {
  _ = parse(text) catch mistake {
    return if mistake.line is some(line) { "{line}: {mistake.message}" } else { mistake.message }
  }

  "accepted"
}

test "a tool's chain has its ancestors' steps in order, and no others" {
  robot = parse("""
    link upper on base  # a comment
      move z 1/4
      turning shoulder about -y

    link side on upper
      turn x 90
    tool tip on upper
      sliding plunge along x
    """)
  tools = robot.tools()
  expect tools.map(tool => tool.name) == ["tip"]
  expect robot.joints
    == [Joint { name: "shoulder", motion: :turn }, Joint { name: "plunge", motion: :slide }]
  expect tools[0].chain.map(step => (step.motion, step.direction.axis, step.direction.is_negative))
    == [(:slide, :z, false), (:turn, :y, true), (:slide, :x, false)]
  expect tools[0].chain[0].amount is :fixed(length) and length.to_float() == 0.25
  expect tools[0].chain[2].amount is :joint(id) and Int(id) == 1
}

test "a tool asks for orientation for itself, and not for the tools on it" {
  robot = parse("""
    tool jaw on base with orientation  # a comment
    tool lamp on jaw  # with orientation
    """)
  expect robot.tools().map(tool => tool.wants_orientation) == [true, false]
}

test "`with` and `orientation` are names like any other" {
  robot = parse("""
    tool with on base
      turning with about z
      sliding orientation along z
    tool orientation on with with orientation
    tool tip on orientation
    gear with = orientation
    """)
  expect robot.tools().map(tool => tool.wants_orientation) == [false, true, false]
  expect refusal("tool with on base\ntool tip on with orientation")
    == "2: expected the end of the line"
}

test "a file from Windows is read" {
  expect parse("\u{feff}tool t on base\r\n\tmove x 1\r\n") == parse("tool t on base\nmove x 1")
}

test "a comment doesn't swallow the steps after a lone CR" {
  expect refusal("tool t on base  # the tip\rmove x 1\r")
    == "1: a line has to end with LF, and not just CR"
  expect refusal("tool t on base  # the tip\r\r\nmove x 1  # the end\r") == "accepted"
}

test "a comment doesn't swallow the steps after the line separator that some editors type" {
  expect refusal("tool t on base  # the tip\u{2028}move x 1")
    == "1: a line has to end with LF, and not just U+2028"
  expect refusal("tool t on base  #\u{2028}  move x 1").starts_with("1: ")
  expect refusal("tool t on base  # the tip\u{2028}\nmove x 1") == "accepted"
}

// Unicode's whitespace is the tab, the spaces, and those that end a line.
test "a step is comment only if nothing that ends a line comes between it and the #" {
  for number in 0..0x10000 {
    between = Char.of(u32(number)) else continue
    ends_line =
      between.is_space() and between != '\t' and unicode.category(between) != :space_separator
    robot = parse("tool t on base  # the tip{between}move x 1") catch mistake {
      expect ends_line and mistake.line == 1
      continue
    }

    expect (between, robot.links[0].steps.size) == (between, if ends_line { 1 } else { 0 })
  }
}

test "a line break is refused just if it's inside its line, and else is read as an editor shows it" (
  seed: u32,
  place: u8,
) {
  var lines = random_description(seed).lines().map(line => "{line}")
  at = Int(place) % lines.size
  if each(false, true) { lines.insert(at, "") }
  line = "  {lines[at]}{each(" ", " # a note \t")}"
  line_break = each("\r", "\u{c}")
  for cut in 0..=line.size {
    (before, after) = (line.first_bytes(cut), line.last_bytes(line.size - cut))
    lines[at] = "{before}{line_break}{after}"
    text = lines.join("\n")
    if before.is_blank() or after.is_blank() {
      expect parse(text, keeps_comments: true)
        == parse(text.replace(line_break, "\n"), keeps_comments: true)
    } else {
      expect refusal(text).starts_with("{at + 1}: a line has to end with LF")
    }
  }
}

test "no line break of any kind can bring a comment up to the line before it" {
  line_break = each("\r", "\u{b}", "\u{c}", "\u{85}", "\u{2028}", "\u{2029}")
  expect refusal("tool t on base{line_break}{each("# the next joint", " #")}").starts_with("1: ")
}

// Returns the comment that's kept from a tool's line that has this ending.
fn kept_comment(ending: Str) -> Text? {
  parse("tool t on base{ending}", keeps_comments: true).links[0].comment
}

test "a comment is all that follows the first #, less the white space at both ends" {
  expect kept_comment("#\t±170°,  see drawing #12  \r\n") == "±170°,  see drawing #12"
  expect kept_comment(" with orientation ## spare") == "# spare"
  expect kept_comment(" #\u{a0}a\u{a0}b\u{3000}") == "a\u{a0}b"
  expect kept_comment(each("", " #", " #  \t\r\n", " #\u{a0}", "\n# on its own line")) is none
}

test "a line break that ends a comment isn't kept with it" {
  line_break = each("\r", "\u{b}", "\u{c}", "\u{85}", "\u{2028}", "\u{2029}")
  expect kept_comment(" # the tip{line_break} \r\n") == "the tip"
}

test "a joint and a tool with one name each keep their own comment, and only if asked" {
  text = """
    tool a on base  # the tool
      turning a about z  # the joint
      move x 1  # a move
      # a line of its own
      sliding b along x
    gear b = a  # a gear
    """
  robot = parse(text, keeps_comments: true)
  expect robot.links[0].comment == "the tool"
  expect robot.joints[0].comment == "the joint" and robot.joints[1].comment is none
  expect parse(text) == parse(text.lines().map(line => line.cut('#').0).join("\n"))
}

const bad_lines: List<(Text, Text)> = [
  ("slide x 1", "expected link, tool, move, turn, sliding, turning or gear"),
  ("link t on base", "`t` is already a link"),
  ("link base on t", "`base` is already a link"),
  ("link u on u", "there's no link named `u` above this line"),
  ("link u base", "expected `on`"),
  ("link 2nd on t", "expected a name, which starts with a letter"),
  ("link u on t with orientation", "only a tool can be `with orientation`"),
  ("tool u on t with", "expected `orientation`"),
  ("tool u on t with  # orientation", "expected `orientation`"),
  ("tool u on t with orientations", "expected `orientation`"),
  ("tool u on t withorientation", "expected the end of the line"),
  ("tool u on t with orientation with orientation", "expected the end of the line"),
  ("move x 1 with orientation", "expected the end of the line"),
  ("sliding q along x", "`q` is already a joint"),
  ("sliding r about x", "expected `along`"),
  ("turning r about w", "expected x, y, z, -x, -y or -z"),
  ("move x", "expected a number"),
  ("move x 1,5", "expected the end of the line"),
  ("move x 1 y 2", "expected the end of the line"),
  ("turn x 90deg", "`90deg` isn't a number that a double can hold"),
  ("move x 1e999", "`1e999` isn't a number that a double can hold"),
  ("move x 1e200/1e-200", "this fraction isn't a number that a double can hold"),
  ("move x 1e-200/1e200", "this fraction isn't a number that a double can hold"),
  ("move x 1/0", "division by zero"),
  ("gear q q", "expected `=`"),
  ("gear q =", "expected a name, which starts with a letter"),
  ("gear q = q + 90", "expected `*` and a joint after the ratio"),
  ("gear q = r", "there's no joint named `r`"),
  ("gear r = q", "there's no joint named `r`"),
  ("gear q = 2 * q", "the gears make `q` drive itself"),
]

test "a mistake is refused with its line" {
  (line, message) = bad_lines[each(0..bad_lines.size)]
  expect refusal("tool t on base\nturning q about z\n\n{line}\n") == "4: {message}"
}

test "a step needs a link, and a robot needs a tool" {
  expect refusal("move x 1") == "1: a step has to follow a link or a tool"
  expect refusal(each("", "link a on base"))
    == "there's no tool; add a line such as `tool tip on base`"
}

const three_joints = "tool t on base\nturning a about z\nturning b about z\nsliding c along x\n"

test "a gear can have several drivers, and can come before its joints" {
  robot = parse("gear a = -b+1/4*c - 2e-1 * b\n{three_joints}gear b = c")
  expect robot.joints[0].drivers.map(driver => (Int(driver.joint), driver.ratio.to_float()))
    == [(1, -1.0), (2, 0.25), (1, -0.2)]
  expect robot.drive_order.map(id => Int(id)) == [2, 1, 0]
}

test "a joint is geared once, and not in a circle" {
  expect refusal("{three_joints}gear a = b\ngear a = c") == "6: `a` is already geared"
  expect refusal("{three_joints}gear a = b\ngear b = c\ngear c = b")
    == "6: the gears make `b` drive itself"
}

// The formulas and the matrices both start from what's read, so the check can't see a misreading.
// These types plan a robot, which is then written out as text and also built directly.
type Few<T> = List<T> where it.size <= 6
type Divisor = Int where 1 <= it <= 9
data Number { hundredths: i16, divisor: Divisor }

data PlannedStep {
  motion: Motion,
  direction: Direction,
  fixed: Number?,
  drivers: Few<(u8, Number)>,
}

data PlannedLink { parent: u8?, is_tool: Bool, asks: Bool, steps: Few<PlannedStep> }

fn Number.value(self) -> Ratio {
  ratio.whole(@hundredths).divided_by(ratio.whole(100 * @divisor)) else panic("it's at least 100")
}

fn Number.sign(self) -> Str {
  if @hundredths < 0 { "-" } else { "+" }
}

fn Number.unsigned(self) -> Text {
  size = Int(@hundredths).abs()
  if @divisor == 1 { "{size / 100}.{(size % 100).zero_pad(2)}" } else { "{size}e-2/{@divisor}" }
}

type Plan {
  lines: List<Text> = [],
  gear_lines: List<Text> = [],
  links: List<Link> = [],
  joints: List<Joint> = [],
}

fn Plan.add_link(edit self, planned: PlannedLink) {
  at = @links.size
  parent = if at == 0 { none } else { planned.parent.map(number => LinkId(Int(number) % at)) }
  parent_name = parent.map(id => "l{Int(id)}") else "base"
  wants_orientation = planned.is_tool and planned.asks
  ending = if wants_orientation { " with orientation" } else { "" }
  @lines.push("{if planned.is_tool { "tool" } else { "link" }} l{at} on {parent_name}{ending}")
  var link = Link { name: "l{at}", parent, is_tool: planned.is_tool, wants_orientation }
  for step in planned.steps { link.steps.push(@add_step(step)) }
  @links.push(link)
}

fn Plan.add_step(edit self, planned: PlannedStep) -> Step {
  (motion, direction) = (planned.motion, planned.direction)
  axis = "{if direction.is_negative { "-" } else { "" }}{direction.axis.name}"
  if planned.fixed is some(number) {
    verb = if motion == :turn { "turn" } else { "move" }
    @lines.push("  {verb} {axis} {number.sign()}{number.unsigned()}  # {verb} x 1")
    return Step { motion, direction, amount: :fixed(number.value()) }
  }

  at = @joints.size
  @lines.push(
    if motion == :turn { "turning j{at} about {axis}" } else { "sliding j{at} along {axis}" }
  )
  var joint = Joint { name: "j{at}", motion }, terms = ""
  for (driver, number) in planned.drivers.first_items(at) {
    joint.drivers.push(Driver { joint: JointId(Int(driver) % at), ratio: number.value() })
    terms.add(" {number.sign()} {number.unsigned()} * j{Int(driver) % at}")
  }

  if joint.is_geared() { @gear_lines.push("gear j{at} ={terms}") }
  @joints.push(joint)
  Step { motion, direction, amount: :joint(JointId(at)) }
}

test "a robot is read exactly as it's written, wherever its gears are" (
  links: Few<PlannedLink>,
  last: PlannedLink,
  place: u8,
) {
  var plan = Plan {}
  for link in links { plan.add_link(link) }
  plan.add_link(PlannedLink { ..last, is_tool: true })
  var lines = copy plan.lines
  for line in plan.gear_lines { lines.insert(Int(place) % (plan.lines.size + 1), line) }

  robot = parse(lines.join(each("\n", "\r\n", "\n\n")))
  expect robot.links == plan.links
  expect robot.joints == plan.joints
}

test "a mistake anywhere in a description is refused with its own line" (seed: u32, place: u8) {
  var lines = random_description(seed).lines().map(line => "{line}")
  at = Int(place) % (lines.size + 1)
  lines.insert(at, each("move x", "link stray on nothing", "gear nothing = nothing", "turn q 1"))
  expect refusal(lines.join("\n")).starts_with("{at + 1}: ")
}
