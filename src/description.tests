fn refusal(text: Str) -> Text {
  _ = parse(text) catch mistake {
    return if mistake.line is some(line) { "{line}: {mistake.message}" } else { mistake.message }
  }

  "accepted"
}

test "a tool's chain has its ancestors' steps in order, and no others" {
  robot = parse("""
    link upper on base  # a comment
      move z 1/4
      turning shoulder about -y

    link side on upper
      turn x 90
    tool tip on upper
      sliding plunge along x
    """)
  tools = robot.tools()
  expect tools.map(tool => tool.name) == ["tip"]
  expect robot.joints
    == [Joint { name: "shoulder", motion: :turn }, Joint { name: "plunge", motion: :slide }]
  expect tools[0].chain.map(step => (step.motion, step.direction.axis, step.direction.is_negative))
    == [(:slide, :z, false), (:turn, :y, true), (:slide, :x, false)]
  expect tools[0].chain[0].amount is :fixed(length) and length.to_float() == 0.25
  expect tools[0].chain[2].amount is :joint(id) and Int(id) == 1
}

test "a file from Windows is read" {
  expect parse("\u{feff}tool t on base\r\n\tmove x 1\r\n") == parse("tool t on base\nmove x 1")
}

const bad_lines: List<(Text, Text)> = [
  ("slide x 1", "expected link, tool, move, turn, sliding, turning or gear"),
  ("link t on base", "`t` is already a link"),
  ("link base on t", "`base` is already a link"),
  ("link u on u", "there's no link named `u` above this line"),
  ("link u base", "expected `on`"),
  ("link 2nd on t", "expected a name, which starts with a letter"),
  ("sliding q along x", "`q` is already a joint"),
  ("sliding r about x", "expected `along`"),
  ("turning r about w", "expected x, y, z, -x, -y or -z"),
  ("move x", "expected a number"),
  ("move x 1,5", "expected the end of the line"),
  ("move x 1 y 2", "expected the end of the line"),
  ("turn x 90deg", "`90deg` isn't a number that a double can hold"),
  ("move x 1e999", "`1e999` isn't a number that a double can hold"),
  ("move x 1e200/1e-200", "this fraction isn't a number that a double can hold"),
  ("move x 1e-200/1e200", "this fraction isn't a number that a double can hold"),
  ("move x 1/0", "division by zero"),
  ("gear q q", "expected `=`"),
  ("gear q =", "expected a name, which starts with a letter"),
  ("gear q = q + 90", "expected `*` and a joint after the ratio"),
  ("gear q = r", "there's no joint named `r`"),
  ("gear r = q", "there's no joint named `r`"),
  ("gear q = 2 * q", "the gears make `q` drive itself"),
]

test "a mistake is refused with its line" {
  (line, message) = bad_lines[each(0..bad_lines.size)]
  expect refusal("tool t on base\nturning q about z\n\n{line}\n") == "4: {message}"
}

test "a step needs a link, and a robot needs a tool" {
  expect refusal("move x 1") == "1: a step has to follow a link or a tool"
  expect refusal(each("", "link a on base"))
    == "there's no tool; add a line such as `tool tip on base`"
}

const three_joints = "tool t on base\nturning a about z\nturning b about z\nsliding c along x\n"

test "a gear can have several drivers, and can come before its joints" {
  robot = parse("gear a = -b+1/4*c - 2e-1 * b\n{three_joints}gear b = c")
  expect robot.joints[0].drivers.map(driver => (Int(driver.joint), driver.ratio.to_float()))
    == [(1, -1.0), (2, 0.25), (1, -0.2)]
  expect robot.drive_order.map(id => Int(id)) == [2, 1, 0]
}

test "a joint is geared once, and not in a circle" {
  expect refusal("{three_joints}gear a = b\ngear a = c") == "6: `a` is already geared"
  expect refusal("{three_joints}gear a = b\ngear b = c\ngear c = b")
    == "6: the gears make `b` drive itself"
}
