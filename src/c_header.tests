import crc
import random
import ./c_reader
import ./description
import ./testing/guards { with_fresh_guard, with_guard }
import ./testing/robots { arm, random_description, with_orientation }

fn header_of(robot: Robot, name: Str = "arm") -> Text { print(robot, formulas.derive(robot), name) }

test "fixed right angles print as exact zeros and ones" {
  expect header_of(arm("turn z 90, turn y 30.1, turn y 59.9, move x 1")).contains("""
        out->tool_tip.position[0] = 0.0;
        out->tool_tip.position[1] = 0.0;
        out->tool_tip.position[2] = -1.0;
    """)
}

test "sums are bracketed under a minus sign and in a product" {
  expect header_of(arm("sliding a along -x, move -x 2")).contains("[0] = -(in->q_a + 2.0);")
  expect header_of(arm("turning a about z, sliding b along x, move x 2")).contains("in->q_b + 2.0;")
  expect header_of(arm("turn z 60, sliding b along x, move x 2")).contains("[0] = 0.5 * t1;")
}

test "the function for a robot with no joints takes only `out`" {
  expect header_of(arm("move x 1")).contains("void arm_kinematics(struct arm_tools *out)")
  expect not header_of(arm("move x 1")).contains("arm_joints")
}

test "a literal is a double, with every digit" (number: F64) {
  if number.is_finite() {
    text = literal(number.abs())
    expect text.to_float() == number.abs() and text.parse_digits(10) is none
  }
}

test "a geared joint is neither an input nor a rate" {
  text = header_of(arm("turning screw about x, sliding nut along x, gear nut = 0.002 * screw"))
  expect text.contains("position[0] = 0.002 * in->q_screw;")
  expect text.contains("per_screw[0] = 0.002;")
  expect not text.contains("nut")
}

// The checksum was taken before a tool could ask for its orientation, with the guard of that time.
test "descriptions that don't ask for orientation give the code that they always gave" {
  var checksum: u32 = 0
  for seed in 0..500 {
    header = header_of(description.parse(random_description(u32(seed))))
    checksum = crc.crc32(checksum, with_guard(header, "JOINTGEN_arm_H"))
  }

  expect checksum == 1_383_575_865
}

// Leaves out the comments, as C does.
fn words_in(header: Str) -> List<Str> {
  header.lines().flat_map(line => line.cut_text("//").0.split_in(ascii_set(" ()[];,.*->")).list())
}

fn guard_of(header: Str) -> Str {
  words = words_in(header)
  words[(words.find("#define") else panic("a header has a guard")) + 1]
}

// The guard is an empty macro, so C would erase it anywhere but in the #ifndef and the #define.
fn guard_count(header: Str) -> Int { words_in(header).count(word => word == guard_of(header)) }

// Returns a robot whose joint and tool are both called `part`.
fn robot_with_part(part: Str) -> Robot {
  description.parse("tool {part} on base with orientation\nturning {part} about z\nmove x 1")
}

test "a joint's field isn't erased by the include guard" {
  expect guard_count(header_of(robot_with_part("kinematics_h"), "q")) == 2
}

// Each name in the C has a fixed piece and a chosen one, so this tries each name's start as --name,
// and each of the guard's ends as a joint's and a tool's name.
test "no choice of names makes the include guard a word of the code" {
  for word in Set.of(words_in(header_of(robot_with_part("a")))) {
    name = word.cut('_').0
    if not description.is_name(name) { continue }
    var end: Text? = guard_of(header_of(robot_with_part("a"), name))
    while end is some(part) {
      if description.is_name(part) {
        expect (name, part, guard_count(header_of(robot_with_part(part), name))) == (name, part, 2)
      }

      end = part.cut('_').1
    }
  }
}

// C skips a header whose guard it has seen, which is only harmless if it has seen that very header.
test "two headers have the same guard just if they're the same" (seed: u32, place: u8) {
  text = random_description(seed)
  var lines = text.lines().map(line => "{line}")
  at = Int(place) % lines.size
  lines[at].add(each("\nmove x 1e-15", "\nturn y 1", "\nsliding new along z", " # a note", "\n"))
  first = header_of(description.parse(text, keeps_comments: true))
  for other in [lines.join("\n"), with_orientation(text, _ => true), random_description(~seed)] {
    second = header_of(description.parse(other, keeps_comments: true))
    expect (guard_of(first) == guard_of(second)) == (first == second)
  }
}

// A plain model of --comments, which goes by the words of a description's line.
fn with_comment(header: Str, statement: Str, comment: Str) -> Text {
  match statement.words().list() {
    ["turning", name, ..] =>
      header.replace(" q_{name};  // radians\n", " q_{name};  // radians: {comment}\n")
    ["sliding", name, ..] =>
      header.replace(" q_{name};  // length\n", " q_{name};  // length: {comment}\n")
    ["tool", name, ..] => header
      .replace("} tool_{name};\n", "} tool_{name};  // {comment}\n")
      .replace("\n    // {name}\n", "\n    // {name}: {comment}\n")
    else => header
  }
}

test "each comment lands beside its own joint or tool, and nothing else changes" (seed: u32) {
  var rng = random.stream(seed, 3)

  // This gives the links and tools the same names as the joints.
  bare = with_orientation(random_description(seed), _ => rng.chance(0.5)).replace(" l", " j")
  plain = header_of(description.parse(bare, keeps_comments: false))
  var text = "", expected = plain
  for number, line in bare.lines() {
    if rng.chance(0.2) { text.add("# above line {number}\n") }
    text.add(line)
    if rng.chance(0.6) {
      text.add("  # on line {number}")
      expected = with_comment(expected, line, "on line {number}")
    }

    text.add("\n")
  }

  expect header_of(description.parse(text, keeps_comments: true)) == with_fresh_guard(expected)
  expect header_of(description.parse(text, keeps_comments: false)) == plain
}

const awkward_pieces: List<Text> = [
  "\\",
  "?",
  "??/",
  "/",
  "*",
  "#",
  "a",
  "°",
  " ",
  "\t",
  "\r",
  "\u{0}",
  "\u{c}",
  "\u{a0}",
  "\u{2028}",
]

test "whatever a comment holds, the header reads back as the formulas" (choices: List<u8>) {
  comment = choices.map(choice => awkward_pieces[Int(choice) % awkward_pieces.size]).join("")
  text = "tool t on base #{comment}\nturning a about z #{comment}\nmove x 1"
  robot = description.parse(text, keeps_comments: true) catch mistake {
    expect mistake.message.starts_with("a line has to end with LF")
    return
  }

  derived = formulas.derive(robot)
  expect c_reader.confirm(print(robot, derived, "arm"), "arm", robot, derived) succeeds
}
