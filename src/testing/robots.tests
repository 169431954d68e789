// Robots and descriptions that the tests of several modules use.
import random
import ../description
import ../robot { Robot }

// Returns a robot with one tool, from steps that are separated by commas.
pub fn arm(steps: Str, is_oriented: Bool = false) -> Robot {
  description.parse("{tool_line("tip", is_oriented)}\n{steps.replace(",", "\n")}")
}

fn tool_line(name: Str, is_oriented: Bool) -> Text {
  "tool {name} on base{if is_oriented { " with orientation" } else { "" }}"
}

// Describes a flat snake whose tool is `t`. Its first `free_count` joints set its bend, and `gear`
// says how each of the others follows them.
pub fn snake(
  segment_count: Int,
  free_count: Int,
  gear: fn(Int) -> Text,
  is_oriented: Bool = false,
) -> Text {
  var text = "{tool_line("t", is_oriented)}\n"
  for i in 0..segment_count {
    text.add("turning j{i} about z\nmove x 0.01\n")
    if i >= free_count { text.add("gear j{i} = {gear(i)}\n") }
  }

  text
}

// The elbow follows an input in encoder counts.
pub const encoder_arm = """
  link motor on base
    turning counts about z
  tool tip on base
    turning shoulder about z
    move x 0.4
    turning elbow about z
    move x 0.25
  gear elbow = 7.5e-9 * counts
  """

// There are few of each, so that steps often cancel or add up to right angles.
const directions: List<Text> = ["x", "y", "z", "z", "-x", "-y", "-z"]
const lengths: List<Text> = ["0", "1", "-1", "0.1", "0.2", "-0.3", "2/3", "2"]
const right_angles: List<Text> = ["0", "90", "-90", "180", "270", "-450"]
const other_angles: List<Text> = ["30", "60", "-30", "45", "135", "0.01", "360/7"]
const gear_ratios: List<Text> = ["- ", "- ", "+ ", "+ 2 * ", "- 1/2 * ", "+ 0 * "]

fn pick(edit rng: random.Rng, choices: [Text]) -> Text { choices[rng.below(choices.size)] }

// Describes a branching robot with at least one tool.
pub fn random_description(seed: u32, only_right_angles: Bool = false) -> Text {
  var rng = random.new(seed), text = "", parents: List<Text> = ["base"], joint_count = 0
  link_count = 1 + rng.below(6)
  for link in 0..link_count {
    kind = if link == link_count - 1 or rng.chance(0.3) { "tool" } else { "link" }
    text.add("{kind} l{link} on {pick(edit rng, parents.last_items(2))}\n")
    parents.push("l{link}")
    for _ in 0..rng.below(7) {
      direction = pick(edit rng, directions)
      choice = rng.below(if only_right_angles { 6 } else { 10 })
      text.add(match choice {
        0..=2 => "move {direction} {pick(edit rng, lengths)}\n"
        3..=4 => "turn {direction} {pick(edit rng, right_angles)}\n"
        5 => "sliding j{joint_count} along {direction}\n"
        6..=8 => "turning j{joint_count} about {direction}\n"
        else => "turn {direction} {pick(edit rng, other_angles)}\n"
      })

      if 5 <= choice <= 8 { joint_count += 1 }
    }
  }

  if only_right_angles { text } else { text + random_gears(edit rng, joint_count) }
}

// Makes each of a description's tools ask for its orientation, if `asks` says so for its name.
pub fn with_orientation(text: Str, asks: fn(Str) -> Bool) -> Text {
  lines = text.lines().map(line => {
    if line.words().list() is ["tool", name, ..] and asks(name) {
      "{line} with orientation"
    } else {
      "{line}"
    }
  })

  lines.join("\n")
}

// Most of this robot's tools ask for their orientation, unless `may_orient` is false.
pub fn random_robot(seed: u32, may_orient: Bool, only_right_angles: Bool = false) -> Robot {
  var rng = random.stream(seed, 2)
  text = random_description(seed, only_right_angles)
  description.parse(with_orientation(text, _ => may_orient and rng.chance(0.8)))
}

// A driver may be on any link, before or after the joint that it drives.
fn random_gears(edit rng: random.Rng, joint_count: Size) -> Text {
  var names = List.filled_by(joint_count, joint => "j{joint}"), text = ""
  rng.shuffle(edit names)
  for at, name in names {
    if at == 0 or rng.chance(0.65) { continue }
    text.add("gear {name} =")
    for _ in 0..=rng.below(2) {
      text.add(" {pick(edit rng, gear_ratios)}{pick(edit rng, names[..at])}")
    }

    text.add("\n")
  }

  text
}
