// Joints that follow other joints.
import server/scenarios
import ../testing/command { jointgen }
import ../testing/expected { Header, Tool, expect_header }

test "an input in encoder counts gets its header" with scenarios {
  robot = """
    link motor on base
      turning counts about z
    tool tip on base
      turning shoulder about z
      move x 0.4
      turning elbow about z
      move x 0.25
    gear elbow = 7.5e-9 * counts
    """
  header = jointgen(input: robot).stdout
  expect header.contains("#define JOINTGEN_arm_1506BF2F_H\n")
  expect header.contains("    const double t1 = 7.5e-9 * in->q_counts + in->q_shoulder;\n")
}

test "a subtraction may leave just a tiny ratio" with scenarios {
  robot = """
    link l on base
    turning a about z
    turning counts about z
    turning total about z
    tool t on base
    turning rel about z
    move x 1
    gear total = a + 7.5e-9 * counts
    gear rel = total - a
    """
  expect_header(jointgen(input: robot), Header {
    checksum: "BA4639BD",
    joints: [("a", "radians"), ("counts", "radians")],
    tools: [
      Tool {
        name: "t",
        code: """
          t1 = 7.5e-9 * in->q_counts
          s1 = sin(t1)
          c1 = cos(t1)
          position = [c1, s1, 0.0]
          per_counts = [-7.5e-9 * s1, 7.5e-9 * c1, 0.0]
          """,
      },
    ],
  })
}

// The snake's first three joints set its bend. `gear` says how each of the others follows them.
fn snake(segment_count: Int, ending: Str, gear: fn(Int) -> Text) -> Text {
  var text = "tool t on base{ending}\n"
  for i in 0..segment_count {
    text.add("turning j{i} about z\nmove x 0.01\n")
    if i >= 3 { text.add("gear j{i} = {gear(i)}\n") }
  }

  text
}

fn through_a_train(i: Int) -> Text { "3 * j{i - 1} - 3 * j{i - 2} + j{i - 3}" }

// These are the train's net ratios.
fn straight_from_inputs(i: Int) -> Text {
  "{(i - 1) * (i - 2) / 2} * j0 - {i * (i - 2)} * j1 + {i * (i - 1) / 2} * j2"
}

test "a snake gets the same header through a train of gears as straight from its inputs"
    with scenarios {
  (count, ending) = each((41, " with orientation"), (74, ""), (76, " with orientation"))
  train = jointgen(input: snake(count, ending, through_a_train))
  straight = jointgen(input: snake(count, ending, straight_from_inputs))
  expect (train.exit_code, train.stdout) == (0, straight.stdout)
}

test "a geared snake of 41 segments gets the header with the known checksum" with scenarios {
  header = jointgen(input: snake(41, " with orientation", through_a_train)).stdout
  expect header.contains("#define JOINTGEN_arm_1B4F2655_H\n")
}
