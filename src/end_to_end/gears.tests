// Joints that follow other joints.
import server/scenarios { CommandResult }
import ../testing/command { jointgen }
import ../testing/expected { Header, Tool, expect_header }
import ../testing/robots { encoder_arm, snake }

test "a mirrored joint shares its driver's sine and cosine" with scenarios {
  robot = """
    tool left on base
      turning open about z
      move x 1
    tool right on base
      turning mirror about z
      turn z 90
      move x 1
    gear mirror = -open
    """
  expect_header(jointgen(input: robot), Header {
    checksum: "23C678F8",
    joints: [("open", "radians")],
    tools: [
      Tool {
        name: "left",
        code: """
          s_open = sin(in->q_open)
          c_open = cos(in->q_open)
          position = [c_open, s_open, 0.0]
          per_open = [-s_open, c_open, 0.0]
          """,
      },
      Tool {
        name: "right",
        code: """
          position = [s_open, c_open, 0.0]
          per_open = [c_open, -s_open, 0.0]
          """,
      },
    ],
  })
}

test "a driver whose ratios cancel is still an input, but gives no rate" with scenarios {
  robot = """
    link drum on base
      turning motor about z
    tool tip on base
      sliding feed along x
      move y 2
    gear feed = 0.1 * motor + 0.2 * motor - 0.3 * motor
    """
  expect_header(jointgen(input: robot), Header {
    checksum: "05664FC1",
    joints: [("motor", "radians")],
    ignores_joints: true,
    tools: [
      Tool {
        name: "tip",
        code: """
          position = [0.0, 2.0, 0.0]
          """,
      },
    ],
  })
}

test "an input in encoder counts gets its header" with scenarios {
  header = jointgen(input: encoder_arm).stdout
  expect header.contains("#define JOINTGEN_arm_1506BF2F_H\n")
  expect header.contains("    const double t1 = 7.5e-9 * in->q_counts + in->q_shoulder;\n")
}

test "a subtraction may leave just a tiny ratio" with scenarios {
  robot = """
    link l on base
    turning a about z
    turning counts about z
    turning total about z
    tool t on base
    turning rel about z
    move x 1
    gear total = a + 7.5e-9 * counts
    gear rel = total - a
    """
  expect_header(jointgen(input: robot), Header {
    checksum: "BA4639BD",
    joints: [("a", "radians"), ("counts", "radians")],
    tools: [
      Tool {
        name: "t",
        code: """
          t1 = 7.5e-9 * in->q_counts
          s1 = sin(t1)
          c1 = cos(t1)
          position = [c1, s1, 0.0]
          per_counts = [-7.5e-9 * s1, 7.5e-9 * c1, 0.0]
          """,
      },
    ],
  })
}

// A snake's first three joints set its bend, and this is how joint i follows them.
fn through_a_train(i: Int) -> Text { "3 * j{i - 1} - 3 * j{i - 2} + j{i - 3}" }

// These are the train's net ratios.
fn straight_from_inputs(i: Int) -> Text {
  "{(i - 1) * (i - 2) / 2} * j0 - {i * (i - 2)} * j1 + {i * (i - 1) / 2} * j2"
}

test "a snake gets the same header through a train of gears as straight from its inputs"
    with scenarios {
  (count, is_oriented) = each((41, true), (74, false), (76, true))
  train = jointgen(input: snake(count, 3, through_a_train, is_oriented))
  straight = jointgen(input: snake(count, 3, straight_from_inputs, is_oriented))
  expect (train.exit_code, train.stdout) == (0, straight.stdout)
}

test "a geared snake of 41 segments gets the header with the known checksum" with scenarios {
  header = jointgen(input: snake(41, 3, through_a_train, is_oriented: true)).stdout
  expect header.contains("#define JOINTGEN_arm_1B4F2655_H\n")
}

test "a joint that drives itself is refused with its gear's line" with scenarios {
  expect jointgen(input: "tool tip on base\n  turning a about z\n  move x 1\ngear a = 2 * a\n")
    == CommandResult { exit_code: 1, stderr: "jointgen: line 4: the gears make `a` drive itself\n" }
}

test "C that loses its digits isn't printed, even under the limit on ratios" with scenarios {
  var robot = "tool t on base with orientation\nturning a about z\nturning m about z\n"
  robot.add("gear m = 299000 * a\n")
  for i in 0..300 {
    robot.add("turning j{i} about z\nturning k{i} about z\ngear k{i} = 0.68 * j{i}\n")
  }

  result = jointgen(input: robot)
  expect result is CommandResult { exit_code: 3, stdout: "", .. }
  expect result.stderr.starts_with("jointgen: no code was printed: at a sample pose, the x_axis")
}
