// Tools that ask for their orientation.
import server/scenarios { CommandResult }
import ../testing/command { jointgen }
import ../testing/expected { Header, Tool, expect_header }

test "a fixed mount's axes are exact, and it has no spins" with scenarios {
  robot = """
    tool with on base with orientation  # a fixed mount
      turn z 90
      move x 2
      turn x 90
    """
  expect_header(jointgen(input: robot), Header {
    checksum: "29FA7530",
    tools: [
      Tool {
        name: "with",
        code: """
          position = [0.0, 2.0, 0.0]
          x_axis = [0.0, 1.0, 0.0]
          y_axis = [0.0, 0.0, 1.0]
          z_axis = [1.0, 0.0, 0.0]
          """,
      },
    ],
  })
}

test "a turn after the last offset counts" with scenarios {
  robot = """
    tool probe on base with orientation
      turn y 90
      move z 0.3
      turning roll about z
    """
  expect_header(jointgen(input: robot), Header {
    checksum: "3F1C175F",
    joints: [("roll", "radians")],
    tools: [
      Tool {
        name: "probe",
        code: """
          s_roll = sin(in->q_roll)
          c_roll = cos(in->q_roll)
          position = [0.3, 0.0, 0.0]
          per_roll = [0.0, 0.0, 0.0]
          x_axis = [0.0, s_roll, -c_roll]
          y_axis = [0.0, c_roll, s_roll]
          z_axis = [1.0, 0.0, 0.0]
          spin_roll = [1.0, 0.0, 0.0]
          """,
      },
    ],
  })
}

test "a parallelogram's opposite turns cancel" with scenarios {
  robot = """
    link bar on base
      turning lift about z
      move x 1
    tool tray on bar with orientation
      turning level about z
    gear level = -lift
    """
  expect_header(jointgen(input: robot), Header {
    checksum: "2A1B64BC",
    joints: [("lift", "radians")],
    tools: [
      Tool {
        name: "tray",
        code: """
          s_lift = sin(in->q_lift)
          c_lift = cos(in->q_lift)
          position = [c_lift, s_lift, 0.0]
          per_lift = [-s_lift, c_lift, 0.0]
          x_axis = [1.0, 0.0, 0.0]
          y_axis = [0.0, 1.0, 0.0]
          z_axis = [0.0, 0.0, 1.0]
          spin_lift = [0.0, 0.0, 0.0]
          """,
      },
    ],
  })
}

test "a slide that drives a turning joint spins the tool" with scenarios {
  robot = """
    tool drill on base with orientation
      sliding feed along z
      turning twist about -z
    gear twist = 1/2 * feed
    """
  expect_header(jointgen(input: robot), Header {
    checksum: "D0716686",
    joints: [("feed", "length")],
    tools: [
      Tool {
        name: "drill",
        code: """
          t1 = 0.5 * in->q_feed
          s1 = sin(t1)
          c1 = cos(t1)
          position = [0.0, 0.0, in->q_feed]
          per_feed = [0.0, 0.0, 1.0]
          x_axis = [c1, -s1, 0.0]
          y_axis = [s1, c1, 0.0]
          z_axis = [0.0, 0.0, 1.0]
          spin_feed = [0.0, 0.0, -0.5]
          """,
      },
    ],
  })
}

test "a motor that only drives a slide has a zero spin, and a tool on top has no axes"
    with scenarios {
  robot = """
    link drive on base
      turning motor about x
      turning spare about y
    tool camera on base with orientation
      turning pan about z
      sliding rise along z
      move x 1
    tool lamp on camera
      move z 1
    gear rise = 1/4 * motor
    """
  expect_header(jointgen(input: robot), Header {
    checksum: "0602B625",
    joints: [("motor", "radians"), ("spare", "radians"), ("pan", "radians")],
    tools: [
      Tool {
        name: "camera",
        code: """
          s_pan = sin(in->q_pan)
          c_pan = cos(in->q_pan)
          t1 = 0.25 * in->q_motor
          position = [c_pan, s_pan, t1]
          per_motor = [0.0, 0.0, 0.25]
          per_pan = [-s_pan, c_pan, 0.0]
          x_axis = [c_pan, s_pan, 0.0]
          y_axis = [-s_pan, c_pan, 0.0]
          z_axis = [0.0, 0.0, 1.0]
          spin_motor = [0.0, 0.0, 0.0]
          spin_pan = [0.0, 0.0, 1.0]
          """,
      },
      Tool {
        name: "lamp",
        code: """
          position = [c_pan, s_pan, t1 + 1.0]
          per_motor = [0.0, 0.0, 0.25]
          per_pan = [-s_pan, c_pan, 0.0]
          """,
      },
    ],
  })
}

test "parallel turns are combined in axes, and each has its spin" with scenarios {
  robot = """
    link shaft on base
      turning a about z
      turn x 90
    tool jaw on shaft with orientation
      move y 0.5
      turning b about y
    """
  expect_header(jointgen("--name wrist", input: robot), Header {
    name: "wrist",
    checksum: "0B9B4ADB",
    joints: [("a", "radians"), ("b", "radians")],
    tools: [
      Tool {
        name: "jaw",
        code: """
          t1 = in->q_a + in->q_b
          s1 = sin(t1)
          c1 = cos(t1)
          position = [0.0, 0.0, 0.5]
          per_a = [0.0, 0.0, 0.0]
          per_b = [0.0, 0.0, 0.0]
          x_axis = [c1, s1, 0.0]
          y_axis = [0.0, 0.0, 1.0]
          z_axis = [s1, -c1, 0.0]
          spin_a = [0.0, 0.0, 1.0]
          spin_b = [0.0, 0.0, 1.0]
          """,
      },
    ],
  })
}

test "a wrong use of `with` is refused with its line" with scenarios {
  on_link = "tool tip on base with orientation\n  turning a about z\nlink cuff on tip with orientation\n  move x 1\n"
  expect jointgen(input: on_link) == CommandResult {
    exit_code: 1,
    stderr: "jointgen: line 3: only a tool can be `with orientation`\n",
  }

  unfinished = "tool tip on base with orientation\ntool camera on base with\n  move x 1\n"
  expect jointgen(input: unfinished)
    == CommandResult { exit_code: 1, stderr: "jointgen: line 2: expected `orientation`\n" }
}

test "axes that fail the check aren't printed, though the position passes" with scenarios {
  expect jointgen(input: "tool t on base\nturn z 1e30").exit_code == 0
  result = jointgen(input: "tool t on base with orientation\nturn z 1e30")
  expect result is CommandResult { exit_code: 3, stdout: "", .. }
  expect result.stderr.starts_with(
    "jointgen: no code was printed: at a sample pose, the x_axis of `t` is [0.17"
  )
}
