// Tools' positions and rates.
import server/scenarios
import ../testing/command { jointgen }
import ../testing/expected { Header, Tool, expect_header }

test "fixed steps are added up exactly, and leave only numbers" with scenarios {
  robot = """
    tool mark on base
      turn z 30.1
      turn z 59.9
      move x 1/4
      move z 0.1
      move z 0.2
      move -z 0.3
    tool tilted on base
      turn z 30
      move x 2
    """
  expect_header(jointgen(input: robot), Header {
    checksum: "8563C9E4",
    tools: [
      Tool {
        name: "mark",
        code: """
          position = [0.0, 0.25, 0.0]
          """,
      },
      Tool {
        name: "tilted",
        code: """
          position = [1.7320508075688772, 1.0, 0.0]
          """,
      },
    ],
  })
}

test "joints about crossed axes each have their own sine and cosine" with scenarios {
  robot = """
    tool tip on base
      turning pan about z
      turning tilt about y
      move z 1
    """
  expect_header(jointgen(input: robot), Header {
    checksum: "DAEFE1F5",
    joints: [("pan", "radians"), ("tilt", "radians")],
    tools: [
      Tool {
        name: "tip",
        code: """
          s_pan = sin(in->q_pan)
          c_pan = cos(in->q_pan)
          s_tilt = sin(in->q_tilt)
          c_tilt = cos(in->q_tilt)
          t1 = c_pan * s_tilt
          t2 = s_pan * s_tilt
          position = [t1, t2, c_tilt]
          per_pan = [-t2, t1, 0.0]
          per_tilt = [c_pan * c_tilt, s_pan * c_tilt, -s_tilt]
          """,
      },
    ],
  })
}

test "another length gives other numbers, and another guard" with scenarios {
  (length, checksum) = each(("0.25", "93E074A8"), ("0.31", "F5AACF70"))
  robot = "tool tip on base\nturning a about z\nmove x {length}\n"
  expect_header(jointgen(input: robot), Header {
    checksum,
    joints: [("a", "radians")],
    tools: [
      Tool {
        name: "tip",
        code: """
          s_a = sin(in->q_a)
          c_a = cos(in->q_a)
          t1 = {length} * c_a
          t2 = {length} * s_a
          position = [t1, t2, 0.0]
          per_a = [-t2, t1, 0.0]
          """,
      },
    ],
  })
}
