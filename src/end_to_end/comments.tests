// What --comments copies from the description into the header.
import server/scenarios { CommandResult }
import ../testing/command { jointgen }
import ../testing/expected { Header, Tool, expect_header }

test "a joint's and a tool's comments are copied, but only with --comments" with scenarios {
  robot = """
    tool jaw on base  # Large needle driver
      turning yaw about z  # 0 faces the table
      move x 0.25
    """
  commented = Header {
    checksum: "0597745D",
    joints: [("yaw", "radians: 0 faces the table")],
    tools: [
      Tool {
        name: "jaw",
        comment: "Large needle driver",
        code: """
          s_yaw = sin(in->q_yaw)
          c_yaw = cos(in->q_yaw)
          t1 = 0.25 * c_yaw
          t2 = 0.25 * s_yaw
          position = [t1, t2, 0.0]
          per_yaw = [-t2, t1, 0.0]
          """,
      },
    ],
  }

  expect_header(jointgen("--comments", input: robot), commented)
  expect_header(jointgen(input: robot), Header {
    checksum: "A93F6907",
    joints: [("yaw", "radians")],
    tools: [Tool { ..commented.tools[0], comment: none }],
  })
}

test "comments on links, on fixed steps and on lines of their own aren't copied" with scenarios {
  robot = """
    # The bench rig, in meters.
    link cart on base  # bolted down
      sliding lift along z  # up from the lower stop
      turn z 90  # faces the table
    tool camera on cart
      # Measured again in May.
      move x 0.2  # to the lens
    tool probe on cart  # Force probe
      sliding reach along x
    """
  expect_header(jointgen("--comments", input: robot), Header {
    checksum: "5F65C1D3",
    joints: [("lift", "length: up from the lower stop"), ("reach", "length")],
    tools: [
      Tool {
        name: "camera",
        code: """
          position = [0.0, 0.2, in->q_lift]
          per_lift = [0.0, 0.0, 1.0]
          """,
      },
      Tool {
        name: "probe",
        comment: "Force probe",
        code: """
          position = [0.0, in->q_reach, in->q_lift]
          per_lift = [0.0, 0.0, 1.0]
          per_reach = [0.0, 1.0, 0.0]
          """,
      },
    ],
  })
}

test "a geared joint's comment isn't printed" with scenarios {
  robot = """
    link drum on base
      turning motor about z  # clockwise from behind
    tool finger on base  # Left finger
      sliding grip along y  # 0 is closed
    gear grip = 0.002 * motor  # 2 mm for each radian
    """
  expect_header(jointgen("--comments", input: robot), Header {
    checksum: "3C39FE94",
    joints: [("motor", "radians: clockwise from behind")],
    tools: [
      Tool {
        name: "finger",
        comment: "Left finger",
        code: """
          position = [0.0, 0.002 * in->q_motor, 0.0]
          per_motor = [0.0, 0.002, 0.0]
          """,
      },
    ],
  })
}

test "a comment is trimmed, and is otherwise copied as it's written" with scenarios {
  robot = "tool tip on base  #  \t\r\n"
    + "  turning pan about z#\t±170°,  see drawing #12  \r\n"
    + "  sliding reach along x #\r\n"
    + "  sliding lift along z ## spare"
  expect_header(jointgen("--comments", input: robot), Header {
    checksum: "ED5BEA3E",
    joints: [
      ("pan", "radians: ±170°,  see drawing #12"),
      ("reach", "length"),
      ("lift", "length: # spare"),
    ],
    tools: [
      Tool {
        name: "tip",
        code: """
          s_pan = sin(in->q_pan)
          c_pan = cos(in->q_pan)
          t1 = c_pan * in->q_reach
          t2 = s_pan * in->q_reach
          position = [t1, t2, in->q_lift]
          per_pan = [-t2, t1, 0.0]
          per_reach = [c_pan, s_pan, 0.0]
          per_lift = [0.0, 0.0, 1.0]
          """,
      },
    ],
  })
}

test "a long comment stays on one line, with orientation and the other options" with scenarios {
  long = "30° endoscope, which looks along its own z axis, and is measured to the front of the "
    + "window and not to the sensor"
  robot = """
    tool lens on base with orientation # {long}
      turning roll about z # 0 has the light cable up
      move z 0.31
    """
  arguments = "--name scope --comments --samples 5 scope.robot"
  expect_header(jointgen(arguments, files: [("scope.robot", robot)]), Header {
    name: "scope",
    checksum: "3B85652C",
    joints: [("roll", "radians: 0 has the light cable up")],
    tools: [
      Tool {
        name: "lens",
        comment: long,
        code: """
          s_roll = sin(in->q_roll)
          c_roll = cos(in->q_roll)
          position = [0.0, 0.0, 0.31]
          per_roll = [0.0, 0.0, 0.0]
          x_axis = [c_roll, s_roll, 0.0]
          y_axis = [-s_roll, c_roll, 0.0]
          z_axis = [0.0, 0.0, 1.0]
          spin_roll = [0.0, 0.0, 1.0]
          """,
      },
    ],
  })
}

test "a comment that ends in a backslash doesn't swallow the header's next line" with scenarios {
  comment = each(`see D:\drawings\`, `\`, `\\`, "really??/", "\\\u{0}", "??/ \u{0}\t\u{0}")
  robot = "tool t on base # {comment} \r\nturning a about z # {comment}\nmove x 1"
  header = jointgen("--comments", input: robot).stdout
  expect header.contains("    double q_a;  // radians: {comment} //\n")
  expect header.contains("    } tool_t;  // {comment} //\n")
  expect header.contains("    // t: {comment} //\n")
}

test "a comment that ends in a backslash or ??/ gets ` //`, and no other line changes"
    with scenarios {
  robot = """
    tool tip on base  # really??/
      sliding lift along -z  # see D:\\drawings\\
    """
  expect_header(jointgen("--comments", input: robot), Header {
    checksum: "62E0D82C",
    joints: [("lift", "length: see D:\\drawings\\ //")],
    tools: [
      Tool {
        name: "tip",
        comment: "really??/ //",
        code: """
          position = [0.0, 0.0, -in->q_lift]
          per_lift = [0.0, 0.0, -1.0]
          """,
      },
    ],
  })
}

test "nothing is added to a comment that C leaves alone" with scenarios {
  comment = each(`D:\drawings\a.pdf`, "a ??/ b", "why?/", "why??", "/* a", "*/ a //", "a\u{0}")
  expect jointgen("--comments", input: "tool t on base # {comment}").stdout
    .contains("    // t: {comment}\n")
}

test "each byte that isn't UTF-8 becomes U+FFFD in a comment, and is refused elsewhere"
    with scenarios {
  // This is "é°" in Latin-1, which is also two thirds of a character in UTF-8.
  latin: List<u8> = [0xe9, 0xb0]
  in_comment = concat(["tool t on base # 30", latin[1..], ", ±", latin, " 😀", latin])
  expect jointgen("--comments a.robot", files: [("a.robot", in_comment)]).stdout
    .contains("    // t: 30\u{fffd}, ±\u{fffd}\u{fffd} 😀\u{fffd}\u{fffd}\n")

  elsewhere = concat(["tool t on base", latin])
  expect jointgen("--comments b.robot", files: [("b.robot", elsewhere)])
    == CommandResult { exit_code: 1, stderr: "jointgen: line 1: expected the end of the line\n" }
}

test "a comment can't finish a step" with scenarios {
  expect jointgen("--comments", input: "tool tip on base  # Probe\n  turning pan about # z\n")
    == CommandResult { exit_code: 1, stderr: "jointgen: line 2: expected x, y, z, -x, -y or -z\n" }
}
