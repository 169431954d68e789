// These tests run the real main on a simulated machine.
import tasks
import server/scenarios { CommandResult, run_command, write_file }

const planar = """
  link upper on base
    turning shoulder about z
    move x 0.4
  tool tip on upper
    turning elbow about z
    move x 0.25
  """

const planar_header = """
  // Generated by jointgen. Change the robot's description, and not this file.
  #ifndef JOINTGEN_arm_656AF577_H
  #define JOINTGEN_arm_656AF577_H

  #include <math.h>

  struct arm_joints \{
      double q_shoulder;  // radians
      double q_elbow;  // radians
  };

  // Each vector is x, y and z in the base's frame. per_JOINT is how fast the position changes with
  // that joint, for each radian or unit of length.
  struct arm_tools \{
      struct \{
          double position[3];
          double per_shoulder[3];
          double per_elbow[3];
      } tool_tip;
  };

  static inline void arm_kinematics(const struct arm_joints *in, struct arm_tools *out)
  \{
      // tip
      const double s_shoulder = sin(in->q_shoulder);
      const double c_shoulder = cos(in->q_shoulder);
      const double t1 = in->q_shoulder + in->q_elbow;
      const double s1 = sin(t1);
      const double c1 = cos(t1);
      const double t2 = 0.25 * c1;
      const double t3 = 0.4 * c_shoulder + t2;
      const double t4 = 0.25 * s1;
      const double t5 = 0.4 * s_shoulder + t4;
      out->tool_tip.position[0] = t3;
      out->tool_tip.position[1] = t5;
      out->tool_tip.position[2] = 0.0;
      out->tool_tip.per_shoulder[0] = -t5;
      out->tool_tip.per_shoulder[1] = t3;
      out->tool_tip.per_shoulder[2] = 0.0;
      out->tool_tip.per_elbow[0] = -t4;
      out->tool_tip.per_elbow[1] = t2;
      out->tool_tip.per_elbow[2] = 0.0;
  }

  #endif

  """

fn with_tool(scene: fn()) {
  scenarios.run(main, autostart: false, files: [("planar.robot", planar)], scene)
}

test "a description comes from a file or from standard input" with scenarios {
  with_tool(() => {
    expected = CommandResult {
      stdout: planar_header,
      stderr: "jointgen: matches plain matrix multiplication at 100 sample poses (largest relative error 2.2e-16)\n",
    }

    expect run_command("planar.robot") == expected
    expect run_command("", input: planar) == expected
    expect run_command("-", input: planar) == expected
    expect run_command("planar.robot --name left").stdout
      == planar_header.replace("arm_", "left_").replace("656AF577", "226CC370")
  })
}

test "the number of sample poses can be chosen, but the check can't be skipped" with scenarios {
  with_tool(() => {
    expect run_command("planar.robot --samples 7").stderr.contains("at 7 sample poses")
    expect run_command("planar.robot --samples 0") == CommandResult {
      exit_code: 2,
      stderr: "jointgen: --samples: must be at least 1 (see --help)\n",
    }
  })
}

test "formulas that fail the check aren't printed" with scenarios {
  with_tool(() => {
    // The matrices take this angle as a double, which is off by many whole turns.
    result = run_command("", input: "tool t on base\nturn z 1e30\nmove x 1")
    expect result is CommandResult { exit_code: 3, stdout: "", .. }
    expect result.stderr.starts_with(
      "jointgen: no code was printed: at a sample pose, the position of `t` is [0.17"
    )
  })
}

test "a failure prints no code, and has its own exit code" with scenarios {
  with_tool(() => {
    expect run_command("", input: "tool t on base\nmove x")
      == CommandResult { exit_code: 1, stderr: "jointgen: line 2: expected a number\n" }
    expect run_command("", input: "link a on base") == CommandResult {
      exit_code: 1,
      stderr: "jointgen: there's no tool; add a line such as `tool tip on base`\n",
    }

    expect run_command("x")
      == CommandResult { exit_code: 2, stderr: "jointgen: \"x\": no such file or folder\n" }
    expect run_command("planar.robot --name a-b") is CommandResult { exit_code: 2, stdout: "", .. }
  })
}

test "a damaged description causes no panic or hang" (position: u16, new_byte: u8?) {
  var input = copy each(planar, planar.replace("on upper", "on upper with orientation")).bytes
  index = Int(position) % input.size
  if new_byte is some(byte) { input[index] = byte } else { input.truncate(index) }
  tasks.isolated(limits: tasks.Limits { cpu: :total(1s), memory: 1 << 28 }, () => {
    robot = description.parse(decode(input)) catch _ { return }
    _ = c_header.print(robot, formulas.derive(robot), "arm")
  })
}

// `code` is the header from its first struct to the end of its function.
fn expect_header(robot: Str, checksum: Str, code: Str, name: Str = "arm", arguments: Str = "") {
  result = run_command("--name {name} {arguments}", input: robot)
  expect result.exit_code == 0
  expect result.stdout == """
    // Generated by jointgen. Change the robot's description, and not this file.
    #ifndef JOINTGEN_{name}_{checksum}_H
    #define JOINTGEN_{name}_{checksum}_H

    #include <math.h>

    {code}

    #endif

    """
}

const position_comment = """
  // Each vector is x, y and z in the base's frame. per_JOINT is how fast the position changes with
  // that joint, for each radian or unit of length.
  """

const orientation_comment = """
  {position_comment}
  // x_axis, y_axis and z_axis are the tool's own axes. spin_JOINT is how fast the tool turns with
  // that joint, in radians for each radian or unit of length.
  """

test "another length gives another guard" with scenarios {
  (length, checksum) = each(("0.25", "93E074A8"), ("0.31", "F5AACF70"))
  robot = "tool tip on base\nturning a about z\nmove x {length}\n"
  with_tool(() => expect_header(robot, checksum, one_joint_code(length)))
}

fn one_joint_code(length: Str) -> Text {
  """
    struct arm_joints \{
        double q_a;  // radians
    };

    {position_comment}
    struct arm_tools \{
        struct \{
            double position[3];
            double per_a[3];
        } tool_tip;
    };

    static inline void arm_kinematics(const struct arm_joints *in, struct arm_tools *out)
    \{
        // tip
        const double s_a = sin(in->q_a);
        const double c_a = cos(in->q_a);
        const double t1 = {length} * c_a;
        const double t2 = {length} * s_a;
        out->tool_tip.position[0] = t1;
        out->tool_tip.position[1] = t2;
        out->tool_tip.position[2] = 0.0;
        out->tool_tip.per_a[0] = -t2;
        out->tool_tip.per_a[1] = t1;
        out->tool_tip.per_a[2] = 0.0;
    }
    """
}

test "a joint's and a tool's comments are copied, but only with --comments" with scenarios {
  robot = """
    tool jaw on base  # Large needle driver
      turning yaw about z  # 0 faces the table
      move x 0.25
    """
  code = """
    struct arm_joints \{
        double q_yaw;  // radians: 0 faces the table
    };

    {position_comment}
    struct arm_tools \{
        struct \{
            double position[3];
            double per_yaw[3];
        } tool_jaw;  // Large needle driver
    };

    static inline void arm_kinematics(const struct arm_joints *in, struct arm_tools *out)
    \{
        // jaw: Large needle driver
        const double s_yaw = sin(in->q_yaw);
        const double c_yaw = cos(in->q_yaw);
        const double t1 = 0.25 * c_yaw;
        const double t2 = 0.25 * s_yaw;
        out->tool_jaw.position[0] = t1;
        out->tool_jaw.position[1] = t2;
        out->tool_jaw.position[2] = 0.0;
        out->tool_jaw.per_yaw[0] = -t2;
        out->tool_jaw.per_yaw[1] = t1;
        out->tool_jaw.per_yaw[2] = 0.0;
    }
    """
  plain = code
    .replace(": 0 faces the table", "")
    .replace("  // Large needle driver", "")
    .replace(": Large needle driver", "")
  with_tool(() => {
    expect_header(robot, "0597745D", code, arguments: "--comments")
    expect_header(robot, "A93F6907", plain)
  })
}

test "comments on links, on fixed steps and on lines of their own aren't copied" with scenarios {
  robot = """
    # The bench rig, in meters.
    link cart on base  # bolted down
      sliding lift along z  # up from the lower stop
      turn z 90  # faces the table
    tool camera on cart
      # Measured again in May.
      move x 0.2  # to the lens
    tool probe on cart  # Force probe
      sliding reach along x
    """
  code = """
    struct arm_joints \{
        double q_lift;  // length: up from the lower stop
        double q_reach;  // length
    };

    {position_comment}
    struct arm_tools \{
        struct \{
            double position[3];
            double per_lift[3];
        } tool_camera;
        struct \{
            double position[3];
            double per_lift[3];
            double per_reach[3];
        } tool_probe;  // Force probe
    };

    static inline void arm_kinematics(const struct arm_joints *in, struct arm_tools *out)
    \{
        // camera
        out->tool_camera.position[0] = 0.0;
        out->tool_camera.position[1] = 0.2;
        out->tool_camera.position[2] = in->q_lift;
        out->tool_camera.per_lift[0] = 0.0;
        out->tool_camera.per_lift[1] = 0.0;
        out->tool_camera.per_lift[2] = 1.0;

        // probe: Force probe
        out->tool_probe.position[0] = 0.0;
        out->tool_probe.position[1] = in->q_reach;
        out->tool_probe.position[2] = in->q_lift;
        out->tool_probe.per_lift[0] = 0.0;
        out->tool_probe.per_lift[1] = 0.0;
        out->tool_probe.per_lift[2] = 1.0;
        out->tool_probe.per_reach[0] = 0.0;
        out->tool_probe.per_reach[1] = 1.0;
        out->tool_probe.per_reach[2] = 0.0;
    }
    """
  with_tool(() => expect_header(robot, "5F65C1D3", code, arguments: "--comments"))
}

test "a comment is trimmed, and is otherwise copied as it's written" with scenarios {
  robot = "tool tip on base  #  \t\r\n"
    + "  turning pan about z#\t±170°,  see drawing #12  \r\n"
    + "  sliding reach along x #\r\n"
    + "  sliding lift along z ## spare"
  code = """
    struct arm_joints \{
        double q_pan;  // radians: ±170°,  see drawing #12
        double q_reach;  // length
        double q_lift;  // length: # spare
    };

    {position_comment}
    struct arm_tools \{
        struct \{
            double position[3];
            double per_pan[3];
            double per_reach[3];
            double per_lift[3];
        } tool_tip;
    };

    static inline void arm_kinematics(const struct arm_joints *in, struct arm_tools *out)
    \{
        // tip
        const double s_pan = sin(in->q_pan);
        const double c_pan = cos(in->q_pan);
        const double t1 = c_pan * in->q_reach;
        const double t2 = s_pan * in->q_reach;
        out->tool_tip.position[0] = t1;
        out->tool_tip.position[1] = t2;
        out->tool_tip.position[2] = in->q_lift;
        out->tool_tip.per_pan[0] = -t2;
        out->tool_tip.per_pan[1] = t1;
        out->tool_tip.per_pan[2] = 0.0;
        out->tool_tip.per_reach[0] = c_pan;
        out->tool_tip.per_reach[1] = s_pan;
        out->tool_tip.per_reach[2] = 0.0;
        out->tool_tip.per_lift[0] = 0.0;
        out->tool_tip.per_lift[1] = 0.0;
        out->tool_tip.per_lift[2] = 1.0;
    }
    """
  with_tool(() => expect_header(robot, "ED5BEA3E", code, arguments: "--comments"))
}

test "a geared joint's comment isn't printed" with scenarios {
  robot = """
    link drum on base
      turning motor about z  # clockwise from behind
    tool finger on base  # Left finger
      sliding grip along y  # 0 is closed
    gear grip = 0.002 * motor  # 2 mm for each radian
    """
  code = """
    struct arm_joints \{
        double q_motor;  // radians: clockwise from behind
    };

    {position_comment}
    struct arm_tools \{
        struct \{
            double position[3];
            double per_motor[3];
        } tool_finger;  // Left finger
    };

    static inline void arm_kinematics(const struct arm_joints *in, struct arm_tools *out)
    \{
        // finger: Left finger
        out->tool_finger.position[0] = 0.0;
        out->tool_finger.position[1] = 0.002 * in->q_motor;
        out->tool_finger.position[2] = 0.0;
        out->tool_finger.per_motor[0] = 0.0;
        out->tool_finger.per_motor[1] = 0.002;
        out->tool_finger.per_motor[2] = 0.0;
    }
    """
  with_tool(() => expect_header(robot, "3C39FE94", code, arguments: "--comments"))
}

test "a long comment stays on one line, with orientation and the other options" with scenarios {
  long = "30° endoscope, which looks along its own z axis, and is measured to the front of the "
    + "window and not to the sensor"
  robot = """
    tool lens on base with orientation # {long}
      turning roll about z # 0 has the light cable up
      move z 0.31
    """
  code = """
    struct scope_joints \{
        double q_roll;  // radians: 0 has the light cable up
    };

    {orientation_comment}
    struct scope_tools \{
        struct \{
            double position[3];
            double per_roll[3];
            double x_axis[3];
            double y_axis[3];
            double z_axis[3];
            double spin_roll[3];
        } tool_lens;  // {long}
    };

    static inline void scope_kinematics(const struct scope_joints *in, struct scope_tools *out)
    \{
        // lens: {long}
        const double s_roll = sin(in->q_roll);
        const double c_roll = cos(in->q_roll);
        out->tool_lens.position[0] = 0.0;
        out->tool_lens.position[1] = 0.0;
        out->tool_lens.position[2] = 0.31;
        out->tool_lens.per_roll[0] = 0.0;
        out->tool_lens.per_roll[1] = 0.0;
        out->tool_lens.per_roll[2] = 0.0;
        out->tool_lens.x_axis[0] = c_roll;
        out->tool_lens.x_axis[1] = s_roll;
        out->tool_lens.x_axis[2] = 0.0;
        out->tool_lens.y_axis[0] = -s_roll;
        out->tool_lens.y_axis[1] = c_roll;
        out->tool_lens.y_axis[2] = 0.0;
        out->tool_lens.z_axis[0] = 0.0;
        out->tool_lens.z_axis[1] = 0.0;
        out->tool_lens.z_axis[2] = 1.0;
        out->tool_lens.spin_roll[0] = 0.0;
        out->tool_lens.spin_roll[1] = 0.0;
        out->tool_lens.spin_roll[2] = 1.0;
    }
    """
  with_tool(() => {
    write_file("scope.robot", robot)
    expect_header(
      "",
      "3B85652C",
      code,
      name: "scope",
      arguments: "--comments --samples 5 scope.robot",
    )
  })
}

test "a comment still can't finish a step, and --comments takes no value" with scenarios {
  with_tool(() => {
    expect run_command("--comments", input: "tool tip on base  # Probe\n  turning pan about # z\n")
      == CommandResult {
        exit_code: 1,
        stderr: "jointgen: line 2: expected x, y, z, -x, -y or -z\n",
      }

    expect run_command("--comments planar.robot").stdout == planar_header
    expect run_command("--comments=yes planar.robot")
      is CommandResult { exit_code: 2, stdout: "", .. }
  })
}

test "a comment that ends in a backslash doesn't swallow the header's next line" with scenarios {
  comment = each(`see D:\drawings\`, `\`, `\\`, "really??/", "\\\u{0}", "??/ \u{0}\t\u{0}")
  robot = "tool t on base # {comment} \r\nturning a about z # {comment}\nmove x 1"
  with_tool(() => {
    header = run_command("--comments", input: robot).stdout
    expect header.contains("    double q_a;  // radians: {comment} //\n")
    expect header.contains("    } tool_t;  // {comment} //\n")
    expect header.contains("    // t: {comment} //\n")
  })
}

test "nothing is added to a comment that C leaves alone" with scenarios {
  comment = each(`D:\drawings\a.pdf`, "a ??/ b", "why?/", "why??", "/* a", "*/ a //", "a\u{0}")
  with_tool(() => {
    expect run_command("--comments", input: "tool t on base # {comment}").stdout
      .contains("    // t: {comment}\n")
  })
}

test "each byte that isn't UTF-8 becomes U+FFFD in a comment, and is refused elsewhere"
    with scenarios {
  // This is "é°" in Latin-1, which is also two thirds of a character in UTF-8.
  latin: List<u8> = [0xe9, 0xb0]
  with_tool(() => {
    write_file("a.robot", concat(["tool t on base # 30", latin[1..], ", ±", latin, " 😀", latin]))
    expect run_command("--comments a.robot").stdout
      .contains("    // t: 30\u{fffd}, ±\u{fffd}\u{fffd} 😀\u{fffd}\u{fffd}\n")

    write_file("b.robot", concat(["tool t on base", latin]))
    expect run_command("--comments b.robot")
      == CommandResult { exit_code: 1, stderr: "jointgen: line 1: expected the end of the line\n" }
  })
}

// The snake's first three joints set its bend. `gear` says how each of the others follows them.
fn snake(segment_count: Int, ending: Str, gear: fn(Int) -> Text) -> Text {
  var text = "tool t on base{ending}\n"
  for i in 0..segment_count {
    text.add("turning j{i} about z\nmove x 0.01\n")
    if i >= 3 { text.add("gear j{i} = {gear(i)}\n") }
  }

  text
}

test "a snake gets the same header through a train of gears as straight from its inputs"
    with scenarios {
  (count, ending) = each((41, " with orientation"), (74, ""), (76, " with orientation"))
  train = snake(count, ending, i => "3 * j{i - 1} - 3 * j{i - 2} + j{i - 3}")
  straight = snake(count, ending, i => {
    "{(i - 1) * (i - 2) / 2} * j0 - {i * (i - 2)} * j1 + {i * (i - 1) / 2} * j2"
  })

  with_tool(() => {
    result = run_command("", input: train)
    expect (result.exit_code, result.stdout) == (0, run_command("", input: straight).stdout)
    if count == 41 {
      expect result.stdout.contains("#define JOINTGEN_arm_1B4F2655_H\n")
    }
  })
}

test "an input in encoder counts gets its header" with scenarios {
  robot = """
    link motor on base
      turning counts about z
    tool tip on base
      turning shoulder about z
      move x 0.4
      turning elbow about z
      move x 0.25
    gear elbow = 7.5e-9 * counts
    """
  with_tool(() => {
    header = run_command("", input: robot).stdout
    expect header.contains("#define JOINTGEN_arm_1506BF2F_H\n")
    expect header.contains("    const double t1 = 7.5e-9 * in->q_counts + in->q_shoulder;\n")
  })
}

test "a subtraction may leave just a tiny ratio" with scenarios {
  robot = """
    link l on base
    turning a about z
    turning counts about z
    turning total about z
    tool t on base
    turning rel about z
    move x 1
    gear total = a + 7.5e-9 * counts
    gear rel = total - a
    """
  code = """
    struct arm_joints \{
        double q_a;  // radians
        double q_counts;  // radians
    };

    {position_comment}
    struct arm_tools \{
        struct \{
            double position[3];
            double per_counts[3];
        } tool_t;
    };

    static inline void arm_kinematics(const struct arm_joints *in, struct arm_tools *out)
    \{
        // t
        const double t1 = 7.5e-9 * in->q_counts;
        const double s1 = sin(t1);
        const double c1 = cos(t1);
        out->tool_t.position[0] = c1;
        out->tool_t.position[1] = s1;
        out->tool_t.position[2] = 0.0;
        out->tool_t.per_counts[0] = -7.5e-9 * s1;
        out->tool_t.per_counts[1] = 7.5e-9 * c1;
        out->tool_t.per_counts[2] = 0.0;
    }
    """
  with_tool(() => expect_header(robot, "BA4639BD", code))
}

test "a CR or a form feed in the middle of a line is refused, with or without --comments"
    with scenarios {
  option = each("--comments", "")
  (line_break, name) = each(("\r", "CR"), ("\u{c}", "a form feed"))
  message = "a line has to end with LF, and not just {name}"
  before_comment =
    "tool t on base\nturning a about z{line_break}# the next joint\nturning b about z\nmove x 1\n"
  with_tool(() => {
    expect run_command(option, input: before_comment)
      == CommandResult { exit_code: 1, stderr: "jointgen: line 2: {message}\n" }
    expect run_command(option, input: "tool t on base\nturning a about z\nmove x{line_break}1\n")
      == CommandResult { exit_code: 1, stderr: "jointgen: line 3: {message}\n" }
  })
}

test "at either end of a line, they're harmless" with scenarios {
  robot = "\u{c}# Page two\ntool tip on base\r\r\n\u{c}\n"
    + "\u{c}turning a about z  # 0 faces the table\u{c}\nmove x 0.25 \r \n"
  code = one_joint_code("0.25")
    .replace("arm_", "left_")
    .replace("// radians", "// radians: 0 faces the table")
  with_tool(() => expect_header(robot, "347E9B3E", code, name: "left", arguments: "--comments"))
}
