// These tests run the real main on a simulated machine.
import tasks
import server/scenarios { CommandResult, run_command }

const planar = """
  link upper on base
    turning shoulder about z
    move x 0.4
  tool tip on upper
    turning elbow about z
    move x 0.25
  """

const planar_header = """
  // Generated by jointgen. Change the robot's description, and not this file.
  #ifndef JOINTGEN_arm_656AF577_H
  #define JOINTGEN_arm_656AF577_H

  #include <math.h>

  struct arm_joints \{
      double q_shoulder;  // radians
      double q_elbow;  // radians
  };

  // Each vector is x, y and z in the base's frame. per_JOINT is how fast the position changes with
  // that joint, for each radian or unit of length.
  struct arm_tools \{
      struct \{
          double position[3];
          double per_shoulder[3];
          double per_elbow[3];
      } tool_tip;
  };

  static inline void arm_kinematics(const struct arm_joints *in, struct arm_tools *out)
  \{
      // tip
      const double s_shoulder = sin(in->q_shoulder);
      const double c_shoulder = cos(in->q_shoulder);
      const double t1 = in->q_shoulder + in->q_elbow;
      const double s1 = sin(t1);
      const double c1 = cos(t1);
      const double t2 = 0.25 * c1;
      const double t3 = 0.4 * c_shoulder + t2;
      const double t4 = 0.25 * s1;
      const double t5 = 0.4 * s_shoulder + t4;
      out->tool_tip.position[0] = t3;
      out->tool_tip.position[1] = t5;
      out->tool_tip.position[2] = 0.0;
      out->tool_tip.per_shoulder[0] = -t5;
      out->tool_tip.per_shoulder[1] = t3;
      out->tool_tip.per_shoulder[2] = 0.0;
      out->tool_tip.per_elbow[0] = -t4;
      out->tool_tip.per_elbow[1] = t2;
      out->tool_tip.per_elbow[2] = 0.0;
  }

  #endif

  """

fn with_tool(scene: fn()) {
  scenarios.run(main, autostart: false, files: [("planar.robot", planar)], scene)
}

test "a description comes from a file or from standard input" with scenarios {
  with_tool(() => {
    expected = CommandResult {
      stdout: planar_header,
      stderr: "jointgen: matches plain matrix multiplication at 100 sample poses (largest relative error 2.2e-16)\n",
    }

    expect run_command("planar.robot") == expected
    expect run_command("", input: planar) == expected
    expect run_command("-", input: planar) == expected
    expect run_command("planar.robot --name left").stdout
      == planar_header.replace("arm_", "left_").replace("656AF577", "226CC370")
  })
}

test "the number of sample poses can be chosen, but the check can't be skipped" with scenarios {
  with_tool(() => {
    expect run_command("planar.robot --samples 7").stderr.contains("at 7 sample poses")
    expect run_command("planar.robot --samples 0") == CommandResult {
      exit_code: 2,
      stderr: "jointgen: --samples: must be at least 1 (see --help)\n",
    }
  })
}

test "formulas that fail the check aren't printed" with scenarios {
  with_tool(() => {
    // The matrices take this angle as a double, which is off by many whole turns.
    result = run_command("", input: "tool t on base\nturn z 1e30\nmove x 1")
    expect result is CommandResult { exit_code: 3, stdout: "", .. }
    expect result.stderr.starts_with(
      "jointgen: no code was printed: at a sample pose, the position of `t` is [0.17"
    )
  })
}

test "a failure prints no code, and has its own exit code" with scenarios {
  with_tool(() => {
    expect run_command("", input: "tool t on base\nmove x")
      == CommandResult { exit_code: 1, stderr: "jointgen: line 2: expected a number\n" }
    expect run_command("", input: "link a on base") == CommandResult {
      exit_code: 1,
      stderr: "jointgen: there's no tool; add a line such as `tool tip on base`\n",
    }

    expect run_command("x")
      == CommandResult { exit_code: 2, stderr: "jointgen: \"x\": no such file or folder\n" }
    expect run_command("planar.robot --name a-b") is CommandResult { exit_code: 2, stdout: "", .. }
  })
}

test "a damaged description causes no panic or hang" (position: u16, new_byte: u8?) {
  var input = copy each(planar, planar.replace("on upper", "on upper with orientation")).bytes
  index = Int(position) % input.size
  if new_byte is some(byte) { input[index] = byte } else { input.truncate(index) }
  tasks.isolated(limits: tasks.Limits { cpu: :total(1s), memory: 1 << 28 }, () => {
    robot = description.parse(decode(input)) catch _ { return }
    _ = c_header.print(robot, formulas.derive(robot), "arm")
  })
}

// `code` is the header from its first struct to the end of its function.
fn expect_header(robot: Str, checksum: Str, code: Str, name: Str = "arm", arguments: Str = "") {
  result = run_command("--name {name} {arguments}", input: robot)
  expect result.exit_code == 0
  expect result.stdout == """
    // Generated by jointgen. Change the robot's description, and not this file.
    #ifndef JOINTGEN_{name}_{checksum}_H
    #define JOINTGEN_{name}_{checksum}_H

    #include <math.h>

    {code}

    #endif

    """
}

const position_comment = """
  // Each vector is x, y and z in the base's frame. per_JOINT is how fast the position changes with
  // that joint, for each radian or unit of length.
  """

const orientation_comment = """
  {position_comment}
  // x_axis, y_axis and z_axis are the tool's own axes. spin_JOINT is how fast the tool turns with
  // that joint, in radians for each radian or unit of length.
  """

test "another length gives another guard" with scenarios {
  (length, checksum) = each(("0.25", "93E074A8"), ("0.31", "F5AACF70"))
  robot = "tool tip on base\nturning a about z\nmove x {length}\n"
  with_tool(() => expect_header(robot, checksum, one_joint_code(length)))
}

fn one_joint_code(length: Str) -> Text {
  """
    struct arm_joints \{
        double q_a;  // radians
    };

    {position_comment}
    struct arm_tools \{
        struct \{
            double position[3];
            double per_a[3];
        } tool_tip;
    };

    static inline void arm_kinematics(const struct arm_joints *in, struct arm_tools *out)
    \{
        // tip
        const double s_a = sin(in->q_a);
        const double c_a = cos(in->q_a);
        const double t1 = {length} * c_a;
        const double t2 = {length} * s_a;
        out->tool_tip.position[0] = t1;
        out->tool_tip.position[1] = t2;
        out->tool_tip.position[2] = 0.0;
        out->tool_tip.per_a[0] = -t2;
        out->tool_tip.per_a[1] = t1;
        out->tool_tip.per_a[2] = 0.0;
    }
    """
}

test "--comments takes no value" with scenarios {
  with_tool(() => {
    expect run_command("--comments planar.robot").stdout == planar_header
    expect run_command("--comments=yes planar.robot")
      is CommandResult { exit_code: 2, stdout: "", .. }
  })
}

// The snake's first three joints set its bend. `gear` says how each of the others follows them.
fn snake(segment_count: Int, ending: Str, gear: fn(Int) -> Text) -> Text {
  var text = "tool t on base{ending}\n"
  for i in 0..segment_count {
    text.add("turning j{i} about z\nmove x 0.01\n")
    if i >= 3 { text.add("gear j{i} = {gear(i)}\n") }
  }

  text
}

test "a snake gets the same header through a train of gears as straight from its inputs"
    with scenarios {
  (count, ending) = each((41, " with orientation"), (74, ""), (76, " with orientation"))
  train = snake(count, ending, i => "3 * j{i - 1} - 3 * j{i - 2} + j{i - 3}")
  straight = snake(count, ending, i => {
    "{(i - 1) * (i - 2) / 2} * j0 - {i * (i - 2)} * j1 + {i * (i - 1) / 2} * j2"
  })

  with_tool(() => {
    result = run_command("", input: train)
    expect (result.exit_code, result.stdout) == (0, run_command("", input: straight).stdout)
    if count == 41 {
      expect result.stdout.contains("#define JOINTGEN_arm_1B4F2655_H\n")
    }
  })
}

test "an input in encoder counts gets its header" with scenarios {
  robot = """
    link motor on base
      turning counts about z
    tool tip on base
      turning shoulder about z
      move x 0.4
      turning elbow about z
      move x 0.25
    gear elbow = 7.5e-9 * counts
    """
  with_tool(() => {
    header = run_command("", input: robot).stdout
    expect header.contains("#define JOINTGEN_arm_1506BF2F_H\n")
    expect header.contains("    const double t1 = 7.5e-9 * in->q_counts + in->q_shoulder;\n")
  })
}

test "a subtraction may leave just a tiny ratio" with scenarios {
  robot = """
    link l on base
    turning a about z
    turning counts about z
    turning total about z
    tool t on base
    turning rel about z
    move x 1
    gear total = a + 7.5e-9 * counts
    gear rel = total - a
    """
  code = """
    struct arm_joints \{
        double q_a;  // radians
        double q_counts;  // radians
    };

    {position_comment}
    struct arm_tools \{
        struct \{
            double position[3];
            double per_counts[3];
        } tool_t;
    };

    static inline void arm_kinematics(const struct arm_joints *in, struct arm_tools *out)
    \{
        // t
        const double t1 = 7.5e-9 * in->q_counts;
        const double s1 = sin(t1);
        const double c1 = cos(t1);
        out->tool_t.position[0] = c1;
        out->tool_t.position[1] = s1;
        out->tool_t.position[2] = 0.0;
        out->tool_t.per_counts[0] = -7.5e-9 * s1;
        out->tool_t.per_counts[1] = 7.5e-9 * c1;
        out->tool_t.per_counts[2] = 0.0;
    }
    """
  with_tool(() => expect_header(robot, "BA4639BD", code))
}

test "a CR or a form feed in the middle of a line is refused, with or without --comments"
    with scenarios {
  option = each("--comments", "")
  (line_break, name) = each(("\r", "CR"), ("\u{c}", "a form feed"))
  message = "a line has to end with LF, and not just {name}"
  before_comment =
    "tool t on base\nturning a about z{line_break}# the next joint\nturning b about z\nmove x 1\n"
  with_tool(() => {
    expect run_command(option, input: before_comment)
      == CommandResult { exit_code: 1, stderr: "jointgen: line 2: {message}\n" }
    expect run_command(option, input: "tool t on base\nturning a about z\nmove x{line_break}1\n")
      == CommandResult { exit_code: 1, stderr: "jointgen: line 3: {message}\n" }
  })
}

test "at either end of a line, they're harmless" with scenarios {
  robot = "\u{c}# Page two\ntool tip on base\r\r\n\u{c}\n"
    + "\u{c}turning a about z  # 0 faces the table\u{c}\nmove x 0.25 \r \n"
  code = one_joint_code("0.25")
    .replace("arm_", "left_")
    .replace("// radians", "// radians: 0 faces the table")
  with_tool(() => expect_header(robot, "347E9B3E", code, name: "left", arguments: "--comments"))
}
