// These tests run the real main on a simulated machine.
import tasks
import server/scenarios { CommandResult, run_command }

const planar = """
  link upper on base
    turning shoulder about z
    move x 0.4
  tool tip on upper
    turning elbow about z
    move x 0.25
  """

const planar_header = """
  // Generated by jointgen. Change the robot's description, and not this file.
  #ifndef JOINTGEN_arm_656AF577_H
  #define JOINTGEN_arm_656AF577_H

  #include <math.h>

  struct arm_joints \{
      double q_shoulder;  // radians
      double q_elbow;  // radians
  };

  // Each vector is x, y and z in the base's frame. per_JOINT is how fast the position changes with
  // that joint, for each radian or unit of length.
  struct arm_tools \{
      struct \{
          double position[3];
          double per_shoulder[3];
          double per_elbow[3];
      } tool_tip;
  };

  static inline void arm_kinematics(const struct arm_joints *in, struct arm_tools *out)
  \{
      // tip
      const double s_shoulder = sin(in->q_shoulder);
      const double c_shoulder = cos(in->q_shoulder);
      const double t1 = in->q_shoulder + in->q_elbow;
      const double s1 = sin(t1);
      const double c1 = cos(t1);
      const double t2 = 0.25 * c1;
      const double t3 = 0.4 * c_shoulder + t2;
      const double t4 = 0.25 * s1;
      const double t5 = 0.4 * s_shoulder + t4;
      out->tool_tip.position[0] = t3;
      out->tool_tip.position[1] = t5;
      out->tool_tip.position[2] = 0.0;
      out->tool_tip.per_shoulder[0] = -t5;
      out->tool_tip.per_shoulder[1] = t3;
      out->tool_tip.per_shoulder[2] = 0.0;
      out->tool_tip.per_elbow[0] = -t4;
      out->tool_tip.per_elbow[1] = t2;
      out->tool_tip.per_elbow[2] = 0.0;
  }

  #endif

  """

fn with_tool(scene: fn()) {
  scenarios.run(main, autostart: false, files: [("planar.robot", planar)], scene)
}

test "a description comes from a file or from standard input" with scenarios {
  with_tool(() => {
    expected = CommandResult {
      stdout: planar_header,
      stderr: "jointgen: matches plain matrix multiplication at 100 sample poses (largest relative error 2.2e-16)\n",
    }

    expect run_command("planar.robot") == expected
    expect run_command("", input: planar) == expected
    expect run_command("-", input: planar) == expected
    expect run_command("planar.robot --name left").stdout
      == planar_header.replace("arm_", "left_").replace("656AF577", "226CC370")
  })
}

test "the number of sample poses can be chosen, but the check can't be skipped" with scenarios {
  with_tool(() => {
    expect run_command("planar.robot --samples 7").stderr.contains("at 7 sample poses")
    expect run_command("planar.robot --samples 0") == CommandResult {
      exit_code: 2,
      stderr: "jointgen: --samples: must be at least 1 (see --help)\n",
    }
  })
}

test "formulas that fail the check aren't printed" with scenarios {
  with_tool(() => {
    // The matrices take this angle as a double, which is off by many whole turns.
    result = run_command("", input: "tool t on base\nturn z 1e30\nmove x 1")
    expect result is CommandResult { exit_code: 3, stdout: "", .. }
    expect result.stderr.starts_with(
      "jointgen: no code was printed: at a sample pose, the position of `t` is [0.17"
    )
  })
}

test "a failure prints no code, and has its own exit code" with scenarios {
  with_tool(() => {
    expect run_command("", input: "tool t on base\nmove x")
      == CommandResult { exit_code: 1, stderr: "jointgen: line 2: expected a number\n" }
    expect run_command("", input: "link a on base") == CommandResult {
      exit_code: 1,
      stderr: "jointgen: there's no tool; add a line such as `tool tip on base`\n",
    }

    expect run_command("x")
      == CommandResult { exit_code: 2, stderr: "jointgen: \"x\": no such file or folder\n" }
    expect run_command("planar.robot --name a-b") is CommandResult { exit_code: 2, stdout: "", .. }
  })
}

test "a damaged description causes no panic or hang" (position: u16, new_byte: u8?) {
  var input = copy each(planar, planar.replace("on upper", "on upper with orientation")).bytes
  index = Int(position) % input.size
  if new_byte is some(byte) { input[index] = byte } else { input.truncate(index) }
  tasks.isolated(limits: tasks.Limits { cpu: :total(1s), memory: 1 << 28 }, () => {
    robot = description.parse(decode(input)) catch _ { return }
    _ = c_header.print(robot, formulas.derive(robot), "arm")
  })
}

// `code` is the header from its first struct to the end of its function.
fn expect_header(robot: Str, checksum: Str, code: Str, name: Str = "arm", arguments: Str = "") {
  result = run_command("--name {name} {arguments}", input: robot)
  expect result.exit_code == 0
  expect result.stdout == """
    // Generated by jointgen. Change the robot's description, and not this file.
    #ifndef JOINTGEN_{name}_{checksum}_H
    #define JOINTGEN_{name}_{checksum}_H

    #include <math.h>

    {code}

    #endif

    """
}

const position_comment = """
  // Each vector is x, y and z in the base's frame. per_JOINT is how fast the position changes with
  // that joint, for each radian or unit of length.
  """

const orientation_comment = """
  {position_comment}
  // x_axis, y_axis and z_axis are the tool's own axes. spin_JOINT is how fast the tool turns with
  // that joint, in radians for each radian or unit of length.
  """

test "another length gives another guard" with scenarios {
  (length, checksum) = each(("0.25", "93E074A8"), ("0.31", "F5AACF70"))
  robot = "tool tip on base\nturning a about z\nmove x {length}\n"
  with_tool(() => expect_header(robot, checksum, one_joint_code(length)))
}

fn one_joint_code(length: Str) -> Text {
  """
    struct arm_joints \{
        double q_a;  // radians
    };

    {position_comment}
    struct arm_tools \{
        struct \{
            double position[3];
            double per_a[3];
        } tool_tip;
    };

    static inline void arm_kinematics(const struct arm_joints *in, struct arm_tools *out)
    \{
        // tip
        const double s_a = sin(in->q_a);
        const double c_a = cos(in->q_a);
        const double t1 = {length} * c_a;
        const double t2 = {length} * s_a;
        out->tool_tip.position[0] = t1;
        out->tool_tip.position[1] = t2;
        out->tool_tip.position[2] = 0.0;
        out->tool_tip.per_a[0] = -t2;
        out->tool_tip.per_a[1] = t1;
        out->tool_tip.per_a[2] = 0.0;
    }
    """
}

test "--comments takes no value" with scenarios {
  with_tool(() => {
    expect run_command("--comments planar.robot").stdout == planar_header
    expect run_command("--comments=yes planar.robot")
      is CommandResult { exit_code: 2, stdout: "", .. }
  })
}
