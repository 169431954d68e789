// The command's input, options and exit codes. end_to_end/ has the tests of what it prints.
import tasks
import server/scenarios { CommandResult }
import ./testing/command { jointgen }
import ./testing/expected { Header, Tool }

const planar = """
  link upper on base
    turning shoulder about z
    move x 0.4
  tool tip on upper
    turning elbow about z
    move x 0.25
  """

const planar_header = Header {
  checksum: "656AF577",
  joints: [("shoulder", "radians"), ("elbow", "radians")],
  tools: [
    Tool {
      name: "tip",
      code: """
        s_shoulder = sin(in->q_shoulder)
        c_shoulder = cos(in->q_shoulder)
        t1 = in->q_shoulder + in->q_elbow
        s1 = sin(t1)
        c1 = cos(t1)
        t2 = 0.25 * c1
        t3 = 0.4 * c_shoulder + t2
        t4 = 0.25 * s1
        t5 = 0.4 * s_shoulder + t4
        position = [t3, t5, 0.0]
        per_shoulder = [-t5, t3, 0.0]
        per_elbow = [-t4, t2, 0.0]
        """,
    },
  ],
}

fn with_planar_file(arguments: Str) -> CommandResult {
  jointgen(arguments, files: [("planar.robot", planar)])
}

test "a description comes from a file or from standard input" with scenarios {
  expected = CommandResult {
    stdout: planar_header.text(),
    stderr: "jointgen: matches plain matrix multiplication at 100 sample poses (largest relative error 2.2e-16)\n",
  }

  expect with_planar_file("planar.robot") == expected
  expect jointgen(input: planar) == expected
  expect jointgen("-", input: planar) == expected
}

test "--name replaces `arm` in the C names, and has to be a name" with scenarios {
  expect with_planar_file("planar.robot --name left").stdout
    == Header { ..planar_header, name: "left", checksum: "226CC370" }.text()
  expect with_planar_file("planar.robot --name a-b")
    is CommandResult { exit_code: 2, stdout: "", .. }
}

test "the number of sample poses can be chosen, but the check can't be skipped" with scenarios {
  expect with_planar_file("planar.robot --samples 7").stderr.contains("at 7 sample poses")
  refused = CommandResult {
    exit_code: 2,
    stderr: "jointgen: --samples: must be at least 1 (see --help)\n",
  }

  expect with_planar_file("planar.robot --samples 0") == refused
  expect jointgen("--samples 0", input: "tool tip on base\n  move x 1\n") == refused
}

test "--comments takes no value" with scenarios {
  expect with_planar_file("--comments planar.robot").stdout == planar_header.text()
  expect with_planar_file("--comments=yes planar.robot")
    is CommandResult { exit_code: 2, stdout: "", .. }
}

test "a failure prints no code, and has its own exit code" with scenarios {
  expect jointgen(input: "tool t on base\nmove x")
    == CommandResult { exit_code: 1, stderr: "jointgen: line 2: expected a number\n" }
  expect jointgen(input: "link a on base") == CommandResult {
    exit_code: 1,
    stderr: "jointgen: there's no tool; add a line such as `tool tip on base`\n",
  }

  expect jointgen("x")
    == CommandResult { exit_code: 2, stderr: "jointgen: \"x\": no such file or folder\n" }
}

test "formulas that fail the check aren't printed" with scenarios {
  // The matrices take this angle as a double, which is off by many whole turns.
  result = jointgen(input: "tool t on base\nturn z 1e30\nmove x 1")
  expect result is CommandResult { exit_code: 3, stdout: "", .. }
  expect result.stderr.starts_with(
    "jointgen: no code was printed: at a sample pose, the position of `t` is [0.17"
  )
}

test "lengths that add up to more than a double holds give no code" with scenarios {
  expect jointgen(input: "tool tip on base\n  move x 1e308\n  move x 1e308\n") == CommandResult {
    exit_code: 3,
    stderr: "jointgen: no code was printed: the numbers for `tip` get too large for a double\n",
  }
}

test "a damaged description causes no panic or hang" (position: u16, new_byte: u8?) {
  var input = copy each(planar, planar.replace("on upper", "on upper with orientation")).bytes
  index = Int(position) % input.size
  if new_byte is some(byte) { input[index] = byte } else { input.truncate(index) }
  tasks.isolated(limits: tasks.Limits { cpu: :total(1s), memory: 1 << 28 }, () => {
    robot = description.parse(decode(input)) catch _ { return }
    _ = c_header.print(robot, formulas.derive(robot), "arm")
  })
}
