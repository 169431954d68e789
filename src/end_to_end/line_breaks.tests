// Line breaks other than LF and CR LF.
import server/scenarios { CommandResult }
import ../testing/command { jointgen }
import ../testing/expected { Header, Tool, expect_header }

test "a CR or a form feed in the middle of a line is refused, with or without --comments"
    with scenarios {
  option = each("--comments", "")
  (line_break, name) = each(("\r", "CR"), ("\u{c}", "a form feed"))
  message = "a line has to end with LF, and not just {name}"
  before_comment =
    "tool t on base\nturning a about z{line_break}# the next joint\nturning b about z\nmove x 1\n"
  expect jointgen(option, input: before_comment)
    == CommandResult { exit_code: 1, stderr: "jointgen: line 2: {message}\n" }
  expect jointgen(option, input: "tool t on base\nturning a about z\nmove x{line_break}1\n")
    == CommandResult { exit_code: 1, stderr: "jointgen: line 3: {message}\n" }
}

test "a CR or a form feed at either end of a line is harmless" with scenarios {
  robot = "\u{c}# Page two\ntool tip on base\r\r\n\u{c}\n"
    + "\u{c}turning a about z  # 0 faces the table\u{c}\nmove x 0.25 \r \n"
  expect_header(jointgen("--name left --comments", input: robot), Header {
    name: "left",
    checksum: "347E9B3E",
    joints: [("a", "radians: 0 faces the table")],
    tools: [
      Tool {
        name: "tip",
        code: """
          s_a = sin(in->q_a)
          c_a = cos(in->q_a)
          t1 = 0.25 * c_a
          t2 = 0.25 * s_a
          position = [t1, t2, 0.0]
          per_a = [-t2, t1, 0.0]
          """,
      },
    ],
  })
}
