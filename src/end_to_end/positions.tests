// Tools' positions and rates.
import server/scenarios
import ../testing/command { jointgen }
import ../testing/expected { Header, Tool, expect_header }

test "another length gives other numbers, and another guard" with scenarios {
  (length, checksum) = each(("0.25", "93E074A8"), ("0.31", "F5AACF70"))
  robot = "tool tip on base\nturning a about z\nmove x {length}\n"
  expect_header(jointgen(input: robot), Header {
    checksum,
    joints: [("a", "radians")],
    tools: [
      Tool {
        name: "tip",
        code: """
          s_a = sin(in->q_a)
          c_a = cos(in->q_a)
          t1 = {length} * c_a
          t2 = {length} * s_a
          position = [t1, t2, 0.0]
          per_a = [-t2, t1, 0.0]
          """,
      },
    ],
  })
}
