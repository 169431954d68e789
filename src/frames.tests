import ./testing/robots { arm }

// Writes the first joint as q0, the second as q1, and so on.
fn show(sum: Linear) -> Text {
  var parts = sum.terms.map(term => "{term.factor.to_float()}*q{Int(term.joint)}")
  if parts.is_empty() or not sum.constant.is_zero() { parts.push("{sum.constant.to_float()}") }
  parts.join("+").replace("1*", "").replace("+-", "-")
}

// Shows each frame that the chain travels in, as "parent axis(angle) [offset]".
fn simplified(steps: Str) -> List<Text> {
  robot = arm(steps)
  of_chain(robot.tools()[0].chain, linear.of_joints(robot)).frames
    .filter(frame => frame.offset.any(length => not length.is_zero()))
    .map(frame => {
      offset = "[{frame.offset.map(length => show(length)).join(" ")}]"
      turn = frame.turn else return offset
      "{turn.parent} {turn.axis.name}({show(turn.angle)}) {offset}"
    })
}

test "right angles leave no turn behind, even when they come in parts" {
  expect simplified("turn z 90, move x 2, turn y -450, move x 3") == ["[0 2 3]"]
  expect simplified("turn z 30.1, move z 1, turn z 59.9, move x 2") == ["[0 2 1]"]
}

test "offsets that cancel leave nothing" {
  expect simplified("turning a about z, move x 0.1, move x 0.2, turn z 180, move x 0.3") == []
}

test "turns about parallel axes are added" {
  expect simplified("turning a about z, move x 2, turning b about z, turn z 100, move x 3")
    == ["0 z(q0) [2 0 0]", "0 z(q0+q1+10) [0 3 0]"]
}

test "axes are seen to be parallel through fixed turns" {
  expect simplified("turning a about z, turn x 180, turning b about z, move x 1")
    == ["0 z(q0-q1) [1 0 0]"]
  expect simplified("turning a about z, turn x 90, turning b about y, move x 1")
    == ["0 z(q0+q1) [1 0 0]"]
  expect simplified("turning a about z, turn x 20, turn x -20, turning b about z, move x 1")
    == ["0 z(q0+q1) [1 0 0]"]
}

test "turns about crossed axes stay apart" {
  expect simplified("turning a about z, turn x 90, turning b about z, move x 1")
    == ["1 y(-q1) [1 0 0]"]
}

test "travel along a turn's axis doesn't depend on the turn" {
  expect simplified("turning roll about z, sliding plunge along z, move z 2") == ["[0 0 q1+2]"]
}

test "a parallelogram's far link keeps its direction" {
  expect simplified("turning a about z, move x 2, turning b about z, move x 1, gear b = -a")
    == ["[1 0 0]", "0 z(q0) [2 0 0]"]
}

test "gear ratios multiply and cancel exactly" {
  joints = "turning a about z, turning b about z, turning c about z, move x 1"
  expect simplified("{joints}, gear b = -0.7 * a, gear c = 3/7 * b") == ["[1 0 0]"]
}

fn lasting(steps: Str) -> List<Text> {
  robot = arm(steps)
  turns = of_chain(robot.tools()[0].chain, linear.of_joints(robot)).lasting_turns()
  turns.map(((_, turn)) => "{turn.axis.name}({show(turn.angle)})")
}

test "the turns that last include those after the last offset, and none that were undone" {
  expect lasting("turning a about z, move x 1, turning b about z, turn x 100")
    == ["z(q0+q1)", "x(10)"]
  expect lasting("turning a about z, turn x 20, move y 1, turn x -20, turning b about y")
    == ["z(q0)", "y(q1)"]
  expect lasting("turning a about z, move x 1, turning b about z, turn y 90, gear b = -a") == []
}
