import ./testing/poses { random_pose }
import ./testing/robots { arm, random_robot }

test "the net ratios put each joint where its gears do" (seed: u32) {
  robot = random_robot(seed, may_orient: false)
  plain = random_pose(robot, seed)
  inputs =
    List.filled_by(plain.size, at => if robot.joints[at].is_geared() { 99.0 } else { plain[at] })
  for at, found in Gears(robot).apply(inputs) { expect found.is_near(plain[at], 1e-12) }
}

test "a ratio that cancels has no term, and one that's too small for a double keeps its own" {
  joints = "turning a about z, turning b about z, turning c about z, turning d about z"
  robot = arm("{joints}, gear c = 0.1 * a + 0.2 * a + 1e-200 * b, gear d = 1e-200 * c - 3e-201 * a")
  expect Gears(robot).by_joint[3].map(term => (Int(term.input), term.ratio)) == [(1, 0.0)]
}
