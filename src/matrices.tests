import ./axes { by_axis }
import ./description
import ./examples { arm, is_near, random_description, random_pose }

fn tip(steps: Str, pose: [F64]) -> Point { position(arm(steps).tools()[0].chain, pose) }

test "turns follow the right-hand rule" {
  expect is_near(tip("turn z 90, move x 1", []), [0.0, 1.0, 0.0])
  expect is_near(tip("turn x 90, move y 1", []), [0.0, 0.0, 1.0])
  expect is_near(tip("turn y 90, move z 1", []), [1.0, 0.0, 0.0])
  expect is_near(tip("turn -y 90, move -z 1", []), [1.0, 0.0, 0.0])
}

test "a polar arm gives the textbook's spherical coordinates" {
  (around, down, out) = (0.7, 1.9, 2.5)
  expect is_near(
    tip("move z 3, turning a about z, turning b about y, sliding c along z", [around, down, out]),
    [out * down.sin() * around.cos(), out * down.sin() * around.sin(), 3.0 + out * down.cos()],
  )
}

test "a rate is how far the tool moves when its joint is nudged" (seed: u32) {
  robot = description.parse(random_description(seed))
  pose = random_pose(robot, seed)
  for tool in robot.tools() {
    for joint, rate in rates(tool.chain, pose) {
      var ahead = copy pose, behind = copy pose
      ahead[joint] += 1e-5
      behind[joint] -= 1e-5
      (to, from) = (position(tool.chain, ahead), position(tool.chain, behind))
      expect is_near(rate, by_axis(axis => (to[axis] - from[axis]) / 2e-5), 1e-7)
    }
  }
}
