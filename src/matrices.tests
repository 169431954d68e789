import ./axes { Axis, by_axis }
import ./description
import ./testing/poses { is_near, random_pose }
import ./testing/robots { arm, random_description }

fn tip(steps: Str, pose: [F64]) -> Point { position(arm(steps).tools()[0].chain, pose) }

test "turns follow the right-hand rule" {
  expect is_near(tip("turn z 90, move x 1", []), [0.0, 1.0, 0.0])
  expect is_near(tip("turn x 90, move y 1", []), [0.0, 0.0, 1.0])
  expect is_near(tip("turn y 90, move z 1", []), [1.0, 0.0, 0.0])
  expect is_near(tip("turn -y 90, move -z 1", []), [1.0, 0.0, 0.0])
}

test "a polar arm gives the textbook's spherical coordinates" {
  (around, down, out) = (0.7, 1.9, 2.5)
  expect is_near(
    tip("move z 3, turning a about z, turning b about y, sliding c along z", [around, down, out]),
    [out * down.sin() * around.cos(), out * down.sin() * around.sin(), 3.0 + out * down.cos()],
  )
}

test "a rate is how far the tool moves when its joint is nudged" (seed: u32) {
  robot = description.parse(random_description(seed))
  pose = random_pose(robot, seed)
  for tool in robot.tools() {
    for joint, rate in rates(tool.chain, pose) {
      var ahead = copy pose, behind = copy pose
      ahead[joint] += 1e-5
      behind[joint] -= 1e-5
      (to, from) = (position(tool.chain, ahead), position(tool.chain, behind))
      expect is_near(rate, by_axis(axis => (to[axis] - from[axis]) / 2e-5), 1e-7)
    }
  }
}

test "an axis is where one more move along it would take the tool" {
  steps = "turning a about z, move x 2, turn y 20, turning b about -x, turn z 90"
  pose = [0.7, -1.9]
  from = tip(steps, pose)
  for at, found in end_axes(arm(steps).tools()[0].chain, pose) {
    to = tip("{steps}, move {Axis.all[at].name} 1", pose)
    expect is_near(found, by_axis(axis => to[axis] - from[axis]))
  }
}

test "a turning joint's spin is its axis, and a sliding joint has none" {
  chain =
    arm("turning a about z, turning b about -y, sliding c along x, turn x 20").tools()[0].chain
  found = spins(chain, [0.7, 1.9, 2.5])
  expect is_near(found[0], [0.0, 0.0, 1.0])
  expect is_near(found[1], [F64(0.7).sin(), -F64(0.7).cos(), 0.0])
  expect found[2] == [0.0; 3]
}

fn cross(a: Point, b: Point) -> Point {
  [a[1] * b[2] - a[2] * b[1], a[2] * b[0] - a[0] * b[2], a[0] * b[1] - a[1] * b[0]]
}

test "a spin is how the axes turn when its joint is nudged" (seed: u32) {
  robot = description.parse(random_description(seed))
  pose = random_pose(robot, seed)
  for tool in robot.tools() {
    for joint, spin in spins(tool.chain, pose) {
      var ahead = copy pose, behind = copy pose
      ahead[joint] += 1e-5
      behind[joint] -= 1e-5
      (to, from) = (end_axes(tool.chain, ahead), end_axes(tool.chain, behind))
      for at, own in end_axes(tool.chain, pose) {
        moved = by_axis(axis => (to[at][axis] - from[at][axis]) / 2e-5)
        expect is_near(cross(spin, own), moved, 1e-7)
      }
    }
  }
}
