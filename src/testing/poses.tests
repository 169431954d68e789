// Poses for a robot, and a way to compare what they give.
import random
import ../matrices { Point }
import ../robot { Robot }

pub fn random_pose(robot: Robot, seed: u32) -> List<F64> {
  var rng = random.stream(seed, 1)
  follow_gears(robot, robot.joints.map(_ => rng.float() * 8.0 - 4.0))
}

// A plain model of gears.stet. It follows each gear as it's written, so it only suits short trains.
pub fn follow_gears(robot: Robot, take pose: List<F64>) -> List<F64> {
  for id in robot.drive_order {
    drivers = robot.joints[id].drivers
    if drivers.is_empty() { continue }
    pose[Int(id)] = drivers.sum(driver => driver.ratio.to_float() * pose[Int(driver.joint)])
  }

  pose
}

pub fn is_near(a: Point, b: Point, tolerance: F64 = 1e-12) -> Bool {
  [0, 1, 2].all(axis => (a[axis] - b[axis]).abs() <= tolerance)
}
