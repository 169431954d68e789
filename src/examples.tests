// Helpers for the tests of several modules.
import ./description
import ./matrices { Point }
import ./robot { Robot }

// Returns a robot with one tool, from steps that are separated by commas.
pub fn arm(steps: Str) -> Robot {
  description.parse("tool tip on base\n{steps.replace(",", "\n")}")
}

pub fn is_near(a: Point, b: Point, tolerance: F64 = 1e-12) -> Bool {
  [0, 1, 2].all(axis => (a[axis] - b[axis]).abs() <= tolerance)
}
