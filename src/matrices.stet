// Plain multiplication of 4 by 4 matrices, one for each step. The formulas are checked against
// this, so it stays obvious, and shares none of their simplifying.
import ./robot { Step }

pub type Point = [F64; 3]
type Matrix = [[F64; 4]; 4]

const identity: Matrix = [
  [1.0, 0.0, 0.0, 0.0],
  [0.0, 1.0, 0.0, 0.0],
  [0.0, 0.0, 1.0, 0.0],
  [0.0, 0.0, 0.0, 1.0],
]

// Returns how fast the chain's end moves, given its `rates` and each joint's speed.
pub fn velocity(by_joint: [Point], speeds: [F64]) -> Point {
  var total = [0.0; 3]
  for joint, rate in by_joint {
    // A joint outside the chain may be geared to an infinite speed, and zero times that is NaN.
    if rate == [0.0; 3] { continue }
    for axis in 0..3 { total[axis] += rate[axis] * speeds[joint] }
  }

  total
}

pub fn position(chain: [Step], pose: [F64]) -> Point { translation(transformation(chain, pose)) }

// Returns the x, y and z axes of the frame that the chain's last step leaves.
pub fn end_axes(chain: [Step], pose: [F64]) -> [Point; 3] {
  end = transformation(chain, pose)
  [column_of(end, 0), column_of(end, 1), column_of(end, 2)]
}

// Returns how fast the chain's end moves for each joint in the pose, if that joint moves alone.
pub fn rates(chain: [Step], pose: [F64]) -> List<Point> {
  map_derivatives(chain, pose, derivative => translation(derivative))
}

// Returns the angular velocity of the chain's end for each joint in the pose, if that joint moves
// alone.
pub fn spins(chain: [Step], pose: [F64]) -> List<Point> {
  end = transformation(chain, pose)
  map_derivatives(chain, pose, derivative => angular_velocity(end, derivative))
}

// R' times the transpose of R is the matrix that takes a cross product with the angular velocity.
fn angular_velocity(end: Matrix, derivative: Matrix) -> Point {
  var cross = [[0.0; 3]; 3]
  for row in 0..3 {
    for column in 0..3 {
      for k in 0..3 { cross[row][column] += derivative[row][k] * end[column][k] }
    }
  }

  [cross[2][1], cross[0][2], cross[1][0]]
}

fn transformation(chain: [Step], pose: [F64]) -> Matrix {
  var product = identity
  for step in chain { product = multiply(product, step_matrix(step, pose)) }
  product
}

// Returns a part of the transformation's derivative for each joint in the pose. By the product
// rule, that derivative is the same product with the joint's matrix replaced by its own derivative.
fn map_derivatives(chain: [Step], pose: [F64], part: fn(Matrix) -> Point) -> List<Point> {
  matrices = chain.map(step => step_matrix(step, pose))
  var before: List<Matrix> = [identity]
  for at, matrix in matrices { before.push(multiply(before[at], matrix)) }

  var by_joint = List.filled(pose.size, [0.0; 3]), after = identity
  for at, step in reverse chain {
    if step.amount is :joint(id) {
      by_joint[Int(id)] = part(multiply(multiply(before[at], step_derivative(step, pose)), after))
    }

    after = multiply(matrices[at], after)
  }

  by_joint
}

fn step_matrix(step: Step, pose: [F64]) -> Matrix {
  amount = amount_of(step, pose)
  [x, y, z] = unit_vector(step)
  match step.motion {
    :slide => [
      [1.0, 0.0, 0.0, x * amount],
      [0.0, 1.0, 0.0, y * amount],
      [0.0, 0.0, 1.0, z * amount],
      [0.0, 0.0, 0.0, 1.0],
    ]
    :turn => {
      (c, s) = (amount.cos_full_range(), amount.sin_full_range())
      [
        [c + x * x * (1.0 - c), -z * s, y * s, 0.0],
        [z * s, c + y * y * (1.0 - c), -x * s, 0.0],
        [-y * s, x * s, c + z * z * (1.0 - c), 0.0],
        [0.0, 0.0, 0.0, 1.0],
      ]
    }
  }
}

fn step_derivative(step: Step, pose: [F64]) -> Matrix {
  amount = amount_of(step, pose)
  [x, y, z] = unit_vector(step)
  match step.motion {
    :slide => [[0.0, 0.0, 0.0, x], [0.0, 0.0, 0.0, y], [0.0, 0.0, 0.0, z], [0.0, 0.0, 0.0, 0.0]]
    :turn => {
      (c, s) = (amount.cos_full_range(), amount.sin_full_range())
      [
        [-s + x * x * s, -z * c, y * c, 0.0],
        [z * c, -s + y * y * s, -x * c, 0.0],
        [-y * c, x * c, -s + z * z * s, 0.0],
        [0.0, 0.0, 0.0, 0.0],
      ]
    }
  }
}

// Returns a length, or an angle in radians.
fn amount_of(step: Step, pose: [F64]) -> F64 {
  match (step.amount, step.motion) {
    (:joint(id), _) => pose[Int(id)]
    (:fixed(length), :slide) => length.to_float()
    (:fixed(degrees), :turn) => degrees.to_float().to_radians()
  }
}

fn unit_vector(step: Step) -> Point {
  sign = if step.direction.is_negative { -1.0 } else { 1.0 }
  var vector = [0.0; 3]
  vector[Int(step.direction.axis)] = sign
  vector
}

fn multiply(left: Matrix, right: Matrix) -> Matrix {
  var product = [[0.0; 4]; 4]
  for row in 0..4 {
    for column in 0..4 {
      for k in 0..4 { product[row][column] += left[row][k] * right[k][column] }
    }
  }

  product
}

fn translation(matrix: Matrix) -> Point { column_of(matrix, 3) }
fn column_of(matrix: Matrix, at: Size) -> Point { [matrix[0][at], matrix[1][at], matrix[2][at]] }
