// Finds the measuring device's frame by Horn's method, which needs no starting guess.
import math
import vectors { Vec3 }
import extra/space { Mat4, Quat }
import ./arm { Arm }
import ./kinematics { Frame, Vector, tool_position }
import ./poses { Pose }

// One tool position, in the device's frame and in the base's.
data Pair { measured: Vector, predicted: Vector, weight: F64 }

// Returns the matrix M for which q'Mq is the dot product of `to` with `from` turned by q.
fn alignment(from: Vector, to: Vector) -> Mat4<F64> {
  along = from.dot(to)
  across = from.cross(to)
  xy = from.x * to.y + from.y * to.x
  xz = from.x * to.z + from.z * to.x
  yz = from.y * to.z + from.z * to.y
  Mat4 {
    columns: [
      [2.0 * from.x * to.x - along, xy, xz, across.x],
      [xy, 2.0 * from.y * to.y - along, yz, across.y],
      [xz, yz, 2.0 * from.z * to.z - along, across.z],
      [across.x, across.y, across.z, along],
    ],
  }
}

fn length_squared(column: [F64; 4]) -> F64 { math.dot(column, column) }
fn norm(matrix: Mat4<F64>) -> F64 { math.sum_of(matrix.columns, length_squared).sqrt() }

// Returns the rotation q that maximizes q'Mq, which is the eigenvector of the highest eigenvalue.
// A shift makes that eigenvalue the largest in size, and repeated squaring wipes out the others.
fn best_rotation(matrix: Mat4<F64>) -> Quat<F64> {
  // If the tool never moves, every rotation is as good as any other.
  if norm(matrix) == 0.0 { return Quat.identity() }

  var power = matrix / norm(matrix) + Mat4.identity()
  for _ in 0..60 {
    power = power.times(power)
    power = power / norm(power)
  }

  parts = power.columns.max_by(length_squared) else panic("the matrix has four columns")
  Quat { parts }.normalize() else panic("a matrix of norm 1 has a column that isn't zero")
}

// Returns the device's frame, as seen from the base, that best lays the measurements over the
// positions that this arm predicts.
pub fn locate(arm: Arm, poses: [Pose]) -> Frame {
  require not poses.is_empty()

  pairs = poses.flat_map(pose => pose.samples.map(sample => Pair {
    measured: sample.measured,
    predicted: tool_position(arm, sample.readings),
    weight: pose.sample_weight() / F64(poses.size),
  }))

  var measured_center: Vector = Vec3.zero(), predicted_center: Vector = Vec3.zero()
  for pair in pairs {
    measured_center += pair.measured * pair.weight
    predicted_center += pair.predicted * pair.weight
  }

  var total: Mat4<F64> = Mat4 { columns: [[0.0; 4]; 4] }
  for pair in pairs {
    from = pair.measured - measured_center
    total += alignment(from, pair.predicted - predicted_center) * pair.weight
  }

  turn = best_rotation(total)
  space.Pose { turn, at: predicted_center - turn.rotate(measured_center) }
}
