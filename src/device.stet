// Finds the measuring device's frame by Horn's method, which needs no starting guess.
import math
import vectors { Vec3 }
import extra/space { Mat4, Quat }
import ./arm { Arm }
import ./kinematics { Frame, Vector, position_and_effects, tool_position }
import ./poses { Pose, repeat_tolerance }

// One tool position, in the device's frame and in the base's.
data Pair { measured: Vector, predicted: Vector, weight: F64 }

// Returns the matrix M for which q'Mq is the dot product of `to` with `from` turned by q.
fn alignment(from: Vector, to: Vector) -> Mat4<F64> {
  along = from.dot(to)
  across = from.cross(to)
  xy = from.x * to.y + from.y * to.x
  xz = from.x * to.z + from.z * to.x
  yz = from.y * to.z + from.z * to.y
  Mat4 {
    columns: [
      [2.0 * from.x * to.x - along, xy, xz, across.x],
      [xy, 2.0 * from.y * to.y - along, yz, across.y],
      [xz, yz, 2.0 * from.z * to.z - along, across.z],
      [across.x, across.y, across.z, along],
    ],
  }
}

fn length_squared(column: [F64; 4]) -> F64 { math.dot(column, column) }
fn norm(matrix: Mat4<F64>) -> F64 { math.sum_of(matrix.columns, length_squared).sqrt() }

// Returns the rotation q that maximizes q'Mq, which is the eigenvector of the highest eigenvalue.
// A shift makes that eigenvalue the largest in size, and repeated squaring wipes out the others.
fn best_rotation(matrix: Mat4<F64>) -> Quat<F64> {
  // If the tool never moves, every rotation is as good as any other.
  if norm(matrix) == 0.0 { return Quat.identity() }

  var power = matrix / norm(matrix) + Mat4.identity()
  for _ in 0..60 {
    power = power.times(power)
    power = power / norm(power)
  }

  parts = power.columns.max_by(length_squared) else panic("the matrix has four columns")
  Quat { parts }.normalize() else panic("a matrix of norm 1 has a column that isn't zero")
}

// Returns the device's frame, as seen from the base, that best lays the measurements over the
// positions that this arm predicts.
pub fn locate(arm: Arm, poses: [Pose]) -> Frame {
  require not poses.is_empty()

  pairs = poses.flat_map(pose => pose.samples.map(sample => Pair {
    measured: sample.measured,
    predicted: tool_position(arm, sample.readings),
    weight: pose.sample_weight() / F64(poses.size),
  }))

  var measured_center: Vector = Vec3.zero(), predicted_center: Vector = Vec3.zero()
  for pair in pairs {
    measured_center += pair.measured * pair.weight
    predicted_center += pair.predicted * pair.weight
  }

  var total: Mat4<F64> = Mat4 { columns: [[0.0; 4]; 4] }
  for pair in pairs {
    from = pair.measured - measured_center
    total += alignment(from, pair.predicted - predicted_center) * pair.weight
  }

  turn = best_rotation(total)
  space.Pose { turn, at: predicted_center - turn.rotate(measured_center) }
}

// Where a measurement puts the tool, and how far each joint's jitter could move it from there.
data Spot { position: Vector, jitters: List<Vector>, weight: F64 }

// Says whether the tool strays from one line by no more than the encoders' jitter could explain.
pub fn is_on_one_line(arm: Arm, poses: [Pose]) -> Bool {
  driven = arm.dimensions().filter(dimension => arm.is_driven(dimension))
  spots = poses.flat_map(pose => pose.samples.map(sample => {
    (position, effects) = position_and_effects(arm, sample.readings)
    Spot {
      position,
      jitters: driven.map(dimension => effects[dimension] * repeat_tolerance),
      weight: pose.sample_weight() / F64(poses.size),
    }
  }))

  var center: Vector = Vec3.zero()
  for spot in spots { center += spot.position * spot.weight }

  // The farthest spot gives a first guess at the line, which one step of the power method refines.
  farthest = spots.max_by(spot => (spot.position - center).length()) else panic("there's a pose")
  var along: Vector = Vec3.zero()
  for spot in spots {
    offset = spot.position - center
    along += offset * (offset.dot(farthest.position - center) * spot.weight)
  }

  // The length of `along` scales both sums alike.
  var strayed = 0.0, explained = 0.0
  for spot in spots {
    strayed += (spot.position - center).cross(along).length_squared() * spot.weight
    for jitter in spot.jitters {
      explained += jitter.cross(along).length_squared() * spot.weight
    }
  }

  strayed <= explained
}
