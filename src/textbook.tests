// Slow, plain versions of the program's numerical work, which call none of it.
import math
import vectors { Vec3, vec3 }
import ./arm { Arm, Dimension }
import ./poses { Pose }

pub type Point = Vec3<F64>

// Turns a point about the axis x (0), y (1) or z (2).
pub fn turned(point: Point, axis: Int, degrees: F64) -> Point {
  (c, s) = (degrees.to_radians().cos(), degrees.to_radians().sin())
  match axis {
    0 => vec3(point.x, c * point.y - s * point.z, s * point.y + c * point.z)
    1 => vec3(c * point.x + s * point.z, point.y, c * point.z - s * point.x)
    else => vec3(c * point.x - s * point.y, s * point.x + c * point.y, point.z)
  }
}

// Carries the tool back through each joint, from the last to the base.
pub fn position(arm: Arm, readings: [F64]) -> Point {
  tool = arm.values[5 * arm.joints.size..]
  var point: Point = if tool.is_empty() { Vec3.zero() } else { vec3(tool[0], tool[1], tool[2]) }
  for at, joint in reverse arm.joints {
    [theta, d, a, alpha, beta, ..] = arm.values[5 * at..] else panic("a joint has five values")
    (turn, slide) = if joint.kind == :revolute { (readings[at], 0.0) } else { (0.0, readings[at]) }
    point = turned(turned(point, 1, beta), 0, alpha) + vec3(a, 0.0, d + slide)
    point = turned(point, 2, theta + turn)
  }

  point
}

// Takes a measured point to the base's frame, by the formula in README.md.
pub fn seen_from_base(measured: Point, origin: Point, roll: F64, pitch: F64, yaw: F64) -> Point {
  turned(turned(turned(measured, 0, roll), 1, pitch), 2, yaw) + origin
}

pub data Misses { rms: F64, mean: F64, worst: F64, worst_line: Int }

fn average(values: [F64]) -> F64 { math.sum_of(values, value => value) / F64(values.size) }

pub fn misses(arm: Arm, poses: [Pose], to_base: fn(Point) -> Point) -> Misses {
  var means = List<F64>(), mean_squares = List<F64>(), by_line = List<(F64, Int)>()
  for pose in poses {
    distances =
      pose.samples.map(each => (to_base(each.measured) - position(arm, each.readings)).length())
    means.push(average(distances))
    mean_squares.push(average(distances.map(distance => distance * distance)))
    for at, sample in pose.samples { by_line.push((distances[at], sample.line)) }
  }

  (worst, worst_line) = by_line.max_by(entry => entry.0) else panic("there's a pose")
  Misses { rms: average(mean_squares).sqrt(), mean: average(means), worst, worst_line }
}

// Returns how fast each coordinate of each pose changes, as something is nudged.
fn rates(poses: [Pose], nudged: fn([F64], F64) -> Point) -> List<F64> {
  poses.flat_map(pose => {
    readings = pose.samples[0].readings
    rate = (nudged(readings, 0.001) - nudged(readings, -0.001)) / 0.002
    [rate.x, rate.y, rate.z]
  })
}

fn dimension_rates(arm: Arm, poses: [Pose], dimension: Dimension) -> List<F64> {
  rates(poses, (readings, nudge) => {
    var changed = copy arm
    changed.values[dimension] += nudge
    position(changed, readings)
  })
}

fn device_rates(arm: Arm, poses: [Pose]) -> List<List<F64>> {
  var columns = List<List<F64>>()
  for axis, direction in [vec3(1.0, 0.0, 0.0), vec3(0.0, 1.0, 0.0), vec3(0.0, 0.0, 1.0)] {
    columns.push(rates(poses, (readings, nudge) => position(arm, readings) + direction * nudge))
    columns.push(rates(poses, (readings, nudge) => turned(position(arm, readings), axis, nudge)))
  }

  columns
}

// Returns the length of the part of the last column that the others can't make up (Gram-Schmidt).
fn own_length(take columns: List<List<F64>>) -> F64 {
  for later in 1..columns.size {
    for earlier in 0..later {
      overlap = math.dot(columns[later], columns[earlier])
      share = overlap / math.dot(columns[earlier], columns[earlier])
      for row in 0..columns[later].size { columns[later][row] -= share * columns[earlier][row] }
    }
  }

  last = columns[columns.size - 1]
  math.dot(last, last).sqrt()
}

// Returns each dimension's standard error for a millimeter of noise, if they're all fitted along
// with the device's frame.
pub fn unit_errors(arm: Arm, poses: [Pose], fitted: [Dimension]) -> List<F64> {
  device = device_rates(arm, poses)
  columns = fitted.map(dimension => dimension_rates(arm, poses, dimension))
  List.filled_by(fitted.size, at => {
    1.0 / own_length(device + columns[..at] + columns[at + 1..] + [columns[at]])
  })
}

pub fn is_angle(arm: Arm, dimension: Dimension) -> Bool {
  dimension < 5 * arm.joints.size and dimension % 5 is 0 | 3 | 4
}

// Returns how far a millimeter or degree of a dimension moves the tool, as an RMS over the poses.
pub fn effect(arm: Arm, poses: [Pose], dimension: Dimension) -> F64 {
  column = dimension_rates(arm, poses, dimension)
  (math.dot(column, column) / F64(poses.size)).sqrt()
}

// Returns the largest effect of any one angle.
pub fn longest_lever(arm: Arm, poses: [Pose]) -> F64 {
  var longest = 0.0
  for dimension in 0..arm.values.size {
    if is_angle(arm, dimension) { longest = max(longest, effect(arm, poses, dimension)) }
  }

  longest
}
