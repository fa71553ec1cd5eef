// Where an arm puts its tool, and how each dimension moves it. All of it is in the base's frame.
import vectors { Axis, Vec3, vec3 }
import extra/space
import ./arm { Arm, Dimension, Motion }

pub type Vector = Vec3<F64>
pub type Frame = space.Pose<F64>

pub fn unit_vector(axis: Axis) -> Vector {
  match axis {
    0 => vec3(1.0, 0.0, 0.0)
    1 => vec3(0.0, 1.0, 0.0)
    else => vec3(0.0, 0.0, 1.0)
  }
}

// The line in space that a motion slides along or turns about.
pub data MotionAxis { motion: Motion, through: Vector, direction: Vector }

// Returns how far the point moves for each millimeter or degree of the motion.
pub fn MotionAxis.effect_on(self, point: Vector) -> Vector {
  match @motion {
    :slide => @direction
    :turn => @direction.cross(point - @through) * F64.to_radians(1.0)
  }
}

// Returns a dimension's value, plus the reading of the joint that drives it, if one does.
fn travel(arm: Arm, readings: [F64], dimension: Dimension) -> F64 {
  value = arm.values[dimension]
  joint = arm.joint_of(dimension) else return value
  if arm.is_driven(dimension) { value + readings[joint] } else { value }
}

// Visits each dimension's axis from the base outward, and returns the tool's position.
fn walk_chain(arm: Arm, readings: [F64], visit: fn(MotionAxis)) -> Vector {
  require readings.size == arm.joints.size

  var frame: Frame = space.Pose.identity()
  for dimension in 0..arm.values.size {
    parameter = arm.parameter(dimension)
    axis = unit_vector(parameter.axis)
    direction = frame.turn.rotate(axis)
    visit(MotionAxis { motion: parameter.motion, through: frame.at, direction })

    amount = travel(arm, readings, dimension)
    match parameter.motion {
      :slide => frame.at = frame.at + direction * amount
      :turn => {
        frame.turn = frame.turn.times(space.Quat.from_rotation_vector(axis * amount.to_radians()))
      }
    }
  }

  frame.at
}

pub fn tool_position(arm: Arm, readings: [F64]) -> Vector {
  walk_chain(arm, readings, _ => {})
}

// Returns the tool's position, and its derivative by each dimension.
pub fn position_and_effects(arm: Arm, readings: [F64]) -> (Vector, List<Vector>) {
  var axes = List<MotionAxis>()
  position = walk_chain(arm, readings, axis => axes.push(axis))
  (position, axes.map(axis => axis.effect_on(position)))
}
