// Finds out whether poses keep the tool on one line. The device could be anywhere around it.
import vectors { Vec3 }
import ./arm { Arm }
import ./kinematics { Vector, position_and_effects }
import ./poses { Pose, repeat_tolerance }

// Where a measurement puts the tool, and how far each joint's jitter could move it from there.
data Spot { position: Vector, jitters: List<Vector>, weight: F64 }

// Says whether the tool strays from one line by no more than the encoders' jitter could explain.
pub fn is_on_one_line(arm: Arm, poses: [Pose]) -> Bool {
  driven = arm.dimensions().filter(dimension => arm.is_driven(dimension))
  spots = poses.flat_map(pose => pose.samples.map(sample => {
    (position, effects) = position_and_effects(arm, sample.readings)
    Spot {
      position,
      jitters: driven.map(dimension => effects[dimension] * repeat_tolerance),
      weight: pose.sample_weight() / F64(poses.size),
    }
  }))

  var center: Vector = Vec3.zero()
  for spot in spots { center += spot.position * spot.weight }

  // The farthest spot gives a first guess at the line, which one step of the power method refines.
  farthest = spots.max_by(spot => (spot.position - center).length()) else panic("there's a pose")
  var along: Vector = Vec3.zero()
  for spot in spots {
    offset = spot.position - center
    along += offset * (offset.dot(farthest.position - center) * spot.weight)
  }

  // The length of `along` scales both sums alike.
  var strayed = 0.0, explained = 0.0
  for spot in spots {
    strayed += (spot.position - center).cross(along).length_squared() * spot.weight
    for jitter in spot.jitters {
      explained += jitter.cross(along).length_squared() * spot.weight
    }
  }

  strayed <= explained
}
