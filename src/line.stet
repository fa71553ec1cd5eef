// Finds out whether poses keep the tool on one line. The device could be anywhere around it.
import vectors { Vec3 }
import ./arm { Arm }
import ./device
import ./kinematics { Frame, Vector, position_and_effects }
import ./model { Model }
import ./poses { Pose, repeat_tolerance }
import ./samples { Sample }
import ./tool

// Noise or factory errors can make a line seem this many times as wide as jitter could make it.
const widest_blur = 30.0

// An inch and a meter, in millimeters.
const mistaken_units = [25.4, 1000.0]

// Where the tool is seen, where the readings put it, and how far each joint's jitter could move it.
data Spot { seen: Vector, predicted: Vector, jitters: List<Vector>, weight: F64 }

// Mean squares of distances across the line that the tool is seen near. `shared` is the mean
// product of the seen and the predicted. All have the same arbitrary scale.
data Straying { seen: F64 = 0.0, predicted: F64 = 0.0, shared: F64 = 0.0, jitter: F64 = 0.0 }

// With no device, the tool is seen where it's predicted.
fn Straying.new(arm: Arm, poses: [Pose], frame: Frame? = none) -> Straying {
  driven = arm.dimensions().filter(dimension => arm.is_driven(dimension))
  spots = poses.flat_map(pose => pose.samples.map(sample => {
    (predicted, effects) = position_and_effects(arm, sample.readings)
    Spot {
      seen: frame?.transform_point(sample.measured) else predicted,
      predicted,
      jitters: driven.map(dimension => effects[dimension] * repeat_tolerance),
      weight: pose.sample_weight() / F64(poses.size),
    }
  }))

  var center: Vector = Vec3.zero()
  for spot in spots { center += spot.seen * spot.weight }

  // The farthest spot gives a first guess at the line, which one step of the power method refines.
  farthest = spots.max_by(spot => (spot.seen - center).length()) else panic("there's a pose")
  var along: Vector = Vec3.zero()
  for spot in spots {
    offset = spot.seen - center
    along += offset * (offset.dot(farthest.seen - center) * spot.weight)
  }

  var straying = Straying {}
  for spot in spots {
    (seen, predicted) = ((spot.seen - center).cross(along), (spot.predicted - center).cross(along))
    straying.seen += seen.length_squared() * spot.weight
    straying.predicted += predicted.length_squared() * spot.weight
    straying.shared += seen.dot(predicted) * spot.weight
    for jitter in spot.jitters {
      straying.jitter += jitter.cross(along).length_squared() * spot.weight
    }
  }

  straying
}

// Says whether the tool strays from one line by no more than the encoders' jitter could explain.
pub fn is_on_one_line(arm: Arm, poses: [Pose]) -> Bool {
  straying = Straying(arm, poses)
  straying.predicted <= straying.jitter
}

// The same for the measured positions, by a model that has the tool located.
fn is_measured_on_one_line(located: Model, poses: [Pose]) -> Bool {
  straying = Straying(located.arm, poses, located.device)

  // The readings have to agree roughly, since one wild row puts any positions on a line.
  if straying.predicted > straying.jitter * widest_blur.powi(2) { return false }

  // Noise can take the positions off a line too, but it doesn't follow the readings. This is the
  // part of the predicted straying that they do follow.
  followed = straying.shared.powi(2) / straying.seen
  straying.seen <= straying.jitter or followed <= straying.jitter
}

fn scaled(factor: F64, poses: [Pose]) -> List<Pose> {
  poses.map(pose => Pose {
    samples: pose.samples.map(each => Sample { ..each, measured: each.measured * factor }),
  })
}

// Says whether the real tool stays on one line, however far that is from the guess.
pub fn is_real_tool_on_one_line(guess: Model, poses: [Pose]) -> Bool {
  // Most poses are so far from a line that there's no need to locate the tool.
  straying = Straying(guess.arm, poses, guess.device)
  if straying.seen > straying.jitter * widest_blur.powi(2) { return false }

  located = tool.locate_freely(guess, poses)
  if not is_measured_on_one_line(located, poses) { return false }

  // Positions in a larger unit only seem that close together, and fit far better once converted.
  not mistaken_units.any(unit => {
    converted = scaled(unit, poses)
    relocated =
      tool.locate_freely(Model { ..guess, device: device.locate(guess.arm, converted) }, converted)
    relocated.accuracy(converted).rms < located.accuracy(poses).rms / 2.0
      and not is_measured_on_one_line(relocated, converted)
  })
}
