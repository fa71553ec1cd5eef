// Refuses poses that keep the tool on one line, since the device could be anywhere around it.
//
// There are two tools to judge. The nominal one goes where the readings and the arm file put it,
// and the real one where it was measured. If both are on a line, the technician has to hear of the
// nominal one, whose message gives a second cure. So `refuse_nominal_tool` is always called first.
import vectors { Vec3 }
import ./arm { Arm }
import ./device
import ./fit { device_unknowns }
import ./kinematics { Vector, position_and_effects }
import ./model { Model }
import ./poses { Pose, repeat_tolerance }
import ./regression { Regression }
import ./samples { Sample }
import ./tool

// Noise or factory errors can make a line seem this many times as wide as jitter could make it.
const widest_blur = 30.0

// An inch and a meter, in millimeters.
const mistaken_units = [25.4, 1000.0]

// Positions are taken to be in such a unit if they fit this many times as well in it.
const unit_margin = 2.0

pub type OnOneLine = nominal_tool | real_tool

// Goes by the readings alone. `equations` are the arm's for these poses, with nothing swept.
pub fn refuse_nominal_tool(arm: Arm, poses: [Pose], take equations: Regression) {
  straying = Straying.from_predicted_line(arm, poses)
  if straying.predicted <= straying.jitter { fail OnOneLine.nominal_tool }

  // A tool can stray by more than its jitter, and still by so little that it's lost in rounding.
  for unknown in device_unknowns(arm) {
    if not equations.is_independent(unknown) { fail OnOneLine.nominal_tool }
    equations.sweep(unknown)
  }
}

// Goes by the measured positions, however far the real tool is from the guess.
pub fn refuse_real_tool(guess: Model, poses: [Pose]) {
  // Most poses are so far from a line that there's no need to locate the tool.
  straying = Straying.from_measured_line(guess, poses)
  if straying.seen > straying.blur() { return }

  located = tool.locate_freely(guess, poses)
  if seems_on_one_line(located, poses) and not is_spread_in_another_unit(guess, located, poses) {
    fail OnOneLine.real_tool
  }
}

// Judges the measured positions as millimeters, by a model that has the tool located.
fn seems_on_one_line(located: Model, poses: [Pose]) -> Bool {
  straying = Straying.from_measured_line(located, poses)

  // The readings have to agree roughly, since one wild row puts any positions on a line.
  if straying.predicted > straying.blur() { return false }

  // Noise can take the positions off a line too, but it doesn't follow the readings. This is the
  // part of the predicted straying that they do follow.
  followed = straying.shared.powi(2) / straying.seen
  straying.seen <= straying.jitter or followed <= straying.jitter
}

// Positions in a larger unit only seem close together, and fit far better once they're converted.
fn is_spread_in_another_unit(guess: Model, located: Model, poses: [Pose]) -> Bool {
  mistaken_units.any(unit => {
    converted = scaled(unit, poses)
    relocated =
      tool.locate_freely(Model { ..guess, device: device.locate(guess.arm, converted) }, converted)
    relocated.accuracy(converted).rms < located.accuracy(poses).rms / unit_margin
      and not seems_on_one_line(relocated, converted)
  })
}

fn scaled(factor: F64, poses: [Pose]) -> List<Pose> {
  poses.map(pose => Pose {
    samples: pose.samples.map(each => Sample { ..each, measured: each.measured * factor }),
  })
}

// Where the tool is seen, where the readings put it, and how far each joint's jitter could move it.
data Spot { seen: Vector, predicted: Vector, jitters: List<Vector>, weight: F64 }

// `seen_at` is given each measurement, and the position that its readings predict.
fn spots_of(arm: Arm, poses: [Pose], seen_at: fn(Sample, Vector) -> Vector) -> List<Spot> {
  driven = arm.dimensions().filter(dimension => arm.is_driven(dimension))
  poses.flat_map(pose => pose.samples.map(sample => {
    (predicted, effects) = position_and_effects(arm, sample.readings)
    Spot {
      seen: seen_at(sample, predicted),
      predicted,
      jitters: driven.map(dimension => effects[dimension] * repeat_tolerance),
      weight: pose.sample_weight() / F64(poses.size),
    }
  }))
}

// Mean squares of distances across the line that the tool is seen near. `shared` is the mean
// product of the seen and the predicted. All have the same arbitrary scale.
data Straying { seen: F64 = 0.0, predicted: F64 = 0.0, shared: F64 = 0.0, jitter: F64 = 0.0 }

fn Straying.from_predicted_line(arm: Arm, poses: [Pose]) -> Straying {
  Straying(spots_of(arm, poses, (_, predicted) => predicted))
}

fn Straying.from_measured_line(model: Model, poses: [Pose]) -> Straying {
  Straying(spots_of(model.arm, poses, (sample, _) => model.device.transform_point(sample.measured)))
}

fn Straying.new(spots: [Spot]) -> Straying {
  var center: Vector = Vec3.zero()
  for spot in spots { center += spot.seen * spot.weight }

  // The farthest spot gives a first guess at the line, which one step of the power method refines.
  farthest = spots.max_by(spot => (spot.seen - center).length()) else panic("there's a pose")
  var along: Vector = Vec3.zero()
  for spot in spots {
    offset = spot.seen - center
    along += offset * (offset.dot(farthest.seen - center) * spot.weight)
  }

  var straying = Straying {}
  for spot in spots {
    (seen, predicted) = ((spot.seen - center).cross(along), (spot.predicted - center).cross(along))
    straying.seen += seen.length_squared() * spot.weight
    straying.predicted += predicted.length_squared() * spot.weight
    straying.shared += seen.dot(predicted) * spot.weight
    for jitter in spot.jitters {
      straying.jitter += jitter.cross(along).length_squared() * spot.weight
    }
  }

  straying
}

// The most that a tool on one line could seem to stray.
fn Straying.blur(self) -> F64 { @jitter * widest_blur.powi(2) }
