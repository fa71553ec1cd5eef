// How far a real arm can be from its drawing.
import ./arm { Arm }
import ./poses { Pose }

// Returns the longest of the arm's dimensions and its slides' extensions. A slide with no revolute
// joint before it is a rail, which carries the arm and makes it no longer.
fn longest_length(nominal: Arm, poses: [Pose]) -> F64 {
  var longest = 0.0
  for dimension, value in nominal.values {
    if nominal.parameter(dimension).motion != :slide { continue }
    longest = max(longest, value.abs())

    joint = nominal.joint_of(dimension) else continue
    is_on_arm = nominal.joints[..joint].any(earlier => earlier.kind == :revolute)
    if not (is_on_arm and nominal.is_driven(dimension)) { continue }
    for pose in poses {
      for sample in pose.samples {
        longest = max(longest, (value + sample.readings[joint]).abs())
      }
    }
  }

  longest
}

// A fit can make up for wrong units or a reversed joint, and the result is then no real arm. So a
// change is suspect if it's above 5 degrees, or both 5 mm and a twentieth of the arm's longest
// length. The tool is left out, since its nominal position may be only a guess.
pub fn suspect_labels(nominal: Arm, corrected: Arm, poses: [Pose]) -> List<Text> {
  length_limit = max(longest_length(nominal, poses) / 20.0, 5.0)
  suspects = nominal.dimensions().filter(each => {
    limit = if nominal.parameter(each).motion == :slide { length_limit } else { 5.0 }
    nominal.joint_of(each) is not none
      and (corrected.values[each] - nominal.values[each]).abs() > limit
  })

  suspects.map(each => nominal.label(each))
}
