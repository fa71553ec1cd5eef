// How far a real arm can be from its drawing.
import ./arm { Arm }
import ./poses { Pose }

// A joint's angle may change by this many degrees.
const angle_limit = 5.0

// A joint's length may change by this many millimeters, however small the arm is.
const least_length_limit = 5.0

// It may also change by the arm's longest length, divided by this.
const length_divisor = 20.0

// The lengths are each joint's d and a, and the tool's coordinates.
spec fn is_length(arm: Arm, at: Int) -> Bool { at >= 5 * arm.joints.size or at % 5 is 1 | 2 }

spec fn is_slide_on_arm(arm: Arm, joint: Int) -> Bool {
  0 <= joint < arm.joints.size
    and arm.joints[joint].kind == :prismatic
    and any earlier in arm.joints[..joint] { earlier.kind == :revolute }
}

spec fn extends_to(length: F64, offset: F64, joint: Int, poses: [Pose]) -> Bool {
  any pose in poses {
    any sample in pose.samples {
      sample.readings.get(joint) is some(reading) and identical(length, (offset + reading).abs())
    }
  }
}

spec fn has_length(arm: Arm, poses: [Pose], length: F64) -> Bool {
  any at, value in arm.values {
    (is_length(arm, at) and identical(length, value.abs()))
      or (at % 5 == 1 and is_slide_on_arm(arm, at / 5) and extends_to(length, value, at / 5, poses))
  }
}

// Each joint's dimension has changed by at most 5 degrees or mm, or is a length that has changed by
// at most a twentieth of one that the nominal arm has.
pub spec fn is_within_limits(nominal: Arm, corrected: Arm, poses: [Pose]) -> Bool {
  corrected.values.size == nominal.values.size and every at in 0..5 * nominal.joints.size {
    change = (corrected.values[at] - nominal.values[at]).abs()
    change <= 5.0
      or (is_length(nominal, at) and any length: F64 {
        has_length(nominal, poses, length) and change <= length / 20.0
      })
  }
}

// Returns the longest of the arm's dimensions and its slides' extensions. A slide with no revolute
// joint before it is a rail, which carries the arm and makes it no longer.
fn longest_length(nominal: Arm, poses: [Pose]) -> F64 {
  claim result == 0.0 or has_length(nominal, poses, result)

  var longest = 0.0
  for dimension, value in nominal.values {
    if nominal.parameter(dimension).motion != :slide { continue }
    longest = max(longest, value.abs())

    joint = nominal.joint_of(dimension) else continue
    is_on_arm = nominal.joints[..joint].any(earlier => earlier.kind == :revolute)
    if not (is_on_arm and nominal.is_driven(dimension)) { continue }
    for pose in poses {
      for sample in pose.samples {
        longest = max(longest, (value + sample.readings[joint]).abs())
      }
    }
  }

  longest
}

// A fit can make up for wrong units or a reversed joint, and the result is then no real arm. So
// this names each dimension whose change is over its limit in any of the fits, in the arm's order.
// The tool is left out, since its nominal position may be only a guess.
pub fn too_large_changes(nominal: Arm, fits: [Arm], poses: [Pose]) -> List<Text> {
  require fits.all(fit => fit.values.size == nominal.values.size)
  claim if result.is_empty() {
    every fit in fits { is_within_limits(nominal, fit, poses) }
  }

  length_limit = max(longest_length(nominal, poses) / length_divisor, least_length_limit)
  too_large = nominal.dimensions().filter(each => {
    limit = if nominal.parameter(each).motion == :slide { length_limit } else { angle_limit }

    // This is written so that a change that isn't a number is too large too.
    not nominal.is_tool_coordinate(each)
      and not fits.all(fit => (fit.values[each] - nominal.values[each]).abs() <= limit)
  })

  too_large.map(each => nominal.label(each))
}
