// An arm together with a device's frame, and how closely they account for measurements.
import math
import ./arm { Arm }
import ./kinematics { Frame, tool_position }
import ./poses { Pose }
import ./samples { Sample }

// `device` takes a measured point to the base's frame.
pub data Model { arm: Arm, device: Frame }

// The distances between predicted and measured positions, in millimeters.
pub data Accuracy { rms: F64, mean: F64, worst: F64, worst_line: Int }

fn Model.miss(self, sample: Sample) -> F64 {
  (@device.transform_point(sample.measured) - tool_position(@arm, sample.readings)).length()
}

pub fn Model.accuracy(self, poses: [Pose]) -> Accuracy {
  require not poses.is_empty()

  var total = 0.0, total_squared = 0.0, worst = 0.0, worst_line = 0
  for pose in poses {
    for sample in pose.samples {
      miss = @miss(sample)
      total += miss * pose.sample_weight()
      total_squared += miss * miss * pose.sample_weight()
      if miss >= worst {
        worst = miss
        worst_line = sample.line
      }
    }
  }

  count = F64(poses.size)
  Accuracy { rms: (total_squared / count).sqrt(), mean: total / count, worst, worst_line }
}

// Each pose counts once, by the mean miss of its measurements.
pub fn Model.median_miss(self, poses: [Pose]) -> F64 {
  require not poses.is_empty()

  var misses =
    poses.map(pose => math.sum_of(pose.samples, each => @miss(each)) * pose.sample_weight())
  misses.sort()
  (misses[(misses.size - 1) / 2] + misses[misses.size / 2]) / 2.0
}
