import vectors { vec3 }
import extra/space
import ./bench
import ./samples { Sample }

fn sample_off_by(miss: F64, line: Int) -> Sample {
  Sample { line, readings: [0, 0], measured: vec3(500.0, 0.0, miss) }
}

test "each pose counts once, however often it was measured" {
  exact = Model { arm: bench.planar, device: space.Pose.identity() }
  repeated = Pose { samples: List.filled(each(1, 4), sample_off_by(1.0, 3)) }
  expect exact.accuracy([Pose { samples: [sample_off_by(-7.0, 2)] }, repeated])
    == Accuracy { rms: 5.0, mean: 4.0, worst: 7.0, worst_line: 2 }
}

// Each inner list has the misses of one pose.
fn median_of(misses: [List<F64>]) -> F64 {
  exact = Model { arm: bench.planar, device: space.Pose.identity() }
  exact.median_miss(misses.map(pose => Pose { samples: pose.map(miss => sample_off_by(miss, 2)) }))
}

test "the median counts each pose once, by its mean miss" {
  expect median_of([[3.0]]) == 3.0
  expect median_of([[9.0], [1.0], [2.0]]) == 2.0
  expect median_of([[4.0], [50.0], [1.0], [2.0]]) == 3.0
  expect median_of([[1.0, 1.0, 1.0, 1.0], [5.0], [6.0]]) == 5.0
  expect median_of([[1.0], [2.0, -2.0, 2.0, -10.0], [9.0]]) == 4.0
}
