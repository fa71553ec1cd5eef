import vectors { vec3 }

const turn_and_slide: List<Joint> = [
  Joint { name: "waist", kind: :revolute },
  Joint { name: "boom", kind: :prismatic },
]

fn samples_at(rows: [(F64, F64)]) -> List<Sample> {
  var samples = List<Sample>()
  for line, (angle, extension) in rows {
    samples.push(Sample { line, readings: [angle, extension], measured: vec3(0.0, 0.0, 0.0) })
  }

  samples
}

fn split_readings(rows: [(F64, F64)]) -> Split { split(turn_and_slide, samples_at(rows)) }

fn pose_count(rows: [(F64, F64)]) -> Int {
  parts = split_readings(rows)
  parts.fitting.size + parts.checking.size
}

test "jitter and whole turns don't make a new pose" {
  expect pose_count([(20.0, 20.0), (20.1, 20.1)]) == 1
  expect pose_count([(180.0, 0.0), (-180.0, 0.0), (899.95, 0.0)]) == 1
  expect pose_count([(359.97, 0.0), (0.03, 0.0)]) == 1
}

test "whole turns are ignored across the whole range of readings" {
  expect pose_count([(-999_999_720.0, 0.0), (999_999_720.1, 0.0)]) == 1
  expect pose_count([(-999_999_720.0, 0.0), (999_999_720.101, 0.0)]) == 2
}

test "half a turn makes a new pose" {
  expect pose_count([(0.0, 0.0), (each(180.0, -180.0, 540.0), 0.0)]) == 2
}

test "one joint that differs makes a new pose" {
  expect pose_count([(20.0, 20.0), (20.11, 20.0), (20.0, 20.11), (20.0, 380.0)]) == 4
}

test "a repeat of a repeat is the same pose" {
  expect pose_count([(0.0, 0.0), (0.24, 0.0), (0.08, 0.0), (0.16, 0.0)]) == 1
}

test "gathering keeps every pose, with its repeats" {
  rows = samples_at([(0.0, 0.0), (5.0, 0.0), (360.05, 0.0), (0.0, 5.0), (5.0, 0.1)])
  lines = gather(turn_and_slide, rows).map(pose => pose.samples.map(each => each.line).sorted())
  expect lines.sorted() == [[0, 2], [1, 4], [3]]
  expect gather(turn_and_slide, []).is_empty()
}

test "a quarter of the poses, rounded up, are for checking" {
  count = each(0..10)
  parts = split_readings(List.filled_by(count, at => (F64(at), 0.0)))
  expect parts.checking.size == count.ceil_div(4)
  expect parts.fitting.size == count - count.ceil_div(4)
}

test "the order of the rows doesn't choose the checking poses" {
  rows = List.filled_by(30, at => (F64(at / 4), F64(at % 4)))
  expect split_readings(rows).checking.map(pose => pose.samples[0].readings)
    == split_readings(rows.reversed()).checking.map(pose => pose.samples[0].readings)
}

test "a regular sweep doesn't leave one of a joint's positions out of the fit" {
  rows = List.filled_by(40, at => (F64(at / 4), F64(at % 4)))
  extension = each(0.0, 1.0, 2.0, 3.0)
  expect split_readings(rows).fitting.any(pose => pose.samples[0].readings[1] == extension)
}

// Readings are whole steps of 0.07, so those that are at most one step apart are repeats.
type Steps = Int where -4 <= it <= 4
data Visit { angle: Steps, extension: Steps, whole_turns: Steps }

fn Visit.readings(self) -> (F64, F64) {
  (F64(@angle) * 0.07 + F64(@whole_turns) * 360.0, F64(@extension) * 0.07)
}

test "every sample is used once, and never across from a repeat" (visits: List<Visit>) {
  parts = split_readings(visits.map(Visit.readings))

  fitted = parts.fitting.flat_map(pose => pose.samples.map(sample => sample.line))
  checked = parts.checking.flat_map(pose => pose.samples.map(sample => sample.line))
  expect (fitted + checked).sorted() == List.filled_by(visits.size, line => line)

  for one in fitted {
    for other in checked {
      expect (visits[one].angle - visits[other].angle).abs() > 1
        or (visits[one].extension - visits[other].extension).abs() > 1
    }
  }
}

test "two files are refused just when they share a pose, at the first checked row that does" (
  fitted: List<Visit>,
  checked: List<Visit>,
) {
  (these, those) = (samples_at(fitted.map(Visit.readings)), samples_at(checked.map(Visit.readings)))
  for checking_line, other in checked {
    fitting_line = fitted.find_where(one => {
      (one.angle - other.angle).abs() <= 1 and (one.extension - other.extension).abs() <= 1
    }) else continue

    refuse_shared(turn_and_slide, these, those) catch shared {
      expect shared == SharedPose { fitting_line, checking_line }
      return
    }

    panic("a shared pose was let through")
  }

  refuse_shared(turn_and_slide, these, those)
}
