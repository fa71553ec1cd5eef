import ./arm { Dimension }
import ./bench { Rig, planar }
import ./calibration { Calibration, CheckFile, calibrate }
import ./samples { Sample }

// Positions in the wrong units leave some fits creeping along after their last step.
test "if either fit hasn't settled, there's one doubt" {
  (nominal, scale, prefix, settled) = each(
    (planar, 25.4, "j2.a", (false, true)),
    (bench.scara, 0.001, "j2.a", (false, false)),
    (bench.scara, 0.001, "j", (true, false)),
  )

  samples = bench.random_samples(nominal, 20, 0.0, 1)
    .map(sample => Sample { ..sample, measured: sample.measured * scale })
  held = nominal.dimensions().filter(at => nominal.label(at).starts_with(prefix))
  result = calibrate(nominal, samples, held)
  expect (result.held_fit.is_settled, result.full_fit.is_settled) == settled
  expect result.doubts.count(doubt => doubt == :unsettled) == 1
}

test "an outlier misses by over five times the median, and over a micrometer" {
  (median, limit) = each((2.0, 10.0), (1e-6, 0.001))
  expect not is_outlier(limit, median) and is_outlier(limit * 1.001, median)
}

fn doubts_only_line(line: Int, result: Calibration) -> Bool {
  is_checked = result.split.checking.any(pose => pose.samples[0].line == line)
  expected: Doubt = if is_checked { :bad_checking_row(line) } else { :bad_fitting_row(line) }
  result.doubts == [expected]
}

test "one bad measurement is pointed out, whether it's fitted or checked" {
  var samples = bench.random_samples(bench.with_errors(planar, [("j1.a", 2.0)]), 40, 0.02, 1)
  expect calibrate(planar, samples).doubts.is_empty()

  bad = each(0..40)
  samples[bad].measured.x += 3.0
  expect doubts_only_line(bad + 2, calibrate(planar, samples))
}

// From nine poses up, at least three are for checking.
type PoseCount = Int where 9 <= it <= 40

test "a bad checking row is pointed out, however small the run is" (count: PoseCount, seed: u32) {
  var rig = Rig(bench.with_errors(planar, [("j1.a", 2.0)]), seed)
  once = rig.random_samples(count, 0.02)
  var samples = once + once[..rig.rng.below(count)]
  checked = calibrate(planar, samples).split.checking.flat_map(pose => pose.samples)
  bad_line = checked[rig.rng.below(checked.size)].line
  samples[bad_line - 2].measured.x += 50.0
  expect calibrate(planar, samples).doubts.has(:bad_checking_row(bad_line))
}

test "a bad row is pointed out, though a held error drowns it" {
  var samples = bench.random_samples(bench.with_errors(planar, [("j1.a", 10.0)]), 40, 0.02, 1)
  bad = each(0..40)
  samples[bad].measured.x += 3.0
  result = calibrate(planar, samples, bench.dimensions_named(planar, ["j1.a"]))
  expect result.after.mean > 2.0
  expect doubts_only_line(bad + 2, result)
}

// With the elbow nearly straight, the second link makes up for the first. One pose has it bent.
test "a good row isn't blamed for a held error" {
  var rig = Rig(bench.with_errors(planar, [("j1.a", 2.0)]), 1)
  var rows = rig.random_readings(40)
  for edit row in rows { row[1] /= 10.0 }
  rows[0][1] = 150.0

  samples = rig.samples_at(rows, 0.0)
  result = calibrate(planar, samples, bench.dimensions_named(planar, ["j1.a"]))
  (held_fit, poses) = (result.held_fit.corrected, result.split.fitting + result.split.checking)
  expect held_fit.accuracy(poses).worst > 10.0 * held_fit.median_miss(poses)
  expect result.doubts == []
}

test "a change that's too large is doubted, even in a dimension that's held" {
  samples = bench.random_samples(bench.with_errors(planar, [("j2.theta", 6.0)]), 20, 0.0, 1)
  result = calibrate(planar, samples, bench.dimensions_named(planar, ["j2.theta"]))
  expect result.doubts == [:change_too_large(["j2.theta"])]
}

// Holding the tool leaves j2.a to make up for its error, which the full fit gives to the tool.
test "so is one that only the held fit makes, and one doubt names those of both fits" {
  nominal = bench.with_zero_tool(planar)
  (error, names) = each((0.0, "j2.a"), (20.0, "j1.a, j2.a"))
  truth = bench.with_errors(nominal, [("tool.x", 40.0), ("j1.a", error)])
  held = bench.dimensions_named(nominal, ["j1.a", "tool.x"])
  result = calibrate(nominal, bench.random_samples(truth, 20, 0.0, 1), held)
  expect result.doubts is [:change_too_large(labels)] and labels.join(", ") == names
}

test "a remaining miss is too large if it's over both 2 mm and a third of the miss before" {
  (before, limit) = each((0.0, 2.0), (6.0, 2.0), (30.0, 10.0))
  expect not is_miss_too_large(limit, before) and is_miss_too_large(limit + 0.001, before)
}

// Calibrates an arm whose first link is 12 mm too long. Some of its five checking poses are 50 mm
// off.
fn calibrate_with_slip(slipped: Size, held: [Dimension]) -> Calibration {
  var samples = bench.random_samples(bench.with_errors(planar, [("j1.a", 12.0)]), 20, 0.01, 1)
  for edit sample in samples[20 - slipped..] { sample.measured.x += 50.0 }
  calibrate(planar, samples[..15], held, CheckFile { name: "job.csv", samples: samples[15..] })
}

test "whatever is held, the miss is too large just when most checking poses are far off" (
  seed: u32,
) {
  var rig = Rig(planar, seed)
  slipped = each(0..6)
  result = calibrate_with_slip(slipped, rig.random_dimensions())
  expect result.doubts.has(:miss_too_large) == (slipped >= 3)
}

test "a miss that only holding leaves isn't too large" {
  result = calibrate_with_slip(0, bench.dimensions_named(planar, ["j1.a"]))
  expect is_miss_too_large(result.after.mean, result.before.mean)
    and not result.doubts.has(:miss_too_large)
}
