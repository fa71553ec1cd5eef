import vectors
import ./bench { Rig, misses_of, planar, scara, six_axis }
import ./device
import ./model { Model }
import ./poses { Pose, SharedPose }

const stretched: Arm = bench.with_errors(planar, [("j1.a", 2.0)])

fn lines_of(part: [Pose]) -> List<Int> {
  part.flat_map(pose => pose.samples.map(each => each.line))
}

test "a real error is corrected, from the fewest poses allowed" {
  noise = each(0.0, 0.01)
  result = calibrate(planar, bench.random_samples(stretched, 8, noise, each(0..20)))

  // A dimension is corrected even if it magnifies the noise 50 times.
  expect result.is_improvement() and result.after.rms < 50.0 * noise + 1e-6
}

test "rounding doesn't count as improving an arm that's already right" (seed: u32) {
  expect not calibrate(planar, bench.random_samples(planar, 20, 0.0, seed)).is_improvement()
}

// The same poses of an arm with k times the error give k times the miss.
test "the least improvement is 0.0001 mm" {
  per_millimeter = calibrate(planar, bench.random_samples(stretched, 20, 0.0, 1)).before.rms / 2.0
  (gain, is_enough) = each((0.00009, false), (0.00011, true))
  barely_stretched = bench.with_errors(planar, [("j1.a", gain / per_millimeter)])
  result = calibrate(planar, bench.random_samples(barely_stretched, 20, 0.0, 1))
  expect (result.before.rms - result.after.rms).is_near(gain, 2e-6)
  expect result.is_improvement() == is_enough
}

test "repeats don't make up for too few poses" {
  samples = bench.random_samples(stretched, 7, 0.0, 1)
  expect calibrate(planar, samples + samples) fails TooFewPoses { found: 7, needed: 8 }
  expect calibrate(planar, []) fails TooFewPoses { found: 0, needed: 8 }
}

test "the checking poses can refuse a correction, but can't change it" (seed: u32) {
  var samples = bench.random_samples(stretched, 20, 0.01, seed)
  accepted = calibrate(planar, samples)

  // The same seed gives the same poses and device, but here the arm is as it was drawn.
  checking_lines = lines_of(accepted.split.checking)
  for at, sample in bench.random_samples(planar, 20, 0.01, seed) {
    if checking_lines.has(sample.line) { samples[at] = sample }
  }

  refused = calibrate(planar, samples)
  expect accepted.is_improvement() and not refused.is_improvement()
  expect refused.held_fit == accepted.held_fit
}

test "the checking poses have no say in where the tool is located" (seed: u32) {
  nominal = each(scara, six_axis)
  var samples = bench.random_samples(bench.with_errors(nominal, [("tool.x", 30.0)]), 20, 0.01, seed)
  honest = calibrate(nominal, samples)

  checking_lines = lines_of(honest.split.checking)
  for edit sample in samples {
    if checking_lines.has(sample.line) { sample.measured.x += 50.0 }
  }

  shifted = calibrate(nominal, samples)
  expect shifted.held_fit == honest.held_fit and shifted.before.rms.is_near(50.0, 0.1)
}

test "holding changes neither the checking poses nor the full fit, and they sway neither fit" (
  seed: u32,
) {
  nominal = each(planar, scara, six_axis)
  var rig = Rig.as_built(nominal, seed)
  var samples = rig.random_samples(20, 0.01)
  held = rig.random_dimensions()
  (plain, holding) = (calibrate(nominal, samples), calibrate(nominal, samples, held))
  expect holding.split == plain.split and holding.full_fit == plain.held_fit

  checking_lines = lines_of(plain.split.checking)
  for edit sample in samples {
    if checking_lines.has(sample.line) { sample.measured.x += 50.0 }
  }

  shifted = calibrate(nominal, samples, held)
  expect shifted.held_fit == holding.held_fit and shifted.full_fit == holding.full_fit
}

test "the held fit decides what's an improvement" {
  samples = bench.random_samples(stretched, 20, 0.0, 1)
  expect calibrate(planar, samples, bench.dimensions_named(planar, ["j2.a"])).is_improvement()
  expect not calibrate(planar, samples, planar.dimensions()).is_improvement()
}

// Calibrates with the tool as zeros, from 16 poses of which one is 5 mm off. Also returns the
// nominal joints, with the true values of the tool's revealed coordinates.
fn calibrate_guessed(drawn: Arm, tool_size: F64, span: F64, seed: Int) -> (Calibration, Arm) {
  nominal = bench.with_zero_tool(drawn)
  var rig = Rig.as_built(nominal, seed)
  rig.mount_random_tool(tool_size)

  var samples = rig.random_samples(16, 0.02, span)
  samples[0].measured.x += 5.0

  result = calibrate(nominal, samples)
  var with_true_tool = copy nominal
  for at in revealed_of_tool(result) { with_true_tool.values[at] = rig.truth.arm.values[at] }
  (result, with_true_tool)
}

fn revealed_of_tool(result: Calibration) -> List<Dimension> {
  result.held_fit.findings.revealed().filter(at => result.nominal.is_tool_coordinate(at))
}

// A slow least squares, which fits the frame and each of the coordinates in turn. The mean square
// is a parabola in one coordinate, so three points give its lowest.
fn locate_slowly(take arm: Arm, coordinates: [Dimension], poses: [Pose]) -> Model {
  loop {
    frame = device.locate(arm, poses)
    var moved = 0.0
    for at in coordinates {
      [low, middle, high] = [-1.0, 0.0, 1.0].map(nudge => {
        misses_of(bench.with_errors(arm, [(arm.label(at), nudge)]), frame, poses).rms.powi(2)
      }) else panic("there are three points")

      change = (low - high) / (2.0 * (low - 2.0 * middle + high))
      arm.values[at] += change
      moved += change.abs()
    }

    if moved < 1e-8 { return Model { arm, device: frame } }
  }
}

test "a fit is an improvement just when it beats the nominal joints with the tool located" (
  seed: u32,
) {
  (result, with_true_tool) = calibrate_guessed(each(scara, six_axis), 60.0, 150.0, seed)
  rival = locate_slowly(with_true_tool, revealed_of_tool(result), result.split.fitting)
  to_beat = misses_of(rival.arm, rival.device, result.split.checking).rms
  expect result.is_improvement() == (to_beat - result.after.rms >= 0.0001)
  expect result.before.rms.is_near(to_beat, 0.00001)
}

// With a long tool and poses that are close together, a fit from zeros can end in a false minimum.
test "however far off the guess is, the tool's true position fits no better than before" (
  seed: u32,
) {
  drawn = each(planar, scara, six_axis)
  (result, with_true_tool) = calibrate_guessed(drawn, 1000.0, each(20.0, 150.0), seed)
  fitting = result.split.fitting
  by_true_tool = misses_of(with_true_tool, device.locate(with_true_tool, fitting), fitting).rms
  before = result.held_fit.before
  expect misses_of(before.arm, before.device, fitting).rms <= by_true_tool + 1e-9
}

// With the first seed the fit ends in a false minimum, and with the second just short of the true
// one.
test "finding the tool alone is no improvement, even if the checking poses happen to favor it" {
  (result, _) = calibrate_guessed(planar, 300.0, 5.0, each(186, 3000))
  expect revealed_of_tool(result) == result.held_fit.findings.revealed()
  expect result.before.rms - result.after.rms >= 0.0001 and not result.is_improvement()
}

fn check_file(rows: [Sample]) -> CheckFile { CheckFile { name: "job.csv", samples: rows } }

test "with a file to check on, all of it is checked and all the rest is fitted" (seed: u32) {
  samples = bench.random_samples(stretched, 11, 0.0, seed)
  (fitted, checked) = (samples[..8] + samples[..2], samples[8..] + samples[10..])
  result = calibrate(planar, fitted, check: check_file(checked))
  expect result.split.fitting.size == 8 and result.split.checking.size == 3
  expect lines_of(result.split.fitting).sorted() == [2, 2, 3, 3, 4, 5, 6, 7, 8, 9]
  expect lines_of(result.split.checking).sorted() == [10, 11, 12, 12]
  expect result.is_improvement()
}

test "each file needs its own count of poses, and repeats don't make it up" {
  samples = bench.random_samples(stretched, 20, 0.0, 1)
  expect calibrate(
    planar,
    samples[..7] + samples[..7],
    check: check_file(samples[8..]),
  ) fails TooFewPoses { found: 7, needed: 8 }
  expect calibrate(
    planar,
    samples[2..],
    check: check_file(samples[..2] + samples[..2]),
  ) fails TooFewToCheck { found: 2, needed: 3 }
  expect calibrate(planar, samples, check: check_file([])) fails TooFewToCheck { found: 0, .. }
}

test "a pose that's in both files is refused" {
  var samples = bench.random_samples(stretched, 20, 0.0, 1)
  offset = each(0.0, 0.1, -360.05)
  samples[17].readings = samples[3].readings.map(reading => reading + offset)
  expect calibrate(planar, samples[..15], check: check_file(samples[15..])) fails SharedPose {
    fitting_line: 5,
    checking_line: 19,
  }
}

test "the file to check on can refuse a correction, but can't change it" (seed: u32) {
  fitted = bench.random_samples(stretched, 20, 0.01, seed)[..15]
  [accepted, refused] = [stretched, planar].map(arm => {
    calibrate(planar, fitted, check: check_file(bench.random_samples(arm, 20, 0.01, seed)[15..]))
  }) else panic("there are two arms")

  expect accepted.is_improvement() and not refused.is_improvement()
  expect refused.held_fit == accepted.held_fit
}

test "whatever that file holds, both fits and the located tool are the same" (seed: u32) {
  nominal = each(scara, six_axis)
  var rig = Rig.as_built(nominal, seed)
  samples = rig.random_samples(20, 0.01)
  held = rig.random_dimensions()
  honest = calibrate(nominal, samples[..16], held, check_file(samples[16..]))

  unrelated = bench.random_samples(nominal, 9, 50.0, Int(seed) + 1)
  swayed = calibrate(nominal, samples[..16], held, check_file(unrelated))
  expect swayed.held_fit == honest.held_fit and swayed.full_fit == honest.full_fit
}

table Extreme | value: F64 {
  zero        | 0.0
  tiny        | 1e-160
  small       | 0.001
  right_angle | 90.0
  usual       | -237.5
  highest     | 1e9
  lowest      | -1e9
}

test "nonsense within the allowed range gives finite answers, or is refused" (
  values: [Extreme; 13],
  rows: [[Extreme; 5]; 16],
  slides: Bool,
  is_held: [Bool; 13],
) {
  var nominal = Arm { joints: planar.joints, values: values.map(each => each.value) }
  if slides { nominal.joints[1].kind = :prismatic }
  samples = rows.map(row => Sample {
    line: 2,
    readings: [row[0].value, row[1].value],
    measured: vectors.vec3(row[2].value, row[3].value, row[4].value),
  })

  held = if each(false, true) { nominal.dimensions().filter(at => is_held[at]) } else { [] }
  check: CheckFile? = if each(false, true) { check_file(samples[12..]) } else { none }
  fitted = if check is none { samples[..] } else { samples[..12] }
  result = calibrate(nominal, fitted, held, check) catch _ { return }
  expect result.before.rms.is_finite() and result.after.rms.is_finite()
  expect result.held_fit.corrected.arm.values.all(F64.is_finite)
}
