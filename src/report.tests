import random
import ./bench
import ./calibration { calibrate }
import ./model { Model }

fn calibrate_planar(errors: [(Str, F64)]) -> Calibration {
  nominal = bench.arm_from(bench.planar)
  calibrate(nominal, bench.random_samples(bench.with_errors(nominal, errors), 20, 0.0, 1))
}

test "the file holds the arm that was checked, and lists each dimension that's kept" (seed: u32) {
  var rng = random.new(seed)

  // These nominal values have more digits than a correction is rounded to.
  drawn = bench.arm_from(each(bench.planar, bench.scara, bench.six_axis))
  nominal = bench.as_built(drawn, edit rng).arm
  truth = bench.as_built(nominal, edit rng).arm
  result = calibrate(nominal, bench.random_samples(truth, 30, 0.02, seed))

  text = correction_file(result)
  written = Model { ..result.estimate.corrected, arm: arm_file.parse(text) }
  expect written.accuracy(result.split.checking) == result.after
  for dimension, verdict in result.estimate.findings.verdicts {
    is_listed = text.contains("\n#   {nominal.label(dimension)} ")
    expect is_listed == (verdict is not :revealed(_))
    expect is_listed == (written.arm.values[dimension] == nominal.values[dimension])
  }
}

test "the two lists of dimensions" {
  result = calibrate_planar([("j1.a", 1.5), ("j2.theta", -0.25)])
  expect revealed_section(result) + kept_section(result) == """
    Revealed by the poses (5)
                 nominal    fitted   change     +/-       includes any error in
      j1.a      300.0000  301.5000  +1.5000  0.0000  mm
      j1.alpha    0.0000    0.0000   0.0000  0.0000  deg
      j1.beta     0.0000    0.0000   0.0000  0.0000  deg
      j2.theta    0.0000   -0.2500  -0.2500  0.0000  deg
      j2.a      200.0000  200.0000   0.0000  0.0000  mm
    Not revealed, so kept at nominal (5)
      j1.theta  0  deg  can't be told from the device's frame
      j1.d      0  mm   can't be told from the device's frame
      j2.d      0  mm   can't be told from the device's frame
      j2.alpha  0  deg  doesn't move the tool in these poses
      j2.beta   0  deg  doesn't move the tool in these poses

    """
}

test "a correction that stands for two dimensions says so" {
  nominal = bench.arm_from(bench.six_axis)
  samples = bench.random_samples(bench.with_errors(nominal, [("j3.d", 1.0)]), 40, 0.0, 1)
  result = calibrate(nominal, samples)
  carrier = bench.dimension_named(nominal, "j2.d")
  expect result.estimate.corrected.arm.values[carrier] == 1.0
  expect absorbed_by(result, carrier) == "j3.d"
}

test "only a change that's too large for a factory error gets a warning" {
  expect warnings(calibrate_planar([("j1.a", 14.0), ("j2.theta", 4.0)])).is_empty()

  result = calibrate_planar([("j1.a", -16.0), ("j2.theta", 6.0)])
  text = each(for_terminal(result), correction_file(result))
  expect text.contains("Warning: the change in j1.a, j2.theta is too large")
}

test "one bad measurement is pointed out, whether it's fitted or checked" {
  nominal = bench.arm_from(bench.planar)
  var samples = bench.random_samples(bench.with_errors(nominal, [("j1.a", 2.0)]), 40, 0.02, 1)
  expect warnings(calibrate(nominal, samples)).is_empty()

  bad = each(0..40)
  samples[bad].measured.x += 3.0
  expect warnings(calibrate(nominal, samples))
    == ["Warning: line {bad + 2} misses far more than most. Measure it again.\n"]
}
