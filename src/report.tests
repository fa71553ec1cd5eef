import vectors { vec3 }
import extra/space
import ./bench { Rig, misses_of, planar, scara, six_axis }
import ./calibration { CheckFile, calibrate }
import ./device
import ./model { Model }
import ./samples { Sample }
import ./textbook { Point }

fn calibrate_planar(errors: [(Str, F64)], held: [Str] = []) -> Calibration {
  samples = bench.random_samples(bench.with_errors(planar, errors), 20, 0.0, 1)
  calibrate(planar, samples, bench.dimensions_named(planar, held))
}

test "the file holds the arm that was checked, and lists each dimension that's kept" (seed: u32) {
  var rig = Rig.as_built(each(planar, scara, six_axis), seed)

  // These nominal values have more digits than a correction is rounded to.
  nominal = rig.truth.arm
  rig.add_factory_errors()
  held = if each(false, true) { rig.random_dimensions() } else { [] }
  result = calibrate(nominal, rig.random_samples(30, 0.02), held)

  text = correction_file(result)
  written = Model { ..result.held_fit.corrected, arm: arm_file.parse(text) }
  expect written.accuracy(result.split.checking) == result.after
  for dimension, verdict in result.held_fit.findings.verdicts {
    is_listed = text.contains("\n#   {nominal.label(dimension)} ")
    expect is_listed == (verdict is not :revealed(_))
    expect is_listed == (written.arm.values[dimension] == nominal.values[dimension])
  }
}

// Returns the first word of each row of the list that has this title, if there's such a list.
fn labels_under(text: Str, title: Str) -> List<Text> {
  rest = text.replace("\n#", "\n").cut_text("{title} (").1 else return []
  var labels = List<Text>()
  for row in rest.cut_text("\n\n").0.lines()[1..] {
    if row.words().first() is some(word) and word.has('.') { labels.push(word) }
  }

  labels
}

test "each dimension is in just one list, and the held ones are in the arm's order" (seed: u32) {
  nominal = each(planar, scara, six_axis)
  var rig = Rig.as_built(nominal, seed)
  samples = rig.random_samples(20, 0.02)
  held = rig.random_dimensions()
  result = calibrate(nominal, samples, held.reversed())

  revealed = labels_under(for_terminal(result), "Revealed by the poses")
  for text in [for_terminal(result), correction_file(result)] {
    listed = labels_under(text, "Held at nominal")
    expect listed == held.map(at => nominal.label(at))
    expect (revealed + labels_under(text, "kept at nominal") + listed).sorted()
      == nominal.dimensions().map(at => nominal.label(at)).sorted()
  }
}

test "the fifth row has the accuracy that the same poses give with nothing held" {
  errors: [(Str, F64)] = [("j1.a", 1.5), ("j2.theta", -0.25)]
  plain = for_terminal(calibrate_planar(errors))
  holding = for_terminal(calibrate_planar(errors, ["j2.theta"]))
  expect numbers_after(holding, "checking poses, nothing held")
    == numbers_after(plain, "checking poses, after")
  expect numbers_after(holding, "checking poses, after")[0] > 0.1
}

// Calibrates from 30 noisy poses, of which the first 10 are measured twice.
fn calibrate_noisy(nominal: Arm, seed: Int) -> Calibration {
  var rig = Rig.as_built(nominal, seed)
  rows = rig.random_readings(30)
  calibrate(nominal, rig.samples_at(rows + rows[..10], 0.1))
}

// Returns the numbers that follow a title, on the first line that has it. Words such as "x=1"
// count.
fn numbers_after(text: Str, title: Str) -> List<F64> {
  rest = text.cut_text(title).1 else panic("there's no {title} in {text}")
  rest.cut('\n').0.replace("=", " ").words().filter_map(word => word.to_float())
}

fn by_printed_frame(text: Str, measured: Point) -> Point {
  section = text.cut_text("The device's frame").1 else panic("there's no frame in {text}")
  origin = numbers_after(section, " x=")
  angles = numbers_after(section, " roll=")
  textbook.seen_from_base(
    measured,
    vec3(origin[0], origin[1], origin[2]),
    angles[0],
    angles[1],
    angles[2],
  )
}

fn worst_by_printed_frame(text: Str, arm: Arm, result: Calibration) -> F64 {
  poses = result.split.fitting + result.split.checking
  textbook.misses(arm, poses, point => by_printed_frame(text, point)).worst
}

fn rounds_to(exact: F64, shown: F64) -> Bool { shown.is_near(exact, 0.0000501) }

test "each accuracy that's shown is that of the arm and the poses that it names" (seed: u32) {
  result = calibrate_noisy(each(planar, six_axis), seed)
  (fitting, checking) = (result.split.fitting, result.split.checking)
  file = correction_file(result)
  (written, new_frame) = (arm_file.parse(file), result.held_fit.corrected.device)
  (old_arm, old_frame) = (result.held_fit.before.arm, result.held_fit.before.device)
  if not result.nominal.has_tool() {
    expect old_arm == result.nominal and old_frame == device.locate(result.nominal, fitting)
  }

  before = misses_of(old_arm, old_frame, checking)
  after = misses_of(written, new_frame, checking)

  report = for_terminal(result)
  expect report.contains("RMS    mean   worst  on line\n")
  for (title, expected) in [
    ("fitting poses, before", misses_of(old_arm, old_frame, fitting)),
    ("fitting poses, after", misses_of(written, new_frame, fitting)),
    ("checking poses, before", before),
    ("checking poses, after", after),
  ] {
    [rms, mean, worst, line] = numbers_after(report, title) else panic("a row has four numbers")
    expect rounds_to(expected.rms, rms) and rounds_to(expected.mean, mean)
    expect rounds_to(expected.worst, worst) and line == F64(expected.worst_line)
  }

  expect file.contains(
    "\n# RMS miss on the checking poses: {before.rms.to_fixed(4)} mm before, "
      + "{after.rms.to_fixed(4)} mm after\n"
  )
}

test "each correction that's shown is the file's, with its standard error" (seed: u32) {
  result = calibrate_noisy(each(planar, six_axis), seed)
  written = arm_file.parse(correction_file(result))
  (fitting, revealed) = (result.split.fitting, result.held_fit.findings.revealed())

  // Each pose gives three coordinates. The device's frame takes six, and each dimension one.
  rms = misses_of(written, result.held_fit.corrected.device, fitting).rms
  noise = rms * (F64(fitting.size) / F64(3 * fitting.size - 6 - revealed.size)).sqrt()
  unit_errors = textbook.unit_errors(written, fitting, revealed)

  report = for_terminal(result)
  expect report.contains("Revealed by the poses ({revealed.size})\n")
  for at, dimension in revealed {
    (was, now) = (result.nominal.values[dimension], written.values[dimension])
    shown = numbers_after(report, "\n  {written.label(dimension)} ")
    expect rounds_to(was, shown[0]) and rounds_to(now, shown[1]) and rounds_to(now - was, shown[2])

    // The program works this out for the nominal joints, which differ a little from the file's.
    expect (shown[3] / (unit_errors[at] * noise)).is_near(1.0, 0.05)
  }
}

// With a pitch of 90 degrees, roll and yaw turn about one axis.
test "the frame that's shown is the device's, however it's tilted" (seed: u32) {
  var rig = Rig.at_base(bench.with_errors(planar, [("j2.theta", 2.0)]), seed)
  pitch = each(0.0, 40.0, 89.99, 89.99999, 90.0, -90.0, 180.0)
  turns = [
    vec3(0.0, 0.0, rig.rng.float() * 360.0),
    vec3(0.0, pitch, 0.0),
    vec3(rig.rng.float() * 360.0, 0.0, 0.0),
  ].map(degrees => space.Quat.from_rotation_vector(degrees.map(F64.to_radians)))
  turn = turns[0].times(turns[1]).times(turns[2])
  rig.truth.device = space.Pose { turn, at: vec3(900.0, -40.0, 7.0) }
  result = calibrate(planar, rig.random_samples(12, 0.0))

  // Three angles are each rounded by up to 0.00005 degree, on a lever of up to 1400 mm.
  for text in [for_terminal(result), correction_file(result)] {
    expect worst_by_printed_frame(text, rig.truth.arm, result) < 0.004
  }
}

// Returns the worst miss of exact measurements, by the arm and the frame that are in the file.
fn miss_by_file(distance: F64, seed: Int) -> F64 {
  var rig = Rig(bench.with_errors(planar, [("j1.a", 1.0)]), seed)
  edit origin = rig.truth.device.at
  origin = origin * (distance / origin.length())

  result = calibrate(planar, rig.random_samples(12, 0.0))
  file = correction_file(result)
  worst_by_printed_frame(file, arm_file.parse(file), result)
}

test "the file's frame holds for positions in a plant's coordinates" {
  expect miss_by_file(300_000.0, 1) < 0.007
}

test "the file's frame holds however far away the positions' origin is" (seed: u32) {
  expect miss_by_file(each(1.0, 1999.0, 2001.0, 19_999.0, 1e6, 9e8), seed) < 0.007
}

test "the report counts poses and measurements, and lists what's kept" {
  samples = bench.random_samples(planar, 20, 0.0, 1)
  result = calibrate(planar, samples + samples)
  report = for_terminal(result)
  expect report.starts_with(
    "Fitted to 15 poses (30 measurements), and checked on 5 poses (10 measurements).\n"
  )
  expect report.contains(kept_section(result))
}

test "the two lists of dimensions" {
  result = calibrate_planar([("j1.a", 1.5), ("j2.theta", -0.25)])
  expect revealed_section(result) + kept_section(result) == """
    Revealed by the poses (5)
                 nominal    fitted   change     +/-       includes any error in
      j1.a      300.0000  301.5000  +1.5000  0.0000  mm
      j1.alpha    0.0000    0.0000   0.0000  0.0000  deg
      j1.beta     0.0000    0.0000   0.0000  0.0000  deg
      j2.theta    0.0000   -0.2500  -0.2500  0.0000  deg
      j2.a      200.0000  200.0000   0.0000  0.0000  mm
    Not revealed, so kept at nominal (5)
      j1.theta  0  deg  can't be told from the device's frame
      j1.d      0  mm   can't be told from the device's frame
      j2.d      0  mm   can't be told from the device's frame
      j2.alpha  0  deg  doesn't move the tool in these poses
      j2.beta   0  deg  doesn't move the tool in these poses

    """
}

test "a correction that stands for two dimensions says so" {
  samples = bench.random_samples(bench.with_errors(six_axis, [("j3.d", 1.0)]), 40, 0.0, 1)
  result = calibrate(six_axis, samples)
  carrier = bench.dimension_named(six_axis, "j2.d")
  expect result.held_fit.corrected.arm.values[carrier] == 1.0
  expect absorbed_by(result, carrier) == "j3.d"
  expect revealed_section(result).contains("+1.0000  0.0000  mm   j3.d\n")
  expect kept_section(result) == """
    Not revealed, so kept at nominal (12)
      j1.theta    0  deg  can't be told from the device's frame
      j1.d      290  mm   can't be told from the device's frame
      j1.beta     0  deg  can't be told from the device's frame
      j3.d        0  mm   can't be told from j2.d
      j3.beta     0  deg  can't be told from j3.theta, j4.d
      j4.beta     0  deg  can't be told from j4.theta
      j5.beta     0  deg  can't be told from j5.theta
      j6.theta  180  deg  can't be told from tool.x, tool.y
      j6.d       72  mm   can't be told from tool.z
      j6.a        0  mm   can't be told from tool.x
      j6.alpha    0  deg  can't be told from tool.y, tool.z
      j6.beta     0  deg  can't be told from tool.x, tool.z

    """
}

// With the elbow nearly straight, the two links do much the same.
test "a correction that stands in for a dimension that shows too weakly says so" {
  var rig = Rig(bench.with_errors(planar, [("j2.a", 1.0)]), 1)
  var rows = rig.random_readings(20)
  for edit row in rows { row[1] /= 30.0 }

  result = calibrate(planar, rig.samples_at(rows, 0.3))
  carrier = bench.dimension_named(planar, "j1.a")
  expect result.held_fit.corrected.arm.values[carrier].is_near(301.0, 0.2)
  expect kept_section(result).contains("  j2.a      200  mm   shows too weakly in these poses\n")
  expect absorbed_by(result, carrier).contains("j2.a")
}

test "wherever one dimension's error ends up, the report says so" (seed: u32) {
  nominal = each(planar, scara, six_axis)
  var rig = Rig(nominal, seed)
  wrong = rig.rng.below(nominal.values.size)
  rig.truth.arm.values[wrong] += 0.01

  var rows = rig.random_readings(20, span: each(3.0, 10.0, 150.0))
  for edit row in rows { row = row.map(reading => reading + 40.0) }

  // Opposite errors in a pose's two measurements are noise to the survey, but cancel in the fit.
  var samples = List<Sample>()
  for exact in rig.samples_at(rows, 0.0) {
    error = bench.random_vector(edit rig.rng) * 0.002
    for sign in [1.0, -1.0] {
      samples.push(Sample { ..exact, measured: exact.measured + error * sign })
    }
  }

  held = if each(false, true) { rig.random_dimensions() } else { [] }
  result = calibrate(nominal, samples, held)
  fitting = result.split.fitting
  whole = 0.01 * textbook.effect(nominal, fitting, wrong)
  for at, value in result.held_fit.corrected.arm.values {
    part = (value - nominal.values[at]).abs() * textbook.effect(nominal, fitting, at)
    if at == wrong or part <= 0.03 * whole + 1e-5 { continue }

    named = absorbed_by(result, at)
    expect named.contains(nominal.label(wrong)) or named.ends_with(" more")
  }
}

test "when noise swamps every dimension, all are listed and nothing improves" {
  var rig = Rig.at_base(planar, 1)
  rows = rig.random_readings(12, span: 5.0)
  rig.add_factory_errors()
  rig.place_device()

  result = calibrate(planar, rig.samples_at(rows, 0.3))
  expect result.held_fit.corrected.arm == planar and not result.is_improvement()

  report = for_terminal(result)
  expect report.contains(
    "The poses reveal no dimension.\n\nNot revealed, so kept at nominal (10)\n"
  )
  expect report.contains("  j1.a      300  mm   shows too weakly in these poses\n")
}

test "only a change that's too large for a factory error gets a warning" {
  expect warnings(calibrate_planar([("j1.a", 14.0), ("j2.theta", 4.0)])).is_empty()

  result = calibrate_planar([("j1.a", -16.0), ("j2.theta", 6.0)])
  text = each(for_terminal(result), correction_file(result))
  expect text.contains("Warning: the change in j1.a, j2.theta is too large")
}

test "a long list of names is cut short" {
  expect first_few(["a", "b", "c", "d"]) == "a, b, c, d"
  expect first_few(["a", "b", "c", "d", "e"]) == "a, b, c and 2 more"
}

// Fits 40 poses and checks on 3 from a file of this name. One row of each is bad.
fn calibrate_with_bad_rows(name: Str) -> Calibration {
  var samples = bench.random_samples(bench.with_errors(planar, [("j1.a", 2.0)]), 43, 0.02, 1)
  for bad in [5, 41] { samples[bad].measured.x += 3.0 }
  calibrate(planar, samples[..40], check: CheckFile { name, samples: samples[40..] })
}

test "a bad checking row's warning names its file, and a bad fitting row's doesn't" {
  expect warnings(calibrate_with_bad_rows("my job.csv")) == [
    "Warning: line 7 misses far more than most. Measure it again.\n",
    "Warning: line 43 of my job.csv misses far more than most. Measure it again.\n",
  ]
}

test "whatever that file's name is, the correction file reads back as the same arm" (name: Text) {
  result = calibrate_with_bad_rows(name + each("", "\r", "\ntool x=1 y=2 z=3 #"))
  expect arm_file.parse(correction_file(result)) == result.held_fit.corrected.arm
}

test "the warning of the remaining miss comes after the others" {
  var samples = bench.random_samples(bench.with_errors(planar, [("j1.a", 20.0)]), 43, 0.02, 1)
  for bad in [5, 40, 41, 42] { samples[bad].measured.x += 30.0 }

  check = CheckFile { name: "job.csv", samples: samples[40..] }
  expect warnings(calibrate(planar, samples[..40], check: check)) == [
    "Warning: line 7 misses far more than most. Measure it again.\n",
    "Warning: the change in j1.a is too large for a factory error.\n"
      + "Check the units (mm and degrees), the joints' directions and the arm file.\n",
    "Warning: the checking poses still miss by too much.\n"
      + "Check the units, the joints' directions, and that the device didn't move.\n",
  ]
}
