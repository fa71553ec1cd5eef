import ./bench { Rig }
import ./calibration { calibrate }

test "a change is too large above 5 degrees, or a twentieth of the longest length" {
  nominal = bench.with_errors(bench.scara, [("j1.d", each(0.0, -800.0))])
  (label, limit) =
    each(("j2.theta", 5.0), ("j1.beta", 5.0), ("j4.alpha", 5.0), ("j3.d", 20.0), ("j2.a", 20.0))
  sign = each(1.0, -1.0)
  expect too_large_changes(nominal, [bench.with_errors(nominal, [(label, sign * limit)])], [])
    .is_empty()
  expect too_large_changes(
    nominal,
    [bench.with_errors(nominal, [(label, sign * (limit + 0.01))])],
    [],
  ) == [label]
}

test "the tool may be anywhere, and an angle isn't the longest length" {
  moved = bench.with_errors(bench.scara, [("tool.x", 500.0)])
  expect too_large_changes(bench.scara, [moved], []).is_empty()

  small = bench.arm_from("revolute j1 theta=180 d=0 a=20 alpha=0")
  expect too_large_changes(small, [bench.with_errors(small, [("j1.a", 5.5)])], []) == ["j1.a"]
}

test "however small the arm is, a length may change by 5 mm" (lengths: [i8; 3], hundredths: i16) {
  [d, a, z] = lengths
  nominal = bench.arm_from("revolute j1 theta=0 d={d} a={a} alpha=0\ntool x=0 y=0 z={z}")
  (label, change) = (each("j1.d", "j1.a"), each(5.0, -5.0, F64(hundredths % 800) / 100.0 + 0.005))
  is_allowed =
    change.abs() <= 5.0 or lengths.any(length => 20.0 * change.abs() <= F64(length).abs())
  too_large = too_large_changes(nominal, [bench.with_errors(nominal, [(label, change)])], [])
  expect too_large.is_empty() == is_allowed
}

test "the changes that are too large in two fits are named once each, in the arm's order" {
  nominal = bench.planar
  first = bench.with_errors(nominal, [("j1.a", 20.0), ("j2.a", 20.0)])
  second = bench.with_errors(nominal, [("j1.theta", 6.0), ("j1.a", -20.0), ("j2.theta", 6.0)])
  expect too_large_changes(nominal, [first, second], []) == ["j1.theta", "j1.a", "j2.theta", "j2.a"]
}

const cylindrical: Arm = bench.arm_from("""
  revolute j1 theta=0 d=0 a=0 alpha=0
  prismatic j2 theta=0 d=0 a=0 alpha=-90
  prismatic j3 theta=0 d=0 a=0 alpha=0
  """)

const polar: Arm = bench.arm_from("""
  revolute j1 theta=0 d=0 a=0 alpha=-90
  revolute j2 theta=0 d=2 a=0 alpha=90
  prismatic j3 theta=0 d=0 a=0 alpha=0
  """)

const on_rail: Arm = bench.arm_from("prismatic rail theta=0 d=0 a=0 alpha=90\n{bench.planar_file}")

test "a small change isn't too large for an arm whose length is all in its slides" {
  samples = bench.random_samples(bench.with_errors(cylindrical, [("j3.d", 0.3)]), 20, 0.0, 1)
  expect calibrate(cylindrical, samples).doubts == []
}

test "a small change isn't too large for a gantry whose nominal lengths are all zero" {
  nominal = bench.zero_length_gantry
  truth = bench.with_errors(nominal, [("j4.a", -0.8), ("tool.x", 80.0)])
  expect calibrate(nominal, bench.random_samples(truth, 24, 0.0, 1)).doubts == []
}

test "on any kind of arm, factory errors aren't too large, and 40 mm is" (seed: u32) {
  (nominal, length) = each(
    (cylindrical, "j3.d"),
    (polar, "j3.d"),
    (on_rail, "j1.a"),
    (bench.scara, "j1.a"),
    (bench.six_axis, "j2.a"),
  )

  error = each(0.0, 40.0)
  var rig = Rig.as_built(bench.with_errors(nominal, [(length, error)]), seed)
  var rows = rig.random_readings(40)

  // However far a rail carries the arm, the arm is no longer for it.
  if nominal == on_rail {
    for edit row in rows { row[0] *= 20.0 }
  }

  doubts = calibrate(nominal, rig.samples_at(rows, 0.02)).doubts
  expect doubts.any(doubt => doubt is :change_too_large(_)) == (error > 0.0)
}
