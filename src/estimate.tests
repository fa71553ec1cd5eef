import vectors { vec3 }
import ./arm { Joint, JointKind }
import ./bench { Rig }
import ./kinematics
import ./textbook

const with_tool_on_axis: Arm = bench.with_tool(bench.six_axis, vec3(0.0, 0.0, 90.0))

const six_axis_errors: [(Str, F64)] = [
  ("j1.a", 0.4),
  ("j2.theta", 0.3),
  ("j2.a", -0.9),
  ("j2.beta", 0.05),
  ("j3.alpha", -0.08),
  ("j4.d", 1.2),
  ("j5.theta", -0.2),
  ("tool.z", 0.7),
]

// Returns the true arm, and the estimate from 60 poses.
fn calibrate_six_axis(nominal: Arm, noise: F64, seed: Int) -> (Arm, Estimate) {
  var rig = Rig(bench.with_errors(bench.six_axis, six_axis_errors), seed)
  measured = rig.random_poses(60, noise)
  (rig.truth.arm, from_poses(nominal, measured))
}

fn is_near(found: Arm, truth: Arm) -> Bool {
  truth.dimensions().all(at => found.values[at].is_near(truth.values[at], 1e-6))
}

test "exact measurements give the true dimensions" (seed: u32) {
  (truth, found) = calibrate_six_axis(bench.six_axis, 0.0, seed)
  expect found.is_settled and is_near(found.corrected.arm, truth)
}

test "a tool whose position is unknown can be given as zero" {
  unknown_tool = bench.with_zero_tool(bench.six_axis)
  (truth, found) = calibrate_six_axis(unknown_tool, 0.0, each(0..5))
  expect is_near(found.corrected.arm, truth)
}

test "the stated uncertainties match the real errors" {
  var total = 0.0, count = 0
  for seed in 0..40 {
    (truth, found) = calibrate_six_axis(bench.six_axis, 0.05, seed)
    expect found.noise.is_near(0.05, 0.01)
    for at, verdict in found.findings.verdicts {
      :revealed(unit_error) = verdict else continue
      error = found.corrected.arm.values[at] - truth.values[at]
      total += (error / (unit_error * found.noise)).powi(2)
      count += 1
    }
  }

  expect count == 40 * 21 and (total / F64(count)).sqrt().is_near(1.0, 0.1)
}

test "a noisier device reveals less from the same poses" {
  nominal = bench.six_axis
  var rig = Rig.as_built(nominal, 3)
  rows = rig.random_readings(40, span: 30.0)
  precise = from_poses(nominal, rig.poses_at(rows, 0.01))
  rough = from_poses(nominal, rig.poses_at(rows, 1.0))
  expect rough.findings.revealed().size < precise.findings.revealed().size
}

// The shorter the planar arm's second link is, the more that j2.theta magnifies the noise.
fn with_stub(length: F64) -> Arm { bench.with_errors(bench.planar, [("j2.a", length - 200.0)]) }

// Calibrates an arm whose j2.theta has this gain, and whose first link is 1 mm too long.
fn calibrate_stub(gain: F64, noise: F64, count: Size = 200) -> (List<Pose>, Estimate) {
  var rig = Rig.at_base(with_stub(1.0), 1)
  rows = rig.random_readings(count)
  rig.place_device()
  sampled = rig.poses_at(rows, 0.0)
  fitted = bench.dimensions_named(with_stub(1.0), ["j2.theta", "j1.a", "j2.a"])
  gain_at_one = textbook.unit_errors(with_stub(1.0), sampled, fitted)[0]
    * textbook.longest_lever(with_stub(1.0), sampled)

  nominal = with_stub(gain_at_one / gain)
  rig.truth.arm = bench.with_errors(nominal, [("j1.a", 1.0)])
  measured = rig.poses_at(rows, noise)
  (measured, from_poses(nominal, measured))
}

fn reveals_stub_angle(found: Estimate) -> Bool {
  found.findings.revealed().has(bench.dimension_named(found.as_given.arm, "j2.theta"))
}

test "a dimension may magnify the noise 50 times, and no more" {
  noise = each(0.0, 0.001)
  expect reveals_stub_angle(calibrate_stub(49.0, noise, 60).1)
  expect not reveals_stub_angle(calibrate_stub(51.0, noise, 60).1)
}

// A tenth of a degree is 1/573 of a radian, and 573 over the root of 2 joints times 400 is 20.3.
test "however many poses there are, a dimension has to show more than jitter could" {
  expect reveals_stub_angle(calibrate_stub(20.0, 0.0, 400).1)
  expect not reveals_stub_angle(calibrate_stub(20.5, 0.0, 400).1)
}

test "a dimension may be as uncertain as the nominal arm is wrong, and no more" {
  (measured, found) = calibrate_stub(10.0, 0.04)
  limit = found.as_given.accuracy(measured).rms / 0.04
  expect 5.0 < limit < 30.0
  expect reveals_stub_angle(calibrate_stub(limit * 0.9, 0.04).1)
  expect not reveals_stub_angle(calibrate_stub(limit * 1.1, 0.04).1)
}

// The final fit leaves out dimensions that are wrong, so what it leaves is more than noise.
test "in a small cluster of poses, the limit still goes by the device's real noise" {
  var rig = Rig.at_base(bench.six_axis, 1)
  var trial_total = 0.0, final_total = 0.0
  for _ in 0..20 {
    rig.truth.arm = bench.six_axis
    rig.add_factory_errors()
    rig.place_device()
    found = from_poses(bench.six_axis, rig.random_poses(30, 0.02, span: 5.0))
    trial_total += found.trial_noise
    final_total += found.noise
  }

  expect (trial_total / 20.0).is_near(0.02, 0.002) and final_total / 20.0 > 0.024
}

// Zero lengths and right angles make the parallel and crossing axes that hide dimensions.
type Multiple = Int where -1 <= it <= 2
data Link { kind: JointKind, d: Multiple, a: Multiple, alpha: Multiple }
type Chain = List<Link> where 1 <= it.size <= 7

fn arm_of(chain: Chain, tool: [Multiple; 3]) -> Arm {
  var values = List<F64>()
  for link in chain {
    values.extend([0.0, F64(link.d) * 150.0, F64(link.a) * 200.0, F64(link.alpha) * 90.0, 0.0])
  }

  Arm {
    joints: chain.map(link => Joint { name: "joint", kind: link.kind }),
    values: values + tool.map(multiple => F64(multiple) * 50.0),
  }
}

fn stays_on_one_line(arm: Arm, poses: [Pose]) -> Bool {
  points = poses.map(pose => kinematics.tool_position(arm, pose.samples[0].readings))
  points.all(point => (point - points[0]).cross(points[1] - points[0]).length() < 1e-6)
}

test "any chain, wrong in every dimension, predicts new poses to about the noise" (
  chain: Chain,
  tool: [Multiple; 3],
  seed: u32,
) {
  nominal = arm_of(chain, tool)
  var rig = Rig.as_built(nominal, seed)
  measured = rig.random_poses(60, 0.02)
  fresh = rig.random_poses(20, 0.0)
  if stays_on_one_line(nominal, measured) {
    expect from_poses(nominal, measured) fails line.OnOneLine.nominal_tool
  } else {
    expect from_poses(nominal, measured).corrected.accuracy(fresh).rms < 0.04
  }
}

// Such an angle once took a step of 1e13 degrees, from dividing by a rounding error.
test "an angle that has no lever until the tool is located stays near its nominal value" {
  nominal = bench.arm_from("""
    revolute j1 theta=0 d=150 a=200 alpha=-90
    prismatic j2 theta=0 d=0 a=0 alpha=-90
    revolute j3 theta=0 d=0 a=0 alpha=0
    tool x=0 y=0 z=0
    """)
  var rig = Rig.as_built(bench.with_errors(nominal, [("tool.x", 5.0)]), each(0..40))
  measured = rig.random_poses(60, 0.02)
  for at, value in from_poses(nominal, measured).corrected.arm.values {
    expect value.is_near(nominal.values[at], 10.0)
  }
}

test "an error that a still joint hides isn't magnified by the dimensions that absorb it" {
  nominal = each(bench.six_axis, with_tool_on_axis)
  var rig = Rig(bench.with_errors(nominal, [("j4.d", 1.0)]), each(0..20))
  var rows = rig.random_readings(60, span: 90.0)
  for edit row in rows { row[3] = 0.0 }

  found = from_poses(nominal, rig.poses_at(rows, 0.0))
  for at, value in found.corrected.arm.values { expect value.is_near(nominal.values[at], 1.5) }
}

// The encoder reports turns that the joint never made, so the best fit puts the tool on its axis.
test "thousands of poses don't make a still joint's jitter reveal where the tool is" {
  nominal = bench.six_axis
  var rig = Rig.at_base(nominal, 1)
  var rows = rig.random_readings(5000)
  for edit row in rows { row[5] = 0.0 }

  rig.add_factory_errors()
  rig.place_device()
  var measured = rig.poses_at(rows, 0.02)
  for edit pose in measured { pose.samples[0].readings[5] = rig.rng.float() * 0.1 - 0.05 }

  found = from_poses(nominal, measured)
  for at, value in found.corrected.arm.values { expect value.is_near(nominal.values[at], 3.0) }
}

test "the jitter of five still joints doesn't add up to reveal where the tool is" {
  nominal = bench.six_axis
  var rig = Rig.at_base(nominal, 1)
  var rows = rig.random_readings(1000)
  for edit row in rows { row = [row[0], 40.0, 40.0, -10.0, 40.0, 40.0] }

  rig.add_factory_errors()
  rig.place_device()
  var measured = rig.poses_at(rows, 0.02)
  steady = from_poses(nominal, measured).corrected.arm
  for edit pose in measured {
    for edit reading in pose.samples[0].readings { reading += F64(rig.rng.below(2)) * 0.1 - 0.05 }
  }

  found = from_poses(nominal, measured)
  for at, value in found.corrected.arm.values { expect value.is_near(steady.values[at], 0.1) }
}

// Estimates the six-axis arm from 40 exact poses.
fn estimate_holding(labels: [Str], errors: [(Str, F64)]) -> Estimate {
  nominal = bench.six_axis
  var rig = Rig(bench.with_errors(nominal, errors), 1)
  measured = rig.random_poses(40, 0.0)
  from_poses(nominal, measured, bench.dimensions_named(nominal, labels))
}

test "holding one of two parallel offsets lets the other take the correction" {
  found = estimate_holding(["j2.d"], [("j2.d", 1.0)])
  expect is_near(found.corrected.arm, bench.with_errors(found.as_given.arm, [("j3.d", 1.0)]))
}

test "holding a tool that was measured reveals the last joint's offset" {
  errors: [(Str, F64)] = [("j6.theta", 0.4), ("j3.theta", -0.2)]
  found = estimate_holding(["tool.x", "tool.y", "tool.z"], errors)
  expect is_near(found.corrected.arm, bench.with_errors(found.as_given.arm, errors))
}

// The joints' angles are out by about 0.1 degree, and their lengths by about 0.5 mm.
test "wherever a held probe is near the last axis, a sound arm's angles change little" (seed: u32) {
  drawn = each(bench.scara, bench.six_axis)
  var rig = Rig.as_built(drawn, seed)
  probe =
    vec3(rig.rng.float() * 10.0 - 5.0, rig.rng.float() * 10.0 - 5.0, 60.0 + rig.rng.float() * 300.0)
  nominal = bench.with_tool(drawn, probe)
  held = nominal.tool_coordinates()
  rig.truth.arm = bench.with_tool(rig.truth.arm, probe)

  measured = rig.random_poses(40, 0.02)
  found = from_poses(nominal, measured, held).corrected
  expect found.accuracy(measured).rms < 0.05
  for at, value in found.arm.values {
    if textbook.is_angle(nominal, at) { expect value.is_near(nominal.values[at], 2.5) }
  }
}

test "a held coordinate of the tool stays nominal in 'before', and the others are located" {
  found = estimate_holding(["tool.z"], [("tool.x", 20.0), ("tool.z", 0.1)])
  located = bench.tool_of(found.before.arm)
  expect located.x.is_near(80.0, 0.05) and located.z == 90.0
}

// The tool's true position gives j6.theta a lever, and j2.a's error leaves a large miss.
test "a held error doesn't change the noise, the lever or the tool that the choice goes by" {
  nominal = with_tool_on_axis
  var rig = Rig(bench.with_errors(nominal, [("j2.a", 10.0), ("tool.x", 100.0)]), 1)
  measured = rig.random_poses(40, 0.02)

  free = bench.dimensions_named(nominal, ["j2.theta", "j6.theta"])
  full = from_poses(nominal, measured)
  found = from_poses(nominal, measured, nominal.dimensions().filter(at => not free.has(at)))
  expect found.trial_noise == full.trial_noise and found.findings.lever == full.findings.lever
  expect found.findings.revealed() == free
}

test "on any chain, what's held stays nominal, and the rest is the least squares around it" (
  chain: Chain,
  tool: [Multiple; 3],
  seed: u32,
) {
  var rig = Rig.as_built(arm_of(chain, tool), seed)

  // These nominal values have more digits than a correction is rounded to.
  nominal = rig.truth.arm
  rig.add_factory_errors()
  measured = rig.random_poses(30, 0.02)
  held = rig.random_dimensions()

  // Holding doesn't change which poses are refused.
  _ = from_poses(nominal, measured) catch e {
    expect from_poses(nominal, measured, held) fails line.OnOneLine(reason) and reason == e
    return
  }

  found = from_poses(nominal, measured, held)
  for at in held {
    expect found.corrected.arm.values[at] == nominal.values[at]
    expect found.before.arm.values[at] == nominal.values[at]
  }

  // A fit can run out of steps if the tool moves no farther than it misses, and then it says so.
  if not found.is_settled { return }

  frame = found.corrected.device
  best = bench.misses_of(found.corrected.arm, frame, measured).rms
  for at in found.findings.revealed() {
    // Each nudge moves the tool by a micrometer, however short an angle's lever is.
    size = 0.001 / textbook.effect(found.corrected.arm, measured, at)
    for nudge in [-size, size] {
      var nudged = copy found.corrected.arm
      nudged.values[at] += nudge
      expect bench.misses_of(nudged, frame, measured).rms > best
    }
  }
}

// Estimates from poses that are close together, with a long tool that's given as zeros. Some of the
// joints' dimensions are held, and always j1.theta, so that it's never the full fit.
fn estimate_guessed(seed: Int) -> (List<Pose>, Estimate) {
  nominal = bench.with_zero_tool(bench.scara)
  var rig = Rig.as_built(nominal, seed)
  rig.mount_random_tool(500.0)

  measured = rig.random_poses(18, 0.02, span: 20.0)
  held = rig.random_dimensions().filter(at => not nominal.is_tool_coordinate(at))
  (measured, from_poses(nominal, measured, held + [0]))
}

// With the seed 8, the first try ends in a false minimum, and misses by 80 mm.
test "however far off the tool's guess is, a held fit does no worse than the nominal joints" {
  (measured, found) = estimate_guessed(each(0..60))
  expect found.corrected.accuracy(measured).rms < found.before.accuracy(measured).rms + 0.0001
}
