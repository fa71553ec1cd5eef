import random { Rng }
import extra/space
import ./bench
import ./estimate { from_poses }
import ./survey { Findings, examine }
import ./textbook

// The last arm's circle is far wider than its jitter, but is lost in rounding so far from the base.
test "points on one line don't determine the device's frame" {
  var rng = random.new(1)
  arm = bench.arm_from(
    each(
      "prismatic j1 theta=30 d=0 a=0 alpha=0",
      "prismatic j1 theta=30 d=0 a=50 alpha=0",
      "revolute j1 theta=0 d=1e9 a=50 alpha=0",
    )
  )
  model = Model { arm, device: space.Pose.identity() }
  measured = bench.measure(model, bench.random_readings(arm, 40, edit rng), 0.0, edit rng)
  expect examine(model, measured, 50.0) fails OnOneLine.nominal_tool
}

// Examines a move in any direction, whose readings stray from the line by up to `wobble`.
fn findings_along_line(length: F64, wobble: F64, seed: u32) -> Findings {
  var rng = random.new(seed)
  model = Model { arm: bench.xyz_stage, device: space.Pose.identity() }
  start = bench.random_vector(edit rng) * length / 4.0
  heading = bench.random_vector(edit rng)
  rows = List.filled_by(each(20, 400), _ => {
    point = start + heading * (rng.float() * length / heading.length())
    [point.x, point.y, point.z].map(reading => reading + (rng.float() * 2.0 - 1.0) * wobble)
  })

  examine(model, bench.measure(model, rows, 0.0, edit rng), 50.0)
}

test "jitter doesn't take the tool off a line in any direction" (seed: u32) {
  expect findings_along_line(
    each(5.0, 1000.0),
    each(0.0, 0.001, 0.05),
    seed,
  ) fails OnOneLine.nominal_tool
}

test "a narrow band of poses isn't a line" (seed: u32) {
  (length, wobble) = each((5.0, 0.5), (1000.0, 10.0))
  _ = findings_along_line(length, wobble, seed)
}

// Returns the readings that put the planar arm's tool at a point.
fn planar_readings(x: F64, y: F64) -> List<F64> {
  elbow = ((x * x + y * y - 300.0 * 300.0 - 200.0 * 200.0) / (2.0 * 300.0 * 200.0)).acos()
  shoulder = y.atan2(x) - (200.0 * elbow.sin()).atan2(300.0 + 200.0 * elbow.cos())
  [shoulder.to_degrees(), elbow.to_degrees()]
}

test "a straight move is refused, even if its readings were rounded" {
  var rng = random.new(1)
  nominal = bench.planar
  rows = List.filled_by(30, at => {
    planar_readings(300.0, 15.0 * F64(at - 15)).map(reading => reading.round_to(2))
  })

  measured = bench.measure(bench.as_built(nominal, edit rng), rows, 0.01, edit rng)
  expect from_poses(nominal, measured) fails OnOneLine.nominal_tool

  // The real tool is on the line too, but it's the nominal one that was reported.
  guess = Model { arm: nominal, device: device.locate(nominal, measured) }
  expect refuse_real_tool(guess, measured) fails OnOneLine.real_tool
}

// Returns readings with a random wrist, whose first three joints bring the tool to a goal.
fn readings_at(goal: Vector, arm: Arm, edit rng: Rng) -> List<F64> {
  var readings = copy [0.0, 20.0, 10.0, 0.0, 60.0, 0.0][..arm.joints.size]
  for edit reading in readings[3..] { reading += rng.float() * 60.0 - 30.0 }

  for step in 0..3000 {
    position = textbook.position(arm, readings)
    if (goal - position).length() < 0.001 { return readings }

    readings[step % 3] += 1e-6
    rate = (textbook.position(arm, readings) - position) / 1e-6
    readings[step % 3] += rate.dot(goal - position) / rate.length_squared()
  }

  panic("the goal is within reach")
}

// Measures a seam in any direction, or a pivot if it has no length. The real tool is always
// `wobble` away from it. The arm has large factory errors, which bend the line that it predicts.
fn measure_seam(drawn: Arm, length: F64, wobble: F64, noise: F64, edit rng: Rng) -> List<Pose> {
  truth = bench.as_built(bench.with_errors(drawn, [("j4.a", 3.0)]), edit rng)
  along = bench.random_frame(edit rng).turn
  rows = List.filled_by(30, at => {
    angle = F64(at) * 2.4
    offset =
      vectors.vec3(length * (F64(at) / 30.0 - 0.5), wobble * angle.cos(), wobble * angle.sin())
    readings_at(vectors.vec3(400.0, 0.0, 300.0) + along.rotate(offset), truth.arm, edit rng)
  })

  bench.measure(truth, rows, noise, edit rng)
}

type GivenTool = exact | rough | wild | zeros | left_out

fn as_given(drawn: Arm, given: GivenTool, edit rng: Rng) -> Arm {
  if not drawn.has_tool() { return drawn }

  error = bench.random_vector(edit rng)
  match given {
    :exact => drawn
    :rough => bench.with_tool(drawn, bench.tool_of(drawn) + error * 10.0)
    :wild => bench.with_tool(drawn, bench.tool_of(drawn) + error * 300.0)
    :zeros => bench.with_zero_tool(drawn)
    :left_out => bench.without_tool(drawn)
  }
}

fn in_units_of(millimeters: F64, take poses: List<Pose>) -> List<Pose> {
  for edit pose in poses {
    pose.samples[0].measured = pose.samples[0].measured / millimeters
  }

  poses
}

fn is_refused(nominal: Arm, poses: [Pose]) -> Bool {
  _ = from_poses(nominal, poses) catch _ { return true }
  false
}

test "a real tool that stays on one line is refused, however it's given" (
  given: GivenTool,
  seed: u32,
) {
  var rng = random.new(seed)
  drawn = [bench.wrist_gantry, bench.six_axis][rng.below(2)]
  length = [0.0, 150.0][rng.below(2)]
  (wobble, noise) = [(0.0, 0.0), (0.1, 0.02), (0.0, 0.3)][rng.below(3)]
  measured = measure_seam(drawn, length, wobble, noise, edit rng)
  expect is_refused(as_given(drawn, given, edit rng), measured)
}

test "one that strays a few times as far as jitter could take it isn't" (
  given: GivenTool,
  seed: u32,
) {
  var rng = random.new(seed)
  (drawn, wobble) = each((bench.wrist_gantry, 1.0), (bench.six_axis, 4.0))
  measured = measure_seam(drawn, 150.0, wobble, 0.02, edit rng)
  expect not is_refused(as_given(drawn, given, edit rng), measured)
}

// The tool could be anywhere around that joint, and far round, the other's jitter would hide the
// curve.
test "a short arc of one joint isn't taken for a line" {
  var rng = random.new(each(0..20))
  nominal = bench.planar
  var rows = bench.random_readings(nominal, 30, edit rng, span: 5.0)
  for edit row in rows { row[1] = 20.0 }

  expect not is_refused(
    nominal,
    bench.measure(bench.as_built(nominal, edit rng), rows, 0.02, edit rng),
  )
}

type Span = Int where 2 <= it <= 150

test "spread positions in inches or meters aren't on one line" (
  given: GivenTool,
  span: Span,
  is_meters: Bool,
  seed: u32,
) {
  var rng = random.new(seed)
  drawn = [bench.wrist_gantry, bench.planar, bench.scara, bench.six_axis][rng.below(4)]
  truth = bench.as_built(drawn, edit rng)
  rows = bench.random_readings(truth.arm, 20, edit rng, F64(span))
    .map(row => row.map(reading => reading + 40.0))
  measured =
    in_units_of(if is_meters { 1000.0 } else { 25.4 }, bench.measure(truth, rows, 0.02, edit rng))
  expect not is_refused(as_given(drawn, given, edit rng), measured)
}

test "nor are they for one row that's far from all the others" {
  var rng = random.new(each(0..10))
  nominal = each(bench.wrist_gantry, bench.planar, bench.six_axis)
  rows = bench.random_readings(nominal, 20, edit rng)
  var measured = bench.measure(bench.as_built(nominal, edit rng), rows, 0.02, edit rng)
  measured[3].samples[0].measured.x = each(9999.0, -999999.0)
  expect not is_refused(nominal, measured)
}
