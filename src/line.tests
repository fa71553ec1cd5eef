import random { Rng }
import ./bench { Rig }
import ./estimate { from_poses }
import ./survey { Findings, examine }
import ./textbook

// The last arm's circle is far wider than its jitter, but is lost in rounding so far from the base.
test "points on one line don't determine the device's frame" {
  arm = bench.arm_from(
    each(
      "prismatic j1 theta=30 d=0 a=0 alpha=0",
      "prismatic j1 theta=30 d=0 a=50 alpha=0",
      "revolute j1 theta=0 d=1e9 a=50 alpha=0",
    )
  )
  var rig = Rig.at_base(arm, 1)
  measured = rig.random_poses(40, 0.0)
  expect examine(rig.truth, measured, 50.0) fails OnOneLine.nominal_tool
}

// Examines a move in any direction, whose readings stray from the line by up to `wobble`.
fn findings_along_line(length: F64, wobble: F64, seed: u32) -> Findings {
  var rig = Rig.at_base(bench.xyz_stage, seed)
  start = bench.random_vector(edit rig.rng) * length / 4.0
  heading = bench.random_vector(edit rig.rng)
  rows = List.filled_by(each(20, 400), _ => {
    point = start + heading * (rig.rng.float() * length / heading.length())
    [point.x, point.y, point.z].map(reading => reading + (rig.rng.float() * 2.0 - 1.0) * wobble)
  })

  measured = rig.poses_at(rows, 0.0)
  examine(rig.truth, measured, 50.0)
}

test "jitter doesn't take the tool off a line in any direction" (seed: u32) {
  (length, wobble) = (each(5.0, 1000.0), each(0.0, 0.001, 0.05))
  expect findings_along_line(length, wobble, seed) fails OnOneLine.nominal_tool
}

test "a narrow band of poses isn't a line" (seed: u32) {
  (length, wobble) = each((5.0, 0.5), (1000.0, 10.0))
  _ = findings_along_line(length, wobble, seed)
}

// Returns the readings that put the planar arm's tool at a point.
fn planar_readings(x: F64, y: F64) -> List<F64> {
  elbow = ((x * x + y * y - 300.0 * 300.0 - 200.0 * 200.0) / (2.0 * 300.0 * 200.0)).acos()
  shoulder = y.atan2(x) - (200.0 * elbow.sin()).atan2(300.0 + 200.0 * elbow.cos())
  [shoulder.to_degrees(), elbow.to_degrees()]
}

test "a straight move is refused, even if its readings were rounded" {
  nominal = bench.planar
  var rig = Rig.as_built(nominal, 1)
  rows = List.filled_by(30, at => {
    planar_readings(300.0, 15.0 * F64(at - 15)).map(reading => reading.round_to(2))
  })

  measured = rig.poses_at(rows, 0.01)
  expect from_poses(nominal, measured) fails OnOneLine.nominal_tool

  // The real tool is on the line too, but it's the nominal one that was reported.
  guess = Model { arm: nominal, device: device.locate(nominal, measured) }
  expect refuse_real_tool(guess, measured) fails OnOneLine.real_tool
}

// Returns readings with a random wrist, whose first three joints bring the tool to a goal.
fn readings_at(goal: Vector, arm: Arm, edit rng: Rng) -> List<F64> {
  var readings = copy [0.0, 20.0, 10.0, 0.0, 60.0, 0.0][..arm.joints.size]
  for edit reading in readings[3..] { reading += rng.float() * 60.0 - 30.0 }

  for step in 0..3000 {
    position = textbook.position(arm, readings)
    if (goal - position).length() < 0.001 { return readings }

    readings[step % 3] += 1e-6
    rate = (textbook.position(arm, readings) - position) / 1e-6
    readings[step % 3] += rate.dot(goal - position) / rate.length_squared()
  }

  panic("the goal is within reach")
}

// Measures a seam in any direction, or a pivot if it has no length. The real tool is always
// `wobble` away from it. The arm has large factory errors, which bend the line that it predicts.
fn measure_seam(drawn: Arm, length: F64, wobble: F64, noise: F64, seed: Int) -> List<Pose> {
  var rig = Rig.as_built(bench.with_errors(drawn, [("j4.a", 3.0)]), seed)
  along = bench.random_frame(edit rig.rng).turn
  rows = List.filled_by(30, at => {
    angle = F64(at) * 2.4
    offset =
      vectors.vec3(length * (F64(at) / 30.0 - 0.5), wobble * angle.cos(), wobble * angle.sin())
    readings_at(vectors.vec3(400.0, 0.0, 300.0) + along.rotate(offset), rig.truth.arm, edit rig.rng)
  })

  rig.poses_at(rows, noise)
}

type GivenTool = exact | rough | wild | zeros | left_out

fn as_given(drawn: Arm, given: GivenTool, edit rng: Rng) -> Arm {
  if not drawn.has_tool() { return drawn }

  error = bench.random_vector(edit rng)
  match given {
    :exact => drawn
    :rough => bench.with_tool(drawn, bench.tool_of(drawn) + error * 10.0)
    :wild => bench.with_tool(drawn, bench.tool_of(drawn) + error * 300.0)
    :zeros => bench.with_zero_tool(drawn)
    :left_out => bench.without_tool(drawn)
  }
}

fn in_units_of(millimeters: F64, take poses: List<Pose>) -> List<Pose> {
  for edit pose in poses {
    pose.samples[0].measured = pose.samples[0].measured / millimeters
  }

  poses
}

fn is_refused(nominal: Arm, poses: [Pose]) -> Bool {
  _ = from_poses(nominal, poses) catch _ { return true }
  false
}

test "a real tool that stays on one line is refused, however it's given" (
  given: GivenTool,
  seed: u32,
) {
  var rng = random.new(seed)
  drawn = [bench.wrist_gantry, bench.six_axis][rng.below(2)]
  length = [0.0, 150.0][rng.below(2)]
  (wobble, noise) = [(0.0, 0.0), (0.1, 0.02), (0.0, 0.3)][rng.below(3)]
  measured = measure_seam(drawn, length, wobble, noise, rng.below(1 << 32))
  expect is_refused(as_given(drawn, given, edit rng), measured)
}

test "one that strays a few times as far as jitter could take it isn't" (
  given: GivenTool,
  seed: u32,
) {
  var rng = random.new(seed)
  (drawn, wobble) = each((bench.wrist_gantry, 1.0), (bench.six_axis, 4.0))
  measured = measure_seam(drawn, 150.0, wobble, 0.02, rng.below(1 << 32))
  expect not is_refused(as_given(drawn, given, edit rng), measured)
}

// The tool could be anywhere around that joint, and far round, the other's jitter would hide the
// curve.
test "a short arc of one joint isn't taken for a line" {
  nominal = bench.planar
  var rig = Rig.at_base(nominal, each(0..20))
  var rows = rig.random_readings(30, span: 5.0)
  for edit row in rows { row[1] = 20.0 }

  rig.add_factory_errors()
  rig.place_device()
  expect not is_refused(nominal, rig.poses_at(rows, 0.02))
}

type Span = Int where 2 <= it <= 150

test "spread positions in inches or meters aren't on one line" (
  given: GivenTool,
  span: Span,
  is_meters: Bool,
  seed: u32,
) {
  var rng = random.new(seed)
  drawn = [bench.wrist_gantry, bench.planar, bench.scara, bench.six_axis][rng.below(4)]
  var rig = Rig.as_built(drawn, rng.below(1 << 32))
  rows = rig.random_readings(20, F64(span)).map(row => row.map(reading => reading + 40.0))
  measured = in_units_of(if is_meters { 1000.0 } else { 25.4 }, rig.poses_at(rows, 0.02))
  expect not is_refused(as_given(drawn, given, edit rng), measured)
}

test "nor are they for one row that's far from all the others" {
  nominal = each(bench.wrist_gantry, bench.planar, bench.six_axis)
  var rig = Rig.at_base(nominal, each(0..10))
  rows = rig.random_readings(20)
  rig.add_factory_errors()
  rig.place_device()

  var measured = rig.poses_at(rows, 0.02)
  measured[3].samples[0].measured.x = each(9999.0, -999999.0)
  expect not is_refused(nominal, measured)
}
