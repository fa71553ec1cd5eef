import vectors { vec3 }
import ./bench { Rig, planar, scara, six_axis }
import ./textbook

// Examines 40 random poses, after `adjust` has had its way with each one's readings.
fn findings_for(arm: Arm, seed: u32, adjust: fn(edit List<F64>)) -> Findings {
  var rig = Rig.at_base(arm, seed)
  var rows = rig.random_readings(40)
  for edit row in rows { adjust(edit row) }
  measured = rig.poses_at(rows, 0.0)
  examine(rig.truth, measured, 50.0)
}

fn unrevealed_labels(arm: Arm, findings: Findings) -> Text {
  unrevealed = arm.dimensions().filter(dimension => not findings.revealed().has(dimension))
  unrevealed.map(dimension => arm.label(dimension)).join(" ")
}

// Positions reveal 4 numbers for each revolute joint, 2 for each prismatic one and 3 for the tool.
// The device's frame takes 6 of them.
test "varied poses reveal as many dimensions as theory allows" (seed: u32) {
  (arm, count) = each((planar, 5), (scara, 11), (six_axis, 21))
  findings = findings_for(arm, seed, (edit _row) => {})
  expect findings.revealed().size == count
}

test "beta is used only between parallel axes, even once they've been corrected a little" {
  tilt = each(0.0, 0.05)
  tilted = bench.with_errors(six_axis, [("j2.alpha", tilt)])
  expect unrevealed_labels(tilted, findings_for(tilted, 1, (edit _row) => {}))
    == "j1.theta j1.d j1.beta j3.d j3.beta j4.beta j5.beta j6.theta j6.d j6.a j6.alpha j6.beta"
}

test "each unrevealed dimension has its reason" {
  verdicts = findings_for(planar, 1, (edit _row) => {}).verdicts
  expect verdicts[bench.dimension_named(planar, "j2.alpha")] == :no_effect
  expect verdicts[bench.dimension_named(planar, "j2.d")]
    == :same_as(Lookalikes { dimensions: [], has_device: true })

  parallel = bench.dimension_named(six_axis, "j2.d")
  expect findings_for(six_axis, 1, (edit _row) => {}).verdicts[bench.dimension_named(
    six_axis,
    "j3.d",
  )] == :same_as(Lookalikes { dimensions: [parallel], has_device: false })
}

test "a joint that's still, or only jitters, reveals nothing about its axis" (seed: u32) {
  scale = each(0.0, 1e-4)
  findings = findings_for(planar, seed, (edit row) => { row[1] = 40.0 + row[1] * scale })

  // All that's left to learn is the radius of one circle.
  expect findings.revealed().size == 1
}

test "the order of preference is the tool, theta, a, d, alpha and beta" {
  order: List<Parameter> = [:x, :theta, :a, :d, :alpha, :beta]
  for at in 1..order.size { expect preference(order[at - 1]) < preference(order[at]) }
  expect preference(each(Parameter.y, Parameter.z)) == preference(:x)
}

// With the elbow at a right angle, j1.a, j2.theta and j2.a all just change the radius of a circle.
test "of dimensions that show about equally well, the preferred one is corrected" {
  findings = findings_for(planar, 1, (edit row) => { row[1] = 90.0 })
  expect findings.revealed() == [bench.dimension_named(planar, "j2.theta")]
}

// Says whether j6.theta is revealed, with the tool and these dimensions held.
fn reveals_last_turn(arm: Arm, also_held: [Str]) -> Bool {
  var rig = Rig.at_base(arm, 1)
  poses = rig.random_poses(40, 0.0)
  held = arm.tool_coordinates() + bench.dimensions_named(arm, also_held)
  examine(rig.truth, poses, 50.0, held).revealed().has(bench.dimension_named(arm, "j6.theta"))
}

// j6.theta's lever is the probe's distance from the axis. On 11.5 mm, a degree is a fifth of a mm.
test "an angle gives way to an unheld lookalike that moves the tool over five times as far" {
  (probe, also_held, is_revealed) = each(
    (vec3(41.0, 0.0, 200.0), "j6.beta", true),
    (vec3(39.0, 0.0, 200.0), "j6.beta", false),
    (vec3(39.0, 0.0, 200.0), "j6.alpha", true),
    (vec3(0.0, 12.0, 0.0), "j6.beta", true),
    (vec3(0.0, 11.0, 0.0), "j6.beta", false),
    (vec3(0.0, 11.0, 0.0), "j6.a", true),
  )

  expect reveals_last_turn(bench.with_tool(six_axis, probe), [also_held]) == is_revealed
}

// The probe leans back to 10 mm from the last axis, so j6.beta moves it over ten times as far as
// j6.theta does. But j6.theta can only imitate the part of that which comes from its height.
test "it gives way only if it would also magnify that lookalike's error over five times" {
  (height, is_revealed) = each((49.0, true), (51.0, false))
  arm = bench.with_tool(bench.with_errors(six_axis, [("j6.a", 100.0)]), vec3(-100.0, 10.0, height))
  expect reveals_last_turn(arm, ["j6.a", "j6.alpha"]) == is_revealed
}

test "an angle with almost no lever is too weak" {
  stubby = bench.with_errors(planar, [("j2.a", -199.9)])
  verdicts = findings_for(stubby, 1, (edit _row) => {}).verdicts
  expect verdicts[bench.dimension_named(stubby, "j2.theta")] is :too_weak(_)
}

test "in a small cluster of poses, nothing that's revealed is above the limit" (seed: u32) {
  findings = findings_for(six_axis, seed, (edit row) => {
    for edit reading in row { reading = 30.0 + reading / 100.0 }
  })

  expect 0 < findings.revealed().size < 21
  for verdict in findings.verdicts {
    if verdict is :revealed(unit_error) { expect unit_error <= 50.0 }
  }
}

test "the standard errors and the lever are the textbook's, and within the limit" (seed: u32) {
  arm = each(planar, scara, six_axis)
  var rig = Rig(arm, seed)
  var poses = rig.random_poses(15, 0.0, span: each(5.0, 150.0))
  poses[0].samples = List.filled(5, poses[0].samples[0])

  held = if each(false, true) { rig.random_dimensions() } else { [] }
  findings = examine(rig.truth, poses, 20.0, held)
  lever = textbook.longest_lever(arm, poses)
  expect findings.lever.is_near(lever, 1e-6)

  revealed = findings.revealed()
  for at, expected in textbook.unit_errors(arm, poses, revealed) {
    expect findings.verdicts[revealed[at]] is :revealed(found)
      and (found / expected).is_near(1.0, 1e-4)
    expect expected * (if textbook.is_angle(arm, revealed[at]) { lever } else { 1.0 }) < 20.002
  }
}

// A joint is parked, has two stops, follows the one before it as in a parallelogram, or is free.
type Use = parked | two_stops | coupled | free

// Enough poses would meet any limit on the gain, so there's none here.
test "jitter reveals nothing that the same poses couldn't without it" (uses: [Use; 6], seed: u32) {
  arm = each(planar, scara, six_axis)
  var rig = Rig.at_base(arm, seed)
  var rows = rig.random_readings(60)
  for edit row in rows {
    for at in 1..row.size {
      row[at] = match uses[at] {
        :parked => 40.0
        :two_stops => if row[at] < 0.0 { -20.0 } else { 70.0 }
        :coupled => 30.0 - row[at - 1]
        :free => row[at]
      }
    }
  }

  var measured = rig.poses_at(rows, 0.0)
  steady = Survey.new(rig.truth, measured).with_choices(F64.infinity(), arm.dimensions())
  possible = steady.chosen.size - device_unknowns(arm).size

  // The worst jitter is that of an encoder that flips between two counts.
  flips = each(false, true)
  for edit pose in measured {
    for edit reading in pose.samples[0].readings {
      share = if flips { F64(rig.rng.below(2)) } else { rig.rng.float() }
      reading += share * 0.1 - 0.05
    }
  }

  expect examine(rig.truth, measured, F64.infinity()).revealed().size <= possible
}

// Returns poses in which each joint is still, or moves only a little.
fn uneven_poses(edit rig: Rig) -> List<Pose> {
  spans = [0.0, 3.0, 10.0, 10.0, 30.0]
  joint_count = rig.truth.arm.joints.size
  ranges = List.filled_by(joint_count, _ => (rig.rng.float() * 60.0, spans[rig.rng.below(5)]))
  rows = List.filled_by(
    20,
    _ => ranges.map(((middle, span)) => middle + (rig.rng.float() * 2.0 - 1.0) * span),
  )
  rig.poses_at(rows, 0.0)
}

test "what the poses reveal of the tool alone is revealed in every fit, unless it's held" (
  seed: u32,
) {
  var rig = Rig.at_base(each(scara, six_axis), seed)
  rig.mount_random_tool(150.0)
  poses = uneven_poses(edit rig)
  arm = rig.truth.arm
  line.refuse_nominal_tool(arm, poses, linearize(rig.truth, poses)) catch _ { return }

  limit = each(3.0, 10.0, 50.0)
  of_joints = arm.dimensions().filter(at => not arm.is_tool_coordinate(at))
  held = if each(false, true) { rig.random_dimensions() } else { [] }
  revealed = examine(rig.truth, poses, limit, held).revealed()
  for others in [of_joints, of_joints + held] {
    for coordinate in examine(rig.truth, poses, limit, others).revealed() {
      expect revealed.has(coordinate) == not held.has(coordinate)
    }
  }
}
