import random
import vectors { vec3 }
import ./bench { Rig }
import ./model { Model }

// Locates the device from exact measurements, and returns it with its worst miss.
fn relocate(arm: Arm, device: Frame) -> (Frame, F64) {
  var rig = Rig.at_base(arm, 1)
  rig.truth.device = device
  measured = rig.random_poses(8, 0.0)
  found = locate(rig.truth.arm, measured)
  (found, Model { ..rig.truth, device: found }.accuracy(measured).worst)
}

test "the device is found wherever it stands, even from points in a plane" (seed: u32) {
  var rng = random.new(seed)
  truth = bench.random_frame(edit rng)
  (found, miss) = relocate(each(bench.six_axis, bench.planar), truth)
  expect miss < 1e-8 and (found.at - truth.at).length() < 1e-7
}

test "a device that's turned exactly half way round is found" {
  turn = Quat.from_rotation_vector(kinematics.unit_vector(each(0, 1, 2)) * math.pi)
  expect relocate(bench.planar, space.Pose { turn, at: vec3(1.0, 2.0, 3.0) }).1 < 1e-8
}

test "points on one line, or in one place, still get a frame that fits them" (seed: u32) {
  var rng = random.new(seed)
  arm = bench.arm_from("{each("prismatic", "revolute")} j1 theta=0 d=0 a=0 alpha=0")
  expect relocate(arm, bench.random_frame(edit rng)).1 < 1e-8
}
