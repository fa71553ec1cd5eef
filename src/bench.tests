// A simulated calibration bench: arms whose true dimensions are known, and a device to measure
// them.
import random { Rng }
import vectors { vec3 }
import extra/space
import ./arm { Arm, Dimension }
import ./arm_file
import ./kinematics { Frame, Vector, tool_position }
import ./model { Model }
import ./poses { Pose }
import ./samples { Sample }
import ./textbook { Misses }

pub const planar_file = """
  revolute j1 theta=0 d=0 a=300 alpha=0
  revolute j2 theta=0 d=0 a=200 alpha=0
  """

pub const planar: Arm = arm_from(planar_file)

pub const scara: Arm = arm_from("""
  revolute j1 theta=0 d=400 a=325 alpha=0
  revolute j2 theta=0 d=0 a=275 alpha=180
  prismatic j3 theta=0 d=200 a=0 alpha=0
  revolute j4 theta=0 d=0 a=0 alpha=0
  tool x=80 y=0 z=40
  """)

pub const six_axis: Arm = arm_from("""
  revolute j1 theta=0 d=290 a=0 alpha=-90
  revolute j2 theta=-90 d=0 a=270 alpha=0
  revolute j3 theta=0 d=0 a=70 alpha=-90
  revolute j4 theta=0 d=302 a=0 alpha=90
  revolute j5 theta=0 d=0 a=0 alpha=-90
  revolute j6 theta=180 d=72 a=0 alpha=0
  tool x=60 y=25 z=90
  """)

const three_slides = """
  prismatic j1 theta=0 d=0 a=0 alpha=-90
  prismatic j2 theta=-90 d=0 a=0 alpha=-90
  prismatic j3 theta=0 d=0 a=0 alpha=0
  """

pub const xyz_stage: Arm = arm_from(three_slides)

pub const wrist_gantry: Arm = arm_from("""
  {three_slides}
  revolute j4 theta=0 d=100 a=0 alpha=90
  revolute j5 theta=0 d=0 a=0 alpha=-90
  tool x=20 y=0 z=150
  """)

pub const zero_length_gantry: Arm = arm_from("""
  {three_slides}
  revolute j4 theta=0 d=0 a=0 alpha=90
  revolute j5 theta=0 d=0 a=0 alpha=0
  tool x=0 y=0 z=0
  """)

pub fn arm_from(text: Str) -> Arm {
  arm_file.parse(text) catch e { panic("{e.message}") }
}

pub fn tool_of(arm: Arm) -> Vector {
  [x, y, z] = arm.tool_coordinates().map(at => arm.values[at]) else panic("the arm has a tool")
  vec3(x, y, z)
}

pub fn without_tool(arm: Arm) -> Arm {
  of_joints = arm.dimensions().filter(at => not arm.is_tool_coordinate(at))
  Arm { ..arm, values: of_joints.map(at => arm.values[at]) }
}

pub fn with_tool(arm: Arm, tool: Vector) -> Arm {
  Arm { ..arm, values: without_tool(arm).values + [tool.x, tool.y, tool.z] }
}

pub fn with_zero_tool(arm: Arm) -> Arm { with_tool(arm, vec3(0.0, 0.0, 0.0)) }

pub fn random_vector(edit rng: Rng) -> Vector { vec3(rng.normal(), rng.normal(), rng.normal()) }

pub fn random_frame(edit rng: Rng) -> Frame {
  space.Pose {
    turn: space.Quat.from_rotation_vector(random_vector(edit rng) * 3.0),
    at: random_vector(edit rng) * 2000.0,
  }
}

pub fn dimension_named(arm: Arm, label: Str) -> Dimension {
  for dimension in 0..arm.values.size {
    if arm.label(dimension) == label { return dimension }
  }

  panic("there's no {label}")
}

pub fn dimensions_named(arm: Arm, labels: [Str]) -> List<Dimension> {
  labels.map(label => dimension_named(arm, label))
}

// Returns the arm as it left the factory, with errors such as ("j2.a", 0.8).
pub fn with_errors(take arm: Arm, errors: [(Str, F64)]) -> Arm {
  for (label, error) in errors { arm.values[dimension_named(arm, label)] += error }
  arm
}

// A true arm, the device that measures it, and the random numbers for whatever else a test draws.
//
// A fixed seed may have been picked because its numbers show a bug. Such a test can stop showing
// it, and still pass, if it draws them in another order.
pub data Rig { truth: Model, rng: Rng }

// The arm is exactly this one, and the device stands anywhere.
pub fn Rig.new(arm: Arm, seed: Int) -> Rig {
  var rig = Rig.at_base(arm, seed)
  rig.place_device()
  rig
}

// The arm is exactly this one, and the device's frame is the base's.
pub fn Rig.at_base(arm: Arm, seed: Int) -> Rig {
  Rig { truth: Model { arm, device: space.Pose.identity() }, rng: random.new(seed) }
}

// The arm has factory errors, and the device stands anywhere.
pub fn Rig.as_built(nominal: Arm, seed: Int) -> Rig {
  var rig = Rig.at_base(nominal, seed)
  rig.add_factory_errors()
  rig.place_device()
  rig
}

pub fn Rig.place_device(edit self) { @truth.device = random_frame(edit @rng) }

// Adds an error of about 0.5 mm or 0.1 degree to every dimension.
pub fn Rig.add_factory_errors(edit self) {
  for dimension in @truth.arm.dimensions() {
    size = if @truth.arm.parameter(dimension).motion == :slide { 0.5 } else { 0.1 }
    @truth.arm.values[dimension] += @rng.normal() * size
  }
}

// `size` is the standard deviation of each coordinate.
pub fn Rig.mount_random_tool(edit self, size: F64) {
  @truth.arm = with_tool(@truth.arm, random_vector(edit @rng) * size)
}

// Picks any share of the dimensions, from none to all.
pub fn Rig.random_dimensions(edit self) -> List<Dimension> {
  share = @rng.float()
  @truth.arm.dimensions().filter(_ => @rng.float() < share)
}

// Returns rows of readings between -span and span.
pub fn Rig.random_readings(edit self, count: Size, span: F64 = 150.0) -> List<List<F64>> {
  width = @truth.arm.joints.size
  List.filled_by(count, _ => List.filled_by(width, _ => (@rng.float() * 2.0 - 1.0) * span))
}

// Measures each row once. `noise` is the standard deviation of each coordinate.
pub fn Rig.samples_at(edit self, rows: [List<F64>], noise: F64) -> List<Sample> {
  var samples = List<Sample>()
  for index, readings in rows {
    exact = @truth.device.inverse().transform_point(tool_position(@truth.arm, readings))
    measured = exact + random_vector(edit @rng) * noise
    samples.push(Sample { line: index + 2, readings, measured })
  }

  samples
}

// The same, with each measurement as a pose of its own.
pub fn Rig.poses_at(edit self, rows: [List<F64>], noise: F64) -> List<Pose> {
  @samples_at(rows, noise).map(sample => Pose { samples: [sample] })
}

pub fn Rig.random_samples(edit self, count: Size, noise: F64, span: F64 = 150.0) -> List<Sample> {
  rows = @random_readings(count, span)
  @samples_at(rows, noise)
}

pub fn Rig.random_poses(edit self, count: Size, noise: F64, span: F64 = 150.0) -> List<Pose> {
  rows = @random_readings(count, span)
  @poses_at(rows, noise)
}

// For a test that needs nothing else from its rig.
pub fn random_samples(arm: Arm, count: Size, noise: F64, seed: Int) -> List<Sample> {
  var rig = Rig(arm, seed)
  rig.random_samples(count, noise)
}

// Returns the textbook's misses, with the device in this frame.
pub fn misses_of(arm: Arm, frame: Frame, poses: [Pose]) -> Misses {
  textbook.misses(arm, poses, measured => frame.transform_point(measured))
}
