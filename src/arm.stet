// An arm's joints and dimensions, in standard Denavit-Hartenberg form.
//
// Values stay in the technician's units, millimeters and degrees, so that a dimension that isn't
// corrected never goes through a conversion.
import vectors

pub table Motion | unit: Str {
  slide          | "mm"
  turn           | "deg"
}

// Each dimension is one motion along or about an axis of the frame that the ones before it reach.
// `beta` is Hayati's extra tilt, without which nearly parallel axes can't be described well.
pub table Parameter | motion: Motion | axis: vectors.Axis {
  theta             | :turn          | 2
  d                 | :slide         | 2
  a                 | :slide         | 0
  alpha             | :turn          | 0
  beta              | :turn          | 1
  x                 | :slide         | 0
  y                 | :slide         | 1
  z                 | :slide         | 2
}

pub const joint_parameters: [Parameter; 5] = [:theta, :d, :a, :alpha, :beta]
pub const tool_parameters: [Parameter; 3] = [:x, :y, :z]

// A joint's reading is added to the parameter that it drives.
pub table JointKind | drives: Parameter {
  revolute          | :theta
  prismatic         | :d
}

pub data Joint { name: Text, kind: JointKind }

// A position in an arm's `values`.
pub type Dimension = Size

// `values` has each joint's parameters from the base outward, and then the tool's, if there is one.
pub data Arm { joints: List<Joint>, values: List<F64> }
  where values.size == 5 * joints.size or values.size == 5 * joints.size + 3

pub fn Arm.dimensions(self) -> List<Dimension> { List.filled_by(@values.size, at => at) }
pub fn Arm.has_tool(self) -> Bool { @values.size > joint_parameters.size * @joints.size }

// Returns the position of the joint that a dimension belongs to, or none if it's the tool's.
pub fn Arm.joint_of(self, dimension: Dimension) -> Size? {
  joint = dimension / joint_parameters.size
  if joint < @joints.size { joint } else { none }
}

// Says whether a dimension is the tool's x, y or z. Every other dimension is a joint's.
pub fn Arm.is_tool_coordinate(self, dimension: Dimension) -> Bool { @joint_of(dimension) is none }

// This is empty if the arm has no tool.
pub fn Arm.tool_coordinates(self) -> List<Dimension> {
  @dimensions().filter(each => @is_tool_coordinate(each))
}

pub fn Arm.parameter(self, dimension: Dimension) -> Parameter {
  require dimension < @values.size

  place = dimension % joint_parameters.size
  if @is_tool_coordinate(dimension) { tool_parameters[place] } else { joint_parameters[place] }
}

// Says whether a joint's reading is added to this dimension.
pub fn Arm.is_driven(self, dimension: Dimension) -> Bool {
  joint = @joint_of(dimension) else return false
  @joints[joint].kind.drives == @parameter(dimension)
}

// Returns the name of the joint that a dimension belongs to, or "tool".
pub fn Arm.owner(self, dimension: Dimension) -> Str {
  if @joint_of(dimension) is some(joint) { @joints[joint].name } else { "tool" }
}

// Returns a name such as "elbow.alpha" or "tool.z".
pub fn Arm.label(self, dimension: Dimension) -> Text {
  require dimension < @values.size

  "{@owner(dimension)}.{@parameter(dimension).name}"
}
