import ./bench { planar, scara }

test "the tool's coordinates are its x, y and z, if there's a tool" {
  expect scara.tool_coordinates().map(at => scara.label(at)) == ["tool.x", "tool.y", "tool.z"]
  expect planar.tool_coordinates().is_empty()
}
