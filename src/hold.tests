import ./bench

fn held_labels(arm_text: Str, hold: [Text], only: [Text] = []) -> Text {
  arm = bench.arm_from(arm_text)
  dimensions(arm, items_of(hold), items_of(only)).map(at => arm.label(at)).join(" ")
}

const boom = """
  revolute waist theta=0 d=400 a=0 alpha=-90
  prismatic boom theta=0 d=100 a=0 alpha=0
  tool x=20 y=0 z=80
  """

test "--hold holds what each kind of item names" {
  expect held_labels(boom, []) == ""
  expect held_labels(boom, ["boom.d"]) == "boom.d"
  expect held_labels(boom, ["tool.z"]) == "tool.z"
  expect held_labels(boom, ["boom"]) == "boom.theta boom.d boom.a boom.alpha boom.beta"
  expect held_labels(boom, ["tool"]) == "tool.x tool.y tool.z"
  expect held_labels(boom, ["offsets"]) == "waist.theta boom.d"

  name = each("theta", "d", "a", "alpha", "beta")
  expect held_labels(boom, [name]) == "waist.{name} boom.{name}"
}

test "lists add up, and a dimension is held once, in the arm's order" {
  expect held_labels(boom, ["tool.x,beta", "waist.d,boom.beta"])
    == "waist.d waist.beta boom.beta tool.x"
  expect held_labels(boom, [], ["waist", "d,a", "alpha"]) == "boom.theta boom.beta"
}

test "--only leaves the tool free, unless it names some of its coordinates" {
  expect held_labels(boom, [], ["waist,boom"]) == ""
  expect held_labels(boom, [], ["waist,boom,tool"]) == ""
  expect held_labels(boom, [], ["tool.y", "waist,boom"]) == "tool.x tool.z"
  expect held_labels(boom, [], ["tool"]) == held_labels(boom, ["waist,boom"])
}

test "with both options, either can hold a dimension" {
  expect held_labels(boom, ["waist.a,tool.x"], ["waist,offsets,a,alpha"])
    == "waist.a boom.theta boom.beta tool.x"
}

// Tries a list in each option, after one that's sound.
fn expect_refused(arm_text: Str, list: Text, item: Str, problem: Problem) {
  (hold, only): (List<Text>, List<Text>) = each((["d", list], []), ([], ["d", list]))
  expect held_labels(arm_text, hold, only) fails BadItem(bad)
    and bad.item == item
    and bad.problem == problem
}

test "an empty item is refused" {
  expect_refused(boom, each("", ",", "a,", ",a", "a,,d"), "", :empty)
}

test "an item that names nothing in this arm is refused" {
  item = each("j1", "Boom", "BETA", " a", "x", "boom.x", "tool.d", "boom.", ".d", "boom.offsets")
  expect_refused(boom, "beta,{item}", item, :unknown)
}

test "an arm with no tool line has no tool to name" {
  item = each("tool", "tool.z")
  expect_refused(bench.planar_file, item, item, :unknown)
}

test "a joint's name that means something else too is refused, but its dimensions can be named" {
  name = each("theta", "a", "alpha", "beta", "offsets")
  renamed = boom.replace("waist", name)
  expect held_labels(renamed, ["{name}.a,boom.a"]) == "{name}.a boom.a"
  expect held_labels(boom.replace("waist", "A"), ["a"]) == "A.a boom.a"
  expect_refused(renamed, name, name, :ambiguous)
}
