test "an arm is read with its comments, blank lines and values in any order" {
  text = "\u{feff}# a boom\r\nrevolute Waist d=400 theta=1 alpha=-90 a=2 # turns\r\n\r\n"
    + "prismatic boom theta=0 d=100 a=0 alpha=0 beta=0.5\ntool z=3 y=2 x=1"
  expect parse(text) == Arm {
    joints: [Joint { name: "Waist", kind: :revolute }, Joint { name: "boom", kind: :prismatic }],
    values: [1, 400, 2, -90, 0, 0, 100, 0, 0, 0.5, 1, 2, 3],
  }
}

// Returns the complaint about these lines, when they follow a good one.
fn complaint(lines: Str) -> Text {
  _ = parse("revolute j1 theta=0 d=0 a=1 alpha=0\n{lines}") catch e {
    return "{e.line else 0}: {e.message}"
  }

  "accepted"
}

test "each mistake is reported with its line" {
  expect complaint("hinge j2") == `2: expected revolute, prismatic or tool, but found "hinge"`
  expect complaint("revolute") == "2: the joint has no name"
  expect complaint("revolute d=0")
    == `2: expected a joint's name (A-Z, a-z, 0-9, _ and -), but found "d=0"`
  expect complaint("revolute J1") == `2: the name "J1" is already in use`
  expect complaint("revolute Z") == `2: the name "Z" is already in use`
  expect complaint("revolute j2 theta=0 d=0 a=1") == "2: alpha is missing"
  expect complaint("revolute j2 d=0 d=1") == "2: d is given twice"
  expect complaint("revolute j2 d=1,5") == `2: d should be a number, but is "1,5"`
  expect complaint("tool 1 2 3") == `2: expected NAME=NUMBER, but found "1"`
  expect complaint("tool beta=1") == `2: "beta" isn't one of x, y, z`
  expect complaint("tool x=0 y=0 z=0\ntool x=0 y=0 z=0") == "3: nothing may follow the tool"
  expect parse("tool x=0 y=0 z=0") fails Invalid { line: none, message: "the arm has no joints" }
}

test "a comment that ends in a lone CR doesn't hide the joints after it" {
  expect complaint(
    "revolute j2 theta=0 d=0 a=1 alpha=0 # elbow\rrevolute j3 theta=0 d=0 a=1 alpha=0"
  ) == "2: a line ends in CR alone, but should end in LF or CR LF"
}

test "a joint can't be named after a coordinate or the tool, but may have _ and -" {
  name = each("x", "Y", "z", "Tool")
  expect complaint("revolute {name} theta=0 d=0 a=1 alpha=0")
    == "2: the name \"{name}\" is already in use"
  expect complaint("revolute {name}_axis-2 theta=0 d=0 a=1 alpha=0") == "accepted"
}

type Value = F64 where -1e9 <= it <= 1e9

test "what's written reads back bit for bit" (kind: JointKind, values: [Value; 8], has_tool: Bool) {
  original = Arm {
    joints: [Joint { name: "j1", kind }],
    values: values[..if has_tool { 8 } else { 5 }],
  }

  read_back = parse(format(original))
  expect read_back.joints == original.joints
  expect read_back.values.map(F64.bits) == original.values.map(F64.bits)
}

test "awkward numbers survive being written" {
  original = parse("revolute j1 theta=-0 d=0.30000000000000004 a=5e-324 alpha=-999999999.9999999")
  expect parse(format(original)).values.map(F64.bits) == original.values.map(F64.bits)
}

table Ending | text: Str {
  unix       | "\n"
  windows    | "\r\n"
  doubled    | "\r\r\n"
  lone_cr    | "\r"
}

test "however its lines end, an arm is refused or has every joint" (lines: [(Bool, Ending); 3]) {
  var text = ""
  for at, (has_comment, ending) in lines {
    text.add("revolute j{at} theta=0 d=0 a=1 alpha=0")
    if has_comment { text.add(" # a joint") }
    text.add(ending.text)
  }

  read = parse(text) catch _ {
    expect lines.any(((_, ending)) => ending == :lone_cr)
    return
  }

  expect read.joints.size == 3
}
