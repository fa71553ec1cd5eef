// Reads and writes an arm as text, with a line for each joint and an optional last one for the
// tool:
//
//     revolute shoulder theta=-90 d=0 a=270 alpha=0  # a comment
//     tool x=20 y=0 z=100
import unicode
import ./arm { Arm, Joint, JointKind, Parameter, joint_parameters, tool_parameters }
import ./input { Invalid }

// Reads words such as "a=270", in any order, and returns a value for each of the parameters.
fn parse_values(words: [Str], parameters: [Parameter], line: Int) -> List<F64> {
  var given = Map<Text, F64>()
  for word in words {
    (name, some(digits)) = word.cut('=')
      else fail Invalid { line, message: "expected NAME=NUMBER, but found \"{word}\"" }
    if not parameters.any(parameter => parameter.name == name) {
      names = parameters.map(parameter => parameter.name).join(", ")
      fail Invalid { line, message: "\"{name}\" isn't one of {names}" }
    }

    if given.has(name) { fail Invalid { line, message: "{name} is given twice" } }
    given[name] = input.number(digits, name, line)
  }

  // Drawings seldom have beta, since it's zero by design.
  if not given.has("beta") { given["beta"] = 0.0 }

  var values = List<F64>()
  for parameter in parameters {
    value = given.get(parameter.name)
      else fail Invalid { line, message: "{parameter.name} is missing" }
    values.push(value)
  }

  values
}

fn check_name(name: Str, earlier: [Joint], line: Int) {
  if not name.bytes.all(byte => byte.is_letter() or byte.is_digit() or byte is '_' | '-') {
    fail Invalid {
      line,
      message: "expected a joint's name (A-Z, a-z, 0-9, _ and -), but found \"{name}\"",
    }
  }

  // The poses file finds its columns by these names, whatever their case.
  column = name.lower_ascii()
  is_reserved = column is "x" | "y" | "z" | "tool"
  if is_reserved or earlier.any(joint => joint.name.lower_ascii() == column) {
    fail Invalid { line, message: "the name \"{name}\" is already in use" }
  }
}

pub fn parse(text: Str) -> Arm {
  var joints = List<Joint>(), values = List<F64>(), has_tool = false
  for index, whole_line in text.trim_prefix("\u{feff}").lines() {
    line = index + 1
    if whole_line.trim().has('\r') {
      fail Invalid { line, message: "a line ends in CR alone, but should end in LF or CR LF" }
    }

    words = whole_line.cut('#').0.words().list()
    keyword = words.first() else continue
    if has_tool {
      fail Invalid { line, message: "nothing may follow the tool" }
    }

    if keyword == "tool" {
      values.append(parse_values(words[1..], tool_parameters, line))
      has_tool = true
      continue
    }

    kind = JointKind.from_name(keyword) else fail Invalid {
      line,
      message: "expected revolute, prismatic or tool, but found \"{keyword}\"",
    }

    name = words.get(1) else fail Invalid { line, message: "the joint has no name" }
    check_name(name, joints, line)
    joints.push(Joint { name, kind })
    values.append(parse_values(words[2..], joint_parameters, line))
  }

  if joints.is_empty() { fail Invalid { message: "the arm has no joints" } }
  Arm { joints, values }
}

// Returns digits that read back as the very same float. Interpolation alone drops a zero's sign.
fn exact_digits(value: F64) -> Text {
  if value.bits() == F64.bits(-0.0) { "-0" } else { "{value}" }
}

pub fn format(arm: Arm) -> Text {
  var rows = List<List<Text>>()
  for joint in arm.joints { rows.push([joint.kind.name, joint.name]) }

  var tool_row: List<Text> = ["tool", ""]
  for dimension, value in arm.values {
    word = "{arm.parameter(dimension).name}={exact_digits(value)}"
    if arm.joint_of(dimension) is some(joint) {
      rows[joint].push(word)
    } else {
      tool_row.push(word)
    }
  }

  if arm.has_tool() { rows.push(tool_row) }
  unicode.format_table(rows, [])
}
