// What the technician reads: the report on the terminal, and the correction file.
import printf
import unicode { Align }
import ./arm { Arm, Dimension }
import ./arm_file
import ./calibration { Calibration }
import ./doubt { Doubt }
import ./kinematics { Frame }
import ./model { Accuracy }
import ./poses { Pose }
import ./survey { Lookalikes, Verdict }

fn fixed(value: F64, places: Int = 4) -> Text { value.round_to(places).to_fixed(places) }

fn signed(value: F64) -> Text {
  if value.round_to(4) > 0.0 { "+{fixed(value)}" } else { fixed(value) }
}

fn with_margin(margin: Str, text: Str) -> Text {
  text.lines().map(line => "{margin}{line}".trim_end() + "\n").join("")
}

fn section(title: Str, rows: [List<Text>], alignments: [Align] = []) -> Text {
  "{title}\n" + with_margin("  ", unicode.format_table(rows, alignments))
}

// Names the first few of a list. In a small cluster of poses, nearly everything looks alike.
fn first_few(names: [Text]) -> Text {
  if names.size <= 4 {
    names.join(", ")
  } else {
    "{names[..3].join(", ")} and {names.size - 3} more"
  }
}

fn lookalike_names(arm: Arm, lookalikes: Lookalikes) -> Text {
  var names = lookalikes.dimensions.map(dimension => arm.label(dimension))
  if lookalikes.has_device { names.insert(0, "the device's frame") }
  first_few(names)
}

// Returns why the poses don't reveal a dimension, or none if they do or it's held.
fn reason_to_keep(arm: Arm, verdict: Verdict) -> Text? {
  match verdict {
    :revealed(_) | :held(_) => none
    :no_effect => "doesn't move the tool in these poses"
    :same_as(lookalikes) => "can't be told from {lookalike_names(arm, lookalikes)}"
    :too_weak(_) => "shows too weakly in these poses"
  }
}

fn nominal_row(nominal: Arm, dimension: Dimension) -> List<Text> {
  unit = nominal.parameter(dimension).motion.unit
  [nominal.label(dimension), "{nominal.values[dimension]}", unit]
}

fn kept_section(calibration: Calibration) -> Text {
  nominal = calibration.nominal
  var rows = List<List<Text>>()
  for dimension, verdict in calibration.held_fit.findings.verdicts {
    reason = reason_to_keep(nominal, verdict) else continue
    rows.push(nominal_row(nominal, dimension) + [reason])
  }

  section("Not revealed, so kept at nominal ({rows.size})", rows, [:left, :right])
}

fn held_section(calibration: Calibration) -> Text {
  nominal = calibration.nominal
  var rows = List<List<Text>>()
  for dimension, verdict in calibration.held_fit.findings.verdicts {
    if verdict is :held(_) { rows.push(nominal_row(nominal, dimension)) }
  }

  section("Held at nominal ({rows.size})", rows, [:left, :right])
}

// Lists every dimension that isn't corrected.
fn nominal_sections(calibration: Calibration) -> Text {
  kept = kept_section(calibration)
  if calibration.held.is_empty() { kept } else { "{kept}\n{held_section(calibration)}" }
}

// Names the unrevealed and held dimensions whose errors end up in this one's correction.
fn absorbed_by(calibration: Calibration, corrected: Dimension) -> Text {
  var names = List<Text>()
  for dimension, verdict in calibration.held_fit.findings.verdicts {
    is_absorbed = match verdict {
      :same_as(lookalikes) | :too_weak(lookalikes) | :held(lookalikes) =>
        lookalikes.dimensions.has(corrected)
      :revealed(_) | :no_effect => false
    }

    if is_absorbed { names.push(calibration.nominal.label(dimension)) }
  }

  first_few(names)
}

fn revealed_section(calibration: Calibration) -> Text {
  nominal = calibration.nominal
  estimate = calibration.held_fit
  var rows = List<List<Text>>()
  for dimension, verdict in estimate.findings.verdicts {
    :revealed(unit_error) = verdict else continue
    was = nominal.values[dimension]
    now = estimate.corrected.arm.values[dimension]
    rows.push([
      nominal.label(dimension),
      fixed(was),
      fixed(now),
      signed(now - was),
      fixed(unit_error * estimate.noise),
      nominal.parameter(dimension).motion.unit,
      absorbed_by(calibration, dimension),
    ])
  }

  if rows.is_empty() { return "The poses reveal no dimension.\n" }
  title = "Revealed by the poses ({rows.size})"
  rows.insert(0, ["", "nominal", "fitted", "change", "+/-", "", "includes any error in"])
  section(title, rows, [:left, :right, :right, :right, :right])
}

// The frame's angles turn positions on a lever as long as its distance from the base. So beyond two
// meters, they need another decimal for each factor of ten.
fn angle_places(device: Frame) -> Int {
  4 + (device.at.length() / 2000.0).log10().ceil().to_int_clamped(0, 10)
}

fn device_section(device: Frame) -> Text {
  (yaw, pitch, roll) = device.turn.to_euler(:zyx)
  angles = [roll, pitch, yaw].map(angle => fixed(angle.to_degrees(), angle_places(device)))
  section("The device's frame, seen from the arm's base", [
    ["x={fixed(device.at.x)}", "y={fixed(device.at.y)}", "z={fixed(device.at.z)}", "mm"],
    ["roll={angles[0]}", "pitch={angles[1]}", "yaw={angles[2]}", "deg"],
  ])
}

fn accuracy_row(title: Str, accuracy: Accuracy) -> List<Text> {
  [title, fixed(accuracy.rms), fixed(accuracy.mean), fixed(accuracy.worst), "{accuracy.worst_line}"]
}

fn accuracy_section(calibration: Calibration) -> Text {
  fitting = calibration.split.fitting
  var rows: List<List<Text>> = [
    ["", "RMS", "mean", "worst", "on line"],
    accuracy_row("fitting poses, before", calibration.held_fit.before.accuracy(fitting)),
    accuracy_row("fitting poses, after", calibration.held_fit.corrected.accuracy(fitting)),
    accuracy_row("checking poses, before", calibration.before),
    accuracy_row("checking poses, after", calibration.after),
  ]
  if not calibration.held.is_empty() {
    unheld = calibration.full_fit.corrected.accuracy(calibration.split.checking)
    rows.push(accuracy_row("checking poses, nothing held", unheld))
  }

  section("Misses, in mm", rows, [:left, :right, :right, :right, :right])
}

fn counts(poses: [Pose]) -> Text {
  measurements = poses.sum(pose => pose.samples.size)
  "{poses.size} poses ({measurements} measurements)"
}

fn bad_row_message(line: Int, file_name: Text?) -> Text {
  // A control character in the name could make the correction file unreadable.
  of_file = file_name.map(name => " of {printf.replace_control_chars(name)}") else ""
  "line {line}{of_file} misses far more than most. Measure it again."
}

fn doubt_message(doubt: Doubt, check_name: Text?) -> Text {
  match doubt {
    :unsettled => "the fit ran out of steps before it settled."
    :bad_fitting_row(line) => bad_row_message(line, none)
    :bad_checking_row(line) => bad_row_message(line, check_name)
    :change_too_large(labels) => "the change in {first_few(labels)} is too large for a factory "
      + "error.\nCheck the units (mm and degrees), the joints' directions and the arm file."
    :miss_too_large => "the checking poses still miss by too much.\n"
      + "Check the units, the joints' directions, and that the device didn't move."
  }
}

fn warnings(calibration: Calibration) -> List<Text> {
  calibration.doubts.map(doubt => "Warning: {doubt_message(doubt, calibration.check_name)}\n")
}

pub fn for_terminal(calibration: Calibration) -> Text {
  split = calibration.split
  sections: List<Text> = [
    "Fitted to {counts(split.fitting)}, and checked on {counts(split.checking)}.\n",
    device_section(calibration.held_fit.corrected.device),
    revealed_section(calibration),
    nominal_sections(calibration),
    accuracy_section(calibration),
  ]
  (sections + warnings(calibration)).join("\n")
}

// Returns an arm file with the corrected dimensions, and the rest as comments.
pub fn correction_file(calibration: Calibration) -> Text {
  comments: List<Text> = [
    "RMS miss on the checking poses: {fixed(calibration.before.rms)} mm before, "
      + "{fixed(calibration.after.rms)} mm after\n",
    device_section(calibration.held_fit.corrected.device),
    nominal_sections(calibration),
  ]
  "# Corrected dimensions, in mm and degrees\n{arm_file.format(calibration.held_fit.corrected.arm)}\n"
    + with_margin("# ", (comments + warnings(calibration)).join("\n"))
}
