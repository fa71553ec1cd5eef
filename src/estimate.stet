// Estimates an arm's true dimensions. Nothing here ever sees the checking poses.
import ./arm { Arm, Dimension }
import ./device
import ./fit { Fit, device_unknowns, refine }
import ./line
import ./model { Model }
import ./poses { Pose }
import ./survey { Findings, Verdict, examine, gains_are_within, holds_just }
import ./tool

// However good the measurements are, a dimension that magnifies their noise by more than this would
// also magnify what the model leaves out, such as sag and backlash.
const highest_gain = 50.0

// Corrected values are rounded to a millionth of a millimeter or degree.
const decimal_places = 6

// `as_given` is the arm file's arm, with the device's frame that suits it best. Its miss limits
// what's revealed. `before` has the tool located too, as in the report, and `corrected` has to do
// better than that.
//
// `noise` is the standard deviation of one measured coordinate, judged by what the fit leaves
// unexplained. `trial_noise` is the same for the trial fit, which frees more dimensions, so less of
// the arm's error passes for noise.
pub data Estimate {
  as_given: Model,
  before: Model,
  corrected: Model,
  findings: Findings,
  noise: F64,
  trial_noise: F64,
  is_settled: Bool,
}

pub spec fn keeps_unrevealed(nominal: Arm, corrected: Arm, verdicts: [Verdict]) -> Bool {
  identical(corrected.joints, nominal.joints)
    and corrected.values.size == nominal.values.size
    and verdicts.size == nominal.values.size
    and every at in 0..verdicts.size {
      verdicts[at] is :revealed(_) or identical(corrected.values[at], nominal.values[at])
    }
}

spec fn takes_revealed(fitted: Arm, corrected: Arm, verdicts: [Verdict]) -> Bool {
  fitted.values.size == verdicts.size
    and corrected.values.size == verdicts.size
    and every at, verdict in verdicts {
      if verdict is :revealed(_) {
        identical(corrected.values[at], fitted.values[at].round_to(6) + 0.0)
      }
    }
}

fn apply_corrections(nominal: Arm, fitted: Arm, verdicts: [Verdict]) -> Arm {
  require verdicts.size == nominal.values.size, fitted.values.size == nominal.values.size
  claim keeps_unrevealed(nominal, result, verdicts)
  claim takes_revealed(fitted, result, verdicts)

  var corrected = copy nominal
  for dimension, verdict in verdicts {
    if verdict is not :revealed(_) { continue }

    // Adding zero turns a rounded -0 into 0.
    corrected.values[dimension] = fitted.values[dimension].round_to(decimal_places) + 0.0
  }

  corrected
}

fn noise_left_by(fitted: Fit, findings: Findings, pose_count: Size) -> F64 {
  unknowns = findings.revealed().size + device_unknowns(fitted.model.arm).size
  spare_coordinates = 3 * pose_count - unknowns
  if spare_coordinates <= 0 {
    panic("the poses have more coordinates than the fit has unknowns")
  }

  fitted.rms * (F64(pose_count) / F64(spare_coordinates)).sqrt()
}

// A correction is only worth making if it's less uncertain than the nominal arm is wrong.
fn worthwhile_gain(nominal_miss: F64, noise: F64) -> F64 {
  if noise == 0.0 or nominal_miss / noise > highest_gain {
    highest_gain
  } else {
    nominal_miss / noise
  }
}

spec fn has_joints_of(nominal: Arm, arm: Arm) -> Bool {
  identical(arm.joints, nominal.joints)
    and arm.values.size == nominal.values.size
    and every at in 0..5 * nominal.joints.size { identical(arm.values[at], nominal.values[at]) }
}

// Takes from the other arm those of the dimensions that are the tool's.
fn with_tool_of(take model: Model, other: Arm, dimensions: [Dimension]) -> Model {
  claim has_joints_of((old model).arm, result.arm)
  claim every at in 0..result.arm.values.size {
    dimensions.has(at) or identical(result.arm.values[at], (old model).arm.values[at])
  }

  for dimension in dimensions {
    if model.arm.is_tool_coordinate(dimension) {
      model.arm.values[dimension] = other.values[dimension]
    }
  }

  model
}

// Refuses poses on one line, or finds all that they could reveal if there were no noise.
fn first_survey(as_given: Model, poses: [Pose]) -> Findings {
  findings = examine(as_given, poses, highest_gain)

  // This has to follow the survey, whose refusal of the nominal tool has the better message.
  line.refuse_real_tool(as_given, poses)
  findings
}

// What the poses reveal depends on the noise and on where the tool really is, so a trial fit finds
// those. It holds nothing, or the errors of what's held would pass for noise.
data Trial { arm: Arm, noise: F64 }

fn Trial.new(as_given: Model, poses: [Pose]) -> Trial {
  findings = first_survey(as_given, poses)
  fitted = refine(as_given, findings.revealed(), poses)
  Trial { arm: fitted.model.arm, noise: noise_left_by(fitted, findings, poses.size) }
}

// This takes the trial's noise and tool. The joints stay nominal, since their small errors would
// make axes that are parallel by design seem distinguishable.
fn choose_revealed(as_given: Model, trial: Trial, poses: [Pose], held: [Dimension]) -> Findings {
  max_gain = worthwhile_gain(as_given.accuracy(poses).rms, trial.noise)
  examine(with_tool_of(as_given, trial.arm, as_given.arm.dimensions()), poses, max_gain, held)
}

// Fits just those of the revealed dimensions that are the tool's.
fn with_tool_located(as_given: Model, revealed: [Dimension], poses: [Pose]) -> Model {
  coordinates = revealed.filter(each => as_given.arm.is_tool_coordinate(each))
  if coordinates.is_empty() { as_given } else { tool.locate(as_given, coordinates, poses) }
}

// With dimensions held, a poor guess at the tool can lead to a false minimum that the full fit
// escapes. A fit that's worse than "before" is in one, so it starts again from there.
fn refine_or_restart(start: Model, before: Model, revealed: [Dimension], poses: [Pose]) -> Fit {
  fitted = refine(start, revealed, poses)
  if fitted.rms > before.accuracy(poses).rms { refine(before, revealed, poses) } else { fitted }
}

// The held dimensions stay nominal, and the rest are fitted around them.
pub fn from_poses(nominal: Arm, poses: [Pose], held: [Dimension] = []) -> Estimate {
  claim if succeeds { identical(result.as_given.arm, nominal) }
  claim if succeeds {
    keeps_unrevealed(nominal, result.corrected.arm, result.findings.verdicts)
  }

  claim if succeeds { holds_just(held, result.findings.verdicts) }

  // In "before", every joint is nominal, and so is each coordinate that isn't revealed.
  claim if succeeds {
    has_joints_of(nominal, result.before.arm)
      and keeps_unrevealed(nominal, result.before.arm, result.findings.verdicts)
  }

  // The tool's other coordinates are located on these poses. With no tool, nothing is.
  claim if succeeds {
    every at in 5 * nominal.joints.size..result.findings.verdicts.size {
      if result.findings.verdicts[at] is :revealed(_) {
        last tool.locate(_, coordinates, located_on) returned located
          and coordinates.has(at)
          and identical(located_on, poses)
          and identical(located, result.before)
      }
    }
  }

  claim if succeeds and not nominal.has_tool() { identical(result.before, result.as_given) }

  // The verdicts are those of a survey of these poses, on an arm whose joints are nominal.
  claim if succeeds {
    last examine(surveyed, examined, _, _) returned findings
      and identical(findings, result.findings)
      and identical(examined, poses)
      and has_joints_of(nominal, surveyed.arm)
  }

  // The corrections, to six decimals, the device's frame and `is_settled` all come from the last
  // fit.
  claim if succeeds {
    last refine(_, _, fitted_to) returned fitted
      and identical(fitted_to, poses)
      and takes_revealed(fitted.model.arm, result.corrected.arm, result.findings.verdicts)
      and identical(result.corrected.device, fitted.model.device)
      and result.is_settled == fitted.is_settled
  }

  // That fit is given just the revealed dimensions to adjust, and the others at their nominal
  // values.
  claim if succeeds {
    last refine(start_of_fit, free, _) returned _
      and keeps_unrevealed(nominal, start_of_fit.arm, result.findings.verdicts)
      and every at, verdict in result.findings.verdicts {
        free.has(at) == (verdict is :revealed(_))
      }
  }

  // A revealed dimension's standard error is within 50 times the noise, and the nominal arm's miss.
  claim if succeeds { gains_are_within(50.0, nominal, result.findings) }
  claim if succeeds and result.trial_noise != 0.0 {
    gains_are_within(
      result.as_given.accuracy(poses).rms / result.trial_noise,
      nominal,
      result.findings,
    )
  }

  as_given = Model { arm: nominal, device: device.locate(nominal, poses) }
  trial = Trial(as_given, poses)
  findings = choose_revealed(as_given, trial, poses, held)
  revealed = findings.revealed()
  before = with_tool_located(as_given, revealed, poses)

  start = with_tool_of(as_given, trial.arm, revealed)
  fitted = if held.is_empty() {
    refine(start, revealed, poses)
  } else {
    refine_or_restart(start, before, revealed, poses)
  }

  corrected_arm = apply_corrections(nominal, fitted.model.arm, findings.verdicts)
  Estimate {
    as_given,
    before,
    corrected: Model { arm: corrected_arm, device: fitted.model.device },
    findings,
    noise: noise_left_by(fitted, findings, poses.size),
    trial_noise: trial.noise,
    is_settled: fitted.is_settled,
  }
}
