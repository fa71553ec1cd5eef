// A whole calibration: fits one set of poses, and judges the result on another.
import ./arm { Arm, Dimension }
import ./doubt { Doubt, doubts_a_change, leaves_small_miss }
import ./estimate { Estimate, keeps_unrevealed }
import ./factory_error { is_within_limits }
import ./model { Accuracy }
import ./poses {
  Pose, SharedPose, Split, are_apart, are_gathered, has_each_once, is_shared, uses_each_once,
}
import ./samples { Sample }
import ./survey { holds_just }

// The report's last digit, in millimeters. A smaller gain could be nothing but rounding.
const least_improvement = 0.0001

// With fewer, a bad row couldn't stand out from the median.
const checking_poses_needed = 3

pub data TooFewPoses { found: Int, needed: Int }
pub data TooFewToCheck { found: Int, needed: Int }

// A second file of measurements, which are the checking poses.
pub data CheckFile { name: Text, samples: List<Sample> }

// `held_fit` is the one that's judged and written. `full_fit` holds nothing, so it shows the
// mistakes that holding would hide. If nothing is held, they're the same.
pub type Calibration {
  pub readonly nominal: Arm,
  pub readonly held: List<Dimension>,
  pub readonly split: Split,
  pub readonly check_name: Text?,  // none if the checking poses were set aside from the others
  pub readonly held_fit: Estimate,
  pub readonly full_fit: Estimate,
  pub readonly before: Accuracy,
  pub readonly after: Accuracy,
  pub readonly doubts: List<Doubt>,
}
  // A dimension that isn't revealed keeps its nominal value, bit for bit.
  claim keeps_unrevealed(@nominal, @held_fit.corrected.arm, @held_fit.findings.verdicts)

  // So does one that's held, in "before" too.
  claim holds_just(@held, @held_fit.findings.verdicts)
    and keeps_held(@nominal, @held_fit.corrected.arm, @held)
    and keeps_held(@nominal, @held_fit.before.arm, @held)

  // Repeats of one pose are never on both sides.
  claim every fitted in @split.fitting {
    every checked in @split.checking { are_apart(@nominal.joints, fitted.samples, checked.samples) }
  }

  // Within a side, too, a pose counts once however often it was measured.
  claim are_gathered(@nominal.joints, @split.fitting)
    and are_gathered(@nominal.joints, @split.checking)

pub spec fn keeps_held(nominal: Arm, arm: Arm, held: [Dimension]) -> Bool {
  arm.values.size == nominal.values.size and every at in 0..nominal.values.size {
    if held.has(at) { identical(arm.values[at], nominal.values[at]) }
  }
}

// Positions determine up to 4 numbers for each joint and 3 more. With this many poses, the three
// quarters that are fitted have coordinates to spare, without which noise would pass for geometry.
fn poses_needed(arm: Arm) -> Int { 2 * arm.joints.size + 4 }

fn refuse_too_few(nominal: Arm, found: Int) {
  if found < poses_needed(nominal) { fail TooFewPoses { found, needed: poses_needed(nominal) } }
}

fn choose_poses(nominal: Arm, samples: [Sample], check: CheckFile?) -> Split {
  file = check else {
    split = poses.split(nominal.joints, samples)
    refuse_too_few(nominal, split.fitting.size + split.checking.size)
    return split
  }

  fitting = poses.gather(nominal.joints, samples)
  refuse_too_few(nominal, fitting.size)

  checking = poses.gather(nominal.joints, file.samples)
  if checking.size < checking_poses_needed {
    fail TooFewToCheck { found: checking.size, needed: checking_poses_needed }
  }

  poses.refuse_shared(nominal.joints, samples, file.samples)
  Split { fitting, checking }
}

pub fn calibrate(
  nominal: Arm,
  samples: [Sample],
  held: [Dimension] = [],
  check: CheckFile? = none,
) -> Calibration {
  // Both fits come from the fitting poses alone, and both accuracies from the checking poses.
  claim if succeeds {
    identical(result.nominal, nominal)
      and result.held == held
      and identical(result.held_fit, estimate.from_poses(nominal, result.split.fitting, held))
      and identical(result.full_fit, estimate.from_poses(nominal, result.split.fitting, []))
      and identical(result.before, result.held_fit.before.accuracy(result.split.checking))
      and identical(result.after, result.held_fit.corrected.accuracy(result.split.checking))
  }

  // A change that's over its limit in either fit is doubted, and so is too large a remaining miss.
  claim if succeeds and not doubts_a_change(result.doubts) {
    is_within_limits(nominal, result.held_fit.corrected.arm, result.split.fitting)
      and is_within_limits(nominal, result.full_fit.corrected.arm, result.split.fitting)
  }

  claim if succeeds {
    result.doubts.has(:miss_too_large) != leaves_small_miss(result.full_fit, result.split.checking)
  }

  // With no file to check on, the poses are split. What's held has no say in that.
  spec parts = poses.split(nominal.joints, samples)
  claim if check is none and succeeds {
    identical(result.split, parts) and uses_each_once(result.split, samples)
  }

  claim if check is none {
    (fails TooFewPoses) == (parts.fitting.size + parts.checking.size < 2 * nominal.joints.size + 4)
  }

  // With one, all of it is checked and all the rest is fitted, so it has no say in either fit.
  spec all_poses = poses.gather(nominal.joints, samples)
  claim if check is some(file) and succeeds {
    identical(result.split.fitting, all_poses)
      and has_each_once(result.split.fitting, samples)
      and has_each_once(result.split.checking, file.samples)
  }

  claim if check is some(file) {
    (fails TooFewPoses) == (all_poses.size < 2 * nominal.joints.size + 4)
      and (fails TooFewToCheck)
        == (all_poses.size >= 2 * nominal.joints.size + 4
          and poses.gather(nominal.joints, file.samples).size < 3)
  }

  // A pose is only said to be in both files if the two lines that are named do repeat each other.
  claim if fails SharedPose(shared) {
    check is some(file) and is_shared(nominal.joints, samples, file.samples, shared)
  }

  split = choose_poses(nominal, samples, check)
  full_fit = estimate.from_poses(nominal, split.fitting)
  held_fit = if held.is_empty() {
    full_fit
  } else {
    estimate.from_poses(nominal, split.fitting, held)
  }

  before = held_fit.before.accuracy(split.checking)
  after = held_fit.corrected.accuracy(split.checking)
  doubts = doubt.find_all(nominal, held_fit, full_fit, split)
  check_name = check?.name
  Calibration { nominal, held, split, check_name, held_fit, full_fit, before, after, doubts }
}

pub spec fn changes_a_joint(nominal: Arm, corrected: Arm) -> Bool {
  corrected.values.size == nominal.values.size
    and any at in 0..5 * nominal.joints.size { corrected.values[at] != nominal.values[at] }
}

// If no joint changes, both accuracies are of fits of the tool alone, and any gain is chance.
pub fn Calibration.is_improvement(self) -> Bool {
  claim result
    == (@before.rms - @after.rms >= 0.0001 and changes_a_joint(@nominal, @held_fit.corrected.arm))
  claim if result { @after.rms < @before.rms }

  @before.rms - @after.rms >= least_improvement and @nominal.dimensions().any(each => {
    not @nominal.is_tool_coordinate(each)
      and @held_fit.corrected.arm.values[each] != @nominal.values[each]
  })
}

// Returns the first reason not to write the correction file, or none if it's to be written.
pub fn Calibration.objection(self) -> Text? {
  claim (result is none)
    == (@is_improvement() and not doubts_a_change(@doubts) and not @doubts.has(:miss_too_large))

  if not @is_improvement() { return "Accuracy on the checking poses didn't improve" }
  @doubts.filter_map(Doubt.objection).first()
}
