// The reasons to distrust a calibration. Each gets a warning, and some stop the correction file.
import ./arm { Arm }
import ./estimate { Estimate }
import ./factory_error { is_within_limits, too_large_changes }
import ./model { Model }
import ./poses { Pose, Split }

// Noise alone seldom makes one miss this many times the median.
const outlier_ratio = 5.0

// Below this many millimeters, rounding might.
const least_outlier = 0.001

// A median miss of up to this many millimeters may remain, however little was gained.
const tolerable_miss = 2.0

// A larger one may remain only if it was at least this many times as large before.
const least_reduction = 3.0

pub type Doubt =
  | unsettled
  | bad_fitting_row(line: Int)
  | bad_checking_row(line: Int)
  | change_too_large(labels: List<Text>)
  | miss_too_large

// Returns why this doubt stops the correction file, or none if it only gets a warning.
pub fn Doubt.objection(self) -> Text? {
  match self {
    :unsettled | :bad_fitting_row(_) | :bad_checking_row(_) => none
    :change_too_large(_) => "A change is too large to trust"
    :miss_too_large => "The remaining miss is too large to trust"
  }
}

fn is_outlier(miss: F64, median: F64) -> Bool { miss > max(outlier_ratio * median, least_outlier) }

// Returns the line of the worst measurement, if it stands out from the others.
fn bad_row(model: Model, poses: [Pose]) -> Int? {
  accuracy = model.accuracy(poses)
  if is_outlier(accuracy.worst, model.median_miss(poses)) { accuracy.worst_line } else { none }
}

// The median miss has come down to 2 mm, or to a third of what it was.
pub spec fn leaves_small_miss(fit: Estimate, checking: [Pose]) -> Bool {
  after = fit.corrected.median_miss(checking)
  after <= 2.0 or after <= fit.before.median_miss(checking) / 3.0
}

// This is written so that a miss that isn't a number is too large too.
fn is_miss_too_large(after: F64, before: F64) -> Bool {
  not (after <= tolerable_miss or after <= before / least_reduction)
}

// This goes by the median, since one bad row is a doubt of its own.
fn leaves_too_large_miss(fit: Estimate, checking: [Pose]) -> Bool {
  claim result == not leaves_small_miss(fit, checking)

  is_miss_too_large(fit.corrected.median_miss(checking), fit.before.median_miss(checking))
}

pub spec fn doubts_a_change(doubts: [Doubt]) -> Bool {
  any doubt in doubts { doubt is :change_too_large(_) }
}

// Returns the doubts in the order that they're reported. Misses are judged by the full fit alone. A
// held fit is expected to miss, and that can drown a bad row or make a good one stand out.
pub fn find_all(nominal: Arm, held_fit: Estimate, full_fit: Estimate, split: Split) -> List<Doubt> {
  claim result.has(:miss_too_large) == not leaves_small_miss(full_fit, split.checking)
  claim doubts_a_change(result)
    == not too_large_changes(
      nominal,
      [held_fit.corrected.arm, full_fit.corrected.arm],
      split.fitting,
    ).is_empty()
  claim if not doubts_a_change(result) {
    is_within_limits(nominal, held_fit.corrected.arm, split.fitting)
      and is_within_limits(nominal, full_fit.corrected.arm, split.fitting)
  }

  var doubts = List<Doubt>()
  if not (held_fit.is_settled and full_fit.is_settled) { doubts.push(:unsettled) }

  full = full_fit.corrected
  if bad_row(full, split.fitting) is some(line) { doubts.push(:bad_fitting_row(line)) }
  if bad_row(full, split.checking) is some(line) { doubts.push(:bad_checking_row(line)) }

  labels = too_large_changes(nominal, [held_fit.corrected.arm, full.arm], split.fitting)
  if not labels.is_empty() { doubts.push(:change_too_large(labels)) }
  if leaves_too_large_miss(full_fit, split.checking) { doubts.push(:miss_too_large) }

  doubts
}
