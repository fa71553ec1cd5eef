// Gathers repeated measurements into poses, and keeps some of the poses out of the fit.
part whole_turns

import random
import ./arm { Joint, JointKind }
import ./samples { Sample, is_readable }

// A tenth of a degree or millimeter. The extra millionth covers floats: 20.1 - 20 is above 0.1.
pub const repeat_tolerance = 0.100001

// One pose in this many is kept for checking.
const checking_interval = 4

// Enough turns to get from the lowest reading that a file may have to the highest.
type Turns = Int where -6_000_000 <= it <= 6_000_000

// What it means for two readings to agree, stated without the code that decides it.
spec fn agree_within(limit: F64, kind: JointKind, first: F64, second: F64) -> Bool {
  match kind {
    :prismatic => (first - second).abs() <= limit
    :revolute => any turns: Turns { (first - second - 360.0 * F64(turns)).abs() <= limit }
  }
}

spec fn repeats_within(limit: F64, joints: [Joint], first: Sample, second: Sample) -> Bool {
  is_readable(joints, first) and is_readable(joints, second) and every at in 0..joints.size {
    agree_within(limit, joints[at].kind, first.readings[at], second.readings[at])
  }
}

// The most that the code may take for a repeat. The limit leaves room for the floats' rounding.
spec fn may_repeat(joints: [Joint], first: Sample, second: Sample) -> Bool {
  if is_readable(joints, first) and is_readable(joints, second) {
    repeats_within(0.10001, joints, first, second)
  }
}

fn is_near_whole_turns(angle: F64) -> Bool {
  (angle - 360.0 * (angle / 360.0).round()).abs() <= repeat_tolerance
}

fn is_same_reading(kind: JointKind, first: F64, second: F64) -> Bool {
  claim if first.abs() <= 1e9 and second.abs() <= 1e9 {
    (if agree_within(0.1, kind, first, second) { result })
      and (if agree_within(0.1, kind, second, first) { result })
      and (if result { agree_within(0.10001, kind, first, second) })
  } by {
    agreement_is_found(first, second)
    only_agreement_is_found(first, second)
  }

  match kind {
    :prismatic => (first - second).abs() <= repeat_tolerance
    :revolute => is_near_whole_turns(first - second)
  }
}

fn is_repeat(joints: [Joint], first: Sample, second: Sample) -> Bool {
  require first.readings.size == joints.size, second.readings.size == joints.size
  claim if repeats_within(0.1, joints, first, second) { result }
  claim if repeats_within(0.1, joints, second, first) { result }
  claim if result { may_repeat(joints, first, second) }

  for at, joint in joints {
    if not is_same_reading(joint.kind, first.readings[at], second.readings[at]) { return false }
  }

  true
}

// All the measurements of one pose.
pub data Pose { samples: List<Sample> }

// Each pose counts once, however often it was measured, so its samples share a weight of one.
pub fn Pose.sample_weight(self) -> F64 { 1.0 / F64(@samples.size) }

pub spec fn are_apart(joints: [Joint], these: [Sample], those: [Sample]) -> Bool {
  every one in these {
    every other in those {
      not repeats_within(0.1, joints, one, other) and not repeats_within(0.1, joints, other, one)
    }
  }
}

// Each measurement after the first repeats an earlier one.
spec fn is_one_pose(joints: [Joint], samples: [Sample]) -> Bool {
  samples.size > 0 and every later in 1..samples.size {
    any earlier in 0..later { may_repeat(joints, samples[earlier], samples[later]) }
  }
}

// Repeats are gathered into one pose, and nothing else is.
pub spec fn are_gathered(joints: [Joint], poses: [Pose]) -> Bool {
  every at, pose in poses {
    is_one_pose(joints, pose.samples)
      and every earlier in 0..at { are_apart(joints, poses[earlier].samples, pose.samples) }
  }
}

spec fn are_among(these: [Sample], those: [Sample]) -> Bool {
  every one in these {
    any other in those { identical(one, other) }
  }
}

spec fn sample_count(poses: [Pose]) -> Int { poses.sum(pose => pose.samples.size) }

spec fn uses_of(poses: [Pose], sample: Sample) -> Int {
  poses.sum(pose => pose.samples.count_of(sample))
}

// The poses have every measurement just once, unchanged, and no others.
pub spec fn has_each_once(poses: [Pose], samples: [Sample]) -> Bool {
  every sample: Sample { uses_of(poses, sample) == samples.count_of(sample) }
}

pub data Split { fitting: List<Pose>, checking: List<Pose> }

// No measurement is dropped, changed, made up or used twice.
pub spec fn uses_each_once(parts: Split, samples: [Sample]) -> Bool {
  every sample: Sample {
    uses_of(parts.fitting, sample) + uses_of(parts.checking, sample) == samples.count_of(sample)
  }
}

fn take_repeats(joints: [Joint], sample: Sample, edit remaining: List<Sample>) -> List<Sample> {
  claim are_apart(joints, [sample], remaining)
  claim every one in result { may_repeat(joints, sample, one) }
  claim are_among(result, old remaining) and are_among(remaining, old remaining)
  claim result.size + remaining.size == old remaining.size
  claim every one: Sample {
    result.count_of(one) + remaining.count_of(one) == (old remaining).count_of(one)
  }

  var taken = List<Sample>(), at = 0
  while at < remaining.size {
    invariant 0 <= at <= remaining.size and are_apart(joints, [sample], remaining[..at])
    invariant are_among(taken, old remaining) and are_among(remaining, old remaining)

    if is_repeat(joints, sample, remaining[at]) {
      taken.push(remaining.swap_remove(at))
    } else {
      at += 1
    }
  }

  taken
}

// Removes the last sample along with its repeats, their repeats and so on.
fn take_pose(joints: [Joint], edit remaining: List<Sample>) -> Pose {
  require not remaining.is_empty()
  claim is_one_pose(joints, result.samples)
  claim are_apart(joints, result.samples, remaining)
  claim are_among(result.samples, old remaining) and are_among(remaining, old remaining)
  claim result.samples.size + remaining.size == old remaining.size
  claim every one: Sample {
    result.samples.count_of(one) + remaining.count_of(one) == (old remaining).count_of(one)
  }

  var found: List<Sample> = [remaining.remove(remaining.size - 1)], searched = 0
  while searched < found.size {
    // Once a sample has been searched for, none of its repeats remain.
    invariant 0 <= searched <= found.size and are_apart(joints, found[..searched], remaining)
    invariant are_among(found, old remaining) and are_among(remaining, old remaining)

    found.append(take_repeats(joints, found[searched], edit remaining))
    searched += 1
  }

  Pose { samples: found }
}

// Puts the samples in an order that has nothing to do with the file's. Otherwise a regular sweep
// could leave one joint's position out of the fit, and sorting the rows could change the verdict.
fn scramble(edit samples: List<Sample>) {
  claim is_permutation(samples, old samples)

  samples.sort_by(sample => sample.readings[..])
  var rng = random.new(0)
  rng.shuffle(edit samples)
}

// Returns the different poses, in an order that depends only on the readings.
pub fn gather(joints: [Joint], samples: [Sample]) -> List<Pose> {
  claim are_gathered(joints, result)
  claim has_each_once(result, samples)
  claim sample_count(result) == samples.size
  claim every pose in result { are_among(pose.samples, samples) }

  var remaining = copy samples
  scramble(edit remaining)

  var gathered = List<Pose>()
  while not remaining.is_empty() {
    invariant sample_count(gathered) + remaining.size == samples.size
    invariant every one: Sample {
      uses_of(gathered, one) + remaining.count_of(one) == samples.count_of(one)
    }

    invariant every pose in gathered { are_apart(joints, pose.samples, remaining) }

    gathered.push(take_pose(joints, edit remaining))
  }

  gathered
}

pub fn split(joints: [Joint], samples: [Sample]) -> Split {
  // No measurement that's fitted is a repeat of one that's checked.
  claim every fitted in result.fitting {
    every checked in result.checking { are_apart(joints, fitted.samples, checked.samples) }
  }

  claim are_gathered(joints, result.fitting) and are_gathered(joints, result.checking)
  claim uses_each_once(result, samples)
  claim sample_count(result.fitting) + sample_count(result.checking) == samples.size
  claim result.checking.size == (result.fitting.size + result.checking.size).ceil_div(4)

  gathered = gather(joints, samples)
  var fitting = List<Pose>(), checking = List<Pose>()
  for at, pose in gathered {
    invariant fitting.size + checking.size == at and checking.size == at.ceil_div(4)
    invariant sample_count(fitting) + sample_count(checking) == sample_count(gathered[..at])
    invariant every one: Sample {
      uses_of(fitting, one) + uses_of(checking, one) == uses_of(gathered[..at], one)
    }

    invariant every later in at..gathered.size {
      (every fitted in fitting { are_apart(joints, fitted.samples, gathered[later].samples) })
        and every checked in checking {
          are_apart(joints, checked.samples, gathered[later].samples)
        }
    }

    if at % checking_interval == 0 { checking.push(pose) } else { fitting.push(pose) }
  }

  Split { fitting, checking }
}

// The lines of two measurements of one pose, of which one was to be fitted and the other checked.
pub data SharedPose { fitting_line: Int, checking_line: Int }

pub spec fn is_shared(
  joints: [Joint],
  fitted: [Sample],
  checked: [Sample],
  at: SharedPose,
) -> Bool {
  any one in fitted {
    any other in checked {
      one.line == at.fitting_line
        and other.line == at.checking_line
        and may_repeat(joints, one, other)
    }
  }
}

// Fails at the first checked measurement that repeats a fitted one. A chain of repeats that links
// the two sides has to cross somewhere, so this finds those too.
pub fn refuse_shared(joints: [Joint], fitted: [Sample], checked: [Sample]) {
  claim if succeeds { are_apart(joints, fitted, checked) }
  claim if fails SharedPose(shared) { is_shared(joints, fitted, checked, shared) }

  for other in checked {
    for one in fitted {
      if is_repeat(joints, one, other) {
        fail SharedPose { fitting_line: one.line, checking_line: other.line }
      }
    }
  }
}
