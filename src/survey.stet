// Works out which dimensions a set of poses can reveal.
//
// A dimension's gain is its standard error divided by the measurements' noise. An angle's error
// counts as the distance that it would move the tool on the arm's longest lever.
//
// The device's frame is chosen first, then the tool's coordinates, and then the joints' dimensions.
// A later stage never undoes the choices of an earlier one.
import ./arm { Arm, Dimension, Parameter }
import ./fit { device_unknowns, linearize }
import ./line
import ./model { Model }
import ./poses { Pose, repeat_tolerance }
import ./regression { Regression, after_sweeps }

// A preferred dimension gives way to one whose effect is this many times more its own.
// A wide margin would let a poor stand-in take a large correction for another's small error.
const preference_margin = 2.0

// Many controllers have no beta, so it needs this much more of a lead to push another aside.
const beta_handicap = 5.0

// A lookalike is far stronger than an angle if it moves the tool over this many times as far.
const far_stronger = 5.0

// An angle may take in this many degrees for each degree or millimeter of a far stronger lookalike.
const highest_magnification = 5.0

// A dimension is called a lookalike of others if less than this share of its effect is its own.
const lookalike_share = 0.02

// What else moves the tool in the same way as a dimension.
pub data Lookalikes { dimensions: List<Dimension>, has_device: Bool }

pub type Verdict =
  | revealed(F64)  // with its standard error for a millimeter of noise
  | no_effect
  | same_as(Lookalikes)
  | too_weak(Lookalikes)  // which take in some of its error, too
  | held(Lookalikes)      // by the technician, whatever the poses show

// Of dimensions that have the same effect, the one that's likeliest to be wrong gets corrected.
table preference(parameter: Parameter) -> Int {
  :x or :y or :z => 0
  :theta         => 1
  :a             => 2
  :d             => 3
  :alpha         => 4
  :beta          => 5
}

// `lever` is in millimeters for each degree. `chosen` lists the unknowns that have been swept,
// and `unswept` has the equations from before the first of them.
type Survey {
  arm: Arm,
  unswept: ProofOnly<Regression>,
  equations: Regression,
  lever: F64,
  chosen: List<Size>,
}
  claim after_sweeps(@unswept, @chosen) is some(swept) and identical(swept, @equations)

// The device's frame is chosen first, since it has no nominal value to keep.
fn Survey.new(model: Model, poses: [Pose]) -> Survey {
  claim if succeeds {
    identical(result.arm, model.arm)
      and identical(result.unswept, linearize(model, poses))
      and result.chosen == device_unknowns(model.arm)
  }

  equations = linearize(model, poses)
  line.refuse_nominal_tool(model.arm, poses, equations)

  var lever = 0.0
  for dimension in model.arm.dimensions() {
    if model.arm.parameter(dimension).motion != :turn { continue }
    lever = max(lever, equations.effect(dimension) / F64(poses.size).sqrt())
  }

  var survey = Survey {
    arm: model.arm,
    unswept: proof_only(equations),
    equations,
    lever,
    chosen: [],
  }

  for at, unknown in device_unknowns(model.arm) {
    invariant identical(survey.unswept, linearize(model, poses))
      and identical(survey.arm, model.arm)
      and survey.chosen == device_unknowns(model.arm)[..at]

    survey.choose(unknown)
  }

  survey
}

fn Survey.choose(edit self, unknown: Size) {
  @equations.sweep(unknown)
  @chosen.push(unknown)
}

fn Survey.own_share(self, dimension: Dimension) -> F64 {
  @equations.own_effect(dimension) / @equations.effect(dimension)
}

// For a dimension that isn't chosen, this is the gain that it would have if it were chosen next.
fn Survey.gain(self, dimension: Dimension) -> F64 {
  unit_error = if @chosen.has(dimension) {
    @equations.unit_error(dimension)
  } else {
    1.0 / @equations.own_effect(dimension)
  }

  match @arm.parameter(dimension).motion {
    :slide => unit_error
    :turn => unit_error * @lever
  }
}

fn Survey.merit(self, dimension: Dimension) -> F64 {
  share = @own_share(dimension)
  if @arm.parameter(dimension) == :beta { share / beta_handicap } else { share }
}

// Returns the preferred one of the candidates that show best, or none if none shows well enough.
fn Survey.next_choice(self, max_gain: F64, candidates: [Dimension]) -> Dimension? {
  claim if result is some(dimension) { candidates.has(dimension) }

  showing = candidates.filter(each => @equations.is_independent(each) and @gain(each) <= max_gain)
  best_merit = try showing.map(each => @merit(each)).max()
  showing
    .filter(each => @merit(each) * preference_margin >= best_merit)
    .min_by(each => preference(@arm.parameter(each)))
}

// This is written so that a gain that isn't a number is uncertain too.
fn Survey.uncertain(self, max_gain: F64) -> List<Dimension> {
  @arm.dimensions().filter(each => @chosen.has(each) and not (@gain(each) <= max_gain))
}

// Returns the choice whose gain is farthest above the limit, if any is above it.
fn Survey.most_uncertain(self, max_gain: F64) -> Dimension? {
  @uncertain(max_gain).max_by(each => @gain(each))
}

// Says whether a chosen angle would magnify the error of a far stronger dimension that's left out.
fn Survey.is_poor_stand_in(self, angle: Dimension, left_out: Dimension) -> Bool {
  @equations.effect(left_out) > far_stronger * @equations.effect(angle)
    and @equations.imitation(angle, left_out).abs() > highest_magnification
}

// Of the angles that stand in poorly for another candidate, returns the one with the least effect.
fn Survey.poorest_stand_in(self, candidates: [Dimension]) -> Dimension? {
  left_out = candidates.filter(each => not @chosen.has(each))
  angles = candidates.filter(each => @chosen.has(each) and @arm.parameter(each).motion == :turn)
  angles
    .filter(angle => left_out.any(other => @is_poor_stand_in(angle, other)))
    .min_by(angle => @equations.effect(angle))
}

// The later survey has all the choices of the earlier one, and any others are among the candidates.
spec fn extends(later: Survey, earlier: Survey, candidates: [Dimension]) -> Bool {
  identical(later.arm, earlier.arm)
    and identical(later.unswept, earlier.unswept)
    and earlier.chosen.is_prefix_of(later.chosen)
    and every unknown in later.chosen { earlier.chosen.has(unknown) or candidates.has(unknown) }
}

// Tries each candidate once, best first, and skips any that would make a choice of an earlier stage
// uncertain. The new choices may still spoil one another.
fn Survey.with_greedy_choices(self, max_gain: F64, take candidates: List<Dimension>) -> Survey {
  claim extends(result, self, old candidates)

  var draft = copy self
  while draft.next_choice(max_gain, candidates) is some(dimension) {
    invariant every each in candidates { (old candidates).has(each) }

    candidates.retain(each => each != dimension)
    var next = copy draft
    next.choose(dimension)
    spoils_earlier_stage = next.uncertain(max_gain).any(each => @chosen.has(each))
    if not spoils_earlier_stage { draft = next }
  }

  draft
}

// Adds what it can of the candidates, as one stage. A choice can turn out badly once later ones are
// made. Then it's ruled out, and the stage starts again.
fn Survey.with_choices(self, max_gain: F64, candidates: [Dimension]) -> Survey {
  claim extends(result, self, candidates)
  claim every dimension in 0..@arm.values.size {
    if result.chosen.has(dimension) { result.gain(dimension) <= max_gain }
  }

  var ruled_out = List<Dimension>()
  loop {
    draft = @with_greedy_choices(max_gain, candidates.filter(each => not ruled_out.has(each)))
    if draft.most_uncertain(max_gain) is some(dimension) {
      ruled_out.push(dimension)
    } else if draft.poorest_stand_in(candidates) is some(angle) {
      ruled_out.push(angle)
    } else {
      return draft
    }
  }
}

// Adds each candidate that a fit of the whole tool alone would reveal. If that fit reveals a held
// coordinate, another may stand in for it.
fn Survey.with_tool_choices(self, max_gain: F64, candidates: [Dimension]) -> Survey {
  claim extends(result, self, candidates)
  claim every unknown in result.chosen { @chosen.has(unknown) or unknown >= 5 * @arm.joints.size }

  coordinates = @arm.tool_coordinates()
  whole_tool = @with_choices(max_gain, coordinates)
  located = coordinates.filter(each => whole_tool.chosen.has(each))
  if located.all(each => candidates.has(each)) { return whole_tool }

  without_held = @with_choices(max_gain, located.filter(each => candidates.has(each)))
  without_held.with_choices(max_gain, coordinates.filter(each => candidates.has(each)))
}

// A dimension with no effect has none, though its rounding errors can look like anything.
fn Survey.lookalikes(self, dimension: Dimension) -> Lookalikes {
  imitators = @chosen.filter(unknown => {
    part = @equations.imitation(unknown, dimension).abs() * @equations.effect(unknown)
    @equations.has_effect(dimension) and part > lookalike_share * @equations.effect(dimension)
  })

  Lookalikes {
    dimensions: @arm.dimensions().filter(each => imitators.has(each)),
    has_device: device_unknowns(@arm).any(unknown => imitators.has(unknown)),
  }
}

fn Survey.verdict(self, dimension: Dimension, is_held: Bool) -> Verdict {
  claim (result is :revealed(_)) == @chosen.has(dimension)
  claim (result is :held(_)) == (is_held and not @chosen.has(dimension))
  claim if result is :revealed(unit_error) {
    identical(unit_error, @equations.unit_error(dimension))
  }

  if @chosen.has(dimension) { return :revealed(@equations.unit_error(dimension)) }
  if is_held { return :held(@lookalikes(dimension)) }
  if not @equations.has_effect(dimension) { return :no_effect }
  if @own_share(dimension) < lookalike_share { return :same_as(@lookalikes(dimension)) }
  :too_weak(@lookalikes(dimension))
}

// `verdicts` has one for each dimension. `lever` is in millimeters for each degree.
pub data Findings { verdicts: List<Verdict>, lever: F64 }

// No dimension that's revealed magnifies the noise by more than the limit.
pub spec fn gains_are_within(limit: F64, arm: Arm, findings: Findings) -> Bool {
  findings.verdicts.size == arm.values.size and every at, verdict in findings.verdicts {
    if verdict is :revealed(unit_error) {
      if arm.parameter(at).motion == :turn {
        unit_error * findings.lever <= limit
      } else {
        unit_error <= limit
      }
    }
  }
}

// Just these dimensions are held, so none of them is revealed.
pub spec fn holds_just(held: [Dimension], verdicts: [Verdict]) -> Bool {
  every at, verdict in verdicts { (verdict is :held(_)) == held.has(at) }
}

// The revealed dimensions can all be fitted to these poses after the device's frame, each with an
// effect of its own, and their standard errors are those of that fit.
pub spec fn are_told_apart(findings: Findings, device: [Size], equations: Regression) -> Bool {
  any order: List<Size> {
    device.is_prefix_of(order)
      and after_sweeps(equations, order) is some(fitted)
      and every at, verdict in findings.verdicts {
        (verdict is :revealed(_)) == order.has(at)
          and if verdict is :revealed(unit_error) {
            if fitted.unit_error(at) returns error { identical(unit_error, error) }
          }
      }
  }
}

pub fn Findings.revealed(self) -> List<Dimension> {
  claim every at in 0..@verdicts.size { result.has(at) == (@verdicts[at] is :revealed(_)) }
  claim every dimension in result { dimension < @verdicts.size }

  var found = List<Dimension>()
  for dimension, verdict in @verdicts {
    if verdict is :revealed(_) { found.push(dimension) }
  }

  found
}

// Readings that are as close as repeats may differ by nothing but the encoders' jitter, and that
// can lend a dimension an effect of its own. Enough poses would add it up to meet any fixed limit.
// A dimension with this gain shows, in an average pose, just as much as the jitter of all the
// joints together could make it.
fn gain_from_jitter(joint_count: Size, pose_count: Size) -> F64 {
  1.0 / (repeat_tolerance.to_radians() * (F64(joint_count) * F64(pose_count)).sqrt())
}

// Chooses among the dimensions that aren't held. The lever is the whole arm's, whatever is held.
// Fails if the poses keep this model's tool on one line.
pub fn examine(model: Model, poses: [Pose], max_gain: F64, held: [Dimension] = []) -> Findings {
  claim if succeeds {
    are_told_apart(result, device_unknowns(model.arm), linearize(model, poses))
  }

  claim if succeeds { gains_are_within(max_gain, model.arm, result) }
  claim if succeeds { holds_just(held, result.verdicts) }

  // The tool's coordinates are chosen before any joint's dimension, and none of those displaces
  // one.
  claim if succeeds {
    last Survey.with_tool_choices returned first and every at, verdict in result.verdicts {
      first.chosen.has(at) == (at >= 5 * model.arm.joints.size and verdict is :revealed(_))
    }
  }

  limit = min(max_gain, gain_from_jitter(model.arm.joints.size, poses.size))
  candidates = model.arm.dimensions().filter(each => not held.has(each))

  // The tool may be only a guess, and a joint that stood in for it would be bent by all its error.
  located = Survey.new(model, poses).with_tool_choices(limit, candidates)
  of_joints = candidates.filter(each => not model.arm.is_tool_coordinate(each))
  survey = located.with_choices(limit, of_joints)

  var verdicts = List<Verdict>()
  for dimension in 0..model.arm.values.size {
    invariant verdicts.size == dimension
    invariant every at, verdict in verdicts {
      (verdict is :revealed(_)) == survey.chosen.has(at)
        and if verdict is :revealed(unit_error) {
          identical(unit_error, survey.equations.unit_error(at))
        }
    }

    // The angles' case needs a long search unless it's spelled out.
    invariant every at, verdict in verdicts {
      if verdict is :revealed(unit_error) and model.arm.parameter(at).motion == :turn {
        unit_error * survey.lever <= max_gain
      }
    }

    verdicts.push(survey.verdict(dimension, held.has(dimension)))
  }

  Findings { verdicts, lever: survey.lever }
}
