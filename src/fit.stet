// Iterated least squares (Levenberg-Marquardt) for some of an arm's dimensions and the device's
// frame.
import vectors { Vec3, vec3 }
import extra/space
import ./arm { Arm, Dimension, Motion }
import ./kinematics { MotionAxis, position_and_effects, unit_vector }
import ./model { Model }
import ./poses { Pose }
import ./regression { Regression }

const max_steps = 200
const least_damping = 1e-12
const most_damping = 1e3

// The fit has settled once a step gains next to nothing. The fixed part is for exact measurements,
// whose rounding errors can go on shrinking for hundreds of steps.
fn is_negligible(gain: F64, rms: F64) -> Bool { gain < rms * 1e-10 + 1e-12 }

// The ways that the base can move relative to the device: three slides, and then three turns.
const base_motions: List<MotionAxis> = Motion.all.flat_map(motion => {
  [unit_vector(0), unit_vector(1), unit_vector(2)].map(direction => MotionAxis {
    motion,
    through: Vec3.zero(),
    direction,
  })
})

// The unknowns are numbered with the arm's dimensions first, and then the base's motions.
pub fn device_unknowns(arm: Arm) -> List<Size> {
  List.filled_by(base_motions.size, at => arm.values.size + at)
}

// Returns the equations for the small changes to a model that would cancel its misses.
pub fn linearize(model: Model, poses: [Pose]) -> Regression {
  var equations = Regression.new(model.arm.values.size + base_motions.size)
  for pose in poses {
    for sample in pose.samples {
      (position, effects) = position_and_effects(model.arm, sample.readings)
      miss = model.device.transform_point(sample.measured) - position
      columns = effects + base_motions.map(axis => axis.effect_on(position)) + [miss]
      for axis in 0..3 {
        equations.add(columns.map(column => column.component(axis)), pose.sample_weight())
      }
    }
  }

  equations
}

// Solves the equations for the device's frame and the free dimensions, and applies the answer.
fn step(model: Model, free: [Dimension], take equations: Regression, damping: F64) -> Model {
  equations.damp(damping)

  // The fit may pass through a shape in which an unknown has no effect of its own. It sits out.
  var solved = List<Size>()
  for unknown in device_unknowns(model.arm) + free {
    if not equations.is_independent(unknown) { continue }
    equations.sweep(unknown)
    solved.push(unknown)
  }

  var changes = List.filled(model.arm.values.size + base_motions.size, 0.0)
  for unknown in solved { changes[unknown] = equations.estimate(unknown) }

  var next = copy model
  for dimension in free { next.arm.values[dimension] += changes[dimension] }

  base = changes[model.arm.values.size..]
  base_move = space.Pose {
    at: vec3(base[0], base[1], base[2]),
    turn: space.Quat.from_rotation_vector(vec3(base[3], base[4], base[5]).map(F64.to_radians)),
  }

  next.device = base_move.inverse().times(model.device)
  next
}

// `is_settled` is false if the fit was still improving when it ran out of steps.
pub data Fit { model: Model, rms: F64, is_settled: Bool }

pub spec fn changes_only(free: [Dimension], start: Arm, end: Arm) -> Bool {
  identical(end.joints, start.joints)
    and end.values.size == start.values.size
    and every at in 0..start.values.size {
      free.has(at) or identical(end.values[at], start.values[at])
    }
}

// Adjusts the free dimensions and the device's frame until they match the poses as well as they
// can.
pub fn refine(start: Model, free: [Dimension], poses: [Pose]) -> Fit {
  claim step.calls.size <= 200 and (result.is_settled or step.calls.size == 200)
  claim changes_only(free, start.arm, result.model.arm)

  var model = copy start, rms = start.accuracy(poses).rms, damping = 1e-4
  var equations = linearize(model, poses)
  for _ in 0..max_steps {
    trial = step(model, free, equations, damping)
    trial_rms = trial.accuracy(poses).rms
    if trial_rms < rms {
      if is_negligible(rms - trial_rms, rms) {
        return Fit { model: trial, rms: trial_rms, is_settled: true }
      }

      model = trial
      rms = trial_rms
      equations = linearize(model, poses)
      damping = max(damping / 10.0, least_damping)
    } else {
      if damping > most_damping { return Fit { model, rms, is_settled: true } }
      damping *= 10.0
    }
  }

  Fit { model, rms, is_settled: false }
}
