// Fits the tool's position and the device's frame together, and leaves the joints as they are.
//
// From a poor guess at the tool, iterating can end in a false minimum, with the device turned the
// wrong way round. But for any one turn of the device, the rest is linear least squares. So many
// turns are tried first, on equations whose size doesn't depend on the number of poses.
import math { pi }
import vectors { vec3 }
import extra/space { Quat }
import ./arm { Arm, Dimension }
import ./fit { changes_only, device_unknowns, linearize, refine }
import ./kinematics { Vector, position_and_effects, tool_position, unit_vector }
import ./model { Model }
import ./poses { Pose }
import ./regression { Regression }

const max_steps = 100

// In radians.
const least_step = 1e-9

// In radians, about three times the jitter. A coordinate whose direction varies by less could fly
// off to suit other errors.
const least_turn = 0.005

// A position far from the guess has to leave less than this share of the miss of one that's near.
const clearly_better = 0.9

const axes: List<Vector> = [unit_vector(0), unit_vector(1), unit_vector(2)]

// The 24 ways to set down a cube. Every turn is within 63 degrees of one of them.
const starting_turns: List<Quat<F64>> = [(0, 0), (0, 1), (0, 2), (0, 3), (1, 0), (3, 0)].flat_map(
  ((pitch, roll)) => {
    List.filled_by(4, yaw => Quat.from_euler(:zyx, quarters(yaw), quarters(pitch), quarters(roll)))
  }
)

fn quarters(count: Int) -> F64 { F64(count) * pi / 2.0 }

// The first columns are the unknowns, which are swept: the tool's coordinates, and the base's three
// slides. The last ten are mixed to make the misses for any turn about the center. They're for
// the nine cells of its matrix, and the predicted position.
fn equations_for(
  model: Model,
  coordinates: [Dimension],
  poses: [Pose],
  center: Vector,
) -> Regression {
  unknowns = axes.size + coordinates.size
  var equations = Regression.new(unknowns + 9)
  for pose in poses {
    for sample in pose.samples {
      (position, effects) = position_and_effects(model.arm, sample.readings)
      measured = model.device.transform_point(sample.measured) - center
      cells = axes.flat_map(from => axes.map(to => to * measured.dot(from)))
      var columns = coordinates.map(each => effects[each])
      columns.extend(axes)
      columns.append(cells + [center - position])
      for axis in 0..3 {
        equations.add(columns.map(column => column.component(axis)), pose.sample_weight())
      }
    }
  }

  for unknown in 0..unknowns { equations.sweep(unknown) }

  equations
}

fn matrix_cells(transform: fn(Vector) -> Vector) -> List<F64> {
  axes.map(transform).flat_map(image => [image.x, image.y, image.z])
}

fn misses_mix(turn: Quat<F64>) -> List<F64> { matrix_cells(point => turn.rotate(point)) + [1.0] }

// Returns the Gauss-Newton step from a turn, as a rotation vector.
fn step_from(turn: Quat<F64>, equations: Regression) -> Vector {
  rates = axes.map(axis => matrix_cells(point => turn.rotate(point).cross(axis)) + [0.0])
  var nearby = equations.mixed(rates + [misses_mix(turn)]), solved = List<Size>()
  for axis in 0..3 {
    if not nearby.is_independent(axis) { continue }
    nearby.sweep(axis)
    solved.push(axis)
  }

  var step = vec3(0.0, 0.0, 0.0)
  for axis in solved { step += axes[axis] * nearby.estimate(axis) }

  step
}

// `squared_misses` is their sum, with the slides and the tool that suit the turn best.
data Attempt { turn: Quat<F64>, squared_misses: F64 }

fn Attempt.new(turn: Quat<F64>, equations: Regression) -> Attempt {
  mix = misses_mix(turn)
  Attempt { turn, squared_misses: equations.own_product(mix, mix) }
}

// Goes downhill from a turn, and halves each step that overshoots.
fn descend(start: Quat<F64>, equations: Regression) -> Attempt {
  var best = Attempt(start, equations), step = step_from(start, equations)
  for _ in 0..max_steps {
    if step.length() < least_step { break }

    trial = Attempt(Quat.from_rotation_vector(step).times(best.turn), equations)
    if trial.squared_misses < best.squared_misses {
      best = trial
      step = step_from(best.turn, equations)
    } else {
      step = step / 2.0
    }
  }

  best
}

// Adjusts these coordinates of the tool, which the poses have to reveal, and the device's frame.
pub fn locate(guess: Model, coordinates: [Dimension], poses: [Pose]) -> Model {
  require not poses.is_empty()
  claim changes_only(coordinates, guess.arm, result.arm)

  center = tool_position(guess.arm, poses[0].samples[0].readings)
  equations = equations_for(guess, coordinates, poses, center)
  attempts = starting_turns.map(turn => descend(turn, equations))
  best = attempts.min_by(attempt => attempt.squared_misses) else panic("there are 24 attempts")
  changes = List.filled_by(
    axes.size + coordinates.size,
    unknown => equations.imitation_of_mix(unknown, misses_mix(best.turn)),
  )

  var start = copy guess
  for at, coordinate in coordinates { start.arm.values[coordinate] += changes[at] }

  base = changes[coordinates.size..]
  slide = center - best.turn.rotate(center) - vec3(base[0], base[1], base[2])
  start.device = space.Pose { turn: best.turn, at: slide }.times(guess.device)

  // The sums above lose half their digits, which a fit to the poses themselves gets back.
  refine(start, coordinates, poses).model
}

// Adjusts each coordinate of the tool that the poses turn, even one that they can't tell from a
// turn of the device. An arm with no tool is given one. This suits the poses, but is no correction.
pub fn locate_freely(take guess: Model, poses: [Pose]) -> Model {
  if not guess.arm.has_tool() {
    guess.arm = Arm { ..guess.arm, values: guess.arm.values + [0.0, 0.0, 0.0] }
  }

  var equations = linearize(guess, poses), coordinates = List<Dimension>()
  for slide in device_unknowns(guess.arm)[..axes.size] { equations.sweep(slide) }
  for coordinate in guess.arm.tool_coordinates() {
    if equations.own_effect(coordinate) < least_turn * equations.effect(coordinate) { continue }
    equations.sweep(coordinate)
    coordinates.push(coordinate)
  }

  // If just one joint moves, the tool fits as well anywhere around it, so the guess has to decide.
  nearby = refine(guess, coordinates, poses)
  best = locate(guess, coordinates, poses)
  if best.accuracy(poses).rms < clearly_better * nearby.rms { best } else { nearby.model }
}
