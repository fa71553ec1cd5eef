import random
import ./arm { Joint, JointKind }
import ./textbook

fn arm_of(kinds: [JointKind], values: [F64]) -> Arm {
  Arm { joints: kinds.map(kind => Joint { name: "joint", kind }), values }
}

fn reaches(arm: Arm, readings: [F64], expected: Vector) -> Bool {
  (tool_position(arm, readings) - expected).length() < 1e-9
}

test "a planar arm adds its readings to its joint offsets" {
  planar = arm_of([:revolute, :revolute], [0, 0, 300, 0, 0, 90, 0, 200, 0, 0])
  expect reaches(planar, [0, 0], vec3(300.0, 200.0, 0.0))
  expect reaches(planar, [90, -90], vec3(0.0, 500.0, 0.0))
}

test "a prismatic joint slides along a twisted axis, and carries the tool" {
  boom = arm_of([:revolute, :prismatic], [0, 400, 0, -90, 0, 0, 100, 0, 0, 0, 1, 2, 3])
  expect reaches(boom, [0, 50], vec3(1.0, 153.0, 398.0))
}

test "beta tilts about y, after alpha" {
  expect reaches(arm_of([:revolute], [0, 0, 0, 90, 90, 1, 2, 3]), [0], vec3(3.0, 1.0, 2.0))
}

test "any chain puts its tool where the textbook does" (kinds: [JointKind; 3], seed: u32) {
  var rng = random.new(seed)
  chain = arm_of(kinds, List.filled_by(each(15, 18), _ => rng.float() * 400.0 - 200.0))
  readings = List.filled_by(3, _ => rng.float() * 720.0 - 360.0)
  expect reaches(chain, readings, textbook.position(chain, readings))
}

test "each effect matches a small change of its dimension" (kinds: [JointKind; 3], seed: u32) {
  var rng = random.new(seed)
  original = arm_of(kinds, List.filled_by(18, _ => rng.float() * 400.0 - 200.0))
  readings = List.filled_by(3, _ => rng.float() * 360.0)
  (position, effects) = position_and_effects(original, readings)
  expect effects.size == 18

  for dimension, effect in effects {
    var nudged = copy original
    nudged.values[dimension] += 1e-5
    expect ((tool_position(nudged, readings) - position) / 1e-5 - effect).length() < 1e-4
  }
}
