import random
import ./bench { Rig }
import ./device

// Returns an arm with exact joints and a long tool, a guess that has its usual tool, and poses.
fn with_long_tool(nominal: Arm, span: F64, seed: Int) -> (Model, Model, List<Pose>) {
  var rig = Rig.at_base(nominal, seed)
  tip = bench.random_vector(edit rig.rng) * 1000.0
  rig.truth.arm = bench.with_errors(nominal, [("tool.x", tip.x), ("tool.y", tip.y)])
  rig.place_device()

  measured = rig.random_poses(12, 0.0, span)
  (rig.truth, Model { arm: nominal, device: device.locate(nominal, measured) }, measured)
}

fn x_and_y(model: Model) -> List<Dimension> {
  bench.dimensions_named(model.arm, ["tool.x", "tool.y"])
}

test "the tool and the frame are found, however far off the guess is" (seed: u32) {
  (truth, guess, measured) =
    with_long_tool(each(bench.scara, bench.six_axis), each(5.0, 150.0), seed)
  found = locate(guess, x_and_y(guess), measured)
  expect (found.device.at - truth.device.at).length() < 1e-5
  for at, value in found.arm.values { expect value.is_near(truth.arm.values[at], 1e-5) }
}

test "they're found where iterating from the guess ends in a false minimum" {
  var false_minimums = 0
  for seed in 0..20 {
    (_, guess, measured) = with_long_tool(bench.scara, 20.0, seed)
    if refine(guess, x_and_y(guess), measured).rms > 1.0 { false_minimums += 1 }
    expect locate(guess, x_and_y(guess), measured).accuracy(measured).rms < 1e-6
  }

  expect false_minimums > 0
}

test "every turn is near one that the search starts from" (seed: u32) {
  var rng = random.new(seed)
  turn = bench.random_frame(edit rng).turn
  expect starting_turns.any(
    start => math.dot(start.parts, turn.parts).abs() > F64.to_radians(63.0 / 2.0).cos()
  )
}
