import random
import ./bench
import ./device

test "large errors are fitted exactly, and other dimensions aren't touched" (seed: u32) {
  var rng = random.new(seed)
  nominal = bench.scara
  errors: [(Str, F64)] = [("j1.a", 30.0), ("j1.beta", -4.0), ("j2.theta", 25.0), ("tool.y", 50.0)]
  truth = Model { arm: bench.with_errors(nominal, errors), device: bench.random_frame(edit rng) }
  measured = bench.measure(truth, bench.random_readings(nominal, 12, edit rng), 0.0, edit rng)

  start = Model { arm: nominal, device: device.locate(nominal, measured) }
  free = errors.map(((label, _)) => bench.dimension_named(nominal, label))
  fitted = refine(start, free, measured)
  expect fitted.is_settled and fitted.rms < 1e-9
  expect (fitted.model.device.at - truth.device.at).length() < 1e-7
  for dimension, value in fitted.model.arm.values {
    expect value.is_near(truth.arm.values[dimension], 1e-8)
    expect free.has(dimension) or value == nominal.values[dimension]
  }
}

test "iterating can't beat the frame that's found in closed form" (seed: u32) {
  var rng = random.new(seed)
  truth = Model { arm: bench.planar, device: bench.random_frame(edit rng) }
  var measured = bench.measure(truth, bench.random_readings(truth.arm, 8, edit rng), 2.0, edit rng)
  measured[0].samples = measured[0].samples + measured[0].samples

  located = Model { ..truth, device: device.locate(truth.arm, measured) }
  expect refine(truth, [], measured).rms.is_near(located.accuracy(measured).rms, 1e-8)
}
