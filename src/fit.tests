import ./bench { Rig }
import ./device

test "large errors are fitted exactly, and other dimensions aren't touched" (seed: u32) {
  nominal = bench.scara
  errors: [(Str, F64)] = [("j1.a", 30.0), ("j1.beta", -4.0), ("j2.theta", 25.0), ("tool.y", 50.0)]
  var rig = Rig(bench.with_errors(nominal, errors), seed)
  measured = rig.random_poses(12, 0.0)

  start = Model { arm: nominal, device: device.locate(nominal, measured) }
  free = errors.map(((label, _)) => bench.dimension_named(nominal, label))
  fitted = refine(start, free, measured)
  expect fitted.is_settled and fitted.rms < 1e-9
  expect (fitted.model.device.at - rig.truth.device.at).length() < 1e-7
  for dimension, value in fitted.model.arm.values {
    expect value.is_near(rig.truth.arm.values[dimension], 1e-8)
    expect free.has(dimension) or value == nominal.values[dimension]
  }
}

test "iterating can't beat the frame that's found in closed form" (seed: u32) {
  var rig = Rig(bench.planar, seed)
  var measured = rig.random_poses(8, 2.0)
  measured[0].samples = measured[0].samples + measured[0].samples

  located = Model { ..rig.truth, device: device.locate(rig.truth.arm, measured) }
  expect refine(rig.truth, [], measured).rms.is_near(located.accuracy(measured).rms, 1e-8)
}
