// Fits a line through (0, 1), (1, 2) and (2, 6). A third unknown has the column 3 + 2x.
fn fitted_line() -> Regression {
  var line = Regression.new(3)
  for (x, y) in [(0.0, 1.0), (1.0, 2.0), (2.0, 6.0)] { line.add([1.0, x, 3.0 + 2.0 * x, y], 1.0) }
  line.sweep(0)
  line.sweep(1)
  line
}

test "a line's estimates and errors are the textbook's" {
  line = fitted_line()
  expect line.estimate(0).is_near(0.5, 1e-12) and line.estimate(1).is_near(2.5, 1e-12)
  expect line.unit_error(0).is_near(F64.sqrt(5.0 / 6.0), 1e-12)
  expect line.unit_error(1).is_near(F64.sqrt(0.5), 1e-12)
}

test "a column that others can imitate adds nothing" {
  line = fitted_line()
  expect not line.is_independent(each(0, 1, 2))
  expect line.imitation(0, 2).is_near(3.0, 1e-12) and line.imitation(1, 2).is_near(2.0, 1e-12)
}

test "weights and damping pull an estimate" {
  var mean = Regression.new(1)
  mean.add([1.0, 2.0], 3.0)
  mean.add([1.0, 10.0], 1.0)
  mean.damp(1.0)
  mean.sweep(0)
  expect mean.estimate(0) == 2.0
}
