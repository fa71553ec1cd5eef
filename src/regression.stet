// Linear least squares by the sweep operator, which brings unknowns into the fit one at a time.
// Between sweeps, one matrix says both how well the fitted unknowns are known, and how much each of
// the others could add.
import math

// An unknown is lost in rounding if less than this share of its effect is its own.
const rounding_share = 1e-5

// An unknown has no effect if its factors average less than this. Dividing by them would turn
// rounding errors into huge estimates.
const least_factor = 1e-6

// `cells` starts as the sums of products of the equations' columns: one for each unknown, and then
// the target. `totals` keeps that first diagonal.
pub type Regression { cells: List<List<F64>>, totals: List<F64>, total_weight: F64 = 0.0 }

pub fn Regression.new(unknowns: Size) -> Regression {
  zeros = List.filled(unknowns + 1, 0.0)
  Regression { cells: List.filled(unknowns + 1, zeros), totals: zeros }
}

// Adds an equation: a factor for each unknown, and then the target. Add them all before any sweep.
pub fn Regression.add(edit self, equation: [F64], weight: F64) {
  require equation.size == @cells.size

  @total_weight += weight
  for at, factor in equation {
    edit row = @cells[at]
    for column, other in equation { row[column] += weight * factor * other }
    @totals[at] = row[at]
  }
}

// Pulls every unknown toward zero, as Levenberg-Marquardt does.
pub fn Regression.damp(edit self, damping: F64) {
  for at, total in @totals { @cells[at][at] += total * damping }
}

// Brings an unknown into the fit.
pub fn Regression.sweep(edit self, unknown: Size) {
  require @is_independent(unknown)

  pivot = @cells[unknown][unknown]
  scaled = @cells[unknown].map(cell => cell / pivot)
  for edit row in @cells {
    factor = row[unknown]
    for column, other in scaled { row[column] -= factor * other }
    row[unknown] = factor / pivot
  }

  @cells[unknown] = scaled
  @cells[unknown][unknown] = -1.0 / pivot
}

// For claims. Returns the equations after a sweep, or none if the unknown has no effect of its own.
pub fn Regression.after_sweep(self, unknown: Size) -> Regression? {
  if not @is_independent(unknown) { return none }

  var swept = copy self
  swept.sweep(unknown)
  swept
}

// The same for several unknowns, each of which needs an effect that those before it can't imitate.
pub spec fn after_sweeps(equations: Regression, unknowns: [Size]) -> Regression? {
  last = unknowns.last() else return equations
  earlier = try after_sweeps(equations, unknowns[..unknowns.size - 1])
  earlier.after_sweep(last)
}

// The length of an unknown's column.
pub fn Regression.effect(self, unknown: Size) -> F64 { @totals[unknown].sqrt() }

// The part of that effect which the fitted unknowns can't imitate. It's zero for a fitted unknown,
// whose cell is negative, and where rounding has taken the cell below zero.
pub fn Regression.own_effect(self, unknown: Size) -> F64 {
  max(@cells[unknown][unknown], 0.0).sqrt()
}

pub fn Regression.has_effect(self, unknown: Size) -> Bool {
  @effect(unknown) > least_factor * @total_weight.sqrt()
}

pub fn Regression.is_independent(self, unknown: Size) -> Bool {
  @has_effect(unknown) and @own_effect(unknown) > @effect(unknown) * rounding_share
}

// How much of a fitted unknown goes into the best imitation of one unit of an unfitted one.
pub fn Regression.imitation(self, fitted: Size, unfitted: Size) -> F64 { @cells[fitted][unfitted] }

pub fn Regression.estimate(self, fitted: Size) -> F64 { @cells[fitted][@cells.size - 1] }

// The standard error of that estimate, if each target has a standard deviation of one.
pub fn Regression.unit_error(self, fitted: Size) -> F64 { (-@cells[fitted][fitted]).sqrt() }

// A mix is a sum of the last few columns, which aren't fitted, and is given by a factor for each.
pub fn Regression.imitation_of_mix(self, fitted: Size, mix: [F64]) -> F64 {
  math.dot(@cells[fitted].last_items(mix.size), mix)
}

// The dot product of the parts of two mixes that the fitted unknowns can't imitate.
pub fn Regression.own_product(self, first: [F64], second: [F64]) -> F64 {
  var total = 0.0
  for at, row in @cells.last_items(first.size) {
    total += first[at] * math.dot(row.last_items(second.size), second)
  }

  total
}

// Returns new equations, whose columns are those parts of some mixes. The last is the target.
pub fn Regression.mixed(self, mixes: [List<F64>]) -> Regression {
  cells = mixes.map(first => mixes.map(second => @own_product(first, second)))
  Regression {
    cells,
    totals: List.filled_by(mixes.size, at => cells[at][at]),
    total_weight: @total_weight,
  }
}
