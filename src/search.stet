// Finds a solution in whole numbers by branch and bound. The simplex method says where to look, but
// nothing is accepted or ruled out without an exact check, so a rounding error can only cost time.
import ./inequalities { Bounds, Row, has_no_solution, is_solution }
import ./simplex { Pricing, Tableau }

// Cheap solutions are tried first, though the one that's found needn't be the cheapest.
pub fn find_solution(rows: [Row], bounds: [Bounds], costs: [F64], pricing: Pricing) -> List<Int>? {
  require costs.size == bounds.size
  claim if result is some(point) { is_solution(rows, bounds, point) }
  claim if result is none { has_no_solution(rows, bounds) }

  var tableau = Tableau.new(rows, costs, pricing)
  explore(rows, bounds, costs, edit tableau)
}

// Divides a variable's range into the values up to `last_low`, and those above it.
type Split { variable: Size, last_low: Int }

fn explore(rows: [Row], bounds: [Bounds], costs: [F64], edit tableau: Tableau) -> List<Int>? {
  claim if result is some(point) { is_solution(rows, bounds, point) }
  claim if result is none { has_no_solution(rows, bounds) }

  match tableau.solve(rows, bounds) {
    :point(values) => {
      if choose_split(values, bounds) is some(split) {
        return explore_halves(rows, bounds, split, costs, edit tableau)
      }

      point = values.map(value => value.round().to_int_clamped(Int.min_value(), Int.max_value()))
      if inequalities.solves(rows, bounds, point) { return point }
    }
    :weights(weights) => if inequalities.refutes(rows, bounds, scaled(weights, 1 << 30)) {
      return none
    }
    :unsure => {}
  }

  // The suggestion was no use, so drop the tableau's rounding errors, and split without its help.
  tableau = Tableau.new(rows, costs, tableau.pricing)
  explore_unguided(rows, bounds, costs, edit tableau)
}

fn explore_unguided(
  rows: [Row],
  bounds: [Bounds],
  costs: [F64],
  edit tableau: Tableau,
) -> List<Int>? {
  claim if result is some(point) { is_solution(rows, bounds, point) }
  claim if result is none { has_no_solution(rows, bounds) }

  if bounds.find_where(range => range.low < range.high) is some(variable) {
    Bounds { low, high } = bounds[variable]
    split = Split { variable, last_low: low + (high - low) / 2 }
    return explore_halves(rows, bounds, split, costs, edit tableau)
  }

  only_point = bounds.map(range => range.low)
  if inequalities.solves(rows, bounds, only_point) { only_point } else { none }
}

fn explore_halves(
  rows: [Row],
  bounds: [Bounds],
  split: Split,
  costs: [F64],
  edit tableau: Tableau,
) -> List<Int>? {
  require split.variable < bounds.size
  require bounds[split.variable].low <= split.last_low < bounds[split.variable].high
  claim if result is some(point) { is_solution(rows, bounds, point) }
  claim if result is none { has_no_solution(rows, bounds) }

  var upper = copy bounds, lower = copy bounds
  upper[split.variable].low = split.last_low + 1
  lower[split.variable].high = split.last_low
  explore(rows, upper, costs, edit tableau) else explore(rows, lower, costs, edit tableau)
}

// Splits at the value that's furthest from a whole number, or returns none if they're all whole.
fn choose_split(values: [F64], bounds: [Bounds]) -> Split? {
  var split: Split? = none, furthest = simplex.tolerance
  for variable, value in values {
    Bounds { low, high } = bounds[variable]
    distance = (value - value.round()).abs()
    if distance > furthest and F64(low) < value < F64(high) {
      split = Split { variable, last_low: value.floor().to_int_clamped(low, high - 1) }
      furthest = distance
    }
  }

  split
}

// Rounds weights from 0 to 1 into whole numbers from 0 to `scale`.
pub fn scaled(weights: [F64], scale: Size) -> List<Size> {
  weights.map(weight => Size((weight * F64(scale)).round().to_int_clamped(0, scale)))
}
