// The dual simplex method, which solves a system of inequalities as if fractions were allowed. It
// works in floats, so its answers are only suggestions, which its callers check in whole numbers.
import random
import ./inequalities { Bounds, Row }

// Smaller differences than this are taken for rounding errors.
pub const tolerance = 1e-6
const negligible = 1e-10

// How the next row to bring into range is chosen. It's the one that's furthest out, which the Devex
// rule measures against the row's length. Either gives a right answer, but not always the same one.
pub type Pricing = furthest | devex

pub type Suggestion =
  | point(List<F64>)    // The cheapest solution.
  | weights(List<F64>)  // One for each row, from 0 to 1, that should show that there's no solution.
  | unsure

// The tableau has an unknown for each variable, and one for the total of each row.
type Unknown = variable(Size) | total(Size)

// Each basic unknown is a linear function of the nonbasic ones, which sit at their bounds. The
// tableau doesn't depend on those bounds, so each call of `solve` goes on from the one before.
pub type Tableau {
  basic: List<Unknown>,
  nonbasic: List<Unknown>,
  cells: List<List<F64>>,  // A row for each basic unknown, and a column for each nonbasic one.
  costs: List<F64>,        // What it costs to raise each nonbasic unknown by one.
  pub readonly pricing: Pricing,
}

pub fn Tableau.new(rows: [Row], costs: [F64], pricing: Pricing) -> Tableau {
  // Equal costs would let the method go around in circles, so each is nudged a little.
  var rng = random.new(1), nudged = List<F64>()
  for cost in costs { nudged.push(cost + (1.0 + rng.float()) * tolerance) }

  Tableau {
    basic: List.filled_by(rows.size, at => Unknown.total(at)),
    nonbasic: List.filled_by(costs.size, at => Unknown.variable(at)),
    cells: rows.map(row => {
      var cells = List.filled(costs.size, 0.0)
      for term in row.terms { cells[term.variable] += F64(term.coefficient) }
      cells
    }),
    costs: nudged,
    pricing,
  }
}

type Range { low: F64, high: F64 }

fn range_of(unknown: Unknown, rows: [Row], bounds: [Bounds]) -> Range {
  match unknown {
    :variable(at) => Range { low: F64(bounds[at].low), high: F64(bounds[at].high) }
    :total(at) => Range { low: F64(rows[at].least), high: F64.infinity() }
  }
}

// `rows` have to be those that the tableau was made from.
pub fn Tableau.solve(edit self, rows: [Row], bounds: [Bounds]) -> Suggestion {
  var basic_ranges = @basic.map(unknown => range_of(unknown, rows, bounds))
  var nonbasic_ranges = @nonbasic.map(unknown => range_of(unknown, rows, bounds))
  var nonbasic_values = List.filled_by(@nonbasic.size, column => {
    is_cheaper_high = @nonbasic[column] is :variable(_) and @costs[column] < 0.0
    if is_cheaper_high { nonbasic_ranges[column].high } else { nonbasic_ranges[column].low }
  })

  var basic_values = @cells.map(cells => dot(cells, nonbasic_values))
  var lengths = List.filled(rows.size, 1.0)

  // It usually takes about one pivot for each row.
  for _ in 0..20 * (rows.size + bounds.size + 1) {
    row = furthest_outside(basic_values, basic_ranges, lengths)
      else return :point(@point_at(basic_values, nonbasic_values))
    target = basic_values[row].clamp(basic_ranges[row].low, basic_ranges[row].high)
    direction = if target > basic_values[row] { 1.0 } else { -1.0 }
    column = @cheapest_column(row, direction, nonbasic_values, nonbasic_ranges)
      else return :weights(@weights_from(row, direction))

    step = (target - basic_values[row]) / @cells[row][column]
    for at, cells in @cells { basic_values[at] += cells[column] * step }
    basic_values[row] = nonbasic_values[column] + step
    nonbasic_values[column] = target
    swap(edit basic_ranges[row], edit nonbasic_ranges[column])
    if @pricing is :devex { @estimate_lengths(row, column, edit lengths) }
    @pivot(row, column)
  }

  :unsure
}

fn dot(a: [F64], b: [F64]) -> F64 {
  var total = 0.0
  for at, value in a { total += value * b[at] }
  total
}

// Each row's distance from its range is measured against its length.
fn furthest_outside(values: [F64], ranges: [Range], lengths: [F64]) -> Size? {
  var furthest: Size? = none, greatest = 0.0
  for at, value in values {
    distance = max(ranges[at].low - value, value - ranges[at].high)
    if distance > tolerance and distance / lengths[at] > greatest {
      (furthest, greatest) = (at, distance / lengths[at])
    }
  }

  furthest
}

// Roughly how long each row will be after this pivot. A long row is easily pushed far from its
// range, so bringing it back does little for the rest.
fn Tableau.estimate_lengths(self, row: Size, column: Size, edit lengths: List<F64>) {
  unit = lengths[row] / @cells[row][column].abs()
  for at, cells in @cells { lengths[at] = max(lengths[at], cells[column].abs() * unit) }
  lengths[row] = max(unit, 1.0)
}

// Finds the nonbasic unknown that can move `row` in `direction` at the least cost.
fn Tableau.cheapest_column(
  self,
  row: Size,
  direction: F64,
  values: [F64],
  ranges: [Range],
) -> Size? {
  var cheapest: Size? = none, lowest = F64.infinity()
  for column, cell in @cells[row] {
    effect = cell * direction
    can_help = (effect > tolerance and values[column] < ranges[column].high)
      or (effect < -tolerance and values[column] > ranges[column].low)
    if not can_help { continue }

    // Adding `negligible` breaks a tie in favor of the larger cell, which is safer to divide by.
    price = (@costs[column].abs() + negligible) / effect.abs()
    if price < lowest { (cheapest, lowest) = (column, price) }
  }

  cheapest
}

// Exchanges a basic unknown with a nonbasic one.
fn Tableau.pivot(edit self, row: Size, column: Size) {
  divisor = @cells[row][column]
  var formula = List<(Size, F64)>()
  for at, cell in @cells[row] {
    if cell != 0.0 {
      formula.push((at, if at == column { 1.0 / divisor } else { -cell / divisor }))
    }
  }

  for edit cells in @cells { substitute(edit cells, column, formula) }
  for (at, cell) in formula { @cells[row][at] = cell }
  substitute(edit @costs, column, formula)
  swap(edit @basic[row], edit @nonbasic[column])
}

fn substitute(edit cells: List<F64>, column: Size, formula: [(Size, F64)]) {
  factor = replace(edit cells[column], 0.0)
  if factor == 0.0 { return }
  for (at, cell) in formula {
    sum = cells[at] + factor * cell
    cells[at] = if sum.abs() < negligible { 0.0 } else { sum }
  }
}

fn Tableau.point_at(self, basic_values: [F64], nonbasic_values: [F64]) -> List<F64> {
  var point = List.filled(@nonbasic.size, 0.0)
  for at, unknown in @basic {
    if unknown is :variable(variable) { point[variable] = basic_values[at] }
  }

  for at, unknown in @nonbasic {
    if unknown is :variable(variable) { point[variable] = nonbasic_values[at] }
  }

  point
}

// A row that can't move in `direction` is a weighted sum of the system's rows that can't be met.
fn Tableau.weights_from(self, row: Size, direction: F64) -> List<F64> {
  var weights = List.filled(@basic.size, 0.0)
  if @basic[row] is :total(at) { weights[at] = 1.0 }
  for column, unknown in @nonbasic {
    if unknown is :total(at) { weights[at] = -direction * @cells[row][column] }
  }

  heaviest = weights.max() else return weights
  weights.map(weight => if weight > negligible { weight / heaviest } else { 0.0 })
}
