// Systems of linear inequalities over whole numbers, with exact checks of a solution and of a
// reason that there's none.

pub data Term { variable: Size, coefficient: Int }

// The sum of the terms has to be at least `least`.
pub data Row { terms: List<Term>, least: Int }

pub data Bounds { low: Int, high: Int } where low <= high

spec fn value_of(term: Term, point: [Int]) -> Int {
  term.coefficient * (point.get(term.variable) else 0)
}

pub spec fn total_of(terms: [Term], point: [Int]) -> Int {
  terms.sum(term => value_of(term, point))
}

pub spec fn is_within(bounds: [Bounds], point: [Int]) -> Bool {
  point.size == bounds.size
    and every at in 0..bounds.size { bounds[at].low <= point[at] <= bounds[at].high }
}

pub spec fn meets_all(rows: [Row], point: [Int]) -> Bool {
  every row in rows { total_of(row.terms, point) >= row.least }
}

pub spec fn is_solution(rows: [Row], bounds: [Bounds], point: [Int]) -> Bool {
  is_within(bounds, point) and meets_all(rows, point)
}

pub spec fn has_no_solution(rows: [Row], bounds: [Bounds]) -> Bool {
  every point: [Int] { not is_solution(rows, bounds, point) }
}

pub spec fn has_variables_below(rows: [Row], count: Int) -> Bool {
  every row in rows {
    every term in row.terms { term.variable < count }
  }
}

pub fn Row.is_met_by(self, point: [Int]) -> Bool {
  claim result == (total_of(@terms, point) >= @least)

  var total = 0
  for at, term in @terms {
    invariant total == total_of(@terms[..at], point)

    total += term.coefficient * point[term.variable]
  }

  total >= @least
}

pub fn solves(rows: [Row], bounds: [Bounds], point: [Int]) -> Bool {
  claim result == is_solution(rows, bounds, point)

  if point.size != bounds.size { return false }
  for at, value in point {
    if not (bounds[at].low <= value <= bounds[at].high) { return false }
  }

  for row in rows {
    if not row.is_met_by(point) { return false }
  }

  true
}

// The total, at `point`, of a row that has a coefficient for each of the first `count` variables.
spec fn dot(coefficients: [Int], point: [Int], count: Int) -> Int {
  if count <= 0 { return 0 }
  dot(coefficients, point, count - 1)
    + (coefficients.get(count - 1) else 0) * (point.get(count - 1) else 0)
}

// Adds up the rows, each times its weight. Any solution would meet that sum too, so if nothing
// within the bounds does, there's no solution.
pub fn refutes(rows: [Row], bounds: [Bounds], weights: [Size]) -> Bool {
  claim if result { has_no_solution(rows, bounds) }

  var coefficients = List.filled(bounds.size, 0), least = 0
  for at, row in rows {
    invariant every point: [Int] {
      if meets_all(rows, point) { dot(coefficients, point, bounds.size) >= least }
    }

    if weights[at] == 0 { continue }
    add_terms(edit coefficients, row.terms, weights[at])
    least += weights[at] * row.least
  }

  greatest_total(coefficients, bounds) < least
}

fn add_terms(edit coefficients: List<Int>, terms: [Term], weight: Size) {
  claim coefficients.size == old coefficients.size
  claim every point: [Int] {
    dot(coefficients, point, coefficients.size)
      == dot(old coefficients, point, coefficients.size) + weight * total_of(terms, point)
  }

  for term in terms {
    spec before = coefficients
    coefficients[term.variable] += weight * term.coefficient
    prove every point: [Int] {
      dot(coefficients, point, coefficients.size)
        == dot(before, point, coefficients.size) + weight * value_of(term, point)
    } by {
      dot_after_change(before, coefficients, term.variable, point, coefficients.size)
    }
  }
}

fn greatest_total(coefficients: [Int], bounds: [Bounds]) -> Int {
  require coefficients.size == bounds.size
  claim every point: [Int] {
    if is_within(bounds, point) { dot(coefficients, point, bounds.size) <= result }
  }

  var total = 0
  for at, coefficient in coefficients {
    total += coefficient * if coefficient > 0 { bounds[at].high } else { bounds[at].low }
  }

  total
}

proof fn dot_after_change(before: [Int], after: [Int], changed: Int, point: [Int], count: Int) {
  require before.size == after.size, 0 <= changed < before.size, count <= before.size
  require every at in 0..before.size { at == changed or before[at] == after[at] }
  claim dot(after, point, count)
    == dot(before, point, count)
      + if changed < count {
        (after[changed] - before[changed]) * (point.get(changed) else 0)
      } else {
        0
      }

  if count > 0 { dot_after_change(before, after, changed, point, count - 1) }
}
