import ./inequalities { Term }

type Small = Int where -4 <= it <= 4
type SmallRow { coefficients: [Small; 3], least: Small }

fn row_of(coefficients: [Int], least: Int) -> Row {
  terms =
    List.filled_by(coefficients.size, at => Term { variable: at, coefficient: coefficients[at] })
  Row { terms, least }
}

fn has_solution(rows: [SmallRow]) -> Bool {
  for x in 0..=3 {
    for y in 0..=3 {
      for z in 0..=3 {
        meets_all = rows.all(row => {
          [a, b, c] = row.coefficients
          a * x + b * y + c * z >= row.least
        })

        if meets_all { return true }
      }
    }
  }

  false
}

test "a solution is found if there is one, with or without a first suggestion" (
  small: [SmallRow; 3],
) {
  rows = small.map(row => row_of(row.coefficients.map(value => Int(value)), row.least))
  bounds = [Bounds { low: 0, high: 3 }; 3]
  costs = [1.0; 3]
  for pricing in Pricing.all {
    expect (find_solution(rows, bounds, costs, pricing) is not none) == has_solution(small)
  }

  var tableau = Tableau.new(rows, costs, :furthest)
  expect (explore_unguided(rows, bounds, costs, edit tableau) is not none) == has_solution(small)
}

test "a solution that needs fractions doesn't count" {
  rows = [row_of([2, 2], 3), row_of([-2, -2], -3)]
  expect find_solution(rows, [Bounds { low: 0, high: 9 }; 2], [1.0, 1.0], :furthest) is none
}

test "a tableau that has gone wrong doesn't change the answer" {
  rows = [row_of([1, 1], 3), row_of([-1, 0], -1)]
  var wrong = Tableau.new([row_of([each(-1, 9), 0], 3), row_of([0, 0], -1)], [1.0, 1.0], :furthest)
  expect explore(rows, [Bounds { low: 0, high: 2 }; 2], [1.0, 1.0], edit wrong) == [1, 2]
}

test "a system with no variables" {
  expect find_solution([row_of([], 0)], [], [], :furthest) is some([])
  expect find_solution([row_of([], 1)], [], [], :furthest) is none
}
