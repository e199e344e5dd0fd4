import ./inequalities { Term }

fn pair(a: Size, b: Size) -> Row {
  Row {
    terms: [Term { variable: a, coefficient: 1 }, Term { variable: b, coefficient: 1 }],
    least: 1,
  }
}

fn describe(suggestion: Suggestion) -> Text {
  match suggestion {
    :point(values) => "point {values.map(value => value.to_fixed(2)).join(" ")}"
    :weights(values) => "weights {values.map(value => value.to_fixed(2)).join(" ")}"
    :unsure => "unsure"
  }
}

test "one tableau solves a system again as its bounds change" {
  rows = [pair(0, 1), pair(1, 2), pair(0, 2)]
  free = Bounds { low: 0, high: 5 }
  zero = Bounds { low: 0, high: 0 }
  var tableau = Tableau.new(rows, [1.0, 1.0, 1.0], each(Pricing.all))
  expect describe(tableau.solve(rows, [free, free, free])) == "point 0.50 0.50 0.50"
  expect describe(tableau.solve(rows, [zero, free, free])) == "point 0.00 1.00 1.00"
  expect describe(tableau.solve(rows, [zero, free, zero])) == "weights 0.00 0.00 1.00"
  expect describe(tableau.solve(rows, [free, free, free])) == "point 0.50 0.50 0.50"
}

test "the cheaper variable is used as far as it goes" {
  rows = [Row { ..pair(0, 1), least: 5 }]
  var tableau = Tableau.new(rows, [2.0, 1.0], :furthest)
  expect describe(tableau.solve(rows, [Bounds { low: 0, high: 3 }; 2])) == "point 2.00 3.00"
}
