fn pair(a: Size, b: Size, coefficient: Int, least: Int) -> Row {
  Row { terms: [Term { variable: a, coefficient }, Term { variable: b, coefficient }], least }
}

test "a solution is within the bounds, and meets every row" {
  rows = [pair(0, 1, 1, 3)]
  bounds = [Bounds { low: 0, high: 2 }; 2]
  expect solves(rows, bounds, [1, 2])
  expect not solves(rows, bounds, each([1, 1], [0, 3]))
}

test "the right weights show that there's no solution" {
  // x + y is at least 3, and at most 2.
  rows = [pair(0, 1, 1, 3), pair(0, 1, -2, -4)]
  bounds = [Bounds { low: 0, high: 9 }; 2]
  expect refutes(rows, bounds, [2, 1])
  expect not refutes(rows, bounds, each([0, 0], [1, 0], [1, 1]))
  expect refutes(rows, [Bounds { low: 0, high: 1 }; 2], [1, 0])
}
