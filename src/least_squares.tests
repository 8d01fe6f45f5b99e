fn free(start: F64) -> Parameter { Parameter { start, low: -100.0, high: 100.0 } }

fn is_at(values: [F64], x: F64, y: F64) -> Bool {
  (values[0] - x).abs() < 1e-3 and (values[1] - y).abs() < 1e-3
}

expect solve([[4.0, 2.0, 8.0], [2.0, 3.0, 8.0]]) == [1.0, 2.0]

test "follows Rosenbrock's curved valley to its bottom" {
  best = minimize([free(-1.2), free(1.0)], v => [10.0 * (v[1] - v[0] * v[0]), 1.0 - v[0]])
  expect is_at(best, 1.0, 1.0)
}

test "one parameter stops at its bound, and the other still finds its best value" {
  bounded = Parameter { start: 0.5, low: 0.0, high: 1.0 }
  expect is_at(minimize([bounded, free(0.0)], v => [v[0] - 3.0, v[1] - 2.0 * v[0]]), 1.0, 2.0)
}

test "a parameter that has no effect stays put, and so does a perfect start" {
  expect is_at(minimize([free(each(0.0, 4.0)), free(7.0)], v => [v[0] - 4.0]), 4.0, 7.0)
}
