test "knots are joined by straight lines, and the ends are level" {
  knots = [
    Knot { at: 1.0, value: 10.0 },
    Knot { at: 3.0, value: 20.0 },
    Knot { at: 3.5, value: 0.0 },
  ]
  expect through(knots, 6) == [10.0, 10.0, 15.0, 20.0, 0.0, 0.0]
}

test "knots may lie outside the series" {
  knots = [Knot { at: -1.0, value: 0.0 }, Knot { at: 3.0, value: 8.0 }]
  expect through(knots, 2) == [2.0, 4.0]
}
