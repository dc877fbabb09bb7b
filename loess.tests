fn points_on(positions: [Int], value_at: fn(F64) -> F64) -> List<Point> {
  positions.map(at => Point { at, value: value_at(F64(at)) })
}

test "a straight line is kept, across a gap too" {
  points = points_on([0, 1, 2, 3, 4, 30, 31, 33, 39], x => 5.0 - 2.0 * x)
  for at, value in smooth(points, 40, each(3, 5, 9, 1000, Int.max_value()), :line, 0) {
    expect value.is_near(5.0 - 2.0 * F64(at), 1e-7)
  }
}

test "past the ends, a line goes on for its reach and is then held" {
  values = smooth(points_on([5, 6, 7, 8], x => x), 14, 4, :line, 2)
  expect values.map(value => value.round_to(9))
    == [3.0, 3.0, 3.0, 3.0, 4.0, 5.0, 6.0, 7.0, 8.0, 9.0, 10.0, 10.0, 10.0, 10.0]
}

test "one point gives a level curve" {
  expect smooth([Point { at: 1, value: 7.0 }], 3, 5, each(Shape.all), 1) == [7.0, 7.0, 7.0]
}

test "a wide window follows a wave closely, though it isn't fitted at every position" {
  points = points_on(List.filled_by(2000, at => at), x => (x / 300.0).sin())
  for at, value in smooth(points, 2000, 101, :line, 0) {
    expect value.is_near(plain_fit(points, at, 101, :line), 0.001)
  }
}

// The textbook definition: sort by distance, weigh the nearest, and solve the normal equations.
fn plain_fit(points: [Point], at: Int, window: Int, shape: Shape) -> F64 {
  nearest = copy points.sorted_by(point => (point.at - at).abs()).first_items(window)
  radius = F64((nearest[nearest.size - 1].at - at).abs() + 1) * F64(window) / F64(nearest.size)
  var w = 0.0, x = 0.0, y = 0.0, xx = 0.0, xy = 0.0
  for point in nearest {
    offset = F64(point.at - at)
    weight = point.weight * (1.0 - (offset.abs() / radius).powi(3)).powi(3)
    (w, x, y) = (w + weight, x + weight * offset, y + weight * point.value)
    (xx, xy) = (xx + weight * offset * offset, xy + weight * offset * point.value)
  }

  if shape is :level or nearest.size == 1 { y / w } else { (xx * y - x * xy) / (w * xx - x * x) }
}

type Small = Int where 1 <= it <= 9
data Step { gap: Small, value: i8, weight: Small }

test "the smoother agrees with the textbook at each point" (
  steps: List<Step>,
  half: Small,
  shape: Shape,
) {
  var points = [Point { at: 0, value: 1.0 }] + List<Point>(), at = 0
  for step in steps {
    at += step.gap
    points.push(Point { at, value: F64(step.value), weight: F64(step.weight) / 9.0 })
  }

  window = 2 * half + 1
  values = smooth(points, at + 1, window, shape, 0)
  for point in points {
    expect values[point.at].is_near(plain_fit(points, point.at, window, shape), 1e-6)
  }
}
