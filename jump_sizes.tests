// A steep line that jumps by 7 at 20, by -30 at 25 and by 1000 at 60.
fn staircase() -> List<Point> {
  List.filled_by(100, at => {
    height = if at >= 60 { 977.0 } else if at >= 25 { -23.0 } else if at >= 20 { 7.0 } else { 0.0 }
    Point { at, value: 3.0 * F64(at) + height }
  })
}

fn rounded(sizes: [F64]) -> List<F64> { sizes.map(size => size.round_to(6)) }

test "jumps are measured apart from the slope, however close together they are" {
  sizes = measure(staircase(), [20, 25, 60, 80], each(2, 10, 1000), each(Method.all))
  expect rounded(sizes) == [7.0, -30.0, 1000.0, 0.0]
  expect rounded(stretches.heights(sizes)) == [0.0, 7.0, -23.0, 977.0, 977.0]
}

test "a jump in a gap is measured across it" {
  points = staircase().filter(point => not (45 <= point.at < 90))
  expect rounded(measure(points, [20, 25, 60], 10, each(Method.all))) == [7.0, -30.0, 1000.0]
}

test "a stretch with no points leaves its jump to the cut after it" {
  points = staircase().filter(point => not (20 <= point.at < 25))
  expect rounded(measure(points, [0, 20, 25, 60, 100], 10, each(Method.all)))
    == [0.0, 0.0, -23.0, 1000.0, 0.0]
}

test "medians outvote a run of wild points on either side of a cut" {
  var points = staircase()
  from = each(46, 60)
  for at in from..from + 14 { points[at].value = 1e12 }
  expect rounded(measure(points, [20, 25, 60], 30, :by_medians)) == [7.0, -30.0, 1000.0]
}

test "a jump that's measured by regression goes by the weights" {
  var points = staircase()
  points[60] = Point { at: 60, value: 0.0, weight: 1e-15 }
  expect rounded(measure(points, [20, 25, 60], 10, :by_regression)) == [7.0, -30.0, 1000.0]
}

test "a jump in a gap is measured on a curve, however few points are on one side" {
  (from, to) = each((10, 40), (35, 65), (60, 95))
  points = List
    .filled_by(100, at => Point { at, value: F64(at * at) + if at >= to { 7.0 } else { 0.0 } })
    .filter(point => not (from <= point.at < to))
  expect rounded(measure(points, [to], 10, :by_regression)) == [7.0]
}
