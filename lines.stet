// Fits parallel straight lines, one through each group of points.
import ./curve { Point }
import ./medians

// Medians ignore the points' weights, and outvote wild ones. Regression is the more exact.
pub type Method = by_medians | by_regression

// Returns the slope of parallel lines, one through each group of points. It's 0 if no group has
// two.
pub fn shared_slope(groups: [[Point]], method: Method) -> F64 {
  match method {
    :by_medians => median_slope(groups)
    :by_regression => least_squares_slope(groups, point => point.value)
  }
}

fn median_slope(groups: [[Point]]) -> F64 {
  var slopes = List<F64>()
  for group in groups {
    // Closer pairs would be noisier, and a run of wild points could spoil most of the farther ones.
    apart = max(group.size / 4, 1)
    for i in apart..group.size {
      (a, b) = (group[i - apart], group[i])
      slopes.push((b.value - a.value) / F64(b.at - a.at))
    }
  }

  if slopes.is_empty() { 0.0 } else { medians.median(edit slopes) }
}

// Returns the slope that weighted regression gives those lines, for any value of the points.
pub fn least_squares_slope(groups: [[Point]], value_of: fn(Point) -> F64) -> F64 {
  var sum_xx = 0.0, sum_xy = 0.0
  for group in groups {
    if group.size < 2 { continue }
    mean_x = mean(group, point => F64(point.at))
    mean_y = mean(group, value_of)
    for point in group {
      x = F64(point.at) - mean_x
      sum_xx += point.weight * x * x
      sum_xy += point.weight * x * (value_of(point) - mean_y)
    }
  }

  if sum_xx > 0.0 { sum_xy / sum_xx } else { 0.0 }
}

// Returns the value at `origin` of a line with this slope through the points.
pub fn level(points: [Point], slope: F64, origin: Size, method: Method) -> F64 {
  require not points.is_empty()

  match method {
    :by_medians => {
      var values = points.map(point => point.value - slope * F64(point.at - origin))
      medians.median(edit values)
    }

    :by_regression => mean(points, point => point.value - slope * F64(point.at - origin))
  }
}

// Returns the weighted mean of a value of the points.
pub fn mean(points: [Point], value_of: fn(Point) -> F64) -> F64 {
  points.sum(point => point.weight * value_of(point)) / points.sum(point => point.weight)
}
