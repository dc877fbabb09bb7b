// Local regression: each value of the smooth curve comes from a weighted fit to the points nearest
// to it.
import ./curve { Knot, Point }

// What is fitted to each neighborhood.
pub type Shape = level | line

// A curve changes little within a window, so fitting it this many times in each and joining the
// results loses almost nothing, and makes the cost independent of the window.
const fits_per_window = 10

data Line { value: F64, slope: F64 }

// Returns a smooth value for each of 0..size, from fits to `window` points at a time. The points
// are in order of position, and have some weight. A gap between them is bridged by a straight line.
// Past either end the last fit is continued for `reach` positions, and then held level.
pub fn smooth(points: [Point], size: Size, window: Int, shape: Shape, reach: Size) -> List<F64> {
  require not points.is_empty(), window >= 1

  claim result.size == size

  count = min(window, points.size)
  stride = count / fits_per_window

  // A window with room for more points than there are weighs them more evenly.
  widening = F64(window) / F64(count)

  var knots = List<Knot>(), first = 0, index = 0
  loop {
    at = points[index].at
    while first + count < points.size and points[first + count].at - at < at - points[first].at {
      first += 1
    }

    line = fit_at(at, points[first..first + count], widening, shape)
    if index == 0 { knots.push(line.knot(at, -F64(reach))) }
    knots.push(line.knot(at, 0.0))
    if index == points.size - 1 {
      knots.push(line.knot(at, F64(reach)))
      return curve.through(knots, size)
    }

    // The stride is in positions and not in points, which puts a knot on each edge of a long gap.
    index += 1
    while index + 1 < points.size and points[index + 1].at - at <= stride { index += 1 }
  }
}

// Roughly how much of its own smooth value a point supplies, away from the ends. It's the middle
// weight of a tricube window, over the sum of them all.
pub fn own_share(window: Int) -> F64 { 140.0 / 81.0 / (F64(window) + 1.0) }

fn Line.knot(self, origin: Size, offset: F64) -> Knot {
  Knot { at: F64(origin) + offset, value: @value + @slope * offset }
}

// Fits the neighbors by weighted least squares, with the nearest counting most. One of them is at
// the position `at`.
fn fit_at(at: Size, neighbors: [Point], widening: F64, shape: Shape) -> Line {
  require not neighbors.is_empty()

  // The radius is one past the farthest neighbor, so that each of them has some weight.
  farthest = max(at - neighbors[0].at, neighbors[neighbors.size - 1].at - at)
  per_radius = 1.0 / (F64(farthest + 1) * widening)

  var total = 0.0, sum_x = 0.0, sum_y = 0.0, sum_xx = 0.0, sum_xy = 0.0
  for point in neighbors {
    x = F64(point.at - at)
    weight = point.weight * tricube(x.abs() * per_radius)
    total += weight
    sum_x += weight * x
    sum_y += weight * point.value
    sum_xx += weight * x * x
    sum_xy += weight * x * point.value
  }

  mean_x = sum_x / total
  mean_y = sum_y / total
  variance = sum_xx / total - mean_x * mean_x

  // With nearly all of the weight on one position, a slope would be made of rounding errors.
  has_slope = shape is :line and variance > 1e-9 * (1.0 + mean_x * mean_x)
  slope = if has_slope { (sum_xy / total - mean_x * mean_y) / variance } else { 0.0 }
  Line { value: mean_y - slope * mean_x, slope }
}

// Falls smoothly from 1 at a distance of 0, to 0 at a distance of 1.
fn tricube(distance: F64) -> F64 {
  rest = 1.0 - distance * distance * distance
  rest * rest * rest
}
