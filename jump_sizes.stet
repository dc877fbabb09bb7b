// Measures the size of the jump at each cut. The points on the two sides of a cut are taken to lie
// on parallel lines, and the size is the distance between those. Across a gap, lines would take a
// curve for a jump, so there they may bend.
import ./curve { Point }
import ./lines { Method }
import ./stretches { stretch_of }

// Cuts that are close together share a slope, which is found at most this many times in a reach.
// That makes the cost independent of how many cuts there are.
const slopes_per_reach = 10

// A bend counts only if it's over this many standard errors, since it makes a size noisier. It
// takes this many more points than the fit has unknowns, to show the noise.
const least_bend = 3.0
const min_freedom = 5.0

// The shape that the points around a cut share. The slope is at the origin.
data Course { origin: Size, slope: F64, bend: F64 }

// Returns the size at each cut, from up to `reach` points on either side. The points and the cuts
// are in order of position. A cut with no point before it, or none until the next cut, gets a 0.
pub fn measure(points: [Point], cuts: [Size], reach: Size, method: Method) -> List<F64> {
  require reach >= 1

  claim result.size == cuts.size

  var sizes = List.filled(cuts.size, 0.0), latest: Course? = none
  for index, cut in cuts {
    next = points.partition_point(point => point.at < cut)
    if not (0 < next < points.size) or stretch_of(points[next].at, cuts) != index + 1 { continue }

    // A line has to be longer to be as exact on the far side of a gap.
    origin = points[next].at
    gap = max(origin - points[next - 1].at - 1, 0)
    count = reach + gap
    course = if latest is some(known) and origin - known.origin <= reach / slopes_per_reach {
      known
    } else {
      near = points[max(next - count, 0)..min(next + count, points.size)]
      groups = near.chunks_by(point => stretch_of(point.at, cuts))
      if method is :by_regression and gap >= stretches.min_readings {
        bent_course(groups, origin)
      } else {
        Course { origin, slope: lines.shared_slope(groups, method), bend: 0.0 }
      }
    }

    latest = course
    earlier = stretch_of(points[next - 1].at, cuts)
    var from = next - 1, to = next + 1
    while from > max(next - count, 0) and stretch_of(points[from - 1].at, cuts) == earlier {
      from -= 1
    }

    while to < min(next + count, points.size) and stretch_of(points[to].at, cuts) == index + 1 {
      to += 1
    }

    sizes[index] = course.level(points[next..to], origin, method)
      - course.level(points[from..next], origin, method)
  }

  sizes
}

// Returns the parallel parabolas that best fit the groups, or lines if noise could explain the
// bend.
fn bent_course(groups: [[Point]], origin: Size) -> Course {
  // The bend comes from what parallel lines leave of the points, and would leave of a parabola.
  slope_x = lines.least_squares_slope(groups, point => square(point, origin))
  slope_y = lines.least_squares_slope(groups, point => point.value)
  var sum_xx = 0.0, sum_xy = 0.0, sum_yy = 0.0, freedom = -2.0
  for group in groups {
    level_x = lines.mean(group, point => square(point, origin) - slope_x * F64(point.at - origin))
    level_y = lines.mean(group, point => point.value - slope_y * F64(point.at - origin))
    freedom += F64(group.size - 1)
    for point in group {
      x = square(point, origin) - slope_x * F64(point.at - origin) - level_x
      y = point.value - slope_y * F64(point.at - origin) - level_y
      sum_xx += point.weight * x * x
      sum_xy += point.weight * x * y
      sum_yy += point.weight * y * y
    }
  }

  // Shrinking it by what noise could explain keeps it from coming and going between passes.
  explained = sum_xy / sum_xx * sum_xy
  by_noise = least_bend.powi(2) * (sum_yy - explained) / freedom
  is_bent = freedom >= min_freedom and explained > by_noise and explained.is_finite()
  bend = if is_bent { sum_xy / sum_xx * (1.0 - by_noise / explained) } else { 0.0 }
  Course { origin, slope: slope_y - bend * slope_x, bend }
}

fn square(point: Point, origin: Size) -> F64 { F64(point.at - origin).powi(2) }

// Returns the height at `origin` of this course through the points, apart from its bend.
fn Course.level(self, points: [Point], origin: Size, method: Method) -> F64 {
  require not points.is_empty()

  straight =
    points.map(point => Point { ..point, value: point.value - @bend * square(point, @origin) })
  lines.level(straight, @slope, origin, method)
}
