// Measures the size of the jump at each cut. The points on the two sides of a cut are taken to lie
// on parallel lines, and the size is the distance between those. Across a gap, lines would take a
// curve for a jump, so there they may bend.
import ./curve { Point }
import ./lines { Method }
import ./stretches { stretch_of }

// Cuts that are close together share a slope, which is found at most this many times in a reach.
// That makes the cost independent of how many cuts there are.
const slopes_per_reach = 10

// A bend counts only if it's over this many standard errors, since it makes a size noisier. It
// takes this many more points than the fit has unknowns, to show the noise.
const least_bend = 3.0
const min_freedom = 5.0

// The shape that the points around a cut share. The slope is at the origin.
data Course { origin: Size, slope: F64, bend: F64 }

// The points within reach of a cut, which may take in other cuts too. The gap is how many positions
// between the two sides have no point.
type Sides { before: [Point], after: [Point], both: [Point], gap: Int }
  claim not @before.is_empty() and not @after.is_empty()

// Returns the size at each cut, from up to `reach` points on either side. The points and the cuts
// are in order of position. A cut with no point before it, or none until the next cut, gets a 0.
pub fn measure(points: [Point], cuts: [Size], reach: Size, method: Method) -> List<F64> {
  require reach >= 1

  claim result.size == cuts.size

  var sizes = List.filled(cuts.size, 0.0), latest: Course? = none
  for index in 0..cuts.size {
    sides = sides_of(points, cuts, index, reach) else continue
    course = if latest is some(known)
        and sides.origin() - known.origin <= reach / slopes_per_reach {
      known
    } else {
      sides.course(cuts, method)
    }

    latest = course
    sizes[index] = course.level(first_stretch(sides.after, cuts), sides.origin(), method)
      - course.level(last_stretch(sides.before, cuts), sides.origin(), method)
  }

  sizes
}

// Returns the points around a cut, or none if it has none before it, or none until the next cut.
fn sides_of(points: [Point], cuts: [Size], index: Size, reach: Size) -> Sides? {
  proved require index < cuts.size and reach >= 1

  next = points.partition_point(point => point.at < cuts[index])
  if not (0 < next < points.size) or stretch_of(points[next].at, cuts) != index + 1 { return none }

  // A line has to be longer to be as exact on the far side of a gap.
  gap = max(points[next].at - points[next - 1].at - 1, 0)
  (from, to) = (max(next - reach - gap, 0), min(next + reach + gap, points.size))
  Sides { before: points[from..next], after: points[next..to], both: points[from..to], gap }
}

fn Sides.origin(self) -> Size { @after[0].at }

// Returns the shape that all of the stretches on these sides share.
fn Sides.course(self, cuts: [Size], method: Method) -> Course {
  groups = @both.chunks_by(point => stretch_of(point.at, cuts))
  if method is :by_regression and @gap >= stretches.min_readings {
    bent_course(groups, @origin())
  } else {
    Course { origin: @origin(), slope: lines.shared_slope(groups, method), bend: 0.0 }
  }
}

// Returns the points that are in the same stretch as the first.
fn first_stretch(points: [Point], cuts: [Size]) -> [Point] {
  require not points.is_empty()

  claim not result.is_empty()

  stretch = stretch_of(points[0].at, cuts)
  var to = 1
  while to < points.size and stretch_of(points[to].at, cuts) == stretch { to += 1 }
  points[..to]
}

// Returns the points that are in the same stretch as the last.
fn last_stretch(points: [Point], cuts: [Size]) -> [Point] {
  require not points.is_empty()

  claim not result.is_empty()

  var from = points.size - 1
  stretch = stretch_of(points[from].at, cuts)
  while from > 0 and stretch_of(points[from - 1].at, cuts) == stretch { from -= 1 }
  points[from..]
}

// Returns the parallel parabolas that best fit the groups, or lines if noise could explain the
// bend.
fn bent_course(groups: [[Point]], origin: Size) -> Course {
  // The bend comes from what parallel lines leave of the points, and would leave of a parabola.
  slope_x = lines.least_squares_slope(groups, point => square(point, origin))
  slope_y = lines.least_squares_slope(groups, point => point.value)
  var sum_xx = 0.0, sum_xy = 0.0, sum_yy = 0.0, freedom = -2.0
  for group in groups {
    level_x = lines.mean(group, point => square(point, origin) - slope_x * F64(point.at - origin))
    level_y = lines.mean(group, point => point.value - slope_y * F64(point.at - origin))
    freedom += F64(group.size - 1)
    for point in group {
      x = square(point, origin) - slope_x * F64(point.at - origin) - level_x
      y = point.value - slope_y * F64(point.at - origin) - level_y
      sum_xx += point.weight * x * x
      sum_xy += point.weight * x * y
      sum_yy += point.weight * y * y
    }
  }

  // Shrinking it by what noise could explain keeps it from coming and going between passes.
  explained = sum_xy / sum_xx * sum_xy
  by_noise = least_bend.powi(2) * (sum_yy - explained) / freedom
  is_bent = freedom >= min_freedom and explained > by_noise and explained.is_finite()
  bend = if is_bent { sum_xy / sum_xx * (1.0 - by_noise / explained) } else { 0.0 }
  Course { origin, slope: slope_y - bend * slope_x, bend }
}

fn square(point: Point, origin: Size) -> F64 { F64(point.at - origin).powi(2) }

// Returns the height at `origin` of this course through the points, apart from its bend.
fn Course.level(self, points: [Point], origin: Size, method: Method) -> F64 {
  require not points.is_empty()

  straight =
    points.map(point => Point { ..point, value: point.value - @bend * square(point, @origin) })
  lines.level(straight, @slope, origin, method)
}
