// Measures how far a series steps at given positions, which are called cuts. The points on the two
// sides of a cut are taken to lie on parallel lines, and the step is the distance between those.
// Across a gap, lines would take a curve for a step, so there they may bend.
import ./curve { Point }
import ./medians
import ./stretches

// Medians ignore the points' weights, and outvote wild ones. Regression is the more exact.
pub type Method = by_medians | by_regression

// Cuts that are close together share a slope, which is found at most this many times in a reach.
// That makes the cost independent of how many cuts there are.
const slopes_per_reach = 10

// A bend counts only if it's over this many standard errors, since it makes a step noisier. It
// takes this many more points than the fit has unknowns, to show the noise.
const least_bend = 3.0
const min_freedom = 5.0

// Stretches are lined up for at most this many rounds, and by enough values to outvote a wild one.
const max_rounds = 8
const min_overlap = 3

// The shape that the points around a cut share. The slope is at the origin.
data Course { origin: Size, slope: F64, bend: F64 }

// Returns the step at each cut, from up to `reach` points on either side. The points and the cuts
// are in order of position. A cut with no point before it, or none until the next cut, gets a 0.
pub fn measure(points: [Point], cuts: [Size], reach: Size, method: Method) -> List<F64> {
  require reach >= 1

  claim result.size == cuts.size

  var steps = List.filled(cuts.size, 0.0), latest: Course? = none
  for index, cut in cuts {
    next = points.partition_point(point => point.at < cut)
    if not (0 < next < points.size) or stretch_of(points[next].at, cuts) != index + 1 { continue }

    // A line has to be longer to be as exact on the far side of a gap.
    origin = points[next].at
    gap = max(origin - points[next - 1].at - 1, 0)
    count = reach + gap
    course = if latest is some(known) and origin - known.origin <= reach / slopes_per_reach {
      known
    } else {
      near = points[max(next - count, 0)..min(next + count, points.size)]
      groups = near.chunks_by(point => stretch_of(point.at, cuts))
      if method is :by_regression and gap >= stretches.min_readings {
        bent_course(groups, origin)
      } else {
        Course { origin, slope: shared_slope(groups, method), bend: 0.0 }
      }
    }

    latest = course
    earlier = stretch_of(points[next - 1].at, cuts)
    var from = next - 1, to = next + 1
    while from > max(next - count, 0) and stretch_of(points[from - 1].at, cuts) == earlier {
      from -= 1
    }

    while to < min(next + count, points.size) and stretch_of(points[to].at, cuts) == index + 1 {
      to += 1
    }

    steps[index] = course.level(points[next..to], origin, method)
      - course.level(points[from..next], origin, method)
  }

  steps
}

// Returns the parallel parabolas that best fit the groups, or lines if noise could explain the
// bend.
fn bent_course(groups: [[Point]], origin: Size) -> Course {
  // The bend comes from what parallel lines leave of the points, and would leave of a parabola.
  slope_x = least_squares_slope(groups, point => square(point, origin))
  slope_y = least_squares_slope(groups, point => point.value)
  var sum_xx = 0.0, sum_xy = 0.0, sum_yy = 0.0, freedom = -2.0
  for group in groups {
    level_x = mean(group, point => square(point, origin) - slope_x * F64(point.at - origin))
    level_y = mean(group, point => point.value - slope_y * F64(point.at - origin))
    freedom += F64(group.size - 1)
    for point in group {
      x = square(point, origin) - slope_x * F64(point.at - origin) - level_x
      y = point.value - slope_y * F64(point.at - origin) - level_y
      sum_xx += point.weight * x * x
      sum_xy += point.weight * x * y
      sum_yy += point.weight * y * y
    }
  }

  // Shrinking it by what noise could explain keeps it from coming and going between passes.
  explained = sum_xy / sum_xx * sum_xy
  by_noise = least_bend.powi(2) * (sum_yy - explained) / freedom
  is_bent = freedom >= min_freedom and explained > by_noise and explained.is_finite()
  bend = if is_bent { sum_xy / sum_xx * (1.0 - by_noise / explained) } else { 0.0 }
  Course { origin, slope: slope_y - bend * slope_x, bend }
}

fn square(point: Point, origin: Size) -> F64 { F64(point.at - origin).powi(2) }

// Returns the height at `origin` of this course through the points, apart from its bend.
fn Course.level(self, points: [Point], origin: Size, method: Method) -> F64 {
  require not points.is_empty()

  straight =
    points.map(point => Point { ..point, value: point.value - @bend * square(point, @origin) })
  level(straight, @slope, origin, method)
}

// The cuts divide a series into stretches, which are numbered from 0.
pub fn stretch_of(at: Int, cuts: [Size]) -> Int {
  claim 0 <= result <= cuts.size

  cuts.partition_point(cut => cut <= at)
}

// Returns the values in one stretch.
pub fn part<T>(values: [T], cuts: [Size], stretch: Size) -> [T] {
  require stretch <= cuts.size

  before_end = if stretch < cuts.size { values.first_items(cuts[stretch]) } else { values }
  start = if stretch > 0 { cuts[stretch - 1] } else { 0 }
  before_end[min(start, before_end.size)..]
}

pub fn is_cut_between(earlier: Int, later: Int, cuts: [Size]) -> Bool {
  stretch_of(earlier, cuts) != stretch_of(later, cuts)
}

// Adds each stretch's height to the values in it.
pub fn shift(edit values: [F64], cuts: [Size], by_stretch: [F64]) {
  require by_stretch.size == cuts.size + 1

  if cuts.is_empty() and by_stretch[0] == 0.0 { return }
  var stretch = 0
  for at, edit value in values {
    while stretch < cuts.size and cuts[stretch] <= at { stretch += 1 }
    value += by_stretch[stretch]
  }
}

// Returns the median of the values in each stretch, or 0 if it has none.
pub fn middles(values: [F64?], cuts: [Size]) -> List<F64> {
  claim result.size == cuts.size + 1

  medians_by_stretch(values, cuts, 1).map(middle => middle else 0.0)
}

// Returns the median of each stretch that has at least `fewest` values.
fn medians_by_stretch(values: [F64?], cuts: [Size], fewest: Int) -> List<F64?> {
  require fewest >= 1

  claim result.size == cuts.size + 1

  var groups = List.filled(cuts.size + 1, List<F64>())
  for at, value in values {
    if value is some(number) { groups[stretch_of(at, cuts)].push(number) }
  }

  medians.of_groups(edit groups, fewest)
}

// Returns the height of each stretch, in values that otherwise only repeat after `length`. A
// stretch's own median would depend on which part of the pattern it has. So the longest one gives
// the pattern, and each round lines up the stretches that overlap what's known of it.
pub fn line_up(values: [F64?], cuts: [Size], length: Size) -> List<F64> {
  require length >= 1

  claim result.size == cuts.size + 1

  var counts = List.filled(cuts.size + 1, 0), known = List<F64?>.filled(cuts.size + 1, none)
  for at, value in values {
    if value is not none { counts[stretch_of(at, cuts)] += 1 }
  }

  own = middles(values, cuts)
  if counts.find_max_by(count => count) is some(longest) { known[longest] = own[longest] }
  for _ in 0..max_rounds {
    if not known.has(none) { break }
    leveled = less(values, at => known[stretch_of(at, cuts)])
    pattern = medians.by_position(leveled, length)
    misses = less(values, at => pattern[at % length])
    offered = medians_by_stretch(misses, cuts, min_overlap)
    for index, edit height in known { height = height else offered[index] }
  }

  List.filled_by(known.size, index => known[index] else own[index])
}

// Returns the slope of values that also repeat after `length`, even if no stretch is that long.
// The pattern's own rises from one position to the next add up to 0. It's 0 if one is unknown.
pub fn slope_around(values: [F64?], cuts: [Size], length: Size) -> F64 {
  require length >= 1

  rises = less(values, at => if at >= 1 and not is_cut_between(at - 1, at, cuts) {
    values[at - 1]
  } else {
    none
  })

  var total = 0.0
  for rise in medians.by_position(rises, length) { total += rise else return 0.0 }

  total / F64(length)
}

// Subtracts something from each value. The difference is none if either is.
pub fn less(values: [F64?], other: fn(Size) -> F64?) -> List<F64?> {
  claim result.size == values.size

  List.filled_by(values.size, at => if values[at] is some(a) and other(at) is some(b) {
    some(a - b)
  } else {
    none
  })
}

// Returns the height of each stretch over the first, given the steps between them.
pub fn heights(steps: [F64]) -> List<F64> {
  claim result.size == steps.size + 1

  var sums = List.filled(steps.size + 1, 0.0)
  for index, step in steps { sums[index + 1] = sums[index] + step }
  sums
}

// Returns the slope of parallel lines, one through each group of points. It's 0 if no group has
// two.
pub fn shared_slope(groups: [[Point]], method: Method) -> F64 {
  match method {
    :by_medians => median_slope(groups)
    :by_regression => least_squares_slope(groups, point => point.value)
  }
}

fn median_slope(groups: [[Point]]) -> F64 {
  var slopes = List<F64>()
  for group in groups {
    // Closer pairs would be noisier, and a run of wild points could spoil most of the farther ones.
    apart = max(group.size / 4, 1)
    for i in apart..group.size {
      (a, b) = (group[i - apart], group[i])
      slopes.push((b.value - a.value) / F64(b.at - a.at))
    }
  }

  if slopes.is_empty() { 0.0 } else { medians.median(edit slopes) }
}

fn least_squares_slope(groups: [[Point]], value_of: fn(Point) -> F64) -> F64 {
  var sum_xx = 0.0, sum_xy = 0.0
  for group in groups {
    if group.size < 2 { continue }
    mean_x = mean(group, point => F64(point.at))
    mean_y = mean(group, value_of)
    for point in group {
      x = F64(point.at) - mean_x
      sum_xx += point.weight * x * x
      sum_xy += point.weight * x * (value_of(point) - mean_y)
    }
  }

  if sum_xx > 0.0 { sum_xy / sum_xx } else { 0.0 }
}

// Returns the value at `origin` of a line with this slope through the points.
pub fn level(points: [Point], slope: F64, origin: Size, method: Method) -> F64 {
  require not points.is_empty()

  match method {
    :by_medians => {
      var values = points.map(point => point.value - slope * F64(point.at - origin))
      medians.median(edit values)
    }

    :by_regression => mean(points, point => point.value - slope * F64(point.at - origin))
  }
}

fn mean(points: [Point], value_of: fn(Point) -> F64) -> F64 {
  points.sum(point => point.weight * value_of(point)) / points.sum(point => point.weight)
}
