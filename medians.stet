// A rough smoother that wild values can't move, as long as they're a minority in each block.
import sorted
import ./curve { Knot, Point }

// In a smaller block, a point beyond a long gap is often the median. It's then taken to lie among
// the others, and a line that went on as far as that point would overshoot it many times over.
const min_block_to_follow = 5

// Returns a value for each of 0..size, from lines that join the medians of blocks of points. It
// ignores their weights. A block has at least `block` points, unless there are fewer in all.
pub fn smooth(points: [Point], size: Size, block: Int) -> List<F64> {
  require not points.is_empty(), block >= 1

  curve.through(block_knots(points, block), size)
}

// The same, except that the outermost lines go on as far as the points do. With small blocks they
// stop once they've doubled in length, and the curve is then level.
pub fn smooth_to_ends(points: [Point], size: Size, block: Int) -> List<F64> {
  require not points.is_empty(), block >= 1

  knots = block_knots(points, block)
  if knots.size == 1 { return curve.through(knots, size) }

  var from = F64(points[0].at), to = F64(points[points.size - 1].at)
  if block < min_block_to_follow {
    from = max(from, 2.0 * knots[0].at - knots[1].at)
    to = min(to, 2.0 * knots[knots.size - 1].at - knots[knots.size - 2].at)
  }

  first = Knot { at: from, value: curve.on_line(knots[0], knots[1], from) }
  last = Knot { at: to, value: curve.on_line(knots[knots.size - 2], knots[knots.size - 1], to) }
  curve.through([first] + knots + [last], size)
}

fn block_knots(points: [Point], block: Int) -> List<Knot> {
  require not points.is_empty(), block >= 1

  blocks = max(points.size / block, 1)
  var knots = List<Knot>(), rest = points
  for left in reverse 1..=blocks {
    count = rest.size / left
    knots.push(median_knot(rest[..count]))
    rest = rest[count..]
  }

  knots
}

fn median_knot(points: [Point]) -> Knot {
  require not points.is_empty()

  var values = points.map(point => point.value)
  at = F64(points[(points.size - 1) / 2].at + points[points.size / 2].at) / 2.0
  Knot { at, value: median(edit values) }
}

// Returns the median of the values at each position of a cycle, or none where there are none.
pub fn by_position(values: [F64?], length: Size) -> List<F64?> {
  require length >= 1

  claim result.size == length

  var groups = List.filled(length, List<F64>())
  for at, value in values {
    if value is some(number) { groups[at % length].push(number) }
  }

  of_groups(edit groups, 1)
}

// Returns the median of each group that has at least `fewest` values, and leaves them in any order.
pub fn of_groups(edit groups: [List<F64>], fewest: Int) -> List<F64?> {
  require fewest >= 1

  claim result.size == groups.size

  var found = List<F64?>.filled(groups.size, none)
  for index, edit group in groups {
    if group.size >= fewest { found[index] = median(edit group) }
  }

  found
}

// Of an even number of values it takes the middle one that's nearer to 0, and not the mean of the
// two. That way even a pair survives one wild value. It leaves the values in any order.
pub fn median(edit values: [F64]) -> F64 {
  require not values.is_empty()

  low = nth_least(edit values, (values.size - 1) / 2)
  high = nth_least(edit values, values.size / 2)
  if low.abs() <= high.abs() { low } else { high }
}

// Returns the value that sorting would put at index n, and leaves the values in any order.
pub fn nth_least(edit values: [F64], n: Int) -> F64 {
  require 0 <= n < values.size

  sorted.select_nth(edit values, n, (a, b) => a < b)
  values[n]
}
