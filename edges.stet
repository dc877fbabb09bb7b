// Finds where the level of a series without seasons changes abruptly, and stays changed.
part flat_edges

import ./curve { Point }
import ./lines
import ./medians
import ./stretches
import ./wildness

// These are multiples of the noise. A change under the first isn't noticed, and one under the
// second can only cancel another. A point that's further from a level than the third isn't at it.
const faintest = 3.0
const least_size = 4.5
const tolerance = 5.0

// A line misses a curve by far more at its ends than elsewhere, and an edge is at such an end. Wild
// points add to the misses too, so this is never allowed over a quarter of the edge's size.
const curve_tolerance = 12.0

// An edge that's under this many spreads is ignored beside one that's three times as large.
const faint = 8.0

// A ramp has at least this many points on the way, and never rises by this share in one position.
const min_on_ramp = 3
const steepest_ramp = 0.3

// Noise can hide the points on a low ramp. So the few on each side of an edge have to have this
// share of it between them.
const least_leap = 0.67

// The fewest points on each side of an edge that its slope is taken from.
const min_for_slope = 12

// How many times an edge is measured, each time from where it was last found.
const max_tries = 3

// How many points a level has to last for.
type Hold = Size where it >= 5

// A change of level. The index is of the first point at the new level. The noise is the spread
// there, or more if the points around it aren't on straight lines.
data Edge { index: Size, size: F64, spread: F64, noise: F64, old_line: Line }

data Line { origin: Size, level: F64, slope: F64 }

// A point, with its share of the way from the old level to the new. How far it's off each is under
// 1 if it's at that level, and otherwise 1 however far that is.
data Placed { at: Size, share: F64, off_old: F64, off_new: F64 }

// What is being searched. The spread is the points' noise, by position.
type Scan { points: [Point], spread: [F64], flat: read Flat, hold: Hold }
  claim every point in @points { point.at < @spread.size }

// Returns the positions, in order, where the points take a new level. At least `hold` points lie
// between any two, and between one and an end.
pub fn find(points: [Point], spread: [F64], flat: Flat, hold: Int) -> List<Size> {
  require hold >= 5
  proved require every point in points { point.at < spread.size }

  claim every at in result { at < spread.size }

  if points.size / 2 < hold { return [] }
  scan = Scan { points, spread, flat, hold }
  scan.lasting(scan.edges().filter(edge => not scan.is_blip_at_end(edge)))
    .filter(edge => hold <= edge.index <= points.size - hold)
    .filter(edge => edge.size.abs() > least_size * edge.noise and not scan.is_undone_at_end(edge))
    .map(edge => points[edge.index].at)
}

// Returns every abrupt edge, in order, whose level lasts for about half of `hold` or more.
fn Scan.edges(self) -> List<Edge> {
  var found = List<Edge>()
  for start in 3..@points.size - 2 by @hold / 4 {
    // The levels are only exact once the edge is between their points.
    var index = start
    for tries in 1..=max_tries {
      if found.last() is some(last) and last.index == index { break }
      edge = @edge_near(index, index, @points.size) else break
      if edge.index == index or tries == max_tries { found.push(edge) }
      index = edge.index
    }
  }

  found.sort_by(edge => edge.index)
  found.dedup_by(edge => edge.index)
  found
}

// Merges the edges that are too close together. What's between two is then an excursion, which
// leaves one edge if the level after it is a new one.
fn Scan.lasting(self, edges: [Edge]) -> List<Edge> {
  var kept = List<Edge>(), from = 0
  for i, edge in edges {
    if kept.last() is some(last) and edge.index - last.index < @hold {
      if edge.is_faint_beside(last) { continue }
      needs_merging = not last.is_faint_beside(edge)
      _ = kept.pop()
      if needs_merging {
        // Without a limit, a long chain of edges would be read over and over.
        from = max(from, edge.index - 2 * @hold)
        end = if i + 1 < edges.size { edges[i + 1].index } else { @points.size }
        if @edge_near(from, edge.index, end) is some(merged) { kept.push(merged) }
        continue
      }
    }

    kept.push(edge)
    from = edge.index
  }

  kept
}

// Whether an edge is one side of a short excursion, whose other side is too near an end to be seen.
fn Scan.is_undone_at_end(self, edge: Edge) -> Bool {
  if not (@hold <= edge.index <= @points.size - @hold) { return false }

  // Each of these goes outward, from the last point that the level beside the edge has to last for.
  head = @points[..edge.index - @hold + 1]
  tail = @points[edge.index + @hold - 1..]
  (head.size <= @hold and @stays_at(edge, 1.0, head.reversed()))
    or (tail.size <= @hold and @stays_at(edge, 0.0, tail))
}

// Whether the first point, and most of them, are about this share of the way to the new level.
fn Scan.stays_at(self, edge: Edge, share: F64, points: [Point]) -> Bool {
  line = edge.old_line
  is_there = points.map(point => {
    height = point.value - line.slope * F64(point.at - line.origin) - line.level
    (height / edge.size - share).abs() < 0.25 and not @is_flat(point)
  })

  is_there.first() == true and is_there.count(there => there) > points.size / 2
}

fn Edge.is_faint_beside(self, other: Edge) -> Bool {
  @size.abs() < min(faint * @spread, other.size.abs() / 3.0)
}

// Compares the points before `from` with those from `to` on, and returns the abrupt edge between
// their levels, if there is one. It may lie among those points too. They stop at about `end`.
fn Scan.edge_near(self, from: Int, to: Int, end: Size) -> Edge? {
  @outage_edge_near(from, to, end) else @parallel_edge_near(from, to, end)
}

// This takes the points on the two sides to lie on parallel lines.
fn Scan.parallel_edge_near(self, from: Int, to: Int, end: Size) -> Edge? {
  claim if result is some(edge) { edge.index <= @points.size }

  if not (0 < from <= to < @points.size) { return none }
  before = @points[..from].last_items(@hold)
  after = @points[to..].first_items((end - to).clamp(5, @hold))

  // A line has to be longer to be as exact on the far side of a gap.
  origin = @points[to].at
  missing = max(origin - @points[from - 1].at - (to - from + 1), 0)
  reach = max(@hold, min_for_slope) + missing
  (long_before, long_after) = (@points[..from].last_items(reach), @points[to..].first_items(reach))
  slope = lines.shared_slope([long_before, long_after], :by_medians)
  old_level = lines.level(before, slope, origin, :by_medians)
  new_level = lines.level(after, slope, origin, :by_medians)
  size = new_level - old_level
  if not (size.abs() > faintest * @spread[origin]) { return none }

  // Where the trend is curved the lines miss it, and more so across a gap.
  var misfit = max(scatter(before, slope, origin), scatter(after, slope, origin))
  if missing > @hold / 4 {
    // Beyond what noise explains, the error is taken to grow with the gap.
    long = max(scatter(long_before, slope, origin), scatter(long_after, slope, origin))
    misfit = max(misfit, long + max(long - 1.5 * @spread[origin], 0.0) * F64(missing) / F64(@hold))
  }

  noise = max(@spread[origin], misfit)
  if not (size.abs() > faintest * noise) { return none }

  first = from - before.size
  placed = @points[first..to + after.size].map(point => {
    value = point.value - slope * F64(point.at - origin)
    spread = @spread[point.at]
    near = tolerance * spread + min(curve_tolerance * max(misfit - spread, 0.0), size.abs() / 4.0)
    Placed {
      at: point.at,
      share: (value - old_level) / size,
      off_old: min((value - old_level).abs() / near, 1.0),
      off_new: min((value - new_level).abs() / near, 1.0),
    }
  })

  division = best_division(placed)
  if is_abrupt(placed[..division], placed[division..]) {
    old_line = Line { origin, level: old_level, slope }
    Edge { index: first + division, size, spread: @spread[origin], noise, old_line }
  } else {
    none
  }
}

// Returns how far the points are from a line with this slope, as a standard deviation.
fn scatter(points: [Point], slope: F64, origin: Size) -> F64 {
  require not points.is_empty()

  level = lines.level(points, slope, origin, :by_medians)
  var misses = points.map(point => (point.value - slope * F64(point.at - origin) - level).abs())
  medians.median(edit misses) / wildness.normal_median
}

// Returns where the points are best divided between the two levels. One that's at neither is wild,
// and stays with the old level.
fn best_division(points: [Placed]) -> Size {
  claim result <= points.size

  var division = 0, cost = 0.0, lowest = 0.0
  for i, point in points {
    cost += point.off_old.powi(2) - point.off_new.powi(2)
    if cost <= lowest { (division, lowest) = (i + 1, cost) }
  }

  division
}

// Whether the points go from one level to the other at once, and not by way of a ramp.
fn is_abrupt(before: [Placed], after: [Placed]) -> Bool {
  few = ((before.size + after.size) / 8).clamp(3, 5)
  var olds = before.filter(point => point.off_old < 1.0).last_items(few).map(point => point.share)
  var news = after.filter(point => point.off_new < 1.0).first_items(few).map(point => point.share)
  if olds.is_empty() or news.is_empty() { return false }
  if medians.median(edit news) - medians.median(edit olds) < least_leap { return false }

  // A wild point that isn't between the levels has no part in a ramp.
  left = before.find_last_where(point => point.off_old < 1.0) else return false
  between = before[left + 1..].filter(point => 0.0 < point.share < 1.0)
  if between.size < min_on_ramp { return true }

  way = [before[left]] + between + [after[0]]
  for i in 1..way.size {
    if way[i].share - way[i - 1].share >= steepest_ramp * F64(way[i].at - way[i - 1].at) {
      return true
    }
  }

  false
}
