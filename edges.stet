// Finds where the level of a series without seasons changes abruptly, and stays changed.
part flat_edges

import ./curve { Point }
import ./lines
import ./medians
import ./stretches
import ./wildness

// These are multiples of the noise. A change under the first isn't noticed, and one under the
// second can only cancel another. A point that's further from a level than the third isn't at it.
const faintest = 3.0
const least_size = 4.5
const tolerance = 5.0

// A line misses a curve by far more at its ends than elsewhere, and an edge is at such an end. Wild
// points add to the misses too, so this is never allowed over `near_share` of the edge's size.
const curve_tolerance = 12.0

// A point that's within this share of an edge's size from a level is near it. That leaves the
// middle half of the way near to neither level.
const near_share = 0.25

// The scatter of a few points is a rough measure of their spread. So up to this many spreads of it
// are put down to noise, and only the rest to a curve.
const scatter_by_noise = 1.5

// A gap is short if this many would fit in a level's hold. A curve adds little across one.
const short_gaps_per_hold = 4

// An edge is looked for this many times in each hold, so that no lasting level is passed over. Each
// start has this many points on both sides, which outvote a wild one.
const starts_per_hold = 4
const min_beside_start = 3

// An edge that's under this many spreads is ignored beside one that's so many times as large.
const faint = 8.0
const dwarfing = 3.0

// A ramp has at least this many points on the way, and never rises by this share in one position.
const min_on_ramp = 3
const steepest_ramp = 0.3

// Noise can hide the points on a low ramp. So the few on each side of an edge have to have this
// share of it between them.
const least_leap = 0.67

// Those few are one in so many of the points around the edge. That's at least enough to outvote a
// wild one, and never so many that they reach past a short ramp.
const points_per_few = 8
const min_few = 3
const max_few = 5

// The fewest points on each side of an edge that its slope is taken from.
const min_for_slope = 12

// How many times an edge is measured, each time from where it was last found.
const max_tries = 3

// How many points a level has to last for.
type Hold = Size where it >= 5

// A change of level. The index is of the first point at the new level. The noise is the spread
// there, or more if the points around it aren't on straight lines.
data Edge { index: Size, size: F64, spread: F64, noise: F64, old_line: Line }

// Its level is its value at the origin.
data Line { origin: Size, level: F64, slope: F64 }

// The points on the two sides of a possible edge. The short lists give the levels, and the long
// ones the slope. So many readings are missing between the sides.
type Sides {
  before: [Point],
  after: [Point],
  long_before: [Point],
  long_after: [Point],
  missing: Int,
}
  claim not @before.is_empty() and not @after.is_empty()
  claim not @long_before.is_empty() and not @long_after.is_empty()

// A point, with its share of the way from the old level to the new. How far it's off each is under
// 1 if it's at that level, and otherwise 1 however far that is.
data Placed { at: Size, share: F64, off_old: F64, off_new: F64 }

// What is being searched. The spread is the points' noise, by position.
type Scan { points: [Point], spread: [F64], flat: read Flat, hold: Hold }
  claim every point in @points { point.at < @spread.size }

// Returns the positions, in order, where the points take a new level. At least `hold` points lie
// between any two, and between one and an end.
pub fn find(points: [Point], spread: [F64], flat: Flat, hold: Int) -> List<Size> {
  require hold >= 5
  proved require every point in points { point.at < spread.size }

  claim every at in result { at < spread.size }

  if points.size / 2 < hold { return [] }
  scan = Scan { points, spread, flat, hold }
  scan.lasting(scan.edges().filter(edge => not scan.is_blip_at_end(edge)))
    .filter(edge => hold <= edge.index <= points.size - hold)
    .filter(edge => edge.size.abs() > least_size * edge.noise and not scan.is_undone_at_end(edge))
    .map(edge => points[edge.index].at)
}

// Returns every abrupt edge, in order, whose level lasts for about half of `hold` or more.
fn Scan.edges(self) -> List<Edge> {
  var found = List<Edge>()
  for start in min_beside_start..=@points.size - min_beside_start by @hold / starts_per_hold {
    // The levels are only exact once the edge is between their points.
    var index = start
    for tries in 1..=max_tries {
      if found.last() is some(last) and last.index == index { break }
      edge = @edge_near(index, index, @points.size) else break
      if edge.index == index or tries == max_tries { found.push(edge) }
      index = edge.index
    }
  }

  found.sort_by(edge => edge.index)
  found.dedup_by(edge => edge.index)
  found
}

// Merges the edges that are too close together. What's between two is then an excursion, which
// leaves one edge if the level after it is a new one.
fn Scan.lasting(self, edges: [Edge]) -> List<Edge> {
  var kept = List<Edge>(), from = 0
  for i, edge in edges {
    if kept.last() is some(last) and edge.index - last.index < @hold {
      if edge.is_faint_beside(last) { continue }
      needs_merging = not last.is_faint_beside(edge)
      _ = kept.pop()
      if needs_merging {
        // Without a limit, a long chain of edges would be read over and over.
        from = max(from, edge.index - 2 * @hold)
        end = if i + 1 < edges.size { edges[i + 1].index } else { @points.size }
        if @edge_near(from, edge.index, end) is some(merged) { kept.push(merged) }
        continue
      }
    }

    kept.push(edge)
    from = edge.index
  }

  kept
}

// Whether an edge is one side of a short excursion, whose other side is too near an end to be seen.
fn Scan.is_undone_at_end(self, edge: Edge) -> Bool {
  if not (@hold <= edge.index <= @points.size - @hold) { return false }

  // Each of these goes outward, from the last point that the level beside the edge has to last for.
  head = @points[..edge.index - @hold + 1]
  tail = @points[edge.index + @hold - 1..]
  (head.size <= @hold and @stays_at(edge, 1.0, head.reversed()))
    or (tail.size <= @hold and @stays_at(edge, 0.0, tail))
}

// Whether the first point, and most of them, are about this share of the way to the new level.
fn Scan.stays_at(self, edge: Edge, share: F64, points: [Point]) -> Bool {
  is_there = points.map(point => {
    (edge.old_line.miss(point) / edge.size - share).abs() < near_share and not @is_flat(point)
  })

  is_there.first() == true and is_there.count(there => there) > points.size / 2
}

fn Edge.is_faint_beside(self, other: Edge) -> Bool {
  @size.abs() < min(faint * @spread, other.size.abs() / dwarfing)
}

// Compares the points before `from` with those from `to` on, and returns the abrupt edge between
// their levels, if there is one. It may lie among those points too. They stop at about `end`.
fn Scan.edge_near(self, from: Int, to: Int, end: Size) -> Edge? {
  @outage_edge_near(from, to, end) else @parallel_edge_near(from, to, end)
}

// This takes the points on the two sides to lie on parallel lines.
fn Scan.parallel_edge_near(self, from: Int, to: Int, end: Size) -> Edge? {
  claim if result is some(edge) { edge.index <= @points.size }

  if not (0 < from <= to < @points.size) { return none }
  sides = @sides(from, to, end)
  (old_line, new_line) = sides.parallel_lines()
  (size, spread) = (new_line.level - old_line.level, @spread[@points[to].at])
  if not (size.abs() > faintest * spread) { return none }

  misfit = @misfit(sides, old_line, new_line, spread)
  noise = max(spread, misfit)
  if not (size.abs() > faintest * noise) { return none }

  first = from - sides.before.size
  placed = @points[first..to + sides.after.size].map(
    point => place(point, old_line, new_line, @spread[point.at], misfit)
  )
  division = best_division(placed)
  if not is_abrupt(placed[..division], placed[division..]) { return none }
  Edge { index: first + division, size, spread, noise, old_line }
}

// Returns the points to compare, before `from` and from `to` on.
fn Scan.sides(self, from: Size, to: Size, end: Size) -> Sides {
  proved require 0 < from <= to < @points.size

  claim result.before.size <= from and result.after.size <= @points.size - to

  (earlier, later) = (@points[..from], @points[to..])
  missing = max(later[0].at - earlier[from - 1].at - (to - from + 1), 0)

  // A line has to be longer to be as exact on the far side of a gap.
  reach = max(@hold, min_for_slope) + missing
  Sides {
    before: earlier.last_items(@hold),
    after: later.first_items((end - to).clamp(stretches.min_readings, @hold)),
    long_before: earlier.last_items(reach),
    long_after: later.first_items(reach),
    missing,
  }
}

// Returns the lines at the old level and at the new.
fn Sides.parallel_lines(self) -> (Line, Line) {
  slope = lines.shared_slope([@long_before, @long_after], :by_medians)
  line = Line { origin: @after[0].at, level: 0.0, slope }
  (line.moved_to(@before), line.moved_to(@after))
}

// Returns how far the lines miss their points, as a standard deviation. They do where the trend is
// curved, and more so across a gap.
fn Scan.misfit(self, sides: Sides, old_line: Line, new_line: Line, spread: F64) -> F64 {
  near = max(old_line.scatter(sides.before), new_line.scatter(sides.after))
  if sides.missing <= @hold / short_gaps_per_hold { return near }

  long = max(
    old_line.moved_to(sides.long_before).scatter(sides.long_before),
    new_line.moved_to(sides.long_after).scatter(sides.long_after),
  )

  // Beyond what noise explains, the error is taken to grow with the gap.
  from_curve = max(long - scatter_by_noise * spread, 0.0)
  max(near, long + from_curve * F64(sides.missing) / F64(@hold))
}

// Says where a point with this spread lies between the two levels.
fn place(point: Point, old_line: Line, new_line: Line, spread: F64, misfit: F64) -> Placed {
  size = new_line.level - old_line.level
  for_curve = min(curve_tolerance * max(misfit - spread, 0.0), near_share * size.abs())
  near = tolerance * spread + for_curve
  Placed {
    at: point.at,
    share: old_line.miss(point) / size,
    off_old: min(old_line.miss(point).abs() / near, 1.0),
    off_new: min(new_line.miss(point).abs() / near, 1.0),
  }
}

// Returns how far a point is above the line.
fn Line.miss(self, point: Point) -> F64 { point.value - @slope * F64(point.at - @origin) - @level }

// Returns the parallel line through these points.
fn Line.moved_to(self, points: [Point]) -> Line {
  require not points.is_empty()

  Line { ..self, level: lines.level(points, @slope, @origin, :by_medians) }
}

// Returns how far the points are from the line, as a standard deviation.
fn Line.scatter(self, points: [Point]) -> F64 {
  require not points.is_empty()

  var misses = points.map(point => @miss(point).abs())
  medians.median(edit misses) / wildness.normal_median
}

// Returns where the points are best divided between the two levels. One that's at neither is wild,
// and stays with the old level.
fn best_division(points: [Placed]) -> Size {
  claim result <= points.size

  var division = 0, cost = 0.0, lowest = 0.0
  for i, point in points {
    cost += point.off_old.powi(2) - point.off_new.powi(2)
    if cost <= lowest { (division, lowest) = (i + 1, cost) }
  }

  division
}

// Whether the points go from one level to the other at once, and not by way of a ramp.
fn is_abrupt(before: [Placed], after: [Placed]) -> Bool {
  few = ((before.size + after.size) / points_per_few).clamp(min_few, max_few)
  var olds = before.filter(point => point.off_old < 1.0).last_items(few).map(point => point.share)
  var news = after.filter(point => point.off_new < 1.0).first_items(few).map(point => point.share)
  if olds.is_empty() or news.is_empty() { return false }
  if medians.median(edit news) - medians.median(edit olds) < least_leap { return false }

  // A wild point that isn't between the levels has no part in a ramp.
  left = before.find_last_where(point => point.off_old < 1.0) else return false
  between = before[left + 1..].filter(point => 0.0 < point.share < 1.0)
  if between.size < min_on_ramp { return true }

  way = [before[left]] + between + [after[0]]
  for i in 1..way.size {
    if way[i].share - way[i - 1].share >= steepest_ramp * F64(way[i].at - way[i - 1].at) {
      return true
    }
  }

  false
}
