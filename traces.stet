// Finds the traces that jumps leave in the remainder of a fit that lacks them. The trend can't
// change at once and the seasons take only a share, so most of such a jump is still there. A trace
// is a sudden rise that lasts.
import ./curve { Point }
import ./gaps
import ./medians
import ./wildness

// A rise is sudden if it's this many times the standard deviation of them all.
const sudden = 4.0

// This many readings on each side show whether a rise lasts, since they outvote two wild ones.
const votes = 5

// The index counts only the observed readings.
data Trace { index: Size, at: Size, size: F64 }

// Returns the positions, in order, of the traces. At least `hold` readings lie
// between any two, and between one and an end. The noise isn't taken to be under `least`.
pub fn find(remainder: [F64?], least: F64, hold: Int) -> List<Size> {
  require hold >= votes

  points = gaps.observed_points(remainder)
  if points.size / 2 < hold { return [] }
  var sizes = List.filled_by(points.size - 1, i => (points[i + 1].value - points[i].value).abs())
  noise = max(medians.median(edit sizes) / wildness.normal_median, least)

  var kept = List<Trace>()
  for index in hold..=points.size - hold {
    rise = points[index].value - points[index - 1].value
    if not (rise.abs() > sudden * noise) { continue }
    lasting =
      median_value(points[index..index + votes]) - median_value(points[index - votes..index])
    if not (lasting / rise > 0.5) { continue }

    // The seasons' share comes back in the other repeats, as smaller traces.
    size = min(rise.abs(), lasting.abs())
    if kept.last() is some(last) and index - last.index < hold {
      if size <= last.size { continue }
      _ = kept.pop()
    }

    kept.push(Trace { index, at: points[index].at, size })
  }

  kept.map(trace => trace.at)
}

fn median_value(points: [Point]) -> F64 {
  require not points.is_empty()

  var values = points.map(point => point.value)
  medians.median(edit values)
}
