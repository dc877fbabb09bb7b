// Looks for jumps that the caller hasn't named. They show best once the seasons are known, and the
// seasons once the jumps are, so fitting and looking take turns.
import ./curve { Point }
import ./cycle { Cycle }
import ./edges
import ./fit { Found }
import ./splice
import ./steps
import ./stretches

// The first round usually confirms the jumps. With many faint ones, no two rounds might agree.
const max_rounds = 4

// A found jump is over this many spreads.
const least_spreads = 5.0

// Each new fit moves the spreads a little. So when one jump is too small, those that are within
// this factor of it go too, or they might need a fit each.
const margin = 1.1

// A fit, and the positions of its jumps in order.
pub data Outcome { cuts: List<Size>, found: Found }

// What is being searched. The named jumps are in order.
type Search {
  readings: [F64?],
  cycles: [Cycle],
  trend_window: Int,
  least_spread: F64,
  named: [Size],
}
  claim fit.can_fit(@readings, @cycles, @trend_window)

// Fits a series with the named jumps, which are in order, and if `is_on`, with any others that it
// has. Returns none if the arithmetic overflows with just the named ones.
pub fn run(
  readings: [F64?],
  cycles: [Cycle],
  trend_window: Int,
  least_spread: F64,
  named: [Size],
  is_on: Bool,
) -> Outcome? {
  proved require fit.can_fit(readings, cycles, trend_window)

  search = Search { readings, cycles, trend_window, least_spread, named }
  if is_on and stretches.has_three_repeats(readings, cycle.longest(cycles).length) {
    if search.look() is some(outcome) and outcome.found.is_finite(readings) { return outcome }
  }

  search.fit_with(named)
}

fn Search.fit_with(self, cuts: [Size]) -> Outcome? {
  Outcome { cuts, found: try fit.find(@readings, @cycles, @trend_window, @least_spread, cuts) }
}

// Returns none if the arithmetic overflows. The search then gives up, so that it refuses nothing.
fn Search.look(self) -> Outcome? {
  spliced = splice.without_sudden_moves(@readings, @cycles, @trend_window)
  calm = try fit.find(spliced, @cycles, @trend_window, @least_spread, @named)
  var outcome = try @fit_with(@propose(calm, calm.spread))
  for round in 1..=max_rounds {
    var proposed = @propose(outcome.found, calm.spread)

    // No later round could confirm a new one.
    if round == max_rounds {
      fitted = Set.of(outcome.cuts)
      proposed.retain(at => fitted.has(at))
    }

    if proposed == outcome.cuts { break }
    outcome = try @fit_with(proposed)
  }

  while @large_enough(outcome, 1.0).size < outcome.cuts.size {
    outcome = try @fit_with(@large_enough(outcome, margin))
  }

  outcome
}

// Returns the named jumps in order, with the edges that this fit's seasons leave between them.
fn Search.propose(self, found: Found, calm_spread: [F64]) -> List<Size> {
  // A jump that a fit doesn't have widens its spread, and would hide in that.
  least = max(@least_spread, found.least)
  var points = List<Point>(), spread = List.filled(@readings.size, least)
  for at, reading in @readings {
    value = reading else continue
    points.push(Point { at, value: value - found.fit.seasons.sum(values => values[at]) })
    spread[at] =
      max(min(found.spread[at], calm_spread[at]), max(least, fit.rounding_error * value.abs()))
  }

  hold = max(min(@trend_window / 2, @readings.size) + 1, stretches.min_readings)
  var cuts = copy @named
  for stretch in points.chunks_by(point => steps.stretch_of(point.at, @named)) {
    cuts.append(edges.find(stretch, spread, hold))
  }

  cuts.sort()
  cuts
}

// Returns the jumps that are named, or are this many times as large as a found one has to be.
fn Search.large_enough(self, outcome: Outcome, factor: F64) -> List<Size> {
  named = Set.of(@named)
  var kept = List<Size>()
  for index, at in outcome.cuts {
    least = factor * least_spreads * max(outcome.found.spread[at], @least_spread)
    if named.has(at) or outcome.found.fit.steps[index].abs() > least { kept.push(at) }
  }

  kept
}
