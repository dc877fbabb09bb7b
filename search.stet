// Looks for jumps that the caller hasn't named. They show best once the seasons are known, and the
// seasons once the jumps are, so fitting and looking for edges take turns.
//
// `find_jumps` has the three stages. The first two are each a `look`, which lists its own work.
import ./edges
import ./fit { Fit }
import ./flat_runs
import ./gaps
import ./outages
import ./series { Series }
import ./splice
import ./spreads { rounding_error }
import ./stretches { stretch_of }
import ./traces
import ./wildness

// The first round usually confirms the jumps. With many faint ones, no two rounds might agree.
const max_rounds = 4

// A found jump is over this many spreads.
const least_spreads = 5.0

// Each new fit moves the spreads a little. So when one jump is too small, those that are within
// this factor of it go too, or they might need a fit each.
const margin = 1.1

// A jump that only its trace leads to is over this many spreads, and narrows the spread there to
// this share. Both were chosen by simulation.
const clear_spreads = 10.0
const narrowing = 0.67

// A fit, and the positions of its jumps in order.
pub data Outcome { cuts: List<Size>, fit: Fit }

// What is being searched. The named jumps are in order. The flat positions are those whose readings
// are taken for an outage's, and so have neither the seasons nor the slope.
type Search { series: Series, named: [Size], flat: Set<Size> }
  claim are_places(@named, @series.readings.size)

// Fits a series with the named jumps, which are in order, and if `is_on`, with any others that it
// has. Returns none if the arithmetic overflows with just the named ones.
pub fn run(series: Series, named: [Size], is_on: Bool) -> Outcome? {
  proved require are_places(named, series.readings.size)

  claim if result is some(outcome) { is_answer(series, named, outcome) }
  claim if result is some(outcome)
      and not (is_on
        and every c in series.cycles { stretches.spans_three_repeats(series.readings, c.length) }) {
    outcome.cuts == named
  }

  if is_on
      and stretches.has_three_repeats(series.readings, series.longest())
      and find_jumps(series, named) is some(outcome)
      and outcome.fit.is_finite(series.readings) {
    return outcome
  }

  Outcome { cuts: named, fit: try outages.best_fit(series, named) }
}

// Returns none if the arithmetic overflows. The search then gives up, so that it refuses nothing.
fn find_jumps(series: Series, named: [Size]) -> Outcome? {
  proved require are_places(named, series.readings.size)

  claim if result is some(outcome) { is_answer(series, named, outcome) }

  // First, look as if there were no outages. That's all there is to do if nothing suggests one.
  plain = Search { series, named, flat: Set() }
  first = try plain.look()
  flat = flat_runs.find(series.readings, first.cuts, plain.hold())
  if flat.is_empty() { return first }

  // An outage can make that look misplace its ends, or miss them or another jump. So second, start
  // over, knowing which readings are flat.
  wary = Search { series, named, flat }
  if wary.look() is some(second)
      and flat_runs.are_confirmed(series, second.cuts, second.fit, not first.cuts.is_empty()) {
    return second
  }

  // Failing that, keep the first look's jumps, and fit around any dead stretch that they mark off.
  fit = outages.fit_around(series, first.cuts) else return first
  wary.weeded(Outcome { cuts: first.cuts, fit })
}

// Takes the seasons from a calm fit, proposes the edges that they leave, settles those, and then
// tries the traces of any that are still hidden. Returns none if the arithmetic overflows, or too
// few readings are left without the flat ones.
fn Search.look(self) -> Outcome? {
  claim if result is some(outcome) { is_answer(@series, @named, outcome) }

  calm = try @calm_fit()
  outcome = try @settle(@propose(calm, calm.spread), calm.spread)
  @retry_from_traces(outcome, calm.spread) else outcome
}

// Fits the series without its flat readings and its sudden rises, so that no jump can bend it.
fn Search.calm_fit(self) -> Fit? {
  claim if result is some(fit) { fit.has_shape(@series, @named.size) }

  seasonal = try @series.readings_without(at => @flat.has(at))
  spliced = splice.without_sudden_rises(@series.with_readings(seasonal))
  Fit.find(@series.with_readings(spliced), @named)
}

// Returns the named jumps in order, with the edges that this fit's seasons leave between them.
fn Search.propose(self, fit: Fit, calm_spread: [F64]) -> List<Size> {
  proved require fit.components.has_size(@series.readings.size)
    and fit.spread.size == @series.readings.size
    and calm_spread.size == @series.readings.size

  claim @suits(result)

  // A jump that a fit doesn't have widens its spread, and would hide in that. The calm fit limits
  // it, but loosely, since a spread that's too narrow would make a sound reading wild.
  least = max(@series.least_spread, fit.least_miss)
  var points = gaps.observed_points(@series.readings), spread = List.filled(calm_spread.size, least)
  for edit point in points {
    at = point.at
    spread[at] = max(
      min(fit.spread[at], 2.0 * calm_spread[at]),
      max(least, rounding_error * point.value.abs()),
    )

    if not @flat.has(at) {
      point.value -= fit.components.seasons.sum(values => values[at])
    }
  }

  flat = edges.Flat { positions: @flat, swing: fit.components.swing() }
  var cuts = copy @named
  for stretch in points.chunks_by(point => stretch_of(point.at, @named)) {
    cuts.append(edges.find(stretch, spread, flat, @hold()))
  }

  cuts.sort()
  cuts
}

// Starts from these cuts, and fits and proposes in turn until the two agree.
fn Search.settle(self, cuts: [Size], calm_spread: [F64]) -> Outcome? {
  proved require @suits(cuts) and calm_spread.size == @series.readings.size

  claim if result is some(outcome) { is_answer(@series, @named, outcome) }

  var outcome = try @fit_with(cuts)
  for round in 1..=max_rounds {
    invariant @suits(outcome.cuts) and @is_fitted(outcome)

    var proposed = @propose(outcome.fit, calm_spread)

    // No later round could confirm a new one.
    if round == max_rounds {
      fitted = Set.of(outcome.cuts)
      proposed.retain(at => fitted.has(at))
    }

    if proposed == outcome.cuts { break }
    outcome = try @fit_with(proposed)
  }

  @weeded(outcome)
}

// With no flat readings, no stretch is taken for dead. One that's only being tried could change the
// jumps.
fn Search.fit_with(self, cuts: [Size]) -> Outcome? {
  claim if result is some(outcome) { outcome.cuts == cuts and @is_fitted(outcome) }

  fit = if @flat.is_empty() { Fit.find(@series, cuts) } else { outages.best_fit(@series, cuts) }
  Outcome { cuts, fit: try fit }
}

// With few repeats or many gaps, a jump can hide in the seasons and the spread of a fit that lacks
// it. It leaves a trace in the remainder, so this starts over from a fit with a cut at each trace.
// Returns none unless that leads to other jumps, which fit better.
fn Search.retry_from_traces(self, outcome: Outcome, calm_spread: [F64]) -> Outcome? {
  proved require @is_fitted(outcome) and calm_spread.size == @series.readings.size

  claim if result is some(better) { is_answer(@series, @named, better) }

  least = max(@series.least_spread, outcome.fit.least_miss)
  traced = traces.find(@remainder(outcome), least, @hold())
  if traced.is_empty() { return none }

  var cuts = (outcome.cuts + traced).sorted()
  cuts.dedup()
  trial = try @fit_with(cuts)
  proposed = @propose(trial.fit, calm_spread)
  if proposed == outcome.cuts { return none }

  other = try @settle(proposed, calm_spread)
  if @is_better(other, outcome) { other } else { none }
}

// In a few repeats, a jump and a bent season can also mimic a run of wild readings. But they then
// leave a wide spread, or leave another run out. So it takes a fit that does neither.
fn Search.is_better(self, other: Outcome, first: Outcome) -> Bool {
  proved require @suits(other.cuts) and @is_fitted(other) and @is_fitted(first)

  (first_cuts, first_wild) = (Set.of(first.cuts), Set.of(@wild_in(first)))
  newly_wild = Set.of(@wild_in(other).filter(at => not first_wild.has(at)))
  for index, at in other.cuts {
    if first_cuts.has(at) { continue }
    is_narrower = other.fit.spread[at] < narrowing * first.fit.spread[at]
    if not (is_narrower and @is_over(clear_spreads, other, index)) { return false }
  }

  other.cuts.any(at => not first_cuts.has(at)) and not newly_wild.any(at => newly_wild.has(at - 1))
}

fn Search.wild_in(self, outcome: Outcome) -> List<Size> {
  proved require @is_fitted(outcome)

  spread = outcome.fit.spread.map(local => max(local, @series.least_spread))
  wildness.unusual(@remainder(outcome), spread, least_spreads).map(at => Size(at))
}

// Returns what a fit leaves of the readings, or none where they're flat.
fn Search.remainder(self, outcome: Outcome) -> List<F64?> {
  proved require @is_fitted(outcome)

  claim result.size == @series.readings.size

  var remainder = outcome.fit.components.remainder(@series.readings)
  for at, edit rest in remainder {
    if @flat.has(at) { rest = none }
  }

  remainder
}

// Drops the found jumps that break a rule in their own fit, until none does.
fn Search.weeded(self, take outcome: Outcome) -> Outcome? {
  proved require @suits(outcome.cuts) and @is_fitted(outcome)

  claim if result is some(sound) { is_answer(@series, @named, sound) }

  named = Set.of(@named)
  loop {
    invariant @suits(outcome.cuts) and @is_fitted(outcome)
    decreases outcome.cuts.size

    var kept = List<Size>(), is_done = true
    for index, at in outcome.cuts {
      invariant kept.size <= index and (is_done or kept.size < index)
      invariant are_places(kept, @series.readings.size)
        and every k in kept { outcome.cuts[..index].has(k) }
      invariant every i in 0..index {
        if @named.has(outcome.cuts[i]) { kept.has(outcome.cuts[i]) }
      }

      invariant if is_done {
        every i in 0..index {
          @named.has(outcome.cuts[i]) or is_worthy(@series, outcome, i)
        }
      }

      if named.has(at) {
        kept.push(at)
      } else if not @has_room(outcome.cuts, index) or not @is_over(least_spreads, outcome, index) {
        is_done = false
      } else if @is_over(margin * least_spreads, outcome, index) {
        kept.push(at)
      }
    }

    if is_done { return outcome }
    outcome = try @fit_with(kept)
  }
}

// Whether a jump is at an observed reading, with a long enough stretch on each side.
fn Search.has_room(self, cuts: [Size], index: Size) -> Bool {
  proved require index < cuts.size and are_places(cuts, @series.readings.size)

  at = cuts[index]
  from = if index > 0 { cuts[index - 1] } else { 0 }
  to = if index + 1 < cuts.size { cuts[index + 1] } else { @series.readings.size }
  @series.readings[at] is not none
    and stretches.observed(@series.readings, from, at) >= @hold()
    and stretches.observed(@series.readings, at, to) >= @hold()
}

fn Search.is_over(self, spreads: F64, outcome: Outcome, index: Size) -> Bool {
  proved require index < outcome.cuts.size and @suits(outcome.cuts) and @is_fitted(outcome)

  spread = max(outcome.fit.spread[outcome.cuts[index]], @series.least_spread)
  outcome.fit.components.jump_sizes[index].abs() > spreads * spread
}

// How many observed readings a stretch beside a found jump needs.
fn Search.hold(self) -> Int { max(@series.trend_window / 2 + 1, stretches.min_readings) }

// Whether these are positions in a series of this size, in order.
pub spec fn are_places(cuts: [Size], size: Int) -> Bool {
  every later in 0..cuts.size {
    cuts[later] < size and every earlier in 0..later { cuts[earlier] <= cuts[later] }
  }
}

// Whether an outcome fits the series, and has the named jumps, and its others keep their rules.
pub spec fn is_answer(series: Series, named: [Size], outcome: Outcome) -> Bool {
  outcome.fit.has_shape(series, outcome.cuts.size)
    and are_places(outcome.cuts, series.readings.size)
    and (every at in named { outcome.cuts.has(at) })
    and every index, at in outcome.cuts { named.has(at) or is_worthy(series, outcome, index) }
}

// Whether a jump keeps the rules for a found one.
pub spec fn is_worthy(series: Series, outcome: Outcome, index: Int) -> Bool {
  (readings, cuts) = (series.readings, outcome.cuts)
  0 <= index < cuts.size
    and index < outcome.fit.components.jump_sizes.size
    and cuts[index] < min(readings.size, outcome.fit.spread.size)
    and readings[cuts[index]] is not none
    and outcome.fit.components.jump_sizes[index].abs()
      > 5.0 * max(outcome.fit.spread[cuts[index]], series.least_spread)
    and stretches.is_long(
      readings,
      if index > 0 { cuts[index - 1] } else { 0 },
      cuts[index],
      series.trend_window,
    )
    and stretches.is_long(
      readings,
      cuts[index],
      if index + 1 < cuts.size { cuts[index + 1] } else { readings.size },
      series.trend_window,
    )
}

spec fn Search.suits(self, cuts: [Size]) -> Bool {
  are_places(cuts, @series.readings.size) and every at in @named { cuts.has(at) }
}

spec fn Search.is_fitted(self, outcome: Outcome) -> Bool {
  outcome.fit.has_shape(@series, outcome.cuts.size)
}
