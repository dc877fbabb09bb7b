// The passes that take turns at estimating each season and the trend, each from what the others
// leave unexplained.
import ./curve { Point }
import ./cycle
import ./dropouts
import ./facts { Facts }
import ./gaps
import ./jump_sizes
import ./lines
import ./loess
import ./medians
import ./season
import ./series { Series, can_fit }
import ./stretches { is_cut_between, stretch_of }
import ./wildness { Repeats }

const median_passes = 5
const regression_passes = 12

// Before this pass the rough seasons are still sharing out the pattern. A jump's size would take up
// their error, and in a short series they would then keep it.
const first_pass_for_jumps = 3

// Untangling takes at most this many passes. Its slack ends at this many times the upper quartile
// of the misses, and it's done once no miss changes by over this share of that. All three were
// chosen by simulation.
const max_untangling_passes = 100
const final_slack = 2.0
const settled = 0.02

// With fewer repeats than this, a line through each position of a cycle would fit the noise, so the
// pattern is only averaged.
const min_repeats_for_line = 6

// How many repeats a change in a pattern is assumed to go on for, past the last reading of it. The
// change comes from so few readings that following it further adds more error than it removes.
const season_reach = 1

// The share of a value that the fit may be off by, from rounding alone.
pub const rounding_error = 1e-14

// The seasons are in the order of the cycles. The trend jumps by one of the sizes at each cut.
pub data Components { trend: List<F64>, jump_sizes: List<F64>, seasons: List<List<F64>> }

// A finished fit, its trend without the jumps, and how far an ordinary reading is from it, around
// each position. The least miss could be the fit's own error, or come from rounding.
pub data Fit { components: Components, underlying: List<F64>, spread: List<F64>, least_miss: F64 }

// How each position of a cycle is smoothed. Medians and means are taken over a block of repeats.
type Smoother = by_medians(Block) | by_means(Block) | by_regression(loess.Shape)
type Block = Int where it >= 1

// Fits a trend and a season for each cycle. Returns none if the arithmetic overflows on the way.
// The least spread counts in the readings' weights, but the fit's spread may be under it. If the
// readings are part of a series that's steady with dropouts, `steady_whole` is its value.
pub fn Fit.find(series: Series, cuts: [Size], steady_whole: F64? = none) -> Fit? {
  claim if result is some(fit) { fit.has_shape(series, cuts.size) }

  // A steady value with dropouts is always fitted in percent. In its own units a small drop would
  // pass for rounding, and rounding errors could settle a tie another way.
  if (steady_whole else dropouts.steady_value(series.readings)) is some(steady)
      and steady != 100.0 {
    percents = series.readings.map(reading => reading.map(value => value / steady * 100.0))
    least_spread = series.least_spread / steady * 100.0
    in_percent = Series.new(percents, series.cycles, series.trend_window, least_spread)
    fit = try run_leveled(Facts.new(in_percent, cuts))
    return fit.percent_of(steady)
  }

  run_leveled(Facts.new(series, cuts))
}

// Whether nothing has overflowed, in the fit or in what it leaves of the readings.
pub fn Fit.is_finite(self, readings: [F64?]) -> Bool {
  proved require @components.has_size(readings.size)

  are_finite(@components.trend)
    and are_finite(@components.jump_sizes)
    and are_finite(@underlying)
    and are_finite(@spread)
    and @components.seasons.all(values => are_finite(values))
    and not has_overflowed(@components.remainder(readings))
}

fn are_finite(values: [F64]) -> Bool { values.all(value => value.is_finite()) }

fn has_overflowed(remainder: [F64?]) -> Bool {
  remainder.any(rest => rest is some(value) and not value.is_finite())
}

// Takes each number as a percentage of `whole`, and returns what that comes to.
fn Fit.percent_of(self, whole: F64) -> Fit {
  trend = percent_of(@components.trend, whole)
  seasons = @components.seasons.map(values => percent_of(values, whole))
  components = Components { trend, jump_sizes: percent_of(@components.jump_sizes, whole), seasons }
  Fit {
    components,
    underlying: percent_of(@underlying, whole),
    spread: percent_of(@spread, whole),
    least_miss: @least_miss / 100.0 * whole,
  }
}

fn percent_of(percents: [F64], whole: F64) -> List<F64> {
  percents.map(percent => percent / 100.0 * whole)
}

// Fits each stretch as a distance from its median reading. The passes then see the same numbers
// however large the jumps are, and nothing in them is lost to rounding.
fn run_leveled(facts: Facts) -> Fit? {
  claim if result is some(fit) { fit.has_shape(facts.series, facts.cuts.size) }

  cuts = facts.cuts
  if cuts.is_empty() { return run_passes(facts) }

  bases = stretches.medians_or_zero(facts.series.readings, cuts)
  readings = without_bases(facts.series, cuts, bases)
  var hidden_noise = facts.hidden_noise
  for at, reading in readings {
    if reading is not none {
      hidden_noise = max(hidden_noise, blur(bases[stretch_of(at, cuts)]))
    }
  }

  var fit = try run_passes(facts.with_readings(readings, hidden_noise))
  stretches.shift(edit fit.components.trend, cuts, bases)
  for index, edit size in fit.components.jump_sizes { size += bases[index + 1] - bases[index] }
  for edit value in fit.underlying { value += bases[0] }
  for at, edit local in fit.spread {
    local = max(local, rounding_error * fit.components.trend[at].abs())
  }

  fit
}

// Returns the readings less the base of each one's stretch.
fn without_bases(series: Series, cuts: [Size], bases: [F64]) -> List<F64?> {
  proved require bases.size == cuts.size + 1

  claim result.size == series.readings.size and can_fit(result, series.cycles)

  leveled = List.filled_by(
    series.readings.size,
    at => series.readings[at].map(value => value - bases[stretch_of(at, cuts)]),
  )

  // A huge jump can round its readings flat, and they would then say that there are no seasons. So
  // they're left out, if the rest can do without them.
  distances = leveled.map(miss => miss.map(value => value.abs()))
  swing = stretches.medians_or_zero(distances, cuts).max() else return leveled
  sharp = series.with_readings(leveled)
    .readings_without(at => 0.0 < swing <= blur(bases[stretch_of(at, cuts)]))
  sharp else leveled
}

// Returns how far apart the F64s can be around this one.
fn blur(value: F64) -> F64 { F64.epsilon() * value.abs() }

fn run_passes(facts: Facts) -> Fit? {
  claim if result is some(fit) { fit.has_shape(facts.series, facts.cuts.size) }

  zeros = List.filled(facts.series.readings.size, 0.0)
  var components = Components {
    trend: zeros,
    jump_sizes: List.filled(facts.cuts.size, 0.0),
    seasons: List.filled(facts.series.cycles.size, zeros),
  }

  // A regression can't be the start. It would smear a huge reading over its neighbors, and then
  // they would all look wild.
  for pass in 0..median_passes {
    if pass == 0 and (facts.series.has_nested_cycles() or not facts.cuts.is_empty()) {
      components.trend = straight_trend(facts)
      components.level_stretches(facts)
    } else {
      // A whole window on each side outvotes an outage that's too short to go into the trend.
      if pass >= first_pass_for_jumps and not facts.cuts.is_empty() {
        components.refine_jump_sizes(
          facts,
          facts.series.full_weights(),
          min(facts.series.trend_window, zeros.size),
          :by_medians,
        )
      }

      components.refine_trend_by_medians(facts)
    }

    components.refine_seasons_by_medians(facts)
  }

  if not facts.series.has_nested_cycles() {
    rough = copy components
    components.untangle_seasons(facts)

    // Its sums are longer than the later passes' are, and mustn't be what overflows.
    if has_overflowed(components.remainder(facts.series.readings)) { components = rough }
  }

  components.follow_lasting_changes(facts, try components.weights(facts))
  for _ in 0..regression_passes {
    components.refine_by_regression(facts, try components.weights(facts))
  }

  spread = components.spreads(facts, components.remainder(facts.series.readings))
  var underlying = copy components.trend
  stretches.shift(
    edit underlying,
    facts.cuts,
    stretches.heights(components.jump_sizes).map(height => -height),
  )
  Fit { components, underlying, spread, least_miss: components.least_miss(facts) }
}

// The trend and the seasons added together.
pub fn Components.total_at(self, at: Size) -> F64 {
  proved require at < @trend.size and every values in @seasons { at < values.size }

  var total = @trend[at]
  for values in @seasons { total += values[at] }
  total
}

pub fn Components.remainder(self, readings: [F64?]) -> List<F64?> {
  proved require @has_size(readings.size)

  List.filled_by(readings.size, at => readings[at].map(reading => reading - @total_at(at)))
}

// Returns how far an ordinary reading is from the fit, around each position.
fn Components.spreads(self, facts: Facts, remainder: [F64?]) -> List<F64> {
  proved require @suits(facts) and any rest in remainder { rest is not none }

  claim result.size == remainder.size

  scale = allowance(facts)
  least = @least_miss(facts)
  by_position = facts.series.cycles.map(c => Repeats {
    length: c.length,
    count: facts.series.voting_repeats(c),
  })

  spreads = wildness.spreads(remainder, facts.series.trend_window, by_position, facts.usual_gap())
  spreads.map(spread => max(spread * scale, least))
}

fn Components.least_miss(self, facts: Facts) -> F64 {
  proved require @suits(facts)

  max(@precision(), facts.hidden_noise)
}

// Returns the factor by which the remainders may understate the noise.
fn allowance(facts: Facts) -> F64 {
  // A fit follows some of the noise, so the remainders keep only a share of its variance.
  observed = F64(facts.series.observed())
  var share = 1.0 - max(loess.own_share(facts.series.trend_window), 2.0 / observed)
  for index, c in facts.series.cycles {
    share *= 1.0 - max(loess.own_share(c.window), F64(facts.per_repeat[index]) / observed)
  }

  share = max(share * (1.0 - F64(facts.cuts.size) / observed), 0.1)

  // A handful of remainders can also be small by luck. The 5 was chosen by simulation.
  (1.0 + 5.0 / (observed * share)) / share.sqrt()
}

// Returns the size of a miss that could be the fit's own error, from rounding or from stopping
// after so many passes. Without it, such errors would look wild in a series that has no noise.
fn Components.precision(self) -> F64 {
  proved require @trend.size >= 1 and @has_size(@trend.size)

  var largest = 0.0
  for at in 0..@trend.size { largest = max(largest, @total_at(at).abs()) }
  rounding_error * largest + 1e-3 * @mean_step() + F64.smallest_normal()
}

// Returns how far the fit moves from one position to the next, on average.
fn Components.mean_step(self) -> F64 {
  proved require @trend.size >= 1 and @has_size(@trend.size)

  var mean = 0.0, previous = @total_at(0)
  for at in 0..@trend.size {
    total = @total_at(at)
    mean += (total - previous).abs() / F64(@trend.size)
    previous = total
  }

  mean
}

// Returns each reading's weight for the next pass, which is full for most of them. Returns none if
// an overflow has left nothing to judge them by. No spread is taken to be under the series' least.
fn Components.weights(self, facts: Facts) -> List<F64?>? {
  proved require @suits(facts)

  claim if result is some(weights) { facts.series.is_matched_by(weights) }

  remainder = @remainder(facts.series.readings)
  if has_overflowed(remainder) { return none }
  spreads = @spreads(facts, remainder)
  if spreads.any(spread => not spread.is_finite()) { return none }

  List.filled_by(
    remainder.size,
    at => remainder[at].map(
      rest => wildness.weight(rest, max(spreads[at], facts.series.least_spread))
    ),
  )
}

// Returns a straight line through the readings. The medians of blocks would take part of a pattern
// for a slope, and in a short series the misses from that would hide a wild reading. So the slope
// comes from pairs of readings at one position of the longest cycle, between which the patterns
// cancel if the cycles are nested. No pair has a cut between its readings.
fn straight_trend(facts: Facts) -> List<F64> {
  claim result.size == facts.series.readings.size

  (length, points) = (facts.series.longest(), gaps.observed_points(facts.series.readings))
  var slopes = List<F64>(), latest = List<Point?>.filled(length, none)
  for point in points {
    (at, value) = (point.at, point.value)
    if latest[at % length] is some(earlier) and not is_cut_between(earlier.at, at, facts.cuts) {
      slopes.push((value - earlier.value) / F64(at - earlier.at))
    }

    latest[at % length] = point
  }

  slope = if slopes.is_empty() {
    jump_sizes.slope_around(facts.series.readings, facts.cuts, length)
  } else {
    medians.median(edit slopes)
  }

  level = lines.level(points, slope, origin: 0, method: :by_medians)
  List.filled_by(facts.series.readings.size, at => level + slope * F64(at))
}

// Moves each stretch of a trend that has no jumps yet to the level of its readings.
fn Components.level_stretches(edit self, facts: Facts) {
  proved require @suits(facts)

  claim @suits(facts)

  if facts.cuts.is_empty() { return }
  heights =
    jump_sizes.line_up(@remainder(facts.series.readings), facts.cuts, facts.series.longest())
  stretches.shift(edit @trend, facts.cuts, heights)
  @jump_sizes = List.filled_by(@jump_sizes.size, i => heights[i + 1] - heights[i])
}

// Measures the trend's jumps anew, from `reach` readings with weight on each side of a cut.
fn Components.refine_jump_sizes(
  edit self,
  facts: Facts,
  weights: [F64?],
  reach: Size,
  method: lines.Method,
) {
  proved require @suits(facts) and facts.series.is_matched_by(weights) and reach >= 1

  claim @suits(facts)

  errors = jump_sizes.measure(@left_for_curve(facts, weights), facts.cuts, reach, method)
  stretches.shift(edit @trend, facts.cuts, stretches.heights(errors))
  for index, edit size in @jump_sizes { size += errors[index] }
}

// Returns the readings that have weight, less the seasons and the trend's jumps.
fn Components.left_for_curve(self, facts: Facts, weights: [F64?]) -> List<Point> {
  proved require @suits(facts) and facts.series.is_matched_by(weights)

  var values = @left_for(@trend, facts.series.readings), trusted = List<Point>()
  stretches.shift(edit values, facts.cuts, stretches.heights(@jump_sizes).map(height => -height))
  for at, value in values {
    if weights[at] is some(weight) and weight > 0.0 { trusted.push(Point { at, value, weight }) }
  }

  trusted
}

fn Components.refine_trend_by_medians(edit self, facts: Facts) {
  proved require @suits(facts)

  claim @suits(facts)

  // The trend is corrected and not replaced, since a median is only accurate on level ground.
  misses = gaps.observed_points(@remainder(facts.series.readings))

  // A slope takes two blocks, and outvoting a wild reading takes three readings in each.
  block = max(min(facts.series.trend_window, misses.size / 2), 3)
  correction = medians.smooth_to_ends(misses, @trend.size, block)
  for at, edit value in @trend { value += correction[at] }
}

fn Components.refine_seasons_by_medians(edit self, facts: Facts) {
  proved require @suits(facts)

  claim @suits(facts)

  weights = facts.series.full_weights()
  for index in facts.series.shortest_first() {
    block = facts.series.voting_repeats(facts.series.cycles[index])
    @refit_season(index, facts, weights, :by_medians(block))
  }
}

// Medians can't share out the patterns of cycles that don't divide each other. Each takes up some
// of the other's error, most readings then fit exactly, and the medians stay where they are. Means
// do get there, but a wild reading would bend them. So no reading may pull harder than a miss of
// `slack` does, which halves on each pass until it's down to the noise.
fn Components.untangle_seasons(edit self, facts: Facts) {
  proved require @suits(facts)

  claim @suits(facts)

  least = max(@least_miss(facts), facts.series.least_spread)
  var slack = @mean_step(), remainder = @remainder(facts.series.readings)
  remoteness = wildness.remoteness(remainder, facts.series.trend_window, facts.usual_gap())
  for _ in 0..max_untangling_passes {
    invariant @suits(facts) and cycle.has_same_gaps(remainder, facts.series.readings)

    noise = max(final_slack * wildness.upper_quartile(remainder), least)
    slack = max(slack, noise)

    // An overflow leaves nothing to weigh the readings by.
    if not slack.is_finite() or has_overflowed(remainder) { return }

    weights = List.filled_by(
      remainder.size,
      at => remainder[at].map(rest => wildness.capped_weight(rest, slack * remoteness[at])),
    )

    for index in facts.series.shortest_first() {
      @refit_season(
        index,
        facts,
        weights,
        :by_means(facts.series.voting_repeats(facts.series.cycles[index])),
      )
    }

    @refine_trend_by_regression(facts, weights)
    before = replace(edit remainder, @remainder(facts.series.readings))
    if slack == noise and largest_change(before, remainder) <= settled * noise { break }
    slack /= 2.0
  }

  // Of two readings at a position, the means split a miss between both, and the medians blame one.
  @refine_seasons_by_medians(facts)
}

fn largest_change(before: [F64?], after: [F64?]) -> F64 {
  require before.size == after.size

  var largest = 0.0
  for at, rest in after {
    if rest is some(new) and before[at] is some(was) { largest = max(largest, (new - was).abs()) }
  }

  largest
}

// The rough seasons are too stiff for a pattern that changes, and the regression would ignore the
// readings that show the change. So this takes medians once more, a window at a time. It lets in a
// reading with no weight if those a repeat before and after it have none either, unless it misses
// by more than the seasons' whole swing.
fn Components.follow_lasting_changes(edit self, facts: Facts, weights: [F64?]) {
  proved require @suits(facts) and facts.series.is_matched_by(weights)

  claim @suits(facts)

  remainder = @remainder(facts.series.readings)
  swing = @swing()
  for index in facts.series.shortest_first() {
    c = facts.series.cycles[index]

    // With under two windows of readings, these medians would be the rough ones again.
    if facts.observed_repeats(index) / 2 < c.window { continue }

    votes = List.filled_by(remainder.size, at => remainder[at].map(rest => {
      is_lasting = not has_weight(weights, at - c.length) and not has_weight(weights, at + c.length)
      if has_weight(weights, at) or (is_lasting and rest.abs() <= swing) { 1.0 } else { 0.0 }
    }))

    @refit_season(index, facts, votes, :by_medians(c.window))
  }
}

fn has_weight(weights: [F64?], at: Int) -> Bool {
  0 <= at < weights.size and weights[at] is some(weight) and weight > 0.0
}

// Returns the sum of the seasons' ranges.
pub fn Components.swing(self) -> F64 {
  var swing = 0.0
  for values in @seasons {
    if values.min() is some(low) and values.max() is some(high) { swing += high - low }
  }

  swing
}

fn Components.refine_by_regression(edit self, facts: Facts, weights: [F64?]) {
  proved require @suits(facts) and facts.series.is_matched_by(weights)

  claim @suits(facts)

  for index in facts.series.shortest_first() {
    has_line = facts.observed_repeats(index) >= min_repeats_for_line
    @refit_season(index, facts, weights, :by_regression(if has_line { :line } else { :level }))
  }

  @refine_trend_by_regression(facts, weights)
}

fn Components.refine_trend_by_regression(edit self, facts: Facts, weights: [F64?]) {
  proved require @suits(facts) and facts.series.is_matched_by(weights)

  claim @suits(facts)

  // The trend is taken to be straight for this far on each side of a position.
  reach = min(facts.series.trend_window, @trend.size) / 2
  if not facts.cuts.is_empty() {
    @refine_jump_sizes(facts, weights, max(reach, stretches.min_readings), :by_regression)
  }

  trusted = @left_for_curve(facts, weights)
  if trusted.is_empty() { every_reading_is_wild() }
  @trend = loess.smooth(trusted, @trend.size, facts.series.trend_window, :line, reach)
  stretches.shift(edit @trend, facts.cuts, stretches.heights(@jump_sizes))
}

// The spread is set by the upper quartile of the misses, so most readings keep their weight.
pub fn every_reading_is_wild() -> never { panic("some reading keeps its weight") }

// Estimates one season anew, from the points that have weight at each position.
fn Components.refit_season(
  edit self,
  index: Int,
  facts: Facts,
  weights: [F64?],
  smoother: Smoother,
) {
  proved require @suits(facts) and facts.series.is_matched_by(weights)
  proved require 0 <= index < facts.series.cycles.size

  claim @suits(facts)

  c = facts.series.cycles[index]
  shorter = facts.series.lengths().filter(other => other < c.length)
  values = @left_for(@seasons[index], facts.series.readings)
  slack = wildness.full_weight_within * facts.series.least_spread
  @seasons[index] = season.estimate(values, weights, c.length, shorter, slack, (points, size) => {
    trusted = points.filter(point => point.weight > 0.0)

    // Readings that are all wild still say more about their position than its neighbors do.
    if trusted.is_empty() { return medians.smooth(points, size, c.window) }
    match smoother {
      :by_medians(block) => medians.smooth_to_ends(trusted, size, block)
      :by_means(block) => loess.smooth(trusted, size, block, :level, season_reach)
      :by_regression(shape) => loess.smooth(trusted, size, c.window, shape, season_reach)
    }
  })
}

// Returns the readings less every component but this one. A missing reading gives a 0, which has
// no weight and so is never used.
fn Components.left_for(self, component: [F64], readings: [F64?]) -> List<F64> {
  proved require @has_size(readings.size) and component.size == readings.size

  List.filled_by(readings.size, at => {
    if readings[at] is some(reading) { reading - @total_at(at) + component[at] } else { 0.0 }
  })
}

// Whether there's a season for each cycle and a size for each cut, and every component is as long
// as the readings.
spec fn Components.suits(self, facts: Facts) -> Bool {
  @seasons.size == facts.series.cycles.size
    and @jump_sizes.size == facts.cuts.size
    and @has_size(facts.series.readings.size)
}

pub spec fn Components.has_size(self, size: Int) -> Bool {
  @trend.size == size and every values in @seasons { values.size == size }
}

pub spec fn Fit.has_shape(self, series: Series, cuts: Int) -> Bool {
  @components.seasons.size == series.cycles.size
    and @components.jump_sizes.size == cuts
    and @components.has_size(series.readings.size)
    and @underlying.size == series.readings.size
    and @spread.size == series.readings.size
}
