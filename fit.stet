// A finished fit of a series with given cuts, and the stages that lead to one.
import ./components { Components, has_overflowed }
import ./dropouts
import ./facts { Facts }
import ./leveling
import ./regression
import ./rough
import ./series { Series }
import ./spreads { rounding_error }
import ./stretches
import ./untangle

const regression_passes = 12

// A finished fit, its trend without the jumps, and how far an ordinary reading is from it, around
// each position. The least miss could be the fit's own error, or come from rounding.
pub data Fit { components: Components, underlying: List<F64>, spread: List<F64>, least_miss: F64 }

// Fits a trend and a season for each cycle. Returns none if the arithmetic overflows on the way.
// The least spread counts in the readings' weights, but the fit's spread may be under it. If the
// readings are part of a series that's steady with dropouts, `steady_whole` is its value.
pub fn Fit.find(series: Series, cuts: [Size], steady_whole: F64? = none) -> Fit? {
  claim if result is some(fit) { fit.has_shape(series, cuts.size) }

  // A steady value with dropouts is always fitted in percent. In its own units a small drop would
  // pass for rounding, and rounding errors could settle a tie another way.
  if (steady_whole else dropouts.steady_value(series.readings)) is some(steady)
      and steady != 100.0 {
    percents = series.readings.map(reading => reading.map(value => value / steady * 100.0))
    least_spread = series.least_spread / steady * 100.0
    in_percent = Series.new(percents, series.cycles, series.trend_window, least_spread)
    fit = try run_leveled(Facts.new(in_percent, cuts))
    return fit.percent_of(steady)
  }

  run_leveled(Facts.new(series, cuts))
}

// Fits each stretch as a distance from its median reading.
fn run_leveled(facts: Facts) -> Fit? {
  claim if result is some(fit) { fit.has_shape(facts.series, facts.cuts.size) }

  if facts.cuts.is_empty() { return run_passes(facts) }
  bases = stretches.medians_or_zero(facts.series.readings, facts.cuts)
  leveled = leveling.without_bases(facts.series, facts.cuts, bases)
  var fit =
    try run_passes(facts.with_readings(leveled, leveling.hidden_noise(facts, leveled, bases)))
  fit.shift(facts.cuts, bases)
  fit
}

fn run_passes(facts: Facts) -> Fit? {
  claim if result is some(fit) { fit.has_shape(facts.series, facts.cuts.size) }

  var components = rough.start(facts)
  if not facts.series.has_nested_cycles() { untangle.seasons(edit components, facts) }
  rough.follow_lasting_changes(edit components, facts, try spreads.weights(components, facts))
  for _ in 0..regression_passes {
    regression.refine(edit components, facts, try spreads.weights(components, facts))
  }

  spread = spreads.estimate(components, facts, components.remainder(facts.series.readings))
  var underlying = copy components.trend
  components.remove_jumps(edit underlying, facts.cuts)
  Fit { components, underlying, spread, least_miss: spreads.least_miss(components, facts) }
}

// Moves the trend by a height for each stretch, which goes into the jumps between them.
pub fn Fit.shift(edit self, cuts: [Size], heights: [F64]) {
  proved require heights.size == cuts.size + 1 and @components.jump_sizes.size == cuts.size
  proved require @spread.size == @components.trend.size

  stretches.shift(edit @components.trend, cuts, heights)
  for index, edit size in @components.jump_sizes { size += heights[index + 1] - heights[index] }
  for edit value in @underlying { value += heights[0] }

  // A higher level is rounded more coarsely.
  for at, edit local in @spread {
    local = max(local, rounding_error * @components.trend[at].abs())
  }
}

// Whether nothing has overflowed, in the fit or in what it leaves of the readings.
pub fn Fit.is_finite(self, readings: [F64?]) -> Bool {
  proved require @components.has_size(readings.size)

  are_finite(@components.trend)
    and are_finite(@components.jump_sizes)
    and are_finite(@underlying)
    and are_finite(@spread)
    and @components.seasons.all(values => are_finite(values))
    and not has_overflowed(@components.remainder(readings))
    and @components.can_fill_gaps(readings)
}

fn are_finite(values: [F64]) -> Bool { values.all(value => value.is_finite()) }

// Takes each number as a percentage of `whole`, and returns what that comes to.
fn Fit.percent_of(self, whole: F64) -> Fit {
  trend = percent_of(@components.trend, whole)
  seasons = @components.seasons.map(values => percent_of(values, whole))
  components = Components { trend, jump_sizes: percent_of(@components.jump_sizes, whole), seasons }
  Fit {
    components,
    underlying: percent_of(@underlying, whole),
    spread: percent_of(@spread, whole),
    least_miss: @least_miss / 100.0 * whole,
  }
}

fn percent_of(percents: [F64], whole: F64) -> List<F64> {
  percents.map(percent => percent / 100.0 * whole)
}

pub spec fn Fit.has_shape(self, series: Series, cuts: Int) -> Bool {
  @components.seasons.size == series.cycles.size
    and @components.jump_sizes.size == cuts
    and @components.has_size(series.readings.size)
    and @underlying.size == series.readings.size
    and @spread.size == series.readings.size
}
