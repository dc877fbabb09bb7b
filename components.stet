// The trend and the seasons while they're being fitted, and the ways to estimate them that the
// stages of a fit share. Each is estimated from what the others leave unexplained.
import ./curve { Point }
import ./facts { Facts }
import ./jump_sizes
import ./lines
import ./loess
import ./medians
import ./season
import ./stretches
import ./wildness

// How many repeats a change in a pattern is assumed to go on for, past the last reading of it. The
// change comes from so few readings that following it further adds more error than it removes.
const season_reach = 1

// The seasons are in the order of the cycles. The trend jumps by one of the sizes at each cut.
pub data Components { trend: List<F64>, jump_sizes: List<F64>, seasons: List<List<F64>> }

// How each position of a cycle is smoothed. Medians and means are taken over a block of repeats.
pub type Smoother = by_medians(Block) | by_means(Block) | by_regression(loess.Shape)
pub type Block = Int where it >= 1

// The trend and the seasons added together.
pub fn Components.total_at(self, at: Size) -> F64 {
  proved require at < @trend.size and every values in @seasons { at < values.size }

  var total = @trend[at]
  for values in @seasons { total += values[at] }
  total
}

pub fn Components.remainder(self, readings: [F64?]) -> List<F64?> {
  proved require @has_size(readings.size)

  List.filled_by(readings.size, at => readings[at].map(reading => reading - @total_at(at)))
}

// Whether any remainder is NaN or infinite.
pub fn has_overflowed(remainder: [F64?]) -> Bool {
  remainder.any(rest => rest is some(value) and not value.is_finite())
}

// Whether the total is finite at each missing reading, which has no remainder to show an overflow.
pub fn Components.can_fill_gaps(self, readings: [F64?]) -> Bool {
  proved require @has_size(readings.size)

  for at, reading in readings {
    if reading is none and not @total_at(at).is_finite() { return false }
  }

  true
}

// Returns the sum of the seasons' ranges.
pub fn Components.swing(self) -> F64 {
  var swing = 0.0
  for values in @seasons {
    if values.min() is some(low) and values.max() is some(high) { swing += high - low }
  }

  swing
}

// Returns how far the fit moves from one position to the next, on average.
pub fn Components.mean_step(self) -> F64 {
  proved require @trend.size >= 1 and @has_size(@trend.size)

  var mean = 0.0, previous = @total_at(0)
  for at in 0..@trend.size {
    total = @total_at(at)
    mean += (total - previous).abs() / F64(@trend.size)
    previous = total
  }

  mean
}

// Takes the jumps so far out of a value for each position.
pub fn Components.remove_jumps(self, edit values: [F64], cuts: [Size]) {
  proved require @jump_sizes.size == cuts.size

  stretches.shift(edit values, cuts, stretches.heights(@jump_sizes).map(height => -height))
}

// Estimates one season anew, from the points that have weight at each position.
pub fn Components.refit_season(
  edit self,
  index: Int,
  facts: Facts,
  weights: [F64?],
  smoother: Smoother,
) {
  proved require @suits(facts) and facts.series.is_matched_by(weights)
  proved require 0 <= index < facts.series.cycles.size

  claim @suits(facts)

  c = facts.series.cycles[index]
  shorter = facts.series.lengths().filter(other => other < c.length)
  values = @left_for(@seasons[index], facts.series.readings)
  slack = wildness.full_weight_within * facts.series.least_spread
  @seasons[index] = season.estimate(values, weights, c.length, shorter, slack, (points, size) => {
    trusted = points.filter(point => point.weight > 0.0)

    // Readings that are all wild still say more about their position than its neighbors do.
    if trusted.is_empty() { return medians.smooth(points, size, c.window) }
    match smoother {
      :by_medians(block) => medians.smooth_to_ends(trusted, size, block)
      :by_means(block) => loess.smooth(trusted, size, block, :level, season_reach)
      :by_regression(shape) => loess.smooth(trusted, size, c.window, shape, season_reach)
    }
  })
}

// Measures the trend's jumps anew, from `reach` readings with weight on each side of a cut.
pub fn Components.refine_jump_sizes(
  edit self,
  facts: Facts,
  weights: [F64?],
  reach: Size,
  method: lines.Method,
) {
  proved require @suits(facts) and facts.series.is_matched_by(weights) and reach >= 1

  claim @suits(facts)

  errors = jump_sizes.measure(@left_for_curve(facts, weights), facts.cuts, reach, method)
  stretches.shift(edit @trend, facts.cuts, stretches.heights(errors))
  for index, edit size in @jump_sizes { size += errors[index] }
}

// Returns the readings that have weight, less the seasons and the trend's jumps.
pub fn Components.left_for_curve(self, facts: Facts, weights: [F64?]) -> List<Point> {
  proved require @suits(facts) and facts.series.is_matched_by(weights)

  var values = @left_for(@trend, facts.series.readings), trusted = List<Point>()
  @remove_jumps(edit values, facts.cuts)
  for at, value in values {
    if weights[at] is some(weight) and weight > 0.0 { trusted.push(Point { at, value, weight }) }
  }

  trusted
}

// Returns the readings less every component but this one. A missing reading gives a 0, which has
// no weight and so is never used.
fn Components.left_for(self, component: [F64], readings: [F64?]) -> List<F64> {
  proved require @has_size(readings.size) and component.size == readings.size

  List.filled_by(readings.size, at => {
    if readings[at] is some(reading) { reading - @total_at(at) + component[at] } else { 0.0 }
  })
}

// Whether there's a season for each cycle and a size for each cut, and every component is as long
// as the readings.
pub spec fn Components.suits(self, facts: Facts) -> Bool {
  @seasons.size == facts.series.cycles.size
    and @jump_sizes.size == facts.cuts.size
    and @has_size(facts.series.readings.size)
}

pub spec fn Components.has_size(self, size: Int) -> Bool {
  @trend.size == size and every values in @seasons { values.size == size }
}
