// What one fit knows about its series before the first pass.
import ./cycle
import ./rounding
import ./series { Series, can_fit }

pub type Facts {
  pub readonly series: Series,
  // These are in order.
  pub readonly cuts: [Size],
  // For each cycle, how many readings make up one repeat.
  pub readonly per_repeat: List<Int>,
  // The noise that rounding keeps out of the remainders.
  pub readonly hidden_noise: F64,
}
  claim @per_repeat.size == @series.cycles.size and every count in @per_repeat { count >= 1 }

pub fn Facts.new(series: Series, cuts: [Size]) -> Facts {
  (readings, length) = (series.readings, series.longest())
  var hidden_noise = rounding.hidden_noise(readings, length, [])

  // A jump can break most of the ties, but the steps of a rounded reading have to count as well.
  if not cuts.is_empty() {
    hidden_noise = max(hidden_noise, rounding.hidden_noise(readings, length, cuts))
  }

  per_repeat = series.cycles.map(c => cycle.readings_per_repeat(readings, c.length))
  Facts { series, cuts, per_repeat, hidden_noise }
}

// Returns the same facts about readings that stand in for these, and hide this much noise.
pub fn Facts.with_readings(self, readings: [F64?], hidden_noise: F64) -> Facts {
  proved require can_fit(readings, @series.cycles)

  Facts { ..self, series: @series.with_readings(readings), hidden_noise }
}

// How many whole repeats of a cycle the observed readings would fill.
pub fn Facts.observed_repeats(self, index: Int) -> Int {
  proved require 0 <= index < @series.cycles.size

  @series.observed() / @per_repeat[index]
}

// A cycle with closed positions has a gap in every repeat. This is the length of the longest such
// cycle, or 0 if there's none.
pub fn Facts.usual_gap(self) -> Int {
  var gap = 0
  for index, c in @series.cycles {
    if @per_repeat[index] < c.length { gap = max(gap, c.length) }
  }

  gap
}
