// The passes that finish a fit, by local regression on the readings that have weight.
import ./components { Components }
import ./facts { Facts }
import ./loess
import ./stretches

// With fewer repeats than this, a line through each position of a cycle would fit the noise, so the
// pattern is only averaged.
const min_repeats_for_line = 6

// Makes one pass, over the seasons and then the trend.
pub fn refine(edit components: Components, facts: Facts, weights: [F64?]) {
  proved require components.suits(facts) and facts.series.is_matched_by(weights)

  claim components.suits(facts)

  for index in facts.series.shortest_first() {
    has_line = facts.observed_repeats(index) >= min_repeats_for_line
    components.refit_season(
      index,
      facts,
      weights,
      :by_regression(if has_line { :line } else { :level }),
    )
  }

  refine_trend(edit components, facts, weights)
}

pub fn refine_trend(edit components: Components, facts: Facts, weights: [F64?]) {
  proved require components.suits(facts) and facts.series.is_matched_by(weights)

  claim components.suits(facts)

  // The trend is taken to be straight for this far on each side of a position.
  reach = min(facts.series.trend_window, components.trend.size) / 2
  if not facts.cuts.is_empty() {
    components.refine_jump_sizes(facts, weights, max(reach, stretches.min_readings), :by_regression)
  }

  trusted = components.left_for_curve(facts, weights)
  if trusted.is_empty() { every_reading_is_wild() }
  components.trend =
    loess.smooth(trusted, components.trend.size, facts.series.trend_window, :line, reach)
  stretches.shift(edit components.trend, facts.cuts, stretches.heights(components.jump_sizes))
}

// The spread is set by the upper quartile of the misses, so most readings keep their weight.
pub fn every_reading_is_wild() -> never { panic("some reading keeps its weight") }
