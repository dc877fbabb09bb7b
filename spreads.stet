// How far an ordinary reading is from a fit, and how much each reading counts in the next pass.
import ./components { Components, has_overflowed }
import ./facts { Facts }
import ./loess
import ./wildness { Repeats }

// The share of a value that the fit may be off by, from rounding alone.
pub const rounding_error = 1e-14

// Returns how far an ordinary reading is from the fit, around each position.
pub fn estimate(components: Components, facts: Facts, remainder: [F64?]) -> List<F64> {
  proved require components.suits(facts) and any rest in remainder { rest is not none }

  claim result.size == remainder.size

  scale = allowance(facts)
  least = least_miss(components, facts)
  by_position = facts.series.cycles.map(c => Repeats {
    length: c.length,
    count: facts.series.voting_repeats(c),
  })

  spreads = wildness.spreads(remainder, facts.series.trend_window, by_position, facts.usual_gap())
  spreads.map(spread => max(spread * scale, least))
}

// Returns each reading's weight for the next pass, which is full for most of them. Returns none if
// an overflow has left nothing to judge them by. No spread is taken to be under the series' least.
pub fn weights(components: Components, facts: Facts) -> List<F64?>? {
  proved require components.suits(facts)

  claim if result is some(weights) { facts.series.is_matched_by(weights) }

  remainder = components.remainder(facts.series.readings)
  if has_overflowed(remainder) { return none }
  spreads = estimate(components, facts, remainder)
  if spreads.any(spread => not spread.is_finite()) { return none }

  List.filled_by(
    remainder.size,
    at => remainder[at].map(
      rest => wildness.weight(rest, max(spreads[at], facts.series.least_spread))
    ),
  )
}

// Returns the size of a miss that says nothing about a reading.
pub fn least_miss(components: Components, facts: Facts) -> F64 {
  proved require components.suits(facts)

  max(precision(components), facts.hidden_noise)
}

// Returns the size of a miss that could be the fit's own error, from rounding or from stopping
// after so many passes. Without it, such errors would look wild in a series that has no noise.
fn precision(components: Components) -> F64 {
  proved require components.trend.size >= 1 and components.has_size(components.trend.size)

  var largest = 0.0
  for at in 0..components.trend.size { largest = max(largest, components.total_at(at).abs()) }
  rounding_error * largest + 1e-3 * components.mean_step() + F64.smallest_normal()
}

// Returns the factor by which the remainders may understate the noise.
fn allowance(facts: Facts) -> F64 {
  // A fit follows some of the noise, so the remainders keep only a share of its variance.
  observed = F64(facts.series.observed())
  var share = 1.0 - max(loess.own_share(facts.series.trend_window), 2.0 / observed)
  for index, c in facts.series.cycles {
    share *= 1.0 - max(loess.own_share(c.window), F64(facts.per_repeat[index]) / observed)
  }

  share = max(share * (1.0 - F64(facts.cuts.size) / observed), 0.1)

  // A handful of remainders can also be small by luck. The 5 was chosen by simulation.
  (1.0 + 5.0 / (observed * share)) / share.sqrt()
}
