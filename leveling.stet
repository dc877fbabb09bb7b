// Measures each stretch's readings from a base of its own. The passes then see the same numbers
// however large the jumps are, and nothing in them is lost to rounding.
import ./facts { Facts }
import ./series { Series, can_fit }
import ./stretches { stretch_of }

// Returns the readings less the base of each one's stretch.
pub fn without_bases(series: Series, cuts: [Size], bases: [F64]) -> List<F64?> {
  proved require bases.size == cuts.size + 1

  claim result.size == series.readings.size and can_fit(result, series.cycles)

  leveled = List.filled_by(
    series.readings.size,
    at => series.readings[at].map(value => value - bases[stretch_of(at, cuts)]),
  )

  // A huge jump can round its readings flat, and they would then say that there are no seasons. So
  // they're left out, if the rest can do without them.
  distances = leveled.map(miss => miss.map(value => value.abs()))
  swing = stretches.medians_or_zero(distances, cuts).max() else return leveled
  sharp = series.with_readings(leveled)
    .readings_without(at => 0.0 < swing <= blur(bases[stretch_of(at, cuts)]))
  sharp else leveled
}

// Returns the noise that's hidden in such readings, which includes their bases' rounding.
pub fn hidden_noise(facts: Facts, readings: [F64?], bases: [F64]) -> F64 {
  proved require bases.size == facts.cuts.size + 1

  var noise = facts.hidden_noise
  for at, reading in readings {
    if reading is not none { noise = max(noise, blur(bases[stretch_of(at, facts.cuts)])) }
  }

  noise
}

// Returns how far apart the F64s can be around this one.
fn blur(value: F64) -> F64 { F64.epsilon() * value.abs() }
