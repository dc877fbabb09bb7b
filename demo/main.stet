// Makes up six weeks of hourly demand, with a broken meter and two odd readings, and asks whether
// demand is growing.
import math { tau }
import random
import seasons { Cycle }

const day = Cycle { name: "day", length: 24 }
const week = Cycle { name: "week", length: 7 * 24 }

fn hourly_demand() -> List<F64?> {
  var rng = random.new(1), readings = List<F64?>()
  for hour in 0..6 * week.length {
    growth = 10.0 * F64(hour) / F64(week.length)
    time_of_day = -80.0 * (tau * F64(hour - 3) / 24.0).cos()
    weekend = if hour / 24 % 7 >= 5 { -70.0 } else { 0.0 }
    readings.push(500.0 + growth + time_of_day + weekend + 5.0 * rng.normal())
  }

  for hour in 300..330 { readings[hour] = none }
  readings[111] = 9999.0
  readings[700] = 350.0
  readings
}

// Draws values as a row of bars, from their lowest to their highest.
fn bars(values: [F64]) -> Text {
  blocks = "▁▂▃▄▅▆▇█".char_list()
  low = values.min() else return ""
  high = values.max() else return ""
  var text = ""
  for value in values {
    text.push_char(blocks[((value - low) / (high - low) * 7.0).round().to_int_clamped(0, 7)])
  }

  "{text}  {low.to_fixed(0)} to {high.to_fixed(0)}"
}

// Picks 28 values from the first `span`, evenly spaced.
fn picks(values: [F64], span: Int) -> List<F64> { List.filled_by(28, i => values[i * span / 28]) }

fn main() {
  readings = hourly_demand()
  parts = seasons.split(readings, [day, week])

  Console.print("trend  {bars(picks(parts.trend, readings.size))}")
  Console.print("day    {bars(picks(parts.seasons[0].values, day.length))}")
  Console.print("week   {bars(picks(parts.seasons[1].values, week.length))}")

  weeks = F64(readings.size - 1) / F64(week.length)
  growth = (parts.trend[readings.size - 1] - parts.trend[0]) / weeks
  Console.print("Demand grows by {growth.to_fixed(0)} a week.")

  for hour in parts.unusual {
    reading = readings[hour] else panic("a missing reading is never unusual")
    expected = parts.expected_at(hour)
    Console.print(
      "Hour {hour} is unusual: {reading.to_fixed(0)}, not about {expected.to_fixed(0)}."
    )
  }

  Console.print("Hour 315 is missing, and was probably about {parts.expected_at(315).to_fixed(0)}.")
}
