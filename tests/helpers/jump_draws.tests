// A drawn series with a straight trend and up to three jumps.
import random
import seasons { Cycle, Jump, Options }
import ./draws { Calendar, draw_pattern, draw_readings }
import ./samples { jump, so_far }

pub type JumpCalendar = Calendar where it is :days | :months | :hours | :shifts_by_week

// The noise has a standard deviation of 1.
pub table Height | size: F64 {
  least          | 20.0
  plain          | 150.0
  huge           | 1e9
}

pub type JumpRepeats = Int where 10 <= it <= 20
pub type JumpCount = Int where 0 <= it <= 3

pub data DrawnJumps {
  calendar: JumpCalendar,
  repeats: JumpRepeats,
  slope: i8,
  has_gaps: Bool,
  count: JumpCount,
  heights: [Height; 3],
  // This chooses the patterns, the noise, the gaps and where the jumps are.
  seed: u32,
}

// A series before its jumps are added.
pub data Sample { cycles: List<Cycle>, readings: List<F64?>, jumps: List<Jump> }

pub fn DrawnJumps.sample(self) -> Sample {
  length = @calendar.longest()
  size = length * @repeats
  var rng = random.new(Int(@seed))
  pattern = draw_pattern(edit rng, length)
  var readings = draw_readings(edit rng, size, pattern, at => 100.0 + F64(@slope) / 32.0 * F64(at))
  if @has_gaps {
    for at in 11..size by 29 { readings[at] = none }
  }

  // Each jump has a third of the series to itself, less a margin of over half a trend window.
  var jumps = List<Jump>()
  for i in 0..@count {
    var at = i * size / 3 + length + 3 + rng.below(size / 3 - 2 * length - 5)
    if readings[at] is none { at += 1 }
    jumps.push(jump(at, if rng.chance(0.5) { @heights[i].size } else { -@heights[i].size }))
  }

  Sample { cycles: @calendar.cycles(), readings, jumps }
}

pub fn Sample.with_jumps(self) -> List<F64?> {
  List.filled_by(@readings.size, at => @readings[at].map(value => value + so_far(@jumps, at)))
}

pub fn Sample.named(self) -> Options { Options { jumps: @jumps.map(real => real.at) } }
