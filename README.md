# seasons
Splits evenly spaced readings into a trend, one or more repeating seasons and a remainder, and lists
the readings that are unusual. Readings may be missing, and wild ones don't bend the result.

Add it to a program with `stet add PATH_TO_THIS_FOLDER local/seasons`.

```stet
import local/seasons { Cycle }

fn main() {
  // Four weeks of daily sales. One day wasn't recorded, and one was mistyped.
  sales: List<F64?> = [
    20.0, 22.0, 21.0, 25.0, 31.0, 44.0, 12.0,
    24.0, 25.0, none, 28.0, 35.0, 47.0, 16.0,
    27.0, 29.0, 28.0, 320.0, 38.0, 51.0, 19.0,
    31.0, 32.0, 32.0, 35.0, 42.0, 54.0, 23.0,
  ]

  parts = seasons.split(sales, [Cycle { name: "week", length: 7 }])
  Console.print("trend: {parts.trend[0].round()} to {parts.trend[27].round()}")  // 24 to 37
  Console.print("unusual: {parts.unusual}")  // [17]
  Console.print("the missing day: {parts.expected_at(9).round()}")  // 25
}
```

demo/main.stet splits hourly demand by both the day and the week. Build it with
`stet build demo/main.stet -o tmp/demo`.

## Calling it
`split(readings, cycles, options)` takes a `none` for each missing reading, and returns:

| Part | What it holds |
|-|-|
| `trend` | The slowly changing level, at every position. |
| `seasons` | A `name` and `values` for each cycle, in the order given. `season(name)` finds one's values. |
| `remainder` | What those leave of each reading, or `none` where it's missing. |
| `spread` | The usual size of the remainder around each position, as a standard deviation. |
| `unusual` | The positions, from 0 and in order, whose remainder is more than `threshold` spreads. |
| `expected_at(position)` | The trend plus the seasons, which can fill a gap. |

| Setting | Default | What it does |
|-|-|-|
| `Cycle.window` | 11 | How many repeats are smoothed together, at least 7. Raise it for a steadier pattern. |
| `Options.trend_window` | Twice the longest cycle plus 1, and at least 15 | How many readings are smoothed together. Raise it for a stiffer trend. |
| `Options.threshold` | 5 | How many spreads make a reading unusual. It's above 0, and doesn't change the fit. |

It fails with a `Problem`, which prints as a sentence, such as
`the readings don't cover the cycle "week" (length 168) twice`.

| Problem | When |
|-|-|
| `not_covered_twice(cycle)` | The observed readings span less than two repeats, or no more than half of the cycle's positions have two readings. |
| `no_cycles`, `cycle_too_short(cycle)` | There's no cycle, or one has a length under 2. |
| `cycle_repeated(cycle)` | Two cycles share a name or a length. |
| `trend_window_too_short(cycle)` | The trend's window isn't longer than that cycle. |
| `not_finite(position)` | A reading is NaN or infinite. |
| `too_large` | The arithmetic overflows, which takes readings near the limit of an F64. |

## How it works
The method is a variant of STL (seasonal-trend decomposition by local regression), so its numbers
are like those of R's `stl` and not equal to them. Medians give a rough start. Then twelve passes
each smooth the matching positions of every cycle, and then the whole series. Before each pass, a
reading loses weight if it's over three spreads from the fit, and all of it at six. Time and memory
are proportional to the readings: a million with two cycles take about 4 seconds and 90 MB.

- The components add up. If the swings grow in proportion to the level, split the logarithms.
- Wild readings have to be outvoted. If half of those at one position of a cycle are wild, they can
  be taken for its pattern, and the same goes for half of a trend window, or a quarter of the series.
  With only two repeats, the one less like its neighbors is blamed.
- A lasting jump goes into the trend as a ramp, and the readings on that ramp may be called unusual.

## What's proved, and what isn't
These are proved of every call that returns:
- The trend, each season, the remainder and the spread are exactly as long as the readings.
- The remainder is the reading less the trend and the seasons, and is `none` only where the reading
  is missing. Adding it back to their sum gives the reading, to within 1e-15 of the size of those two
  numbers, plus 1e-50. That bound is proved for numbers up to 1e50, and tested for larger ones.
- A missing reading is never unusual. An observed one is unusual exactly when its remainder is over
  the threshold times its spread. That the spread is a fair one is only tested.
- A cycle that isn't covered twice is never accepted, and a cycle that's named for that really isn't.
  If several things are wrong, only the first is reported.
- Input with none of the other problems above is accepted, or refused as `too_large`. That only huge
  readings get this refusal is tested.

That no NaN or infinity comes back is checked on every call.

The quality of the split is only tested: on series built from known parts, with noise, gaps and wild
readings, up to twenty years of hourly ones. The smoother is compared with its textbook definition.
That a call ends and doesn't panic is tested on generated series, and not proved.
