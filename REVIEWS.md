# Reviews
Of the bugs below, 4 and 5 of the review of 23c7cd1 are still open. The others are fixed, and have
tests. Scores that overflow are now ranked by their remainders.

## 2027-01-07, of 23c7cd1: five more bugs
I called `split` from a throwaway program that added the package, on some 40,000 series built from
known parts. I looked where the review below didn't:
- Years of days and weeks, three or more cycles, and windows from the smallest to the largest Int.
- Steep and curved trends and growing swings, each with a wild reading, a jump and an outage.
- A jump or an outage beside a long gap, closed hours, a changed rate of sampling, and stuck meters.
- Noise that wanders, has heavy tails or depends on the hour, and readings rounded to whole numbers.
- Fifteen awkward shapes of series, at 100,000 and 200,000 readings. Twice the readings took about
  twice the time, and at most 24 s.

I saw no panic. "The noise" and "the demand" are as in the review below, whose bugs are still open.

### 1. In four years of days, by week and year, a wild last reading is missed and sound ones are blamed
**Input.** 1,461 readings of 5000 + p/10 + 1000 sin(2πp/7) + 1000 sin(2πp/365) plus the noise, with
cycles of 7 and 365. The last, at 1460, is 400 higher, which is over 100 times the noise.

**Right.** `unusual` is [1460], and the fit stays where it was (rule 5). Without the 400 nothing is
listed, and with it at 90 the list is [90].

**Got.** 1460 isn't listed, and scores 2.8. The fit there moves by 341, and the week's season bends by
up to 317. Nineteen sound readings from 1404 to 1453 are listed, and `worst_first` begins 1439, 1432,
1425. A wild first reading does the same. With normal noise and drawn phases, the last was missed in 199
of 200 series of 1,461 days, and 184 of 200 of 1,600 days. None was with 1,300 or 1,826.

Bug 2 below also reaches years of days. With 1,826 of them, a reading 150 too high away from the ends
was missed in 187 of 200 drawn series.

### 2. On a steep trend, the search misses an outage in the middle, and the whole split is spoiled
**Input.** 720 readings of 5000 + 20p + 80 sin(2πp/24) plus the noise, with one cycle of 24. They read 0
from 246 to 283, and the one at 500 is 300 higher. `find_jumps` is on.

**Right.** Jumps at 246 and 284, as NOTES.md promises on a straight trend. There are 30 repeats, 25
readings are enough for a stretch, and 0 is 60 swings from the level. Naming them gives a season within
±85, and lists 500 with a score of 108. The outage is found if it's one reading longer.

**Got.** No jump, a season from -739 to 918, and nothing unusual. The score at 500 is 0.8. The same
happens in 364 weeks of 5000 + 10p + 100 sin(2πp/52) plus the noise, with 0 from 138 to 198. With normal
noise, 27 of 2,000 drawn outages in those two series weren't found as their two jumps, and 7 of those
spoiled the season. Bug 1 below is like this, but at an end.

### 3. On a curved trend, a dead stretch bends the growth
**Input.** 364 weekly readings of 5000 + p²/100 + 200 sin(2πp/52) plus the noise, with one cycle of 52.
They read 0 from 240 to 299. The jumps at 240 and 300 are named, or searched for.

**Right.** Growth of about 1318, and two jumps that add up to about 0, since the level didn't change.
With `none` for the zeros, the growth is 1305. Rule 14 allows just two limits, and neither applies: both
live stretches are longer than the cycle, and the first isn't dead. README.md says that a jump's size is
less exact on a curve, but also that the growth goes through a dead stretch as through a gap.

**Got.** Growth of 1089, and jumps of -5679 and 5861, which make a rise of 182 that never happened. With
the zeros from 60 to 119 instead, the growth is 1540 (1331 with `none`), and sound readings such as those
at 0, 53 and 55 are listed.

### 4. The search misses a jump of forty times the noise across a long gap
**Input.** The demand is missing from 500 to 1499, and 150 higher from 1500 on. `find_jumps` is on.

**Right.** A jump of 150 at 1500, and growth of 101, which is what naming it gives. The trend is straight,
so NOTES.md says that it's found. README.md says only that a size is less exact across a long gap, and
over half of the readings are observed.

**Got.** No jump, and growth of 251. A jump of 300 is found. With normal noise and a gap of 720, 4 of 40
drawn jumps of twenty times the noise weren't found in their place.

### 5. Whole numbers that are 1 off are listed, though there are enough of them to be noise
**Input.** 120 monthly readings, with one cycle of 12. Each is 500 plus entry p mod 12 of 0, 10, 20, 10,
5, 0, 30, 20, 0, 5, 10, 15. Those at 40 to 43 and 80 to 82 are 1 higher.

**Right.** Nothing unusual, and a spread of at least a third. NOTES.md says so once about 1 in 100, and
at least three, are one unit off. These are 7 in 120.

**Got.** All seven are listed, with scores of 93 and a spread of 0.011. It's the same if the ones that
are 1 higher are 40, 52, 64, 80 and 92, or 5, 50 and 115.

### For the owner to decide
README.md or NOTES.md allows each of these. They give a misleading answer with no warning.
- **One wild reading after a long gap sets the growth.** The demand is missing from 1715 to 2014, and 150
  too high at 2015. The growth is 209 for 101, the reading scores 0.002, and nothing is listed.
- **A meter that sticks at its last reading isn't noticed.** The demand repeats its reading at 1199 until
  1299, with the search on. There's no jump, and nothing is listed. Naming both ends lists 91 readings.
- **Noise that wanders is taken for a jump.** Where each noise value keeps 0.8 of the one before, the
  search found a jump in 20 of about 1,000 series that had none. README.md says that this is rare.

## 2027-01-07, of 5c96a66: three bugs
I called `split` from a throwaway program, on series built from known parts:
- Wild readings, jumps and outages, alone and together, at the ends and in the middle, named and
  searched for, with gaps and with nested and other cycles (some 70,000 series).
- 20,000 drawn series of ties, tiny and huge readings and extreme settings. None panicked, and the
  search refused nothing new.
- Counts, solar power, series with no noise, long runs of `none` at each end, and narrow windows.
- Thirteen series of a million readings, and adding the package to a new program.

I found nothing wrong in how `scores` and `worst_first` follow from the remainder and the spread.

Below, "the noise" at position p is entry p mod 11 of -5, 5, -4, 1, -2, -2, 1, -4, 5, -5, -1. "The
demand" is 2,016 readings of 500 + p/20 + 80 sin(2πp/24) plus the noise, with one cycle of 24. Settings
that aren't given are the defaults.

### 1. The search misses a plain outage at an end, and the whole split is spoiled
**Input.** 180 monthly readings of 5000 + p + 200 sin(2πp/12) plus the noise, with one cycle of 12. The
last 15 (165 to 179) read 0, and the one at 60 is 100 higher. `find_jumps` is on.

**Right.** A jump at 165. NOTES.md says that on a straight trend a jump of twenty times the noise is
found, and this is over a thousand times. None of README.md's limits applies: there are 15 repeats, 13
readings are enough for a stretch, and 0 is about 13 swings from the level. Naming 165 gives a jump of
-5170, growth of 176 and a season within ±202, and lists 60 with a score of 23. Outages of 13, 14, 16
and 17 months are found.

**Got.** No jump, growth of -6031, a season from -647 to 791, and nothing unusual. The score at 60 is
0.5. It's missed without the wild reading too, and with -9999 for 0. With normal noise, 12 of 1,000
drawn monthly series missed an outage of 13 to 26 readings at the start or the end. So did 8 of 1,000
quarterly ones, with outages of 8 to 16.

### 2. In five months of days, by week and month, a wild reading isn't listed and bends the fit
**Input.** 150 readings of 5000 + p + 300 sin(2πp/7) + 300 sin(2πp/30) plus the noise, with cycles of 7
and 30. The one at 22 is 150 higher, which is 40 times the noise.

**Right.** `unusual` is [22], and the fit stays where it was (rule 5). The first 120 readings alone
give that, with a score of 29, and so do 180 readings, with 33. README.md allows such a miss only in
under about 20 readings, or where the trend bends or jumps. For cycles that don't divide each other it
warns only of false alarms.

**Got.** `unusual` is empty, and the score at 22 is 2.8. The reading widens its own spread from 4.8 to
34, moves the fit there by 49, and bends the month's season by up to 30. Put at 7, it isn't listed, and
the sound readings at 0 and 14 are. It's missed at 39 of the 150 positions, and a miss of 100 at 144 of
them. With normal noise and drawn phases, 117 of 400 were missed. It also happens with 135 and 165
readings, and with 240 of which 90 in a row are missing.

### 3. One odd reading after a huge opening sentinel hides the outage from the search
**Input.** The demand reads 1e20 from 0 to 47. It's 60 higher at 48, and 300 lower at 900. `find_jumps`
is on.

**Right.** A jump at 48 or 49, a season within ±84, and 48 and 900 listed (rules 5 and 13). That's what
comes of naming either position, or of a sentinel of 1e17. Without the 60, the search finds 48.
README.md's limit for such a first stretch gives up only the underlying growth.

**Got.** No jump, a season of up to ±1.5e19, and nothing unusual. The score at 900 is 6.5e-12, and the
components at 48 and at 60 add back to 0, for readings of 560 and 501. The jump is also missed with
1e18, 9.96921e36 and ±3.4e38, and at all 64 lengths of outage that I tried, from 25 to 792.

### For the owner to decide
README.md or NOTES.md allows each of these. They give a misleading answer with no warning.
- **An outage that ended under half a trend window ago.** The demand reads 0 from 1892 to 1991, with the
  search on. Only the first end is found, the growth is 916 for 101, and nothing is listed. Anyone who
  splits their readings the day after an outage gets this.
- **Two outages a day apart.** With 0 from 1200 to 1247 and from 1272 to 1319, the search takes them as
  one stretch that isn't dead. The growth is 136 for 101, and nothing is listed.
- **A long outage with no search.** With 0 from 1200 to 1247, none of it is listed. With 1e20 there, the
  season reaches 4e18, and a reading 300 too low at 900 isn't listed either.
- **Two sentinels that outvote a position.** In the demand's first 504 readings, by day and week, -9999
  at 100 and 268 goes into the seasons. The sound reading at 436 is listed, and those two aren't.
- **Dropouts still depend on units, if there's one other reading.** Take 1,000 readings of 1, with a
  cycle of 24 and a 0 at 50, 120, … 960. All 14 are listed, but none is once the reading at 5 is 3, or if
  the steady value is -1. At 100 times those values, all 14 are listed each time.
- **A dead stretch crowds the worst-first list.** With 0 from 1200 to 1247 and the search on, a reading 60
  too high at 400 comes 21st of 45, and all the others are the outage's.
- **Scores that overflow tie,** as NOTES.md asks. In the demand over 100, 1e308 at 400 comes before
  1.7e308 at 900.
- **The search can take minutes.** A million readings took 8 s without it, and with it 15 to 26 s if
  there were few jumps or none. With thousands of jumps, faint ones or flaky outages, they took 85 to
  150 s. Three ran at once, on four cores. README.md says that it usually takes two to four fits.
