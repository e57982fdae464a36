# motifs

Finds the repeated patterns and the strangest moments in a long series, such as years of a volcano's
tilt. It computes a *matrix profile*: for every window of the series, the most similar window
elsewhere, after normalising for level and scale. The work is divided among threads, and the answer
is the same to the last bit however many there are.

## Using it

Add the package to your project with `stet add PATH/TO/THIS/FOLDER volcano/motifs`. Then:

```stet
import cores
import volcano/motifs

fn main() {
  // A daily cycle for a month, with one odd reading.
  var tilt = List.filled_by(720, hour => F64(hour % 24))
  tilt[500] += 30.0

  profile = motifs.profile(tilt, window: 24, threads: cores.count())
  for pair in profile.closest_pairs(1) {
    Console.print("hour {pair.first} recurs at hour {pair.second}")
  }

  for found in profile.loneliest(1) {
    Console.print("the day from hour {found.position} is like no other")
  }
}
```

| Call | What it gives |
|-|-|
| `profile(series, window, threads)` | The profile. It fails if there are no threads, the window is under 2 readings, the series is shorter than two windows, or a reading is NaN or infinite. |
| `profile.nearest(position)` | One window's closest match and its distance, if it has one. |
| `profile.closest_pairs(count)` | The repeated patterns, closest first. |
| `profile.loneliest(count)` | The windows that are farthest from their matches, farthest first. |
| `profile.size()`, `profile.window()` | The number of windows, and of readings in each. |
| `tolerance(window)` | How far rounding can move a distance. |

- **A distance** is Euclidean, once both windows have a mean of 0 and a standard deviation of 1. It
  runs from 0 for the same shape to 2√window for the opposite one.
- **Ties** go to the earlier position, in matches and in both lists.
- **Overlapping windows** are never matched, and no two windows in a list overlap.
- **A flat window,** whose readings are all equal, has no shape. It has no match, is nobody's match
  and is in neither list, so the flat stretch from a stuck instrument isn't reported as a pattern.
- **The tolerance** is t = √(window × (2⁻³² + (window + 8) × 2⁻⁴⁹)), which is 0.0002 for a week of
  hourly readings. A distance is within t of the exact one, and its square is within t², so a
  distance near 1 is good to seven places. That holds for any finite readings.

## The demo

    stet build demo/main.stet -o tmp/demo && tmp/demo

It simulates five years of hourly tilt. Three kinds of event recur and three happen once, and the
package isn't told which. Here's part of what it prints:

    Closest pairs
      distance 0.27
        day 1146  ▁▁▁▁▂▃▅▇███▆▄▂▁▁▁▃▄▆▇▇▆▅▄▂▁▁▁▂▄▅▅▅▅▄  gas pulses
        day 1603  ▁▁▁▁▂▃▅▇███▆▅▃▁▁▁▃▄▆▇▇▆▅▄▂▁▁▁▂▃▅▅▅▅▄  gas pulses

    Loneliest windows
      distance 9.31
        day 1774  ▁▁▁▂▁▁▁▁▁▁▁▁▁▁▂▂▂▁▁▁▁▁▁▁▅▅▁▁▁▁▁▁▁▁▁▁  flank slip

## How it works

Pairs are ranked by their correlation, rounded to a multiple of 2⁻³² (core/grades.stet), as comparing
the two windows directly gives it, in exact arithmetic (core/direct.stet). So pairs that are equally
close always tie. The rest of the package avoids that comparison, by estimates that carry bounds on
their rounding errors.

1. **Guess.** A hash finds a close match for most windows (core/guesses.stet). From then on, a pair
   only matters if it might beat or tie the best match so far of one of its windows.
2. **Screen.** Bands of 256 whole diagonals are dealt out to the threads (core/sweep.stet). A thread
   rolls the covariance down a band in single precision (core/band.stet). What it rolls are
   *outlines*, each of which stands for several neighbouring windows (core/outlines.stet). That
   rules out over 99% of a tiltmeter's pairs. A short trial chooses how coarse the outlines are, and
   which few windows are better screened afterwards, in strips of their own (core/plan.stet).
3. **Walk.** Along the stretches that are left, it rolls the windows' own covariance in double
   precision (core/walk.stet). If the error bound leaves a pair's rank in doubt, it's estimated
   from scratch, and the roll starts afresh. So a glitch doesn't spoil the readings after it.
   If the pair is at the very edge of its rank, the rest of the stretch is rolled at twice the
   precision (core/precise.stet). Exact arithmetic is only for what that leaves in doubt.
4. **Merge.** Each thread keeps its own minima, and those are merged at the end (core/minima.stet).
   Between rounds, the threads share only how close their matches are.

| Hourly readings, on a Xeon with AVX-512 | Window | 1 thread | 4 threads | Peak memory, with 4 |
|-|-|-|-|-|
| 5 years | 72 | 0.06 s | 0.025 s | 6 MB |
| 20 years | 24 | 0.9 s | 0.3 s | 16 MB |
| 20 years | 72 | 0.7 s | 0.22 s | 17 MB |
| 20 years | 720 | 0.45 s | 0.17 s | 16 MB |
| 5 years of a perfect ramp, where every pair ties | 72 | 8 s | 2.6 s | |

Time grows with the square of the length. Memory is about 36 bytes for each reading, and 8 more for
each thread that you allow, up to 256. Readings near the ends of the range of floats take up to 32
more, since they're rescaled, and the faintest are measured again at a scale of their own. Time an
optimized build, since a development build is many times slower, as in `stet build bench/main.stet
-o tmp/bench && tmp/bench`. With only AVX2, it takes about twice as long.

The screen can't rule out ties, or pairs that single precision can't tell apart: those of a smooth
curve with no noise, or near a glitch that's thousands of times the usual swing. Nor does it help
much with a window of many thousands of readings. Five years of such readings take from a quarter of
a second to about 3 s on four threads, as does a window of 2. A drift with so little noise that its
pairs all but tie takes up to about 10 s. The slowest that we've found take 5 to 15 s, and are made
up: decays through hundreds of powers of ten, readings of every magnitude at a window of 2, and
years of readings near 1e-318 beside one of 1e300, at a window of over a year.

## What's proved, and what's tested

Proved, for any input and any number of threads:
- `profile` refuses just the input that's listed above, for a reason that's true. Otherwise it has
  an entry for every window.
- No window is matched with one that overlaps it. A flat window has no match, and is nobody's match.
- Each entry of a list is a window and its match. The entries are in order, earliest first if they
  tie, and no two of their windows overlap. A window or a pair is only left out if it overlaps an
  entry that ranks no lower, or if the list is full and all its entries rank no lower.
- No call panics or runs forever, though one may run out of memory. `stet add` still mentions one
  loop, the one that picks a list, since it takes the claims to show that it ends.

Proved, **provided that the estimates hold:**
- Each window gets the closest match that direct comparison would give it, and the earliest of those
  that tie (core/definition.stet). So the answer doesn't depend on the number of threads, the
  guesses or the plan. The proof follows each window's closest match through the rounds, bands,
  tiles, strips and stretches, and through the merge of the threads' minima.

That proof takes three things on trust, each at a call of `Minima.rely_on`. They rest on the
outlines' bound and the error bounds, which are worked out by hand. Nothing checks them as the code
runs.

| Taken on trust | How it's tested |
|-|-|
| The screen flags a window's closest match, if that's within its gap | Bars are compared with outlines that lose nothing, where the bound is tightest (core/outlines.tests). Pairs right at their bars are screened with a quarter of the error bound (core/band.tests). |
| A roll doesn't pass over such a pair | Walks are compared with direct comparison, on ties, glitches, overflow and changes of scale across the range of floats (core/walk.tests). |
| A grade that's estimated is the one that direct comparison gives | Pairs on the very edge of a grade are rolled with an eighth of each step's bound, at both precisions (core/walk.tests, core/precise.tests). Means and spreads have at most half of their bounds (core/windows.tests). |

For a correlation that's held in one float, the last steps of that reasoning are proved: its grade
is the nearest multiple of 2⁻³², a gap is wide enough for a tie, and an estimate only gives a grade
if every float within its bound has that grade (core/grades.stet). At twice the precision, they're
only tested.

Only tested:
- The tolerance, and that equal distances tie. The proofs take direct comparison and the formula for
  a distance as they are. Tests try direct comparison against exact sums, and on ties at the edge of
  a grade (core/direct.tests), and the distances against an independent model (tests/model.stet).
- The whole, as optimized code on real threads. test/against_plain.sh compares long generated series
  exactly with a sweep that neither rolls nor screens, test/five_years.sh divides the volcano 1 to 64
  ways, and test/twenty_years.sh checks the benchmark's answers.
- Speed. test/speed.sh limits the processor time for five years of many kinds of readings, extreme
  scales and near ties among them.
- Memory, and the limit on threads, which test/resources.sh measures on Linux. It's proved that the
  sweep has no more sets of minima than `threads`, but not that every parallel loop keeps to the
  limit. With 2 threads or more, Stet's runtime sometimes starts a spare one of its own.
