# motifs

Finds the repeated patterns and the strangest moments in a long series, such as years of a volcano's
tilt. It computes a *matrix profile*: for every window of the series, the most similar window
elsewhere, after normalising for level and scale. The work is divided among threads, and the answer
is the same to the last bit however many there are.

## Using it

Add the package to your project with `stet add PATH/TO/THIS/FOLDER volcano/motifs`. Then:

```stet
import cores
import volcano/motifs

fn main() {
  // A daily cycle for a month, with one odd reading.
  var tilt = List.filled_by(720, hour => F64(hour % 24))
  tilt[500] += 30.0

  profile = motifs.profile(tilt, window: 24, threads: cores.count())
  for pair in profile.closest_pairs(1) {
    Console.print("hour {pair.first} recurs at hour {pair.second}")
  }

  for found in profile.loneliest(1) {
    Console.print("the day from hour {found.position} is like no other")
  }
}
```

| Call | What it gives |
|-|-|
| `profile(series, window, threads)` | The profile. It fails if there are no threads, the window is under 2 readings, the series is shorter than two windows, or a reading is NaN or infinite. |
| `profile.nearest(position)` | One window's closest match and its distance, if it has one. |
| `profile.closest_pairs(count)` | The repeated patterns, closest first. |
| `profile.loneliest(count)` | The windows that are farthest from their matches, farthest first. |
| `profile.size()`, `profile.window()` | The number of windows, and of readings in each. |
| `tolerance(window)` | How far rounding can move a distance. |

- **A distance** is Euclidean, once both windows have a mean of 0 and a standard deviation of 1. It
  runs from 0 for the same shape to 2√window for the opposite one.
- **Ties** go to the earlier position, in matches and in both lists.
- **Overlapping windows** are never matched, and no two windows in a list overlap.
- **A flat window,** whose readings are all equal, has no shape. It has no match, is nobody's match
  and is in neither list, so the flat stretch from a stuck instrument isn't reported as a pattern.
- **The tolerance** is t = √(window × (2⁻³² + (window + 8) × 2⁻⁴⁹)), which is 0.0002 for a week of
  hourly readings. A distance is within t of the exact one, and its square is within t², so a
  distance near 1 is good to seven places. That holds for any finite readings.

## The demo

    stet build demo/main.stet -o tmp/demo && tmp/demo

It simulates five years of hourly tilt. Three kinds of event recur and three happen once, and the
package isn't told which. Here's part of what it prints:

    Closest pairs
      distance 0.27
        day 1146  ▁▁▁▁▂▃▅▇███▆▄▂▁▁▁▃▄▆▇▇▆▅▄▂▁▁▁▂▄▅▅▅▅▄  gas pulses
        day 1603  ▁▁▁▁▂▃▅▇███▆▅▃▁▁▁▃▄▆▇▇▆▅▄▂▁▁▁▂▃▅▅▅▅▄  gas pulses

    Loneliest windows
      distance 9.31
        day 1774  ▁▁▁▂▁▁▁▁▁▁▁▁▁▁▂▂▂▁▁▁▁▁▁▁▅▅▁▁▁▁▁▁▁▁▁▁  flank slip

## How it works

Pairs are ranked by their correlation, rounded to a multiple of 2⁻³² (core/grades.stet), as comparing
the two windows directly gives it (core/shapes.stet). So exact copies of a window really do tie. The
rest of the package avoids that comparison, by estimates that carry bounds on their rounding errors.

1. **Guess.** A hash finds a close match for most windows (core/guesses.stet). From then on, a pair
   only matters if it might beat or tie the best match so far of one of its windows.
2. **Screen.** Bands of 256 whole diagonals are dealt out to the threads (core/sweep.stet). A thread
   rolls the covariance down a band in single precision (core/band.stet). What it rolls are
   *outlines*, each of which stands for several neighbouring windows (core/outlines.stet). That
   rules out over 99% of a tiltmeter's pairs. A short trial chooses how coarse the outlines are, and
   which few windows are better screened afterwards, in strips of their own (core/plan.stet).
3. **Walk.** Along the stretches that are left, it rolls the windows' own covariance in double
   precision (core/walk.stet). If the error bound leaves a pair's rank in doubt, its windows are
   compared directly, and the roll starts afresh. So a glitch doesn't spoil the readings after it.
4. **Merge.** Each thread keeps its own minima, and those are merged at the end (core/minima.stet).
   Between rounds, the threads share only how close their matches are.

| Hourly readings, on a Xeon with AVX-512 | Window | 1 thread | 4 threads | Peak memory, with 4 |
|-|-|-|-|-|
| 5 years | 72 | 0.06 s | 0.025 s | 6 MB |
| 20 years | 24 | 0.9 s | 0.3 s | 16 MB |
| 20 years | 72 | 0.7 s | 0.22 s | 17 MB |
| 20 years | 720 | 0.45 s | 0.17 s | 16 MB |
| 5 years of a perfect ramp, where every pair ties | 72 | 8 s | 2.6 s | |

Time grows with the square of the length. Memory is about 36 bytes for each reading, and 8 more for
each thread. Time an optimized build, since a development build is many times slower, as in
`stet build bench/main.stet -o tmp/bench && tmp/bench`. With only AVX2, it takes about twice as long.

The screen can't rule out ties, or pairs that single precision can't tell apart: those of a smooth
curve with no noise, or near a glitch that's thousands of times the usual swing. Nor does it help
much with a window of many thousands of readings. Five years of such readings take from a quarter of
a second to about 3 s on four threads, as does a window of 2.

## What's proved, and what's tested

Proved, for every call that returns:
- No window is matched with one that overlaps it, and no two windows in a list overlap.
- Of the matches that a thread records for a window, it keeps the closest, and the earliest of those
  that tie. Merging does the same, and the order of recording and merging makes no difference.
- `profile` refuses just the input that's listed above, and has an entry for every window.

Only tested:
- That every pair which matters gets through the screen and is recorded, with the right distance.
  The tolerance, and getting identical results from any number of threads, both depend on that. The
  outlines' bound and the error bounds are worked out by hand. Tests compare the results exactly
  with a sweep that neither rolls nor screens (tests/plain.stet), and within the tolerance with an
  independent model, on ties, glitches, high levels and extreme scales.
- That the two lists have the best entries, in order, and that flat windows are left out.
- Speed, and real threads: test/five_years.sh runs the volcano with the work divided 1 to 64 ways,
  test/against_plain.sh compares long generated series with the plain sweep, and
  test/twenty_years.sh checks the benchmark's answers.

Memory, and keeping to the limit on threads, were measured by hand. Some indexes and sums in the
sweep are checked at run time.
