# motifs

Finds the repeated patterns and the strangest moments in a long series, such as years of a volcano's
tilt. It computes a *matrix profile*: for every window of the series, the most similar window
elsewhere, after normalising for level and scale. The work is divided among threads, and the answer
is the same to the last bit however many there are.

## Using it

Add the package to your project with `stet add PATH/TO/THIS/FOLDER volcano/motifs`. Then:

```stet
import cores
import volcano/motifs

fn main() {
  // A daily cycle for a month, with one odd reading.
  var tilt = List.filled_by(720, hour => F64(hour % 24))
  tilt[500] += 30.0

  profile = motifs.profile(tilt, window: 24, threads: cores.count())
  Console.print("{profile.left_out_count()} of {profile.size()} windows were left out")

  for pair in profile.closest_pairs(1) {
    Console.print("hour {pair.first} recurs at hour {pair.second}")
  }

  for found in profile.loneliest(1) {
    Console.print("the day from hour {found.position} is like no other")
  }
}
```

| Call | What it gives |
|-|-|
| `profile(series, window, threads)` | The profile. It fails if there are no threads, the window is under 2 readings, the series is shorter than two windows, or a reading is infinite. A NaN is a missing reading. |
| `profile.nearest(position)` | One window's closest match and its distance, if it has one. |
| `profile.closest_pairs(count)` | The repeated patterns, closest first. |
| `profile.loneliest(count)` | The windows that are farthest from their matches, farthest first. |
| `profile.spaced_closest_pairs(count, spacing)`, `profile.spaced_loneliest(count, spacing)` | The same lists, with their windows at least `spacing` apart, so that a long event isn't listed twice. |
| `profile.occurrences(position, radius, spacing)` | That window, and then every other that's like it, closest first. |
| `profile.pattern_occurrences(pattern, radius, spacing)` | The windows that are like your own readings, closest first. |
| `profile.families(count, radius, spacing)` | The repeated patterns, each as a list of its occurrences. |
| `profile.size()`, `profile.window()` | The number of windows, and of readings in each. |
| `profile.left_out_count()` | The number of windows that were left out, for being flat or holding a missing reading. |
| `tolerance(window)` | How far rounding can move a distance. |

- **A distance** is Euclidean, once both windows have a mean of 0 and a standard deviation of 1. It
  runs from 0 for the same shape to 2√window for the opposite one.
- **Ties** go to the earlier position, in matches and in every list.
- **Overlapping windows** are never matched, and no two windows in a list overlap.
- **A flat window,** whose readings are all equal, has no shape. It has no match, is nobody's match
  and is in no list. One that's only partly flat is compared as usual.
- **Give no more `threads` than there are cores,** which `cores.count()` tells you. Memory goes by
  the limit that you give, so a higher one takes more and is no quicker.
- **The tolerance** is t = √(window × (2⁻³² + (window + 8) × 2⁻⁴⁹)), which is 0.0002 for a week of
  hourly readings. A distance is within t of the exact one, and its square is within t², so a
  distance near 1 is good to seven places. That holds for any finite readings.

## Listing an event once

Two windows that don't overlap can each hold part of one event, and the readings can't tell how long
an event lasts. So either list can take a *spacing*, as in
`profile.spaced_loneliest(3, spacing: 144)`. Two windows are *spaced* if their positions differ by
at least that. For `closest_pairs` and `loneliest`, it's the window.

- **A lonely window** is passed over if it isn't spaced from one that's already listed. Its match
  isn't listed, so that may be anywhere.
- **A pair** is passed over if its two windows aren't spaced from each other, or if either isn't
  spaced from a listed one. It's still always a window and its own match.
- **A spacing that's less than the window** fails with `SearchProblem.spacing_too_small`, even if
  the count is 0.

**An event can still be listed twice if the spacing is too short for it.** The event's length plus
the window is always enough, which is 144 for three days at a window of 72. But of two events that
are closer together than the spacing, only one may be listed.

## Missing readings

Mark a missing reading with `F64.nan()`, or any other NaN, and leave it in its place:

```stet
tilt[300..348].fill(F64.nan())  // The station was down for two days.
```

A window that holds one is left out, just as a flat one is. It has no match or occurrences, is
nobody's match, and is in no list or family. The other windows are compared as usual, and nothing is
filled in. A missing reading still counts towards the length of the series, the number of windows,
overlap and spacing, so a position still tells the hour. If no window is complete, the profile has
no matches and its lists are empty. A pattern that you supply has to be complete.

**The cost** is that a single missing reading leaves out every window that holds it. At a window of
72, one missing hour leaves out 72 windows, and one every three days leaves out all of them. An
event that it falls in may go unreported, and that event's only twin may then look lonely. So you
may still prefer to fill a gap of an hour or two. Don't fill a long one, or the filling may be
reported as if the volcano had done it.

**Check `profile.left_out_count()` against `profile.size()`** before you trust the lists, since
nothing else tells you. If every window is left out, they're empty, as if nothing had happened. With
5% of the demo's readings missing at random, 97% of its windows are left out, and ordinary
deflations top the loneliest. The count doesn't include a window that just has nothing to be
compared with.

## Faults in the record

The package can't tell these from real readings, so they can outrank the volcano, with no warning.
Look at the readings behind the first few entries of a list, mend any faults, and profile again.

| Fault | What it does | What to do |
|-|-|-|
| A stuck instrument | Windows at its edges are only partly flat, so two spells can make the closest pair and the first family. | Mark the stuck readings as missing. |
| A code for "no reading", such as -9999 | Any two look just alike, so they can make the closest pair and the first family. | Replace each with `F64.nan()`. |
| A stretch that's recorded twice, as when downloads overlap | The copies make the closest pairs and the first families. An event in them matches its own copy, so it's no longer lonely. | Check the times of the readings, and remove the second copy. If it overwrote other hours, mark it as missing instead, so that positions still tell the hour. |
| A filled gap that varies only by rounding, such as a line between two equal readings | It isn't flat, and its rounding errors count as a shape, so it can be the loneliest window. | Mark the gap as missing, and don't fill it. |

## Occurrences and families

Nineteen like swellings come back from `closest_pairs` as scattered pairs. A search lists them
together, each with its position and distance.

```stet
import volcano/motifs

fn main() {
  readings = [0, 2, 9, 6, 9, 0, 8, 1, 0, 3, 9, 4, 9, 0, 9, 0, 1, 7, 19, 9, 0, 1, 9, 8]
  profile = motifs.profile(readings.map(x => F64(x)), window: 4, threads: 1)

  // When else did the shape at 8 happen? This finds 8, 16, 0 and 20.
  for found in profile.occurrences(8, radius: 1.2, spacing: 4) {
    Console.print("{found.position}, at a distance of {found.distance.to_fixed(4)}")
  }

  // Has another station's shape happened here? This finds 8 and 16.
  for found in profile.pattern_occurrences([50.0, 80.0, 140.0, 90.0], radius: 0.5, spacing: 4) {
    Console.print("{found.position}")
  }

  // What recurs? This finds [8, 16], [4, 12] and [0, 20].
  for family in profile.families(10, radius: 0.6, spacing: 4) {
    Console.print("{family.map(member => member.position)}")
  }
}
```

A distance is within the *radius* if, as reported, it's no greater. The *spacing* is as above.

- **A window's occurrences** start with that window, at distance 0. Each next one is the closest
  that's within the radius and spaced from all those listed. **A pattern's** are the same, with
  nothing put first. A flat window or pattern has none, and nor has a window with a missing reading.
- **Families** are formed one after another. A window is *free* if it's spaced from every member of
  the earlier families. A free window can lead if its closest match is free, spaced from it and
  within the radius. The one with the closest match leads, and its family is its occurrences among
  the free windows. The list ends early if none can lead, so a count of `profile.size()` gives them
  all.
- **A search fails** with a `SearchProblem` if the radius is negative or NaN, the spacing is less
  than the window, there's no window at the position, or the pattern has the wrong length or a
  reading that's NaN or infinite.

**To choose a spacing,** start at twice the window. It should be long enough to pass over an event's
lead-in and tail, and no longer than the shortest time between two events. On the demo's volcano, at
a window of 72, a spacing of 72 lists the same events again in further families, and 144 doesn't.

**To choose a radius,** list the occurrences of one of the closest pairs with a radius of
`F64.infinity()`, which admits any distance, and take a jump as a first guess. A swelling's
distances in the demo rise to 1.5 over 19 entries and then jump to 2.9, which suggests 2. With a
spacing of 144, that gives exactly the three recurring kinds first, and then families of quiet days,
whose tides recur too. A radius of 1 splits each kind in two, and 3 mixes two kinds. Distances grow
with the window: a radius of r admits correlations down to 1 − r² / (2 × window), which is 0.97
here.

**A family can hold two kinds of event,** and the jump may come only after both. So look at a
family's farthest members, which are its last, and lower the radius if they're unlike its leader. On
7 of the demo's seeds from 1 to 20, a radius of 2 puts deflations and swellings in the first family.
At 1.5, none of the first three families is mixed on any of those seeds, though some lose members.

## The demo

    stet build demo/main.stet -o tmp/demo && tmp/demo

It simulates five years of hourly tilt. Three kinds of event recur and three happen once, and the
package isn't told which. Here's part of what it prints:

    Closest pairs
      distance 0.27
        day 1146  ▁▁▁▁▂▃▅▇███▆▄▂▁▁▁▃▄▆▇▇▆▅▄▂▁▁▁▂▄▅▅▅▅▄  gas pulses
        day 1603  ▁▁▁▁▂▃▅▇███▆▅▃▁▁▁▃▄▆▇▇▆▅▄▂▁▁▁▂▃▅▅▅▅▄  gas pulses

    Families
      19 occurrences, on days 19, 99, 191, 280, 375, 501, 586, 678, 781, 864, 994, 1087, …
        day   19  ▅▅▅▅▅▆▆▆▆▇▇███████▆▅▃▂▁▁▁▁▁▁▁▁▁▁▁▁▁▁  swelling and collapse

    Loneliest windows
      distance 9.31
        day 1774  ▁▁▁▂▁▁▁▁▁▁▁▁▁▁▂▂▂▁▁▁▁▁▁▁▅▅▁▁▁▁▁▁▁▁▁▁  flank slip

## How it works

Pairs are ranked by their correlation, rounded to a multiple of 2⁻³² (core/grades.stet), as
comparing the two windows directly gives it, in exact arithmetic (core/direct.stet). So pairs that
are equally close always tie. The rest of the package avoids that comparison, by estimates that
carry bounds on their rounding errors. So that they can roll on through an outage, they're made from
a copy of the series that bridges it (core/windows.stet). No window with a bridge in it is matched.

1. **Guess.** A hash finds a close match for most windows (core/guesses.stet). From then on, a pair
   only matters if it might beat or tie the best match so far of one of its windows.
2. **Screen.** Bands of 256 whole diagonals are dealt out to the threads (core/sweep.stet). A thread
   rolls the covariance down a band in single precision (core/band.stet). What it rolls are
   *outlines*, each of which stands for several neighbouring windows (core/outlines.stet). That
   rules out over 99% of a tiltmeter's pairs. A short trial chooses how coarse the outlines are, and
   which few windows are better screened afterwards, in strips of their own (core/plan.stet).
3. **Walk.** Along the stretches that are left, it rolls the windows' own covariance in double
   precision (core/walk.stet). If the error bound leaves a pair's rank in doubt, it's estimated
   from scratch, and the roll starts afresh. So a glitch doesn't spoil the readings after it.
   If the pair is at the very edge of its rank, the rest of the stretch is rolled at twice the
   precision (core/precise.stet). Exact arithmetic is only for what that leaves in doubt.
4. **Merge.** Each thread keeps its own minima, and those are merged at the end (core/minima.stet).
   Between rounds, the threads share only how close their matches are.

| Hourly readings, on a Xeon with AVX-512 | Window | 1 thread | 4 threads | Peak memory, with 4 |
|-|-|-|-|-|
| 5 years | 72 | 0.06 s | 0.025 s | 6 MB |
| 20 years | 24 | 0.9 s | 0.3 s | 16 MB |
| 20 years | 72 | 0.7 s | 0.22 s | 17 MB |
| 20 years | 720 | 0.45 s | 0.17 s | 16 MB |
| 5 years of a perfect ramp, where every pair ties | 72 | 8 s | 2.6 s | |

Time grows with the square of the length. Memory is about 37 bytes for each reading, and 8 more for
each thread that you allow, up to 256. A series with outages takes 8 more, and usually no longer,
though an outage of years can make a quick profile take up to about three times as long. Readings
near the ends of the range of floats take up to 32 more, since they're rescaled, and the faintest
are measured again at a scale of their own. Time an optimized build, since a development build is
many times slower, as in `stet build bench/main.stet -o tmp/bench && tmp/bench`. With only AVX2, it
takes about twice as long.

The screen can't rule out ties, or pairs that single precision can't tell apart: those of a smooth
curve with no noise, or near a glitch that's thousands of times the usual swing. Nor does it help
much with a window of many thousands of readings. Five years of such readings take from a quarter of
a second to about 3 s on four threads, as does a window of 2. A drift with so little noise that its
pairs all but tie takes up to about 10 s. The slowest that we've found take 5 to 15 s, and are made
up: decays through hundreds of powers of ten, readings of every magnitude at a window of 2, and
years of readings near 1e-318 beside one of 1e300, at a window of over a year.

A search compares its pattern with each free window, and grades the pair as the sweep would
(core/pattern.stet). It then takes those within the radius in order (core/search.stet). It runs on
the caller's thread alone. On five years of tilt, one search takes under 0.01 s at a window of 72,
and up to 0.3 s at a window of years. But smooth readings or a long window can make one take
seconds, and longer than the profile did: 1.8 s for five years of a smooth curve at a window of a
year, and 13 s for a year of readings a minute apart at a window of 30 days. Listing every family of
five years of tilt takes up to about 2 s, at a window of 3 or 4, where there can be thousands. A
profile keeps 16 bytes for each reading, half of them for its copy of the series, and a search takes
up to about 70 more while it runs.

## What's proved, and what's tested

Proved, for any input and any number of threads:
- `profile`, the lists and the searches refuse just the input that's listed above, for a reason
  that's true. If `profile` names a reading, it's the earliest infinite one.
- No window is matched with one that overlaps it.
- A window that's flat, or has a missing reading, has no match, is nobody's match, and is in no list
  or family. `left_out_count` is the number of those windows.
- The closest pairs and the loneliest windows are in order, earliest first if they tie, and any two
  windows in one list are spaced, so they never overlap.
- Each entry of those two lists is a window and its own match, so no window is paired with its
  second best. A possible entry is only passed over if it isn't spaced from a listed one that ranks
  no lower, if the list is full of entries that rank no lower, or if it's a pair whose own windows
  aren't spaced.
- Any two windows in a search's answer are spaced, even in different families.
- Occurrences are within the radius, and in order. None is missed: a window within the radius is
  only passed over if it isn't spaced from a listed one that's no farther, or from a member of an
  earlier family.
- Each family has the leader that's described above, and the list only ends early if no window can
  lead.
- No call panics or runs forever, though one may run out of memory. A count is a `Size`, so a
  negative one panics in the caller. `stet add` warns of two loops that may not end, but they're
  proved to.

Those rules take the matches and distances as the package works them out. They don't show that a
window gets its closest match, or any match, or that a distance is right. The rest of this section
covers that.

Proved **only on the assumption that the quick estimates are right:**
- Each window gets the closest match that comparing it directly with every other would give, and the
  earliest of those that tie (core/definition.stet).
- So the answers are the same for any number of threads.

That assumption has three parts, each marked by a call of `Minima.rely_on`. They're only tested, and
nothing checks them as the code runs. They rest on the code that makes the estimates, and on error
bounds that were worked out by hand. Below, a pair's *grade* is its correlation, rounded to a
multiple of 2⁻³².

| Assumed | How it's tested |
|-|-|
| The screen never rules out a window's closest match | Its cut-offs are tried on outlines that lose nothing, where they're tightest (core/outlines.tests). Pairs right at a cut-off are screened with a quarter of the error bound (core/band.tests). |
| The walk never passes over that match | Walks are compared with direct comparison, on ties, glitches, overflow and changes of scale across the range of floats (core/walk.tests). |
| An estimated grade is the one that direct comparison gives | Pairs on the very edge of a grade are rolled with an eighth of each step's error bound, at both precisions (core/walk.tests, core/precise.tests). The errors of means and spreads are at most half of their bounds (core/windows.tests). |

The last step is proved for estimates in double precision (core/grades.stet): one only gives a grade
if every float within its error bound has that grade, and the walk's cut-off leaves room for a tie.

Only tested:
- That distances are within the tolerance, and that equally close windows tie. The proofs assume
  that direct comparison and the formula for a distance are right. Tests try direct comparison
  against exact sums, and on ties at the edge of a grade (core/direct.tests), and the distances
  against an independent model (tests/model.stet).
- That a search gives two shapes the same distance as the profile would, to the last bit. Its grades
  are compared with direct comparison, at every scale and on the edge of a grade
  (core/pattern.tests), and its answers with a plain search's (tests/search.tests, and
  test/five_years.sh at full size).
- That an outage doesn't upset the estimates for the windows around it. Series with missing readings
  are compared exactly with a plain sweep and a plain search (core/sweep.tests, tests/search.tests,
  and test/outages.sh for long ones). That a complete series gets the answers that it always did is
  checked by the benchmark's digests.
- The whole, as optimized code on real threads. test/against_plain.sh compares long generated series
  exactly with a sweep that neither rolls nor screens, test/five_years.sh divides the volcano 1 to
  64 ways, and test/twenty_years.sh checks the benchmark's answers.
- Speed. test/speed.sh limits the processor time for five years of many kinds of readings, extreme
  scales and outages among them, and for searching them. test/near_ties.sh does so for near ties.
- Memory, and the limit on threads, which test/resources.sh measures on Linux. It's proved that the
  sweep has no more sets of minima than `threads`, but not that every parallel loop keeps to the
  limit. With 2 threads or more, Stet's runtime sometimes starts a spare one of its own.
