# Inside the package

This is for someone who changes the package, or needs its timings. README.md says how to use it and
what's proved, NOTES.md has the rules that must hold, and tests/README.md says how to add a test.

## How it works

Pairs are ranked by their correlation, rounded to a multiple of 2⁻³² (core/grades.stet), as
comparing the two windows directly gives it, in exact arithmetic (core/direct.stet). So pairs that
are equally close always tie. The rest of the package avoids that comparison, by estimates that
carry bounds on their rounding errors (core/measures.stet). Those may be made from a copy of the
series that bridges its outages, or is at another scale (core/windows.stet).

1. **Guess.** A hash finds a close match for most windows (core/guesses.stet). From then on, a pair
   only matters if it might beat or tie the best match so far of one of its windows.
2. **Screen.** Bands of 256 whole diagonals are dealt out to the threads (core/sweep.stet). A thread
   rolls the covariance down a band in single precision (core/band.stet, core/layout.stet). What it
   rolls are *outlines*, each of which stands for several neighbouring windows (core/outlines.stet).
   That rules out over 99% of a tiltmeter's pairs. A short trial chooses how coarse the outlines
   are, and which few windows are better screened afterwards, in strips of their own
   (core/plan.stet).
3. **Walk.** Along the stretches that are left, it rolls the windows' own covariance in double
   precision (core/walk.stet). If the error bound leaves a pair's rank in doubt, it's estimated
   from scratch, and the roll starts afresh. So a glitch doesn't spoil the readings after it.
   If the pair is at the very edge of its rank, the rest of the stretch is rolled at twice the
   precision (core/precise.stet). Exact arithmetic is only for what that leaves in doubt.
4. **Merge.** Each thread keeps its own minima, and those are merged at the end (core/minima.stet).
   Between rounds, the threads share only how close their matches are.

The two lists are picked from the merged minima (core/ranking.stet). A search compares its pattern
with each free window, and grades the pair as the sweep would (core/pattern.stet). It then takes
those within the radius in order (core/search.stet). Both keep their windows spaced by
core/spacing.stet.

Each public function's claims are at its top, in motifs.stet, and the words that they use are in
rules/.

The estimates are taken on trust in three places, each marked by a call of `Minima.rely_on`: when
the screen rules out a pair (core/sweep.stet), when the walk passes over one, and when it takes an
estimated grade (both in core/walk.stet). A change to an estimate has to keep to its error bound,
and no proof will notice if it doesn't. So read the tests beside core/outlines.stet, core/band.stet,
core/walk.stet, core/precise.stet and core/measures.stet before you make one.

## Time and memory

| Hourly readings, on a Xeon with AVX-512 | Window | 1 thread | 4 threads | Peak memory, with 4 |
|-|-|-|-|-|
| 5 years | 72 | 0.06 s | 0.025 s | 6 MB |
| 20 years | 24 | 0.9 s | 0.3 s | 16 MB |
| 20 years | 72 | 0.7 s | 0.22 s | 17 MB |
| 20 years | 720 | 0.45 s | 0.17 s | 16 MB |
| 5 years of a perfect ramp, where every pair ties | 72 | 8 s | 2.6 s | |

Making a profile takes about 37 bytes for each reading, and 8 more for each thread that you allow,
up to 256. A series with outages takes 8 more, and usually no longer, though an outage of years can
make a quick profile take up to about three times as long. Readings near the ends of the range of
floats take up to 32 more, since they're rescaled, and the faintest are measured again at a scale of
their own. To time the package, run `stet build bench/main.stet -o tmp/bench && tmp/bench`. With
only AVX2, it takes about twice as long.

The screen can't rule out ties, or pairs that single precision can't tell apart: those of a smooth
curve with no noise, or near a glitch that's thousands of times the usual swing. Nor does it help
much with a window of many thousands of readings. Five years of such readings take from a quarter of
a second to about 3 s on four threads, as does a window of 2. A drift with so little noise that its
pairs all but tie takes up to about 10 s. The slowest that we've found take 5 to 15 s, and are made
up: decays through hundreds of powers of ten, readings of every magnitude at a window of 2, and
years of readings near 1e-318 beside one of 1e300, at a window of over a year.

On five years of tilt, one search takes under 0.01 s at a window of 72, and up to 0.3 s at a window
of years. It takes 1.8 s for five years of a smooth curve at a window of a year, and 13 s for a year
of readings a minute apart at a window of 30 days. Listing every family of five years of tilt takes
up to about 2 s, at a window of 3 or 4, where there can be thousands. A profile keeps 16 bytes for
each reading, half of them for its copy of the series, and a search takes up to about 70 more while
it runs.
