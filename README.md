# motifs

This package finds the patterns that recur in a long series of readings, such as years of a
volcano's tilt, and the moments that happened only once. It compares every *window*, which is a run
of readings of a length that you choose, with every other, whatever their level and scale. The list
of each window's closest match is called a *matrix profile*. The work is divided among threads, and
the answer is the same to the last bit however many there are.

## A first program

Make a project with `stet new watch tool empty`. In its folder, add this package with
`stet add PATH/TO/THIS/FOLDER volcano/motifs`, and put this in src/main.stet:

```stet
import cores
import math { pi, tau }
import random
import volcano/motifs

// Ninety days of hourly tilt, with a daily cycle and a little noise. The ground swells on three
// days, and jolts on one.
fn readings() -> List<F64> {
  var rng = random.new(1), tilt = List<F64>()
  for hour in 0..90 * 24 {
    tilt.push((tau * F64(hour) / 24.0).sin() + 0.1 * rng.normal())
  }

  for start in [240, 840, 1800] {
    for hour in 0..24 { tilt[start + hour] += 20.0 * (pi * F64(hour) / 24.0).sin() }
  }

  tilt[1300] += 20.0
  tilt
}

fn main() {
  profile = motifs.profile(readings(), window: 24, threads: cores.count())
  Console.print("{profile.left_out_count()} of {profile.size()} windows were left out")

  for family in profile.families(1, radius: 1.0, spacing: 48) {
    Console.print("one shape recurs at hours {family.map(member => member.position).sorted()}")
  }

  for found in profile.spaced_loneliest(1, spacing: 48) {
    Console.print("the day from hour {found.position} is like no other")
  }
}
```

`stet run` then prints:

```text
0 of 2137 windows were left out
one shape recurs at hours [232, 832, 1792]
the day from hour 1297 is like no other
```

The three swellings make a *family*, and the jolt is in the *loneliest* window. Each number is a
window's *position*, which is that of its first reading. A window can begin a little before the
event that it holds, as these do.

For a larger example, run `stet build demo/main.stet -o tmp/demo && tmp/demo` in this folder. The
demo simulates five years of hourly tilt, and draws what it finds at a window of 72.

## What you can ask

| Call | What it gives |
|-|-|
| `motifs.profile(series, window, threads)` | The profile. |
| `profile.families(count, radius, spacing)` | The patterns that recur, each as a list of its occurrences. |
| `profile.loneliest(count)` | The windows that are farthest from their matches, farthest first. |
| `profile.closest_pairs(count)` | The windows that are closest to their matches, as pairs, closest first. |
| `profile.spaced_loneliest(count, spacing)`, `profile.spaced_closest_pairs(count, spacing)` | The same two lists, at a spacing that you choose. |
| `profile.occurrences(position, radius, spacing)` | That window, and then the others that are like it, closest first. |
| `profile.pattern_occurrences(pattern, radius, spacing)` | The windows that are like your own readings, closest first. |
| `profile.nearest(position)` | One window's closest match and its distance, if it has one. |
| `profile.size()`, `profile.window()` | The number of windows, and of readings in each. |
| `profile.left_out_count()` | The number of windows that are flat or hold a missing reading. |
| `motifs.tolerance(window)` | How far rounding can move a distance. |

- **A distance** is Euclidean, once both windows have a mean of 0 and a standard deviation of 1. It
  runs from 0 for the same shape to 2√window for the opposite one. Ties go to the earlier position,
  and windows that overlap are never matched.
- **The tolerance** is t = √(window × (2⁻³² + (window + 8) × 2⁻⁴⁹)), which is 0.0002 for a week of
  hourly readings. For any finite readings, a distance is within t of the exact one, and its square
  is within t², so a distance near 1 is good to seven places.
- **The spacing** keeps a list's windows apart, and is the window if you give none. Two windows are
  *spaced* if their positions differ by at least that. An entry is passed over if it isn't spaced
  from a listed one, or if it's a pair whose own windows aren't spaced. A lonely window's match may
  be anywhere.
- **The radius** is the greatest distance, as reported, at which a search lists a window.
- **Families** are formed one after another, from the windows that are spaced from every member of
  the earlier ones. One of those can lead if its closest match is another, is spaced from it and is
  within the radius. The one with the closest match leads, and its family is its occurrences among
  those windows. The list ends when none can lead, so a count of `profile.size()` gives them all.

`motifs.profile` fails with a `Problem` if there are no threads, the window is under 2 readings, the
series is shorter than two windows, or a reading is infinite. The other calls fail with a
`SearchProblem` if the radius is negative or NaN, the spacing is less than the window, a search's
position has no window, or the pattern has the wrong length or a reading that isn't finite. They do
so even if the count is 0. A count is a `Size`, so a negative one panics in the caller.

## Choosing a spacing and a radius

**Start with a spacing of twice the window.** If it's too short, one event can be listed twice,
since two windows that don't overlap can each hold part of it. The event's length plus the window is
always enough. But of two events that are closer together than the spacing, only one may be listed.

**To choose a radius,** list the occurrences of one of the closest pairs with a radius of
`F64.infinity()`, and look for a jump in the distances. In the demo, a swelling's distances rise to
1.5 and then jump to 2.9, which suggests 2. A radius of 1 splits each kind of event in two there,
and 3 mixes two kinds. Later families may be of quiet days, whose tides recur too. Distances grow
with the window, since a radius of r admits correlations down to 1 − r² / (2 × window).

**A family can hold two kinds of event,** and the jump may come only after both. So look at a
family's last members, which are its farthest, and lower the radius if they're unlike its leader. On
the demo's seeds from 1 to 20, a radius of 2 mixes the first family seven times. At 1.5, none of the
first three is mixed, though some lose members.

## Missing readings and other faults

Mark a missing reading with `F64.nan()`, or any other NaN, and leave it in its place, so that a
position still tells the hour. It still counts towards lengths, overlap and spacing.

A window that holds a missing reading is *left out*, and so is a *flat* one, whose readings are all
equal. It has no match or occurrences, is nobody's match, and is in no list or family. A flat
pattern has no occurrences either. Nothing is filled in, and the other windows are compared as
usual.

**Check `profile.left_out_count()` against `profile.size()`** before you trust the lists, since
nothing else warns you. At a window of 72, one missing hour leaves out 72 windows, and one every
three days leaves out all of them, so the lists are empty. An event with a missing reading may go
unreported, and its only twin may then look lonely. So you may prefer to fill a gap of an hour or
two. Don't fill a long one, or the filling may be reported as if the volcano had done it.

The package can't tell the faults below from real readings, so they can outrank the volcano. Look at
the readings behind the first few entries of a list, mend any faults, and profile again.

| Fault | What it does | What to do |
|-|-|-|
| A stuck instrument | Windows at its edges are only partly flat, so two spells can make the closest pair and the first family. | Mark the stuck readings as missing. |
| A code for "no reading", such as -9999 | Any two look just alike, so they can make the closest pair and the first family. | Replace each with `F64.nan()`. |
| A stretch that's recorded twice, as when downloads overlap | The copies make the closest pairs and the first families. An event in them matches its own copy, so it's no longer lonely. | Check the times of the readings, and remove the second copy. If it overwrote other hours, mark it as missing instead, so that positions still tell the hour. |
| A filled gap that varies only by rounding, such as a line between two equal readings | It isn't flat, and its rounding errors count as a shape, so it can be the loneliest window. | Mark the gap as missing, and don't fill it. |

## Time and memory

- Five years of hourly tilt take well under a second, and time grows with the square of the length.
  Readings with hardly any noise or with huge glitches, and very short or very long windows, can
  take seconds.
- Use `stet build` for real work, since `stet run` is many times slower.
- Memory grows with the length and with `threads`. Give no more threads than `cores.count()`, since
  a higher limit takes more memory and is no quicker.
- A search runs on the caller's thread alone. It's usually quick, but smooth readings or a long
  window can make it take longer than the profile did.

INTERNALS.md has the measurements, and says how the package works.

## What's proved, and what's only tested

These are proved, for any input and any number of threads:
- The calls refuse just the input that's listed above, for a reason that's true. If `profile` names
  a reading, it's the earliest infinite one.
- No window is matched with one that overlaps it.
- A window that's left out has no match, is nobody's match, and is in no list or family.
  `left_out_count` is the number of those windows.
- Any two windows in a list are spaced, even if they're in different families.
- The closest pairs and the loneliest windows are in order, and each is a window and its own match.
  Occurrences are in order and within the radius.
- Nothing is missed from a list. An entry is only passed over if it isn't spaced from a listed one
  that ranks no lower or from an earlier family, if it's a pair whose own windows aren't spaced, or
  if the list is full of entries that rank no lower.
- Each family has the leader that's described above, and the list only ends early if none can lead.
- No call panics or runs forever, though one may run out of memory. `stet add` warns of two loops
  that may not end, but they're proved to.

Those rules take the matches and distances as the package works them out, and don't show that those
are right.

**That each window gets its closest match is proved only on an assumption.** The same goes for the
earliest winning a tie, and for the number of threads making no difference. The package avoids most
exact comparisons by making quick estimates, with error bounds that were worked out by hand. The
proof assumes that the estimates never rule out a window's closest match, and never change a
reported distance. Nothing checks that as the code runs. It's tested on the hardest cases that we
could make, often with the error bounds cut to a fraction of their size.

These are only tested too:
- Distances are within the tolerance, and equally close windows tie. The proofs take the exact
  comparison and the formula for a distance as right, and tests check those against exact sums and
  an independent model.
- A search gives two shapes the same distance as the profile would, to the last bit.
- An outage doesn't upset the estimates for the windows around it.
- Optimized code on real threads gives just what slow, plain versions do, on long series, and the
  benchmark's answers never change.
- Five years of many kinds of readings keep to limits on time and memory.
- The package keeps to your limit on threads. With 2 or more, Stet's runtime sometimes starts a
  spare one of its own.

To check all of this, run `stet prove --thorough` and then `stet test --thorough --scripts`.
