# Notes

## Open questions
- **When are two distances equal?** SPEC.md settles equal distances in favour of the earlier
  position, but a rolled covariance gives two exact copies of a window slightly different values,
  and rounding noise would then pick the winner. So pairs are ranked by their exact correlation,
  rounded to a multiple of 2^-32. Equal distances always tie, and so do any that are reported as
  equal, though one may be very slightly less. Is that fine enough?
- **Gaps.** SPEC.md doesn't mention missing readings. A series with a NaN or an infinity is refused.
  Should the windows that touch a gap be left out instead, as flat ones are?
- **How closely must the sweep follow the spec's method?** Each thread takes whole diagonals, rolls a
  covariance down them and keeps its own minima. But for speed, what's rolled down the whole diagonal
  is a coarser covariance, which bounds several pairs at a step, and the windows' own is only rolled
  where that leaves a pair in play. The guesses, and the strips for a few awkward windows, take parts
  of diagonals. The answers are the same. Is that within what SPEC.md asks for?
- **How many seconds are "seconds"?** Five years of a tiltmeter take well under one. But the slowest
  series that README.md lists take 10 to 15 s on four threads, which is up to a minute on one. Is
  that acceptable? Making them quicker would take more code, or coarser distances.
- **Should a pattern that recurs many times be listed for each pair of its occurrences?** Exact
  copies all have the earliest as their closest match, so ten of them make one closest pair, and not
  five (see "Other rules"). The alternative is to search again after each pick, which is slower.

## Rules that must always hold
1. I get the same answer, to the last bit, however many threads I use.
2. When two windows are equally close, I'm given the earlier one.
3. Every distance is what comparing the windows directly would give, within the stated tolerance,
   and no closer window is missed. That holds after a glitch in the readings too.
4. No window is matched with one that overlaps it.
5. One event isn't reported twice: no two windows in a list of closest pairs, or in a list of
   loneliest windows, overlap.
6. Five years of hourly readings take seconds, and each thread's memory is proportional to the
   length of the series.
7. The package keeps to the limit on threads that I give it.

## Other rules
- A closest pair is always a window and its own closest match. If that match overlaps a pair that's
  already listed, the window is passed over, and isn't paired with its second best. So a pattern
  that recurs many times may be listed fewer times than it could be.
- Pairs that tie are ordered by their earlier window, and then by their later one.
- A window that overlaps all the others, as in the middle of a very short series, has no match, and
  isn't counted as lonely.
- Only exactly equal readings make a window flat. One that differs in its last bit has a shape, as
  does one that's partly in a flat stretch.
- `threads` is an upper limit. No more are used than there are cores, and never more than 256. The
  sweep uses no more than there are bands of 256 diagonals. Memory goes by the limit and not by the
  cores, since the package can't ask how many there are.
