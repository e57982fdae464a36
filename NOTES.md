# Notes

## Open questions
None.

## Rules that must always hold
1. I get the same answer, to the last bit, however many threads I use.
2. When two windows are equally close, I'm given the earlier one.
3. Every distance is what comparing the windows directly would give, within the stated tolerance,
   and no closer window is missed. That holds after a glitch in the readings too.
4. No window is matched with one that overlaps it.
5. Any two windows in a list of closest pairs, or in a list of loneliest windows, are spaced. With
   no spacing given, it's the window.
6. Five years of hourly readings take seconds, and each thread's memory is proportional to the
   length of the series.
7. The package keeps to the limit on threads that I give it.
8. No event is counted twice: any two windows in a list of occurrences, or in a list of families, are
   spaced, even if they're in different families.
9. No occurrence is missed: a window within the radius is left out only if it isn't spaced from one
   that's listed and no farther, or from a member of an earlier family.
10. A search gives two shapes the same distance as the profile would, to the last bit, and never
    lists a flat window.
11. On five years of hourly tilt, one search at a window of 72 takes a small fraction of a second,
    and listing every family takes seconds at any window, in memory proportional to the series.
12. A window with a missing reading has no match, is nobody's match, and is in no list or family.
13. A series with no missing readings gets the same answers as it did before they were accepted, to
    the last bit.
14. A possible closest pair or lonely window is passed over only if it isn't spaced from a listed
    one that ranks no lower, if the list is full, or if it's a pair whose own windows aren't spaced.
15. A program that gives those lists no spacing works as it did before they took one, and gets the
    same answers to the last bit. They're as quick at any spacing as with none.
16. A profile's count of windows left out is of just those that are flat or hold a missing reading.

## Other rules
- Two distances are equal if they're reported as equal, which is on a grid of 2^-32 in the
  correlation. So the earlier window wins even if the later one is very slightly closer.
- The sweep may screen, guess and take parts of diagonals, so long as the answers are the same.
- The slowest made-up series may take 10 to 15 s on four threads.
- A closest pair is always a window and its own closest match. If that match isn't spaced from it,
  or from a pair that's already listed, the window is passed over, and isn't paired with its second
  best. So a pattern that recurs many times may be listed fewer times than it could be: ten exact
  copies make one closest pair. Their family lists them all.
- Pairs that tie are ordered by their earlier window, and then by their later one.
- A window has no match, and isn't counted as lonely, if each of the others overlaps it, is flat or
  has a missing reading, as in the middle of a very short series. A search can still list it.
- Only exactly equal readings make a window flat. One that differs in its last bit has a shape.
- Every NaN is a missing reading, whatever its sign or payload, even a signalling one.
- `threads` is an upper limit. No more are used than there are cores, and never more than 256. The
  sweep uses no more than there are bands of 256 diagonals.
- A search with several things wrong is refused for the first of: its radius, its spacing, its
  position or the pattern's length, and the pattern's earliest reading that isn't finite. A radius
  of -0 is 0, and isn't negative.
- Two profiles are equal if their windows have the same matches, even if their readings differ. So
  equal profiles of different series may list different occurrences, or leave out different numbers
  of windows.
