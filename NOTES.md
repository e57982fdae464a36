# Notes

## Open questions
None.

## Rules that must always hold
1. I get the same answer, to the last bit, however many threads I use.
2. When two windows are equally close, I'm given the earlier one.
3. Every distance is what comparing the windows directly would give, within the stated tolerance,
   and no closer window is missed. That holds after a glitch in the readings too. A search gives two
   shapes the same distance as the profile would, to the last bit.
4. No window is matched with one that overlaps it.
5. Any two windows in a list of closest pairs, loneliest windows, occurrences or families are
   spaced, even if they're in different families. With no spacing given, it's the window.
6. Nothing is missed from a list. A possible pair, a lonely window or a window within the radius is
   passed over only if it isn't spaced from a listed one that ranks no lower, or from a member of an
   earlier family, if the list is full, or if it's a pair whose own windows aren't spaced.
7. A window that's flat or holds a missing reading is left out: it has no match, is nobody's match,
   and is in no list or family. A profile's count of windows left out is of just those.
8. On five years of hourly readings, a profile takes seconds. On five years of tilt, one search at a
   window of 72 takes a small fraction of a second, and listing every family takes seconds at any
   window. The closest pairs and the loneliest windows are as quick at any spacing as with none.
9. Each thread's memory, and a search's, is proportional to the length of the series.
10. The package keeps to the limit on threads that I give it.

## Other rules
- Two distances are equal if they're reported as equal, which is on a grid of 2^-32 in the
  correlation. So the earlier window wins even if the later one is very slightly closer.
- The sweep may screen, guess and take parts of diagonals, so long as the answers are the same.
- The slowest made-up series may take 10 to 15 s on four threads.
- A window is never paired with its second best, so a pattern that recurs many times may be in fewer
  closest pairs than it could be: ten exact copies make one. Their family lists them all.
- Pairs that tie are ordered by their earlier window, and then by their later one.
- A window has no match, and isn't counted as lonely, if each of the others overlaps it or is left
  out, as in the middle of a very short series. A search can still list it.
- Only exactly equal readings make a window flat. One that differs in its last bit has a shape.
- No more threads are used than there are cores, and never more than 256. The sweep uses no more
  than there are bands of 256 diagonals.
- A profile with several things wrong is refused for the first of: its threads, its window, the
  series' length, and the earliest infinite reading.
- A search with several things wrong is refused for the first of: its radius, its spacing, its
  position or the pattern's length, and the pattern's earliest reading that isn't finite. A radius
  of -0 is 0, and isn't negative.
- Two profiles are equal if their windows have the same matches, even if their readings differ. So
  equal profiles of different series may list different occurrences, or leave out different numbers
  of windows.
