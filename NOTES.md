# Notes

## Open questions
- **When are two distances equal?** SPEC.md settles equal distances in favour of the earlier
  position, but a rolled covariance gives two exact copies of a window slightly different values,
  and rounding noise would then pick the winner. So every correlation is rounded to a multiple of
  2^-32 before it's compared, and "equal" means equal as reported. Is that fine enough?
- **Gaps.** SPEC.md doesn't mention missing readings. A series with a NaN or an infinity is refused.
  Should the windows that touch a gap be left out instead, as flat ones are?

## Rules that must always hold
1. I get the same answer, to the last bit, however many threads I use.
2. When two windows are equally close, I'm given the earlier one.
3. Every distance is what comparing the windows directly would give, within the stated tolerance,
   and no closer window is missed. That holds after a glitch in the readings too.
4. No window is matched with one that overlaps it.
5. One event isn't reported twice: no two windows in a list of closest pairs, or in a list of
   loneliest windows, overlap.
6. Five years of hourly readings take seconds, and each thread's memory is proportional to the
   length of the series.
