# Reviews

## 2027-01-07, of fa832fa: no bug found

Everything was tried on optimized builds, from a separate project that added the package.

- **Against an independent program** that sums in whole numbers: about 30,000 short series, 1,100 of
  8,000 to 19,000 readings, and 100 of five years, at windows from 2 to 21,000. They had ties,
  repeats, glitches, flat stretches and outages, and often a different scale after each outage.
  Every match, list, search and family agreed to the last bit, on one thread and on several. Over a
  quarter of the series were run on a build without AVX-512.
- **Against exact fractions:** the matches and one search of 6,700 short series, with readings from
  the whole range of floats, near ties and missing readings. All agreed, with and without AVX-512.
- **By hand:** the ticket's cases, README.md's examples, the demo, extreme windows, positions and
  spacings, and six profiles at once.
- **Time:** five years with outages, fill values such as -9999, clipping, drift, or the same readings
  twice, at windows from 4 to a year. On four threads, no profile or full list of families took
  3 s. A hundred years with outages took 5 s, and gave the same answers on one thread.

### For the owner to decide

These all follow README.md or NOTES.md, but could mislead or hurt a watcher.

1. **An instrument that sticks twice makes the closest pair and the first family.** Take the demo's
   five years (seed 1), and repeat readings 10,000 and 30,000 for 100 hours each. At a window of 72,
   the closest pair is 9999 and 29999, at distance 0, ahead of every real event. They're also the
   first family, at radius 2 and spacing 144, and 30032 is the third loneliest window. Each of those
   is only partly stuck, so it isn't flat. Marking the stuck hours as missing restores the usual
   answers. Should a window that's partly in a long flat stretch be left out too?
2. **Nothing says how much of a series was left out.** With every 72nd reading missing, which is
   1.4% of them, a window of 72 gives empty lists, just as if nothing had happened. With 5% missing
   at random, 1,374 of 43,759 windows were left, and the lists looked as usual. And one missing hour
   in one of two like events made the other the loneliest window. A caller can only tell by counting
   the windows for which `nearest` gives none. Should a profile report that count?
3. **Memory goes by the limit on threads, and not by the cores.** On four cores, a hundred years took
   95 MB with `threads: 4`. With `threads: 1_000_000`, meant as no limit, it took 1.8 GB and was
   slower. Is that acceptable?
