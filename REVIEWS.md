# Reviews

## 2027-01-07, of fa832fa: no bug found

Everything was tried on optimized builds, from a separate project that added the package.

- **Against an independent program** that sums in whole numbers: about 30,000 short series, 1,100 of
  8,000 to 19,000 readings, and 100 of five years, at windows from 2 to 21,000. They had ties,
  repeats, glitches, flat stretches and outages, and often a different scale after each outage.
  Every match, list, search and family agreed to the last bit, on one thread and on several. Over a
  quarter of the series were run on a build without AVX-512.
- **Against exact fractions:** the matches and one search of 6,700 short series, with readings from
  the whole range of floats, near ties and missing readings. All agreed, with and without AVX-512.
- **By hand:** the ticket's cases, README.md's examples, the demo, extreme windows, positions and
  spacings, and six profiles at once.
- **Time:** five years with outages, fill values such as -9999, clipping, drift, or the same readings
  twice, at windows from 4 to a year. On four threads, no profile or full list of families took
  3 s. A hundred years with outages took 5 s, and gave the same answers on one thread.

### For the owner to decide

These all follow README.md or NOTES.md, but could mislead or hurt a watcher.

1. **An instrument that sticks twice makes the closest pair and the first family.** Take the demo's
   five years (seed 1), and repeat readings 10,000 and 30,000 for 100 hours each. At a window of 72,
   the closest pair is 9999 and 29999, at distance 0, ahead of every real event. They're also the
   first family, at radius 2 and spacing 144, and 30032 is the third loneliest window. Each of those
   is only partly stuck, so it isn't flat. Marking the stuck hours as missing restores the usual
   answers. Should a window that's partly in a long flat stretch be left out too?
2. **Nothing says how much of a series was left out.** With every 72nd reading missing, which is
   1.4% of them, a window of 72 gives empty lists, just as if nothing had happened. With 5% missing
   at random, 1,374 of 43,759 windows were left, and the lists looked as usual. And one missing hour
   in one of two like events made the other the loneliest window. A caller can only tell by counting
   the windows for which `nearest` gives none. Should a profile report that count?
3. **Memory goes by the limit on threads, and not by the cores.** On four cores, a hundred years took
   95 MB with `threads: 4`. With `threads: 1_000_000`, meant as no limit, it took 1.8 GB and was
   slower. Is that acceptable?

## 2027-01-07, of 70a53ba: no bug found

This looked where the review above didn't, also from a separate project that added the package.

- **Readings as a station might process them:** drifting, settling, smoothed, resampled, relevelled,
  clipped, rounded or kept in single precision, with calibration pulses and fill values up to 3e38.
  There were 429 hourly series of five years, 54 read every ten minutes, and five runs on readings a
  minute apart, with up to 2.6 million readings and windows of up to 129,600. A sample of each one's
  matches, always with the loneliest, agreed to the last bit with an independent direct comparison.
  No hourly profile took 5 s on four threads. The slowest at ten minutes took 74 s.
- **Other builds:** 501 series of up to 9,200 readings, a third of them at extreme scales, gave the
  same matches, lists, searches and families, bit for bit, in the optimized, development, `--min`,
  AVX2, JavaScript and Wasm builds.
- **Other callers:** a profile is still whole past a deadline, in a canceled task and inside the
  caller's own parallel loop. A limit on processor time or memory stops it cleanly, and the next one
  is right. Sixteen searches of one profile in a parallel loop agreed.
- **A watcher's use:** README.md's advice on twenty of the demo's volcanoes, the same readings twice,
  and every family of fifty years, which took 17 s at a window of 4 and 3 s at one of 72.

### For the owner to decide

The three questions above are still open. In these, every answer follows the written rules. Unless
it says otherwise, the series is the demo's five years (seed 1), at a window of 72.

4. **One event can be two of the loneliest windows.** The first is 22064 and the third is 22136.
   They don't overlap, but each holds part of the one sloshing, which starts at 22097. So the three
   loneliest miss the dike. NOTES.md's rule 5 begins "One event isn't reported twice", but only rules
   out overlap. Should the loneliest windows and closest pairs take a spacing, as searches do?
5. **README.md's way to choose a radius can put two kinds of event in one family.** Radius 2 and
   spacing 144 do as it says on the demo's seed. But on 7 of seeds 1 to 20, the first family holds
   all 19 deflations and from 1 to 16 of the swellings. Looking for a jump doesn't prevent that: with
   seed 20, the closest pair's occurrences are deflations up to 1.44, swellings from 1.78 to 2.05, and
   only then jump, to 6.37. Should README.md say to look at a family's farthest members too?
6. **Faults in the record outrank the volcano,** with no warning. Should README.md name these, as it
   does a stuck instrument?
   - Repeat readings 21,580 to 22,299, as when two downloads overlap. The four closest pairs and the
     first four families are then led by the copy, and the sloshing drops out of the six loneliest.
   - Set readings 10,000 and 30,000 to -9999. They make the closest pair and the first family.
   - Fill 200 hours from 10,000 with a line between two equal readings, as `a * (1 - t) + a * t`.
     That only varies by rounding, so it isn't flat, and 10062 becomes the loneliest window.
7. **A search can take longer than README.md suggests.** It gives up to 0.3 s for five years of tilt.
   On 43,830 readings of `hour / 5 + 10 * exp(-hour / 500)`, at a window of 8,766, a search for the
   closest pair's first window took 1.8 s. And with a long window, one search can cost more than the
   profile did on four threads: 13 s against 6 s, for a year of readings a minute apart at a window
   of 30 days. Is that acceptable?

## 2027-01-07: the owner has settled all seven questions

The two lists can take a spacing (4), and a profile counts the windows that it left out (2). The
other behavior stays, and README.md says what to expect and what to do (1, 3, 5, 6 and 7).
