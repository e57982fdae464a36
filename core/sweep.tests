import ./outlines { Grain }
import ../tests/plain
import ../tests/outages { Outages }
import ../tests/samples { Kind, Sample }

test "rolling gives exactly what comparing directly does" (sample: Sample) {
  series = sample.series()
  expect find_minima(series, sample.window, each(1, 3)) == plain.minima_of(series, sample.window)
}

test "no kind of stretch spoils the ordinary readings after it" {
  series = samples.joined([(each(Kind.all), 90), (:walk, 130)], 1)
  window = each(2, 8, 33)
  expect find_minima(series, window, 2) == plain.minima_of(series, window)
}

test "a diagonal may run off the table at any lane" {
  series = samples.stretch(:noise, each(8..56), 1)
  expect find_minima(series, 4, each(1, 2)) == plain.minima_of(series, 4)
}

test "a series may have several bands, tiles and rounds" {
  series = samples.joined([(:walk, 500), (each(Kind.noise, :glitches), 400)], 1)
  expected = plain.minima_of(series, 8)
  for threads in [1, 2, 3] { expect find_minima(series, 8, threads) == expected }
}

// These series are too short to be planned for, so this imposes a plan.
fn minima_by(series: [F64], window: Size, grain: Grain, take strips: List<Strip>) -> Minima {
  var sweep = Sweep.new(Table.new(series, window, threads: 2))
  sweep.follow(Guesses.new(sweep.table.windows))
  sweep.carry_out(Plan { sketches: Outlines.new(sweep.table, grain), strips })
  sweep.merged()
}

test "no plan changes the answer" (kind: Kind, next: Kind, start: u8, size: u8, seed: u8) {
  series = samples.joined([(kind, 90), (next, 81)], seed)
  strip = Strip { start: 48 + Int(start) % 112, end: min(49 + Int(start) % 112 + size, 160) }
  grain = Grain { stride: 4, block: 1 << (seed % 3) }
  expect minima_by(series, 12, grain, [strip]) == plain.minima_of(series, 12)
}

test "nor does it if readings are missing" (kind: Kind, next: Kind, outages: Outages, seed: u8) {
  complete = samples.joined([(kind, 90), (next, 81)], seed)
  series = outages.applied_to(complete)
  grain = Grain { stride: 4, block: 1 << (seed % 3) }
  expect minima_by(series, 12, grain, [Strip { start: 100, end: 120 }])
    == plain.minima_of(series, 12)
}

test "an outage doesn't spoil a roll of faint windows, or of pairs at a grade's edge" {
  var series = each(samples.stretch(:tiny, 119, 1) + [1e300], samples.at_an_edge(120, 6, 1))
  series[each(60..68)..][..each(1, 9)].fill(F64.nan())
  expect find_minima(series, 6, 2) == plain.minima_of(series, 6)
}

test "a strip is paired with the windows in every band, on both sides of it" {
  series = samples.stretch(:noise, 620, 1)
  strips = [
    Strip { start: 48, end: 70 },
    Strip { start: 280, end: 400 },
    Strip { start: 600, end: 613 },
  ]
  expect minima_by(series, 8, Grain { stride: 2, block: 1 }, strips) == plain.minima_of(series, 8)
}

// In the tests above, a guess or a band may find a pair that the strip misses.
test "a strip alone finds its windows' matches, down to its last row" {
  series = samples.stretch(:noise, 400, 1)
  expected = plain.minima_of(series, 8)
  for k in 0..20 {
    strip = Strip { start: 48 + 17 * k, end: 49 + 17 * k + k % 3 }
    var sweep = Sweep.new(Table.new(series, 8, threads: 2))
    sweep.table.narrow_gaps([expected])
    sweep.cover_strips(Outlines.new(sweep.table, outlines.finest), [strip])
    found = sweep.merged()
    for at in strip.start..strip.end { expect found.nearest(at) == expected.nearest(at) }
  }
}
