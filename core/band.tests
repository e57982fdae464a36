import ./outlines { Grain }
import ./walk { Table }
import ../tests/plain
import ../tests/outages { Outages }
import ../tests/samples { Kind }
import ./minima { Minima }

// Screens the first band, with the gaps as narrow as they can be. That's the hardest case, since
// each window's best pair is then right at its bar. Returns the share of pairs that were flagged.
fn screen_and_check(series: [F64], window: Size, grain: Grain) -> F64 {
  var table = Table.new(series, window)
  expected = plain.minima_of(series, window)
  table.narrow_gaps([expected])
  sketches = Outlines.new(table, grain)

  count = table.windows.count()
  var screen = Screen.new(), flagged = Set<(Size, Size)>(), pairs = 0
  for row in 0..count - window by tile_height(sketches) {
    screen.move_to(table.windows, sketches, row, tile_height(sketches))
    screen.scan(table.windows, sketches, window)
    for stretch in screen.stretches {
      expect window <= stretch.diagonal < window + width
      for i in stretch.start..min(stretch.end, count - stretch.diagonal) {
        flagged.add((i, i + stretch.diagonal))
      }
    }
  }

  for at in 0..count {
    pairs += (count - window - at).clamp(0, width)
    found = expected.nearest(at) else continue
    pair = (min(at, found.position), max(at, found.position))
    if pair.1 - pair.0 < window + width { expect flagged.has(pair) }
  }

  F64(flagged.size) / F64(pairs)
}

const grains = [
  Grain { stride: 1, block: 1 },
  Grain { stride: 4, block: 1 },
  Grain { stride: 4, block: 2 },
  Grain { stride: 8, block: 4 },
]

test "no window's closest match is screened out" (kind: Kind, next: Kind, seed: u8) {
  series = samples.joined([(kind, 90), (next, 70)], seed)
  _ = screen_and_check(series, 16, grains[seed % 4])
}

test "nor is it beside an outage" (kind: Kind, next: Kind, outages: Outages, seed: u8) {
  series = samples.joined([(kind, 90), (next, 70)], seed)
  _ = screen_and_check(outages.applied_to(series), 16, grains[seed % 4])
}

test "nor is it in a later tile, after a glitch" {
  var series = samples.stretch(each(Kind.tides, :cycle), 640, 1)
  series[100] = each(1e3, 1e30)
  _ = screen_and_check(series, 8, grains[1])
}

// Otherwise the answers would still be right, but slow. The top of the band is always flagged.
test "most pairs are screened out" {
  series = samples.stretch(each(Kind.walk, :tides, :high_level, :tiny, :huge), 600, 1)
  expect screen_and_check(series, 16, grains[0]) < 0.1
}

test "so are those of flat windows" {
  series = samples.joined([(:walk, 100), (:flat, 500)], 1)
  expect screen_and_check(series, 16, grains[1]) < 0.15
}

test "so are those in and after an outage" {
  var series = samples.stretch(each(Kind.walk, :high_level, :tiny), 600, 1)
  series[each(0, 60)..][..each(1, 100)].fill(F64.nan())
  expect screen_and_check(series, 16, grains[0]) < 0.1
}

// Gives each window the gap of its better pair on one diagonal, so that those pairs are right at
// their bars. That diagonal is `beyond` past the first. It screens them with only a share of the
// bound on the tile's rounding errors. Returns how many weren't flagged. It reads the flags, since
// a stretch may bridge one that's missing.
fn missed(series: [F64], window: Size, grain: Grain, beyond: Size, share: F64) -> Int {
  var table = Table.new(series, window)
  (count, diagonal, offset) = (table.windows.count(), window + beyond, beyond % width)
  var known = Minima.new(count, window)
  table.walk([Stretch { diagonal, start: 0, end: count }], edit known)
  table.narrow_gaps([known])
  sketches = Outlines.new(table, grain)

  var screen = Screen.new(), total = 0
  screen.move_to(table.windows, sketches, 0, tile_height(sketches))
  screen.row_weight *= share
  screen.scan(table.windows, sketches, diagonal - offset)
  first = layout.stagger(offset)
  for i in first..min(first + tile_height(sketches), count - diagonal) {
    j = i + diagonal
    if known.nearest(i)?.position != j and known.nearest(j)?.position != i { continue }
    group = (i - first) / grain.stride
    word = screen.flags[words_per_group * (group + 1) + offset / layout.flags_per_word]
    if (word >> (offset % layout.flags_per_word)) & 1 == 0 { total += 1 }
  }

  total
}

test "a pair at its bar is flagged at any offset, with a quarter of the bound" (
  kind: Kind,
  next: Kind,
  offset: u8,
  seed: u8,
) {
  series = samples.joined([(kind, 80), (next, 80 + Int(offset))], seed)
  expect missed(series, 16, grains[seed % 4], offset, share: 0.25) == 0
}

// Each cycle is a fainter copy of the one before, so the pairs tie while the errors grow beside
// them.
test "so it is all down a tile that fades, where no bound at all would lose it" {
  grain = grains[each(0..4)]
  (window, size) = each((16, 700), (200, 2000))
  all_series = [1, 2, 3, 4].map(seed => {
    cycle = samples.stretch(:walk, window + 50, seed)
    List.filled_by(size, at => cycle[at % cycle.size] * 1e-3.pow(F64(at) / F64(size)))
  })

  expect all_series.all(series => missed(series, window, grain, 50, share: 0.25) == 0)
  expect all_series.any(series => missed(series, window, grain, 50, share: 0.0) > 0)
}

// The stagger and the band's width take the lanes past the tile's own rows and columns.
test "the bound takes in a glitch in a tile's last rows or columns" {
  (beyond, at) = each((3 * width, 535), (207, 700), (255, 740))
  for seed in 0..4 {
    var series = samples.stretch(:tides, 1400, seed)
    series[at] = 1e7
    expect missed(series, 16, grains[0], beyond, share: 0.25) == 0
  }
}

test "it takes in the numbers that are too small for single precision" {
  shift = each(-66..-56)
  cycle = samples.stretch(:noise, 20, 1)
  faint = List.filled_by(900, at => cycle[at % 20].ldexp(shift))
  series = faint + samples.stretch(:noise, 1000, 2)
  expect missed(series, 16, grains[each(0, 2)], 4, share: 0.25) == 0
}

// The blocks' sums cancel, so these outlines are hardly more than rounding errors.
test "and the errors of drawing the outlines" {
  level = each(0.0, 0.3, 1000.0)
  blur = samples.stretch(:noise, 300, 1)
  series =
    List.filled_by(300, at => level + (if at % 2 == 0 { 0.7 } else { -0.1 }) + 2e-16 * blur[at])
  expect missed(series, 16, grains[each(2, 3)], each(0, 1), share: 0.25) == 0
}
