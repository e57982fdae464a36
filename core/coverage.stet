// The terms in which the sweep is proved to reach each window's closest match, in whichever band,
// round, tile or strip it lies, and however many threads there are.

part of sweep

// Whether some thread has the window's closest match.
spec fn Sweep.is_settled(self, at: Int) -> Bool {
  any thread in 0..@parts.size { progress.is_settled(@table.windows, @parts[thread], at) }
}

// Whether the window is settled, or will be once its closest match has been screened.
spec fn Sweep.is_in_reach(self, at: Int) -> Bool { @table.admits(at) or @is_settled(at) }

// Whether the windows are the same, and all that were settled still are.
spec fn Sweep.builds_on(self, before: Sweep) -> Bool {
  identical(@table.windows, before.table.windows) and every at in 0..@table.windows.count() {
    if before.is_settled(at) { @is_settled(at) }
  }
}

spec fn Sweep.keeps_in_reach(self, before: Sweep) -> Bool {
  @builds_on(before) and every at in 0..@table.windows.count() {
    if before.is_in_reach(at) { @is_in_reach(at) }
  }
}

// The position of the window's closest match, or -1.
spec fn partner(measured: Windows, at: Int) -> Int {
  claim result == -1 or definition.may_match(measured.series, measured.size, at, result)

  definition.closest(measured.series, measured.size, at)?.position else -1
}

// The band that pairs the window with its closest match, or -1.
spec fn band_of(measured: Windows, at: Int) -> Int {
  other = partner(measured, at)
  if other < 0 {
    -1
  } else {
    (max(at, other) - min(at, other) - measured.size) / layout.width
  }
}

spec fn is_in_bands(measured: Windows, at: Int, start: Int, end: Int) -> Bool {
  start <= band_of(measured, at) < end
}

spec fn is_in_strips(strips: [Strip], at: Int) -> Bool {
  any strip in strips { strip.start <= at < strip.end }
}

spec fn has_played(table: Table, minima: Minima, deal: Deal, thread: Int) -> Bool {
  every at in 0..table.windows.count() {
    index = band_of(table.windows, at)
    if table.admits(at) and deal.start <= index < deal.end and deal.holder(index) == thread {
      progress.is_settled(table.windows, minima, at)
    }
  }
}

spec fn has_covered(table: Table, minima: Minima, start: Int, end: Int) -> Bool {
  every at in 0..table.windows.count() {
    if table.admits(at) and is_in_bands(table.windows, at, start, end) {
      progress.is_settled(table.windows, minima, at)
    }
  }
}

// The same, as far down as the tiles that start at this row.
spec fn has_covered_to(table: Table, minima: Minima, start: Int, end: Int, row: Int) -> Bool {
  every at in 0..table.windows.count() {
    other = partner(table.windows, at)
    offset = (max(at, other) - min(at, other) - table.windows.size) % layout.width
    if table.admits(at)
        and is_in_bands(table.windows, at, start, end)
        and min(at, other) < layout.top(row, offset) {
      progress.is_settled(table.windows, minima, at)
    }
  }
}

// Whether the window has a closest match, and they're a pair of this tile.
spec fn is_in_tile(measured: Windows, row: Int, height: Int, diagonal: Int, at: Int) -> Bool {
  other = partner(measured, at)
  other >= 0
    and (band.is_in_tile(row, height, diagonal, measured.size, at, other)
      or band.is_in_tile(row, height, diagonal, measured.size, other, at))
}

// The thread that looks for the closest match of a window in a strip.
spec fn sharer(measured: Windows, strip: Strip, index: Size, at: Int, threads: Threads) -> Int {
  claim if strip.start <= at { 0 <= result < threads }

  crossing = column(measured, strip, at)
  share = measured.count().ceil_div(layout.width).ceil_div(threads)
  if crossing < 0 { index % threads } else { crossing / layout.width / share }
}

spec fn has_shared(
  table: Table,
  minima: Minima,
  strips: [Strip],
  thread: Int,
  threads: Threads,
) -> Bool {
  every index, strip in strips {
    every at in strip.start..strip.end {
      if table.admits(at) and sharer(table.windows, strip, index, at, threads) == thread {
        progress.is_settled(table.windows, minima, at)
      }
    }
  }
}

// Where the diagonal through a window and its closest match crosses the strip's first row.
spec fn column(measured: Windows, strip: Strip, at: Int) -> Int {
  partner(measured, at) - (at - strip.start)
}

// What's taken on trust of a scan: that it flagged each pair of its tile that a window wants.
spec fn has_flagged(table: Table, sketches: Outlines, screen: Screen, diagonal: Int) -> Bool {
  every i in 0..table.windows.count() {
    every j in 0..table.windows.count() {
      if band.is_in_tile(screen.row, screen.height, diagonal, table.windows.size, i, j)
          and (table.wants(i, j) or table.wants(j, i)) {
        screen.lets_through(sketches, diagonal, i, j)
      }
    }
  }
}
