// Goes through the comparison table, whose diagonal k pairs each window i with window i + k. The
// diagonals below the window's size are left out, since their windows overlap.
//
// A pair's grade is always the one that comparing its windows directly would give. The rolled
// covariances only save that work: nearly always, they show that the pair is too far apart to
// matter, or leave just one grade possible. So their rounding errors never reach the result.
//
// The sweep starts from guessed matches (./guesses), so that nearly every pair is already beaten.
// Each thread then takes whole diagonals, a band at a time. It screens those in single precision
// (./band), and walks the stretches that are left in double precision (./walk). ./plan says how
// coarse the screen is, and which windows are left for strips of their own.
//
// The diagonals are swept in rounds. Between those, the threads tell each other how close a match
// they have for each window, so that none of them looks at pairs that another has beaten.

import parallel
import ./band { Screen }
import ./guesses { Guesses }
import ./minima { Minima }
import ./outlines { Outlines }
import ./plan { Plan, Strip }
import ./shares { Threads }
import ./walk { Stretch, Table }

const growth = 3        // Each round has this many times as many bands as all those before it.
const max_sheaf = 8     // The most bands that are dealt to a thread at a time.
const batch_size = 256  // The same for guesses.

pub fn find_minima(series: [F64], window: Size, threads: Threads) -> Minima {
  require 2 <= window <= series.size / 2
  claim result.window == window and result.size() == series.size - window + 1

  var sweep = Sweep.new(Table.new(series, window, threads))
  sweep.follow(Guesses.new(sweep.table))
  sweep.carry_out(plan.choose(sweep.table))
  sweep.merged()
}

// What all the threads read, and each one's minima.
type Sweep { table: Table, parts: List<Minima> }
  claim every part in @parts {
    part.window == @table.windows.size and part.size() == @table.windows.count()
  }

fn Sweep.new(take table: Table) -> Sweep {
  (count, window) = (table.windows.count(), table.windows.size)

  // More would have no band.
  shares = min(table.windows.threads, (count - window).ceil_div(band.width))
  Sweep { table, parts: parallel.filled_by(shares, _ => Minima.new(count, window)) }
}

fn Sweep.merged(take self) -> Minima {
  var all = @parts.pop() else panic("there are no threads")
  for part in @parts { all.merge(part) }
  all
}

// Walks the stretch around each guess. Those overlap, so one in 16 goes first, to narrow the gaps,
// and then one in 4. Each pass skips the multiples of `done`.
fn Sweep.follow(edit self, guessed: Guesses) {
  proved require guessed.window() == @table.windows.size

  shares = @parts.size
  for (spacing, done) in [(16, 0), (4, 16), (1, 4)] {
    @parts.parallel_each((share, edit part) => {
      var stretches = List<Stretch>()
      for start in batch_size * share..guessed.count() by batch_size * shares {
        stretches.clear()
        for probe in start..min(start + batch_size, guessed.count()) by spacing {
          if done > 0 and probe % done == 0 { continue }
          if guessed.stretch(probe) is some(stretch) { stretches.push(stretch) }
        }

        @table.walk(stretches, edit part)
      }
    })

    @table.narrow_gaps(@parts)
  }
}

fn Sweep.carry_out(edit self, take chosen: Plan) {
  var sketches = take chosen.sketches
  strips = chosen.strips

  // With no gap, a window in a strip hardly flags anything in the bands.
  for strip in strips { @table.set_gaps(strip.start, strip.end, 0.0) }
  @cover_table(edit sketches)
  if strips.is_empty() { return }

  for strip in strips { @table.set_gaps(strip.start, strip.end, walk.widest_gap) }
  @table.narrow_gaps(@parts)
  sketches.redraw(@table, outlines.finest)
  @cover_strips(sketches, strips)
}

fn Sweep.cover_table(edit self, edit sketches: Outlines) {
  bands = (@table.windows.count() - @table.windows.size).ceil_div(band.width)
  var done = 0
  while done < bands {
    if done > 0 { @table.narrow_gaps(@parts) }
    sketches.set_bars(@table)
    end = min(done + max(@parts.size, growth * done), bands)
    @cover_bands(sketches, done, end)
    done = end
  }
}

// The bands are dealt out in sheaves, whose tiles share most of what they read. The deal goes back
// and forth, so that each thread gets as many long diagonals as short ones.
fn Sweep.cover_bands(edit self, sketches: Outlines, start: Size, end: Size) {
  shares = @parts.size
  sheaf = ((end - start) / (4 * shares)).clamp(1, max_sheaf)
  @parts.parallel_each((share, edit part) => {
    var screen = Screen.new()
    for turn in 0..(end - start).ceil_div(sheaf * shares) {
      first =
        start + sheaf * (turn * shares + if turn % 2 == 0 { share } else { shares - 1 - share })
      cover_sheaf(@table, sketches, first, min(first + sheaf, end), edit screen, edit part)
    }
  })
}

// Covers the whole of each diagonal in these bands.
fn cover_sheaf(
  table: Table,
  sketches: Outlines,
  start: Size,
  end: Size,
  edit screen: Screen,
  edit minima: Minima,
) {
  proved require minima.window == table.windows.size
  claim minima.window == old minima.window and minima.size() == old minima.size()

  if start >= end { return }

  (count, window) = (table.windows.count(), table.windows.size)
  for row in 0..count - window - start * band.width by band.tile_height(sketches) {
    screen.move_to(table.windows, sketches, row, band.tile_height(sketches))
    for index in start..end {
      screen.scan(table.windows, sketches, window + index * band.width)
      table.walk(screen.stretches, edit minima)
    }
  }
}

// Pairs each window in the strips with all the others, earlier and later.
fn Sweep.cover_strips(edit self, sketches: Outlines, strips: [Strip]) {
  (count, window, shares) = (@table.windows.count(), @table.windows.size, @parts.size)
  bands = count.ceil_div(band.width)
  @parts.parallel_each((share, edit part) => {
    var screen = Screen.new()
    for index, strip in strips {
      row = strip.start - band.skew
      screen.move_to(@table.windows, sketches, row, strip.end - row)
      for k in share * bands / shares..(share + 1) * bands / shares {
        screen.scan(@table.windows, sketches, k * band.width - strip.start)
        @table.walk(screen.stretches, edit part)
      }

      // These diagonals only come into the table partway down the strip.
      if index % shares != share { continue }
      for diagonal in max(strip.start + 1, window)..strip.end {
        @table.walk([Stretch { diagonal, start: 0, end: strip.end - diagonal }], edit part)
      }
    }
  })
}
