// Goes through the comparison table, whose diagonal k pairs each window i with window i + k. The
// diagonals below the window's size are left out, since their windows overlap.
//
// A pair's grade is always the one that comparing its windows directly would give. The rolled
// covariances only save that work: nearly always, they show that the pair is too far apart to
// matter, or leave just one grade possible. So their rounding errors never reach the result.
//
// The sweep starts from guessed matches (./guesses), so that nearly every pair is already beaten.
// Each thread then takes whole diagonals, a band at a time. It screens those in single precision
// (./band), and walks the stretches that are left in double precision (./walk). ./plan says how
// coarse the screen is, and which windows are left for strips of their own.
//
// The diagonals are swept in rounds. Between those, the threads tell each other how close a match
// they have for each window, so that none of them looks at pairs that another has beaten.

part coverage

import parallel
import ./band { Screen }
import ./deal { Deal }
import ./definition
import ./guesses { Guesses }
import ./layout
import ./minima { Minima }
import ./outlines { Outlines }
import ./plan { Plan, Strip }
import ./progress { builds_on }
import ./shares { Threads }
import ./walk { Stretch, Table }
import ./windows { Windows }

const growth = 3        // Each round has this many times as many bands as all those before it.
const batch_size = 256  // The most guesses that are dealt to a thread at a time.

pub fn find_minima(series: [F64], window: Size, threads: Threads) -> Minima {
  require 2 <= window <= series.size / 2
  claim result.window == window and result.size() == series.size - window + 1
  claim every at in 0..result.size() {
    if result.nearest(at) is some(found) {
      definition.may_match(series, window, at, found.position)
    }
  }

  claim if result.estimates_held {
    every at in 0..result.size() { result.nearest(at) == definition.closest(series, window, at) }
  }

  var sweep = Sweep.new(Table.new(series, window, threads))
  sweep.follow(Guesses.new(sweep.table.windows))
  sweep.carry_out(plan.choose(sweep.table))
  sweep.merged()
}

// What all the threads read, and each one's minima.
type Sweep { table: Table, parts: List<Minima> }
  where table.windows.size < table.windows.count()
    and 1 <= parts.size <= shares.most_threads
    and parts.all(part => table.fits(part))
  claim @parts.size <= @table.windows.threads
  claim every part in @parts { progress.is_sound(@table.windows, part) }

fn Sweep.new(take table: Table) -> Sweep {
  require table.windows.size < table.windows.count()

  (count, window) = (table.windows.count(), table.windows.size)

  // More would have no band.
  var parts = List<Minima>()
  for _ in 0..min(table.windows.threads, band_count(table)) {
    parts.push(Minima.new(count, window))
  }

  Sweep { table, parts }
}

fn band_count(table: Table) -> Size {
  max(table.windows.count() - table.windows.size, 0).ceil_div(layout.width)
}

fn Sweep.merged(take self) -> Minima {
  claim @table.fits(result) and progress.is_sound(@table.windows, result)
  claim every at in 0..result.size() {
    if @is_settled(at) { progress.is_settled(@table.windows, result, at) }
  }

  Sweep { parts, .. } = take self
  minima.merge_all(parts)
}

fn Sweep.narrow_gaps(edit self) {
  claim @keeps_in_reach(old self)

  @table.narrow_gaps(@parts)
}

// Walks the stretch around each guess. Those overlap, so one in 16 goes first, to narrow the gaps,
// and then one in 4.
fn Sweep.follow(edit self, guessed: Guesses) {
  require guessed.window() == @table.windows.size
  claim @keeps_in_reach(old self)

  threads = @parts.size
  for spacing in [16, 4, 1] {
    invariant @keeps_in_reach(old self)

    edit parts = @parts[..]
    parallel.each_index(parts.size, thread => {
      edit part = parts[thread]
      for start in batch_size * thread..guessed.count() by batch_size * threads {
        follow_batch(@table, guessed, start, spacing, edit part)
      }
    })

    @narrow_gaps()
  }
}

fn follow_batch(table: Table, guessed: Guesses, start: Size, spacing: Size, edit minima: Minima) {
  require table.fits(minima), guessed.window() == table.windows.size, 0 < spacing <= 16
  claim builds_on(table.windows, minima, old minima)

  var stretches = List<Stretch>()
  for probe in start..min(start + batch_size, guessed.count()) by spacing {
    if spacing < 16 and probe % (4 * spacing) == 0 { continue }  // An earlier pass took it.
    if guessed.stretch(probe) is some(stretch) { stretches.push(stretch) }
  }

  table.walk(stretches, edit minima)
}

fn Sweep.carry_out(edit self, take chosen: Plan) {
  require chosen.sketches.fit(@table.windows)
  proved require every at in 0..@table.windows.count() { @is_in_reach(at) }
  claim identical(@table.windows, old @table.windows)
  claim every at in 0..@table.windows.count() { @is_settled(at) }

  Plan { sketches: drawn, strips } = take chosen
  var sketches = drawn

  // With no gap, a window in a strip hardly flags anything in the bands.
  @set_gaps(strips, 0.0)
  @cover_table(edit sketches)
  if strips.is_empty() { return }

  @set_gaps(strips, walk.widest_gap)
  @narrow_gaps()
  sketches.redraw(@table, outlines.finest)
  @cover_strips(sketches, strips)
}

fn Sweep.set_gaps(edit self, strips: [Strip], gap: F32) {
  require strips.all(strip => strip.end <= @table.windows.count())
  claim @builds_on(old self)
  claim every at in 0..@table.windows.count() {
    if is_in_strips(strips, at) {
      gap != walk.widest_gap or @table.admits(at)
    } else {
      @table.admits(at) == (old @table).admits(at)
    }
  }

  for strip in strips { @table.set_gaps(strip.start, strip.end, gap) }
}

fn Sweep.cover_table(edit self, edit sketches: Outlines) {
  require sketches.fit(@table.windows)
  claim @builds_on(old self)
  claim every at in 0..@table.windows.count() {
    if (old self).is_in_reach(at) { @is_settled(at) }
  }

  bands = band_count(@table)
  var done: Size = 0
  while done < bands {
    invariant @keeps_in_reach(old self)
    invariant every at in 0..@table.windows.count() {
      if (old self).is_in_reach(at) and is_in_bands(@table.windows, at, 0, done) { @is_settled(at) }
    }

    decreases bands - done

    if done > 0 { @narrow_gaps() }
    sketches.set_bars(@table)
    end = min(done + max(@parts.size, growth * done), bands)
    @cover_bands(sketches, done, end)
    done = end
  }
}

fn Sweep.cover_bands(edit self, sketches: Outlines, start: Size, end: Size) {
  require sketches.fit(@table.windows), start < end <= band_count(@table)
  proved require identical(sketches.gaps, @table.gaps)
  claim @builds_on(old self) and identical(@table, old @table)
  claim every at in 0..@table.windows.count() {
    if @table.admits(at) and is_in_bands(@table.windows, at, start, end) { @is_settled(at) }
  }

  deal = Deal.new(start, end, @parts.size)
  edit parts = @parts[..]
  parallel.each_index(parts.size, thread => {
    edit part = parts[thread]
    cover_hand(@table, sketches, deal, thread, edit part)
  })

  // Each thread has done its hand, so a window is settled by the one that was dealt its band.
  prove every thread in 0..@parts.size {
    builds_on(@table.windows, @parts[thread], (old @parts)[thread])
      and has_played(@table, @parts[thread], deal, thread)
  }

  prove every at in 0..@table.windows.count() {
    if @table.admits(at) and is_in_bands(@table.windows, at, start, end) {
      progress.is_settled(@table.windows, @parts[deal.holder(band_of(@table.windows, at))], at)
    }
  }
}

// Covers the bands that are dealt to one thread.
fn cover_hand(table: Table, sketches: Outlines, deal: Deal, thread: Size, edit minima: Minima) {
  require table.fits(minima), sketches.fit(table.windows)
  require thread < deal.threads, deal.end <= band_count(table)
  proved require identical(sketches.gaps, table.gaps)
  claim builds_on(table.windows, minima, old minima)
  claim has_played(table, minima, deal, thread)

  var screen = Screen.new()
  for turn in 0..deal.turns() {
    invariant every at in 0..table.windows.count() {
      index = band_of(table.windows, at)
      if table.admits(at)
          and deal.start <= index < deal.end
          and deal.holder(index) == thread
          and deal.turn_of(index) < turn {
        progress.is_settled(table.windows, minima, at)
      }
    }

    first = deal.sheaf_start(thread, turn)
    if first >= deal.end { continue }
    cover_sheaf(table, sketches, first, min(first + deal.sheaf, deal.end), edit screen, edit minima)
  }
}

// Covers the whole of each diagonal in these bands.
fn cover_sheaf(
  table: Table,
  sketches: Outlines,
  start: Size,
  end: Size,
  edit screen: Screen,
  edit minima: Minima,
) {
  require table.fits(minima), sketches.fit(table.windows), start < end <= band_count(table)
  proved require identical(sketches.gaps, table.gaps)
  claim has_covered(table, minima, start, end)
  claim builds_on(table.windows, minima, old minima)

  (count, window, height) = (table.windows.count(), table.windows.size, band.tile_height(sketches))
  for row in 0..count - window - start * layout.width by height {
    invariant row == 0 or has_covered_to(table, minima, start, end, row)

    spec before = minima
    screen.move_to(table.windows, sketches, row, height)
    for index in start..end {
      invariant builds_on(table.windows, minima, before)
      invariant has_covered_to(table, minima, start, index, row + height)

      cover_tile(table, sketches, window + index * layout.width, edit screen, edit minima)
    }
  }
}

fn cover_tile(
  table: Table,
  sketches: Outlines,
  diagonal: Int,
  edit screen: Screen,
  edit minima: Minima,
) {
  require table.fits(minima), sketches.fit(table.windows)
  require -(screen.row + layout.skew) <= diagonal <= table.windows.count() + layout.width
  require diagonal >= 0 or screen.row + screen.height <= table.windows.count()
  proved require identical(sketches.gaps, table.gaps)
  claim builds_on(table.windows, minima, old minima)
  claim screen.row == old screen.row and screen.height == old screen.height
  claim every at in 0..table.windows.count() {
    if table.admits(at) and is_in_tile(table.windows, screen.row, screen.height, diagonal, at) {
      progress.is_settled(table.windows, minima, at)
    }
  }

  screen.scan(table.windows, sketches, diagonal)
  minima.rely_on(proof_only(has_flagged(table, sketches, screen, diagonal)))
  table.walk(screen.stretches, edit minima)
}

// Pairs each window in the strips with all the others, earlier and later.
fn Sweep.cover_strips(edit self, sketches: Outlines, strips: [Strip]) {
  require sketches.fit(@table.windows), strips.all(strip => strip.end <= sketches.count)
  proved require identical(sketches.gaps, @table.gaps)
  claim @builds_on(old self)
  claim every at in 0..@table.windows.count() {
    if @table.admits(at) and is_in_strips(strips, at) { @is_settled(at) }
  }

  threads = @parts.size
  edit parts = @parts[..]
  parallel.each_index(parts.size, thread => {
    edit part = parts[thread]
    cover_share(@table, sketches, strips, thread, threads, edit part)
  })

  // Each thread has done its share, so a window is settled by the one whose share has its match.
  prove every thread in 0..@parts.size {
    builds_on(@table.windows, @parts[thread], (old @parts)[thread])
      and has_shared(@table, @parts[thread], strips, thread, threads)
  }

  prove every index, strip in strips {
    every at in strip.start..strip.end {
      if @table.admits(at) {
        progress.is_settled(
          @table.windows,
          @parts[sharer(@table.windows, strip, index, at, threads)],
          at,
        )
      }
    }
  }
}

// Covers one thread's share of each strip.
fn cover_share(
  table: Table,
  sketches: Outlines,
  strips: [Strip],
  thread: Size,
  threads: Threads,
  edit minima: Minima,
) {
  require table.fits(minima), sketches.fit(table.windows), thread < threads
  require strips.all(strip => strip.end <= sketches.count)
  proved require identical(sketches.gaps, table.gaps)
  claim builds_on(table.windows, minima, old minima)
  claim has_shared(table, minima, strips, thread, threads)

  bands = table.windows.count().ceil_div(layout.width)
  share = bands.ceil_div(threads)
  (start, end) = (thread * share, min(thread * share + share, bands))
  var screen = Screen.new()
  for index, strip in strips {
    invariant has_shared(table, minima, strips[..index], thread, threads)

    cover_strip(table, sketches, strip, start, end, edit screen, edit minima)
    if index % threads == thread { cover_corner(table, strip, edit minima) }
  }
}

// Covers these bands of a strip. Its band 0 begins with the diagonal that pairs its first window
// with window 0.
fn cover_strip(
  table: Table,
  sketches: Outlines,
  strip: Strip,
  start: Size,
  end: Size,
  edit screen: Screen,
  edit minima: Minima,
) {
  require table.fits(minima), sketches.fit(table.windows), strip.end <= sketches.count
  require end <= sketches.count.ceil_div(layout.width)
  proved require identical(sketches.gaps, table.gaps)
  claim builds_on(table.windows, minima, old minima)
  claim every at in strip.start..strip.end {
    if table.admits(at)
        and start * layout.width <= column(table.windows, strip, at) < end * layout.width {
      progress.is_settled(table.windows, minima, at)
    }
  }

  row = strip.start - layout.skew
  screen.move_to(table.windows, sketches, row, strip.end - row)
  for index in start..end {
    cover_tile(table, sketches, index * layout.width - strip.start, edit screen, edit minima)
  }
}

// Covers the diagonals that only come into the table partway down a strip.
fn cover_corner(table: Table, strip: Strip, edit minima: Minima) {
  require table.fits(minima)
  claim builds_on(table.windows, minima, old minima)
  claim every at in strip.start..strip.end {
    if table.admits(at) and column(table.windows, strip, at) < 0 {
      progress.is_settled(table.windows, minima, at)
    }
  }

  for diagonal in max(strip.start + 1, table.windows.size)..strip.end {
    invariant every at in strip.start..strip.end {
      if table.admits(at)
          and column(table.windows, strip, at) < 0
          and at - partner(table.windows, at) < diagonal {
        progress.is_settled(table.windows, minima, at)
      }
    }

    table.walk([Stretch { diagonal, start: 0, end: strip.end - diagonal }], edit minima)
  }
}
