// Goes through the comparison table, whose diagonal k pairs each window i with window i + k. The
// diagonals below the window's size are left out, since their windows overlap.
//
// A pair's grade is always the one that comparing its windows directly would give. The rolled
// covariance only saves that work: nearly always, it shows that the pair is too far apart to
// matter, or leaves just one grade possible. So its rounding errors never reach the result.

import masks
import parallel
import ./band { Band, Terms, lanes }
import ./grades { Grade }
import ./minima { Minima }
import ./shapes { Shape }

// The bands are dealt out in turn, so that each thread gets as many long diagonals as short ones.
pub fn find_minima(series: [F64], window: Size, threads: Int) -> Minima {
  require 2 <= window <= series.size / 2, threads > 0
  claim result.window == window and result.nearest.size == series.size - window + 1

  count = series.size - window + 1
  shares = min(threads, (count - window).ceil_div(lanes))  // A share with no band would be wasted.
  table = Table.new(series, window, shares)
  parts = parallel.filled_by(shares, share => {
    var search = Search.new(table)
    for diagonal in window + share * lanes..count by shares * lanes {
      search.sweep_band(table, diagonal)
    }

    search.minima
  })

  var merged = Minima.new(count, window)
  for part in parts { merged.merge(part) }
  merged
}

// What all the threads read.
type Table { series: [F64], window: Size, shapes: List<Shape>, terms: Terms, direct_error: F64 }

fn Table.new(series: [F64], window: Size, threads: Int) -> Table {
  count = series.size - window + 1
  var all_shapes = List.filled(count, Shape.of([0.0]))
  all_shapes.parallel_chunks(count.ceil_div(threads), (start, edit chunk) => {
    for k, edit shape in chunk { shape = Shape.of(series[start + k..start + k + window]) }
  })

  terms = Terms.new(series, window, all_shapes)
  direct_error = shapes.correlation_error(window)
  Table { series, window, shapes: all_shapes, terms, direct_error }
}

// Whether there's a window at this position, and it isn't flat.
fn Table.has_shape(self, at: Size) -> Bool { at < @shapes.size and not @shapes[at].is_flat() }

fn Table.correlation(self, i: Size, j: Size) -> F64 {
  shapes.correlation(@series[i..i + @window], @shapes[i], @series[j..j + @window], @shapes[j])
}

// Grades the pair that a lane is at. If the lane has drifted too far to tell, it's restarted.
fn Table.grade(self, edit band: Band, lane: Size) -> Grade {
  doubt = band.drift[lane] + @direct_error
  if grades.of_all_near(band.covariance[lane], doubt) is some(grade) { return grade }

  correlation = @correlation(band.row, band.row + band.diagonal + lane)
  band.restart(lane, correlation, @direct_error)
  grades.of(correlation)
}

// One thread's state. A pair whose covariance is below a window's bar can neither beat nor tie that
// window's match.
type Search { minima: Minima, bars: List<F64> }

fn Search.new(table: Table) -> Search {
  count = table.shapes.size
  bars = List.filled_by(count + lanes, at => {
    if table.has_shape(at) { -F64.infinity() } else { F64.infinity() }
  })

  Search { minima: Minima.new(count, table.window), bars }
}

// Covers `lanes` whole diagonals, starting with this one.
fn Search.sweep_band(edit self, table: Table, diagonal: Size) {
  proved require diagonal >= @minima.window

  var band = Band.new(diagonal), reached = (u64(1) << lanes) - 1
  while reached != 0 {
    for _ in 0..reached.count_ones() {
      @consider(table, edit band, masks.first_set_bit(reached))
      reached = masks.clear_first_set_bit(reached)
    }

    reached = band.advance(table.terms, @bars)
  }
}

fn Search.consider(edit self, table: Table, edit band: Band, lane: Size) {
  proved require band.diagonal >= @minima.window

  (i, j) = (band.row, band.row + band.diagonal + lane)
  if not (table.has_shape(i) and table.has_shape(j)) {
    band.restart(lane, 0.0, 0.0)  // A flat window's covariance with anything is exactly 0.
    return
  }

  grade = table.grade(edit band, lane)
  @minima.record(i, j, grade)
  bar = grades.floor(grade) - table.direct_error
  @bars[i] = max(@bars[i], bar)
  @bars[j] = max(@bars[j], bar)
}
