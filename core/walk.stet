// Rolls the covariance down a stretch of one diagonal, and records the pairs that matter.
//
// By Welford's update, a step from windows (i - 1, j - 1) to (i, j) takes out m / (m - 1) times the
// product of the first readings' deviations, and adds as much of the last readings'. Eight steps
// are worked out side by side, and then summed. Each also adds a bound on its own rounding error,
// so the rolled covariance is never below the true one.

import masks
import ./definition
import ./direct
import ./grades { Grade }
import ./measures
import ./minima { Minima }
import ./precise
import ./progress { builds_on, is_settled }
import ./shares { Threads }
import ./wide { lanes }
import ./windows { Windows }

// Every pair is within this.
pub const widest_gap = F32(3)

// Covariances are rolled at a sixteenth of their size, so that their error bounds overflow first.
const headroom = 16.0

// This much of a spread covers what underflow can do to the numbers that it's multiplied by.
const underflow = 1.0.ldexp(-900)

// This covers what it can do to the products themselves, and to their bounds, over a whole roll.
const least_error = 1.0.ldexp(-1000)

// A pair within this many doubts of another grade is at the edge of its own. A roll of such pairs
// would be in doubt again before it had paid for its start.
const edge_width = 16.0

// The pairs of windows (row, row + diagonal), for each row in start..end that's in the table.
pub data Stretch { diagonal: Size, start: Size, end: Size }

// Whether one of the stretches has this pair of windows, in either order.
pub spec fn have(stretches: [Stretch], a: Int, b: Int) -> Bool {
  any stretch in stretches {
    stretch.diagonal == max(a, b) - min(a, b) and stretch.start <= min(a, b) < stretch.end
  }
}

// A pair can't beat or tie a window's match if its correlation is more than that window's gap below
// 1. The gap of a window that's left out is negative, and no other is.
pub type Table {
  pub readonly windows: Windows,
  pub readonly gaps: List<F32>,
  // Twice what a step of a roll can add to the error, as a share of the product of the two spreads.
  step_error: F64,
} where gaps.size == windows.count()

pub fn Table.new(series: [F64], window: Size, threads: Threads = 1) -> Table {
  require 2 <= window <= series.size
  claim result.windows.size == window and result.windows.count() == series.size - window + 1
  claim identical(result.windows.series, series) and result.windows.threads == threads
  claim every at in 0..result.gaps.size { result.admits(at) }

  measured = Windows.new(series, window, threads)
  gaps = List.filled_by(measured.count(), at => {
    if measured.is_left_out(at) { F32(-1) } else { widest_gap }
  })

  // The four deviations cost (sqrt(m) / 2 + 92)u, and the arithmetic under 36u.
  step_error = (F64(window).sqrt() / 2.0 + 128.0) * F64.epsilon()
  Table { windows: measured, gaps, step_error }
}

// Whether these are minima for the table's windows.
pub fn Table.fits(self, minima: Minima) -> Bool {
  minima.window == @windows.size and minima.size() == @windows.count()
}

// Whether the window's closest match, if it has one, is within its gap.
pub spec fn Table.admits(self, at: Int) -> Bool {
  0 <= at < @gaps.size
    and if definition.closest(@windows.series, @windows.size, at) is some(best) {
      grades.admits(@gaps[at], best.grade, @windows.doubt)
    }
}

// Whether `other` is the closest match of the window at `at`, and within that window's gap.
pub spec fn Table.wants(self, at: Int, other: Int) -> Bool {
  @admits(at) and definition.closest(@windows.series, @windows.size, at)?.position == other
}

// Whether neither window has anything more to gain from this pair.
pub spec fn Table.is_done(self, minima: Minima, i: Int, j: Int) -> Bool {
  (if @wants(i, j) { is_settled(@windows, minima, i) })
    and if @wants(j, i) { is_settled(@windows, minima, j) }
}

pub spec fn Table.is_walked(self, minima: Minima, diagonal: Int, start: Int, end: Int) -> Bool {
  every row in start..end { @is_done(minima, row, row + diagonal) }
}

// Narrows each window's gap to the closest match that any thread has.
pub fn Table.narrow_gaps(edit self, parts: [Minima]) {
  require parts.all(part => @fits(part))
  proved require every part in parts { progress.is_sound(@windows, part) }
  claim identical(@windows, old @windows)
  claim if every part in parts { part.estimates_held } {
    every at in 0..@gaps.size {
      if (old self).admits(at) { @admits(at) }
    }
  }

  doubt = @windows.doubt
  @gaps.parallel_chunks(shares.size(@gaps.size, @windows.threads, 4096), (start, edit gaps) => {
    for part in parts { part.narrow(start, doubt, edit gaps) }
  })
}

// Sets the gaps of the windows in start..end, apart from those that are left out.
pub fn Table.set_gaps(edit self, start: Size, end: Size, gap: F32) {
  require start <= end <= @windows.count()
  claim identical(@windows, old @windows)
  claim every at in 0..@gaps.size {
    if start <= at < end {
      gap != widest_gap or @admits(at)
    } else {
      @admits(at) == (old self).admits(at)
    }
  }

  for at in start..end {
    if not @windows.is_left_out(at) { @gaps[at] = gap }
  }
}

// Records at least every pair in the stretches that's within the gap of one of its windows.
pub simd fn Table.walk(self, stretches: [Stretch], edit minima: Minima) {
  require @fits(minima)
  require stretches.all(stretch => stretch.diagonal >= minima.window)
  claim builds_on(@windows, minima, old minima)
  claim every stretch in stretches {
    @is_walked(minima, stretch.diagonal, stretch.start, stretch.end)
  }

  for stretch in stretches {
    end = min(stretch.end, @windows.count() - stretch.diagonal)
    var row = stretch.start
    while row < end {
      invariant @is_walked(minima, stretch.diagonal, stretch.start, row)
      decreases end - row

      // A start costs a whole window, and a roll may not get far among those that are left out.
      if @windows.is_left_out(row) or @windows.is_left_out(row + stretch.diagonal) {
        row += 1
      } else if row + stretch.diagonal + lanes <= @windows.count() {
        row = @roll(stretch.diagonal, row, end, edit minima)
      } else {
        row = @compare(stretch.diagonal, row, end, edit minima)
      }
    }
  }
}

// Starts afresh at row `start`, and rolls until `end`, the table's edge, or a pair whose grade the
// rounding errors leave in doubt. Returns the first row that's still to do.
inline fn Table.roll(self, diagonal: Size, start: Size, end: Int, edit minima: Minima) -> Size {
  require @fits(minima), start + diagonal + lanes <= @windows.count()
  proved require diagonal >= minima.window
  claim builds_on(@windows, minima, old minima)
  claim result > start and @is_walked(minima, diagonal, start, result)

  var i = start, j = start + diagonal
  rows = @windows.suited_to(i)
  columns = @windows.suited_to(j)
  (row_readings, column_readings, last) = (rows.readings(), columns.readings(), @windows.size - 1)
  gaps = @gaps[..]

  m = F64(@windows.size)
  step_error = @step_error / headroom
  gain = 1.0 / rows.spreads[i]
  weight = gain * (m / (m - 1.0) / headroom)

  // `shared` is the covariance of the readings that the next pair shares with the one before it.
  start_error = (@windows.doubt / headroom + step_error) * columns.spreads[j] + least_error
  last_product = (row_readings[i + last] - row_readings[i] - rows.means[i]) * weight
    * (column_readings[j + last] - column_readings[j] - columns.means[j])
  var shared = rows.covariance(i, columns, j, gain) / headroom - last_product + start_error
  var all_sizes = [0.0; lanes]
  loop {
    invariant start <= i and j == i + diagonal and @is_walked(minima, diagonal, start, i)

    (first_i, last_i) = (row_readings[i..][..lanes], row_readings[i + last..][..lanes])
    (first_j, last_j) = (column_readings[j..][..lanes], column_readings[j + last..][..lanes])
    (mean_i, spread_i) = (rows.means[i..][..lanes], rows.spreads[i..][..lanes])
    (mean_j, spread_j) = (columns.means[j..][..lanes], columns.spreads[j..][..lanes])
    (gap_i, gap_j) = (gaps[i..][..lanes], gaps[j..][..lanes])
    var leaving = [0.0; lanes], steps = [0.0; lanes], norms = [0.0; lanes], bars = [0.0; lanes]
    for k in 0..lanes {
      leaving[k] = mean_i[k] * weight * mean_j[k]
      norms[k] = spread_i[k] * gain * spread_j[k]
      size = spread_j[k].mul_add(underflow, norms[k])
      all_sizes[k] += size
      (x, y) = (last_i[k] - first_i[k] - mean_i[k], last_j[k] - first_j[k] - mean_j[k])
      steps[k] = (x * weight).mul_add(y, size.mul_add(step_error, -leaving[k]))
      gap = F64(if gap_i[k] > gap_j[k] { gap_i[k] } else { gap_j[k] })
      bars[k] = (-gap).mul_add(norms[k], norms[k])
    }

    sums = wide.running_sums(steps)
    var highs = [0.0; lanes], reached: u64 = 0
    for k in 0..lanes { highs[k] = (shared + sums[k] + leaving[k]) * headroom }

    // It's this way round so that a NaN counts as reaching the bar.
    for k in 0..lanes {
      reached |= if highs[k] < bars[k] { 0 } else { u64(1) << k }
    }

    @pass_over(i, j, reached, edit minima)
    if reached != 0 {
      error = (start_error + step_error * measures.total(all_sizes)) * headroom
      var estimates = [0.0; lanes]
      for k in 0..lanes {
        scale = 1.0 / norms[k]
        estimates[k] = grades.estimate((highs[k] - error) * scale, error * scale + @windows.doubt)
      }

      var doubted: u64 = 0
      for k in 0..lanes {
        doubted |= if estimates[k].is_nan() { u64(1) << k } else { 0 }
      }

      // One fresh start is quicker than comparing each pair that the roll's errors have put in
      // doubt.
      if i > start and (reached & doubted) != 0 { return @compare(diagonal, i, end, edit minima) }
      if @record(diagonal, i, end, reached, estimates, edit minima) is some(next) { return next }
    }

    shared += sums[lanes - 1]
    i += lanes
    j += lanes
    if i >= end or j + lanes > @windows.count() { return i }
  }
}

// Takes it on trust that the pairs (i + k, j + k) don't matter, unless bit k of `reached` is set.
inline fn Table.pass_over(self, i: Size, j: Size, reached: u64, edit minima: Minima) {
  claim builds_on(@windows, minima, old minima)
  claim every k in 0..lanes { has_bit(reached, k) or @is_done(minima, i + k, j + k) }

  minima.rely_on(
    proof_only(
      every k in 0..lanes {
        has_bit(reached, k) or not (@wants(i + k, j + k) or @wants(j + k, i + k))
      }
    )
  )
}

// Records the pair at row i + k, for each bit k of `reached`. If the estimate of any of their
// grades was in doubt, returns the row at which to start afresh.
fn Table.record(
  self,
  diagonal: Size,
  i: Size,
  end: Int,
  reached: u64,
  estimates: [F64; lanes],
  edit minima: Minima,
) -> Size? {
  require @fits(minima), diagonal >= minima.window, i + diagonal + lanes <= @windows.count()
  require reached < 1 << lanes
  claim builds_on(@windows, minima, old minima)
  claim every k in 0..lanes {
    if has_bit(reached, k) { @is_done(minima, i + k, i + diagonal + k) }
  }

  claim if result is some(next) {
    next >= i + lanes and @is_walked(minima, diagonal, i + lanes, next)
  }

  j = i + diagonal
  var left = reached, is_sure = true
  while left != 0 {
    invariant left <= reached
    invariant builds_on(@windows, minima, old minima)
    invariant every k in 0..lanes {
      if has_bit(reached, k) { has_bit(left, k) or @is_done(minima, i + k, j + k) }
    }

    k = masks.first_set_bit(left)
    left = masks.clear_first_set_bit(left)
    if @try_estimate(i + k, j + k, estimates[k], edit minima) { continue }

    next = @compare(diagonal, i + k, end, edit minima)
    if next >= i + lanes { return next }
    is_sure = false
  }

  if is_sure { none } else { i + lanes }
}

// Records the pair at row i, without rolling. If it's at the edge of a grade, the pairs after it
// are likely to be too, so this goes on towards `end`. Returns the first row that's still to do.
simd fn Table.compare(self, diagonal: Size, i: Size, end: Int, edit minima: Minima) -> Size {
  require @fits(minima), diagonal >= minima.window, i + diagonal < @windows.count()
  claim builds_on(@windows, minima, old minima)
  claim result > i and @is_walked(minima, diagonal, i, result)

  j = i + diagonal
  if @windows.is_left_out(i) or @windows.is_left_out(j) { return i + 1 }

  correlation = @windows.suited_to(i).correlation(i, @windows.suited_to(j), j)
  estimate = grades.estimate(correlation, edge_width * @windows.doubt)
  if @try_estimate(i, j, estimate, edit minima) { return i + 1 }
  @roll_precisely(diagonal, i, end, edit minima)
}

// Records every pair from row `start` until `end`, the table's edge, or one whose grade is in doubt
// even at twice the precision. Returns the first row that's still to do.
simd fn Table.roll_precisely(
  self,
  diagonal: Size,
  start: Size,
  end: Int,
  edit minima: Minima,
) -> Size {
  require @fits(minima), diagonal >= minima.window, start + diagonal < @windows.count()
  claim builds_on(@windows, minima, old minima)
  claim result > start and @is_walked(minima, diagonal, start, result)

  series = @windows.series
  stop = end.clamp(start + 1, @windows.count() - diagonal)
  var rolled = precise.Roll.new(series[start..], series[start + diagonal..], @windows.size)
  var estimates = [0.0; lanes]
  for i in start..stop {
    (j, lane) = (i + diagonal, (i - start) % lanes)
    if lane == 0 { estimates = rolled.next(i - start) }
    if @try_estimate(i, j, estimates[lane], edit minima) { continue }
    if i > start { return i }
    @compare_exactly(i, j, edit minima)
  }

  stop
}

// Records a pair, taking its estimated grade on trust. Returns false if it needs a better estimate.
inline fn Table.try_estimate(self, i: Size, j: Size, estimate: F64, edit minima: Minima) -> Bool {
  require @fits(minima), i + minima.window <= j, j < @windows.count()
  claim builds_on(@windows, minima, old minima)
  claim if result { @is_done(minima, i, j) }

  if @windows.is_left_out(i) or @windows.is_left_out(j) { return true }

  grade = grades.if_sure(estimate) else return false
  minima.rely_on(proof_only(grade == definition.grade(@windows.series, @windows.size, i, j)))
  minima.record(i, j, grade)
  true
}

fn Table.compare_exactly(self, i: Size, j: Size, edit minima: Minima) {
  require @fits(minima), i + minima.window <= j, j < @windows.count()
  claim builds_on(@windows, minima, old minima) and @is_done(minima, i, j)

  if @windows.is_left_out(i) or @windows.is_left_out(j) { return }
  minima.record(i, j, @exact_grade(i, j))
}

fn Table.exact_grade(self, i: Size, j: Size) -> Grade {
  require i < @windows.count(), j < @windows.count()

  direct.grade(@windows.series[i..i + @windows.size], @windows.series[j..j + @windows.size])
}
