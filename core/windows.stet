// Each window's mean and spread, and a quick way to compare two windows. These are only estimates,
// with bounds on their errors. ./direct has the comparison that defines a pair's grade.
//
// The comments here and in ./walk bound rounding errors in terms of u, which is 2^-53, the largest
// relative error of one operation. m is the number of readings in a window. The error of a mean is
// under (sqrt(m) / 16 + 12)u times the spread, and that of a spread under (m / 32 + sqrt(m) + 6)u
// times it.
//
// A NaN would spoil a roll from there on. So the estimates are made from a copy of the series that
// bridges each outage. A bridge is only in windows that are left out, and the bounds cover rolling
// over it as they do any other readings, so it can't change an answer.

import math
import parallel
import ./definition
import ./shares { Threads }

const least_share = 2048  // Fewer windows aren't worth a thread.

// Underflow could spoil the estimates for a window whose spread is less.
const least_spread = 1.0.ldexp(-900)

// A faint window's readings are all far under `most_magnified`, and its spread is over 2^-1075.
const most_magnified = 1.0.ldexp(-500)
const magnification = 1.0.ldexp(900)

pub type Windows {
  pub readonly size: Size,
  pub readonly series: [F64],
  // A copy of the series that's bridged or at another scale, if the estimates are made from one.
  adjusted: List<F64>?,
  pub readonly left_out: List<Bool>,
  // A mean is kept as its distance from the window's first reading, since their sum would round
  // away a small wiggle on a high level.
  pub readonly means: List<F64>,
  // A spread is the root of the sum of squared deviations. It's 0 for a flat window, and NaN for
  // one that's too faint to estimate.
  pub readonly spreads: List<F64>,
  // A bound on how far `correlation` can be from the exact one.
  pub readonly doubt: F64,
  // The most threads that any work on these windows may use.
  pub readonly threads: Threads,
}
  where 2 <= size <= series.size
    and (if adjusted is some(readings) { readings.size == series.size })
    and means.size == series.size - size + 1
    and spreads.size == means.size
    and left_out.size == means.size
  claim 0.0 <= @doubt <= 0.25
  claim every at, is_out in @left_out { is_out == definition.is_left_out(@series, @size, at) }

// If some reading is missing, returns a copy of the series that repeats the one before each outage.
// An outage at the start takes the one after it.
fn bridged(series: [F64]) -> List<F64>? {
  claim if result is some(whole) { whole.size == series.size }

  if not series.any(reading => reading.is_nan()) { return none }

  var whole = copy series
  var latest = series.first_where(reading => not reading.is_nan()) else 0.0
  for edit reading in whole {
    if reading.is_nan() { reading = latest } else { latest = reading }
  }

  whole
}

// If some reading is near either end of the range of floats, returns a copy of the series that's
// scaled to avoid overflow, and as far as it can be to avoid underflow.
simd fn rescaled(series: [F64]) -> List<F64>? {
  claim if result is some(scaled) { scaled.size == series.size }

  var extremes = 0
  for reading in series {
    size = reading.abs()
    extremes |= Int((size > 1.0.ldexp(900)) | ((size < 1.0.ldexp(-800)) & (size > 0.0)))
  }

  if extremes == 0 { return none }

  var peak = 0.0
  for reading in series { peak = max(peak, reading.abs()) }
  scale = 1.0.ldexp(min(900 - peak.frexp().1, 274))
  series.map(reading => reading * scale)
}

pub fn Windows.new(series: [F64], size: Size, threads: Threads = 1) -> Windows {
  require 2 <= size <= series.size
  claim result.size == size and result.count() == series.size - size + 1
  claim identical(result.series, series) and result.threads == threads

  adjusted = if bridged(series) is some(whole) {
    rescaled(whole) else whole
  } else {
    rescaled(series)
  }

  Windows.of(series, adjusted, size, threads)
}

// No one scale suits both the largest floats and the smallest. This measures the series at the
// scale of the windows that are too faint for `new`. Here it's the loud ones that have no spread,
// and those with a missing reading.
pub fn Windows.magnified(series: [F64], size: Size, threads: Threads) -> Windows {
  require 2 <= size <= series.size
  claim result.size == size and result.count() == series.size - size + 1
  claim identical(result.series, series) and result.threads == threads

  scaled = series.map(x => if x.abs() < most_magnified { x * magnification } else { F64.nan() })
  Windows.of(series, scaled, size, threads)
}

fn Windows.of(series: [F64], take adjusted: List<F64>?, size: Size, threads: Threads) -> Windows {
  require 2 <= size <= series.size
  require if adjusted is some(moved) { moved.size == series.size }
  claim result.size == size and result.count() == series.size - size + 1
  claim identical(result.series, series) and result.threads == threads

  readings = if adjusted is some(moved) { moved[..] } else { series }
  count = series.size - size + 1
  left_out = find_left_out(series, size)
  var means = List.filled(count, 0.0), spreads = List.filled(count, 0.0)
  share = shares.size(count, threads, least_share)
  parallel.each_index(count.ceil_div(share), index => {
    start = index * share
    edit some_means = means.chunk_up_to(index, share)
    edit some_spreads = spreads.chunk_up_to(index, share)
    measure(readings[start..], left_out[start..], size, edit some_means, edit some_spreads)
  })

  // The estimate costs (m / 8 + 4 * sqrt(m) + 25)u. This is over three times as much.
  m = F64(size)
  doubt = (m / 5.0 + 9.0 * m.sqrt() + 68.0) * F64.epsilon()
  Windows { size, series, adjusted, left_out, means, spreads, doubt, threads }
}

// Whether each window is left out.
pub fn find_left_out(series: [F64], size: Size) -> List<Bool> {
  require 2 <= size <= series.size
  claim result.size == series.size - size + 1
  claim every at, is_out in result { is_out == definition.is_left_out(series, size, at) }

  var left_out = List.filled(series.size - size + 1, false)

  // Where the latest run of equal readings starts, and the latest run with none missing.
  var level_from: Size = 0, complete_from: Size = 0
  for last, reading in series {
    invariant level_from <= max(last - 1, 0) and complete_from <= last
    invariant every k in level_from + 1..last { series[k] == series[level_from] }
    invariant level_from == 0 or series[level_from - 1] != series[level_from]
    invariant every k in complete_from..last { not series[k].is_nan() }
    invariant complete_from == 0 or series[complete_from - 1].is_nan()

    if reading != series[level_from] { level_from = last }
    if reading.is_nan() { complete_from = last + 1 }
    at = last - size + 1
    if at >= 0 { left_out[at] = level_from <= at or at < complete_from }
  }

  left_out
}

pub fn Windows.count(self) -> Size { @means.size }

// The readings that the means and spreads are of.
pub inline fn Windows.readings(self) -> [F64] {
  claim result.size == @series.size

  if @adjusted is some(moved) { moved[..] } else { @series }
}

// Whether the window is flat, or has a missing reading.
pub inline fn Windows.is_left_out(self, at: Size) -> Bool {
  require at < @count()

  @left_out[at]
}

pub fn Windows.has_faint(self) -> Bool {
  @adjusted is not none and @spreads.any(spread => spread.is_nan())
}

// The sum of the products of the deviations of window i, multiplied by `gain`, and of window j of
// `others`. One over window i's spread keeps the products in range.
pub inline fn Windows.covariance(self, i: Size, others: Windows, j: Size, gain: F64) -> F64 {
  require others.size == @size, i < @count(), j < others.count()

  (a, b) = (@readings()[i..i + @size], others.readings()[j..j + @size])
  (a_first, a_shift, b_first, b_mean) = (a[0], -@means[i] * gain, b[0], others.means[j])
  sum_of_pairs(a, b, (x, y) => (x - a_first).mul_add(gain, a_shift) * (y - b_first - b_mean))
}

// It's NaN if either window is flat or has no spread, and means nothing if either has a missing
// reading. The two may be at different scales.
pub inline fn Windows.correlation(self, i: Size, others: Windows, j: Size) -> F64 {
  require others.size == @size, i < @count(), j < others.count()

  @covariance(i, others, j, 1.0 / @spreads[i]) / others.spreads[j]
}

simd fn measure(
  readings: [F64],
  left_out: [Bool],
  size: Size,
  edit means: [F64],
  edit spreads: [F64],
) {
  require size > 0, spreads.size == means.size
  require means.size <= left_out.size, means.size + size - 1 <= readings.size

  share = 1.0 / F64(size)
  for at in 0..means.size {
    window = readings[at..at + size]
    first = window[0]

    // The second sum takes out most of the first one's error.
    rough = share * sum_of(window, x => x - first)
    means[at] = rough + share * sum_of(window, x => x - first - rough)
    mean = means[at]
    squares = sum_of(window, x => (x - first - mean) * (x - first - mean))

    // Scaling can make a faint window's readings equal, though it isn't flat.
    spreads[at] = if left_out[at] and window.all(x => x == first) {
      0.0
    } else if 1.0.ldexp(-800) < squares < 1.0.ldexp(800) {
      squares.sqrt()
    } else {
      extreme_spread(window, mean, scale: 1.0.ldexp(if squares < 1.0 { 600 } else { -600 }))
    }
  }
}

// Finds a spread whose square is out of range, unless it's multiplied by `scale`.
fn extreme_spread(window: [F64], mean: F64, scale: F64) -> F64 {
  require window.size > 0
  claim result != 0.0

  first = window[0]
  spread = math.sum_of(window, x => ((x - first - mean) * scale).powi(2)).sqrt() / scale
  if spread < least_spread { F64.nan() } else { spread }
}

inline fn sum_of(xs: [F64], f: fn(F64) -> F64) -> F64 { sum_of_pairs(xs, xs, (x, _) => f(x)) }

// Unlike the one in math, this uses whole vectors for short windows too. Its error is under
// (m / 16 + 6)u times the sum of the terms' sizes.
inline fn sum_of_pairs(a: [F64], b: [F64], f: fn(F64, F64) -> F64) -> F64 {
  require a.size == b.size

  if a.size < 16 { return math.sum_of_pairs(a, b, f) }

  // The last 16 come first, without those that the loop will reach.
  end = a.size - 16
  repeated = F64(end.round_up(16) - end)
  var sums = [0.0; 16], at: Size = 0
  for k in 0..16 {
    term = f(a[end + k], b[end + k])
    sums[k] = if F64(k) >= repeated { term } else { 0.0 }
  }

  while at < end {
    for k in 0..16 { sums[k] += f(a[at + k], b[at + k]) }
    at += 16
  }

  var halves = [0.0; 8]
  for k in 0..8 { halves[k] = sums[k] + sums[k + 8] }
  total(halves)
}

pub inline fn total(lanes: [F64; 8]) -> F64 {
  var fours = [0.0; 4]
  for k in 0..4 { fours[k] = lanes[k] + lanes[k + 4] }
  (fours[0] + fours[2]) + (fours[1] + fours[3])
}
