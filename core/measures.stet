// Each window's mean and spread at one scale, and a quick way to compare two windows. These are
// only estimates, with bounds on their errors. ./windows chooses the readings that they're made
// from, and ./direct has the comparison that defines a pair's grade.
//
// The comments here and in ./walk bound rounding errors in terms of u, which is 2^-53, the largest
// relative error of one operation. m is the number of readings in a window. The error of a mean is
// under (sqrt(m) / 16 + 12)u times the spread, and that of a spread under (m / 32 + sqrt(m) + 6)u
// times it.

import math
import parallel
import ./shares { Threads }

const least_share = 2048  // Fewer windows aren't worth a thread.

// Underflow could spoil the estimates for a window whose spread is less.
const least_spread = 1.0.ldexp(-900)

// A series is only copied if some reading has to change.
pub type Source = original([F64]) | copied(List<F64>)

pub inline fn Source.readings(self) -> [F64] {
  match self {
    :original(series) => series
    :copied(changed) => changed[..]
  }
}

pub type Measures {
  pub readonly size: Size,
  source: Source,
  // A mean is kept as its distance from the window's first reading, since their sum would round
  // away a small wiggle on a high level.
  pub readonly means: List<F64>,
  // A spread is the root of the sum of squared deviations, which is 0 for a flat window. A window
  // that this scale doesn't suit has no spread, and a NaN here.
  pub readonly spreads: List<F64>,
}
  where 2 <= size <= source.readings().size
    and means.size == source.readings().size - size + 1
    and spreads.size == means.size

pub fn Measures.new(
  take source: Source,
  size: Size,
  left_out: [Bool],
  threads: Threads,
) -> Measures {
  from source
  require 2 <= size <= source.readings().size, left_out.size == source.readings().size - size + 1
  claim result.size == size and result.count() == left_out.size

  (readings, count) = (source.readings(), left_out.size)
  var means = List.filled(count, 0.0), spreads = List.filled(count, 0.0)
  share = shares.size(count, threads, least_share)
  parallel.each_index(count.ceil_div(share), index => {
    start = index * share
    edit some_means = means.chunk_up_to(index, share)
    edit some_spreads = spreads.chunk_up_to(index, share)
    measure(readings[start..], left_out[start..], size, edit some_means, edit some_spreads)
  })

  Measures { size, source, means, spreads }
}

pub fn Measures.count(self) -> Size { @means.size }

// The readings that the means and spreads are of.
pub inline fn Measures.readings(self) -> [F64] {
  claim result.size == @count() + @size - 1

  @source.readings()
}

// A bound on how far `correlation` can be from the exact one.
pub fn doubt(size: Size) -> F64 {
  // The estimate costs (m / 8 + 4 * sqrt(m) + 25)u. This is over three times as much.
  m = F64(size)
  (m / 5.0 + 9.0 * m.sqrt() + 68.0) * F64.epsilon()
}

// The sum of the products of the deviations of window i, multiplied by `gain`, and of window j of
// `others`. One over window i's spread keeps the products in range.
pub inline fn Measures.covariance(self, i: Size, others: Measures, j: Size, gain: F64) -> F64 {
  require others.size == @size, i < @count(), j < others.count()

  (a, b) = (@readings()[i..i + @size], others.readings()[j..j + @size])
  (a_first, a_shift, b_first, b_mean) = (a[0], -@means[i] * gain, b[0], others.means[j])
  sum_of_pairs(a, b, (x, y) => (x - a_first).mul_add(gain, a_shift) * (y - b_first - b_mean))
}

// It's NaN if either window is flat or has no spread. The two may be at different scales.
pub inline fn Measures.correlation(self, i: Size, others: Measures, j: Size) -> F64 {
  require others.size == @size, i < @count(), j < others.count()

  @covariance(i, others, j, 1.0 / @spreads[i]) / others.spreads[j]
}

simd fn measure(
  readings: [F64],
  left_out: [Bool],
  size: Size,
  edit means: [F64],
  edit spreads: [F64],
) {
  require size > 0, spreads.size == means.size
  require means.size <= left_out.size, means.size + size - 1 <= readings.size

  share = 1.0 / F64(size)
  for at in 0..means.size {
    window = readings[at..at + size]
    first = window[0]

    // The second sum takes out most of the first one's error.
    rough = share * sum_of(window, x => x - first)
    means[at] = rough + share * sum_of(window, x => x - first - rough)
    mean = means[at]
    squares = sum_of(window, x => (x - first - mean) * (x - first - mean))

    // Neither test is enough by itself. Scaling can make the readings of a faint window equal,
    // though it has a shape. And one that's left out for an outage may have unequal readings, whose
    // spread is needed to bound the errors of a roll that passes over it.
    spreads[at] = if left_out[at] and window.all(x => x == first) {
      0.0
    } else if 1.0.ldexp(-800) < squares < 1.0.ldexp(800) {
      squares.sqrt()
    } else {
      extreme_spread(window, mean, scale: 1.0.ldexp(if squares < 1.0 { 600 } else { -600 }))
    }
  }
}

// Finds a spread whose square is out of range, unless it's multiplied by `scale`.
fn extreme_spread(window: [F64], mean: F64, scale: F64) -> F64 {
  require window.size > 0
  claim result != 0.0

  first = window[0]
  spread = math.sum_of(window, x => ((x - first - mean) * scale).powi(2)).sqrt() / scale
  if spread < least_spread { F64.nan() } else { spread }
}

inline fn sum_of(xs: [F64], f: fn(F64) -> F64) -> F64 { sum_of_pairs(xs, xs, (x, _) => f(x)) }

// Unlike the one in math, this uses whole vectors for short windows too. Its error is under
// (m / 16 + 6)u times the sum of the terms' sizes.
inline fn sum_of_pairs(a: [F64], b: [F64], f: fn(F64, F64) -> F64) -> F64 {
  require a.size == b.size

  if a.size < 16 { return math.sum_of_pairs(a, b, f) }

  // The last 16 come first, without those that the loop will reach.
  end = a.size - 16
  repeated = F64(end.round_up(16) - end)
  var sums = [0.0; 16], at: Size = 0
  for k in 0..16 {
    term = f(a[end + k], b[end + k])
    sums[k] = if F64(k) >= repeated { term } else { 0.0 }
  }

  while at < end {
    for k in 0..16 { sums[k] += f(a[at + k], b[at + k]) }
    at += 16
  }

  var halves = [0.0; 8]
  for k in 0..8 { halves[k] = sums[k] + sums[k + 8] }
  total(halves)
}

pub inline fn total(lanes: [F64; 8]) -> F64 {
  var fours = [0.0; 4]
  for k in 0..4 { fours[k] = lanes[k] + lanes[k + 4] }
  (fours[0] + fours[2]) + (fours[1] + fours[3])
}
