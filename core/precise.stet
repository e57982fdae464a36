// Rolls down one diagonal at twice double precision. In a smooth series, millions of pairs can be
// too near the edge of a grade for ./walk to grade them, and this takes constant time for each.
//
// It rolls the sums of each side's readings and their squares, and of the two sides' products. It
// uses nothing from ./measures, whose means and spreads aren't precise enough.

import ./grades
import ./shares
import ./wide { Row, Wide, lanes }

// One side's readings, from its first window on. They're scaled by a power of 2, so that their
// squares are in range, and measured from the first, so that a high level doesn't drown a wiggle.
type Side { readings: [F64], scale: F64, anchor: F64 }

inline fn Side.new(readings: [F64], window: Size) -> Side {
  require 0 < window <= readings.size

  var peak = 0.0
  for reading in readings[..window] { peak = peak.max_ignoring_nan(reading.abs()) }
  scale = 1.0.ldexp((-peak.frexp().1).clamp(-1000, 1000))
  Side { readings, scale, anchor: readings[0] * scale }
}

// The readings from `at` on, with 0 for any that are outside 0..end, or past the last.
inline fn Side.load(self, at: Int, end: Size) -> Wide {
  require -1 <= at <= 4 * shares.most_items

  readings = @readings.first_items(end)
  var scaled = [@anchor; lanes]
  if 0 <= at <= readings.size - lanes {
    for k in 0..lanes { scaled[k] = readings[at + k] * @scale }
  } else {
    for k in 0..lanes {
      if readings.get(at + k) is some(reading) { scaled[k] = reading * @scale }
    }
  }

  Wide.sum_of(scaled, [-@anchor; lanes])
}

type Sums { x: Wide, y: Wide, xx: Wide, yy: Wide, xy: Wide }

inline fn Sums.of(x: Wide, y: Wide) -> Sums {
  Sums { x, y, xx: x.times(x), yy: y.times(y), xy: x.times(y) }
}

inline fn Sums.zip(self, other: Sums, f: fn(Wide, Wide) -> Wide) -> Sums {
  Sums {
    x: f(@x, other.x),
    y: f(@y, other.y),
    xx: f(@xx, other.xx),
    yy: f(@yy, other.yy),
    xy: f(@xy, other.xy),
  }
}

// Goes on from the last lane, by one of the steps in each lane.
inline fn Sums.after(self, steps: Sums) -> Sums {
  @zip(steps, (sum, step) => sum.last().plus(step.running_sums()))
}

pub type Roll {
  a: Side,
  b: Side,
  window: Size,
  // The last lane has the sums for the pair before the next, and the total of each side's sums of
  // squares so far, which the errors are in proportion to.
  sums: Sums,
  a_total: Row = [0.0; lanes],
  b_total: Row = [0.0; lanes],
  // What each reading can add to a correlation's error, as a share of the totals over the squared
  // spreads. It costs under 32u², and this is eight times as much.
  step_error: F64 = 1.0.ldexp(-98),
} where 0 < window <= shares.most_items

// Starts at the windows with which `a` and `b` begin. Neither may be flat. Every grade from a
// missing reading on is in doubt.
pub simd fn Roll.new(a: [F64], b: [F64], window: Size) -> Roll {
  require 0 < window <= min(a.size, b.size)

  (x, y) = (Side.new(a, window), Side.new(b, window))
  nothing = Sums.of(Wide.all(0.0), Wide.all(0.0))
  var sums = nothing
  for at in 0..window - 1 by lanes {
    terms = Sums.of(x.load(at, window - 1), y.load(at, window - 1))
    sums = sums.zip(terms, (sum, term) => sum.plus(term))
  }

  Roll { a: x, b: y, window, sums: nothing.after(sums) }
}

// Estimates the grades of the next eight pairs, after the `done` that it has estimated. As with
// grades.estimate, any that's in doubt is NaN.
pub simd fn Roll.next(edit self, done: Size) -> Row {
  require done <= shares.most_items

  (first, last, end) = (done - 1, done + @window - 1, done + @window + lanes)
  leaving = Sums.of(@a.load(first, end), @b.load(first, end))
  entering = Sums.of(@a.load(last, end), @b.load(last, end))
  sums = @sums.after(entering.zip(leaving, (added, taken) => added.minus(taken)))
  @sums = sums
  @a_total = totals_after(@a_total, sums.xx.high)
  @b_total = totals_after(@b_total, sums.yy.high)

  // These are all m times the sums over the deviations from the means.
  m = F64(@window)
  shared = Wide.all(m).times(sums.xy).minus(sums.x.times(sums.y))
  a_squares = Wide.all(m).times(sums.xx).minus(sums.x.times(sums.x))
  b_squares = Wide.all(m).times(sums.yy).minus(sums.y.times(sums.y))

  error = @step_error * F64(end + lanes) * m
  var doubts = [0.0; lanes]
  for k in 0..lanes {
    doubts[k] =
      error * (@a_total[k] / a_squares.high[k].abs() + @b_total[k] / b_squares.high[k].abs())
  }

  correlations = shared.over(a_squares.times(b_squares).sqrt())
  var estimates = [0.0; lanes]
  for k in 0..lanes {
    estimates[k] = grades.estimate_of_sum(correlations.high[k], correlations.low[k], doubts[k])
  }

  estimates
}

inline fn totals_after(before: Row, steps: Row) -> Row {
  var totals = wide.running_sums(steps)
  for k in 0..lanes { totals[k] += before[lanes - 1] }
  totals
}
