// Normalises a window for level and scale, and compares two windows in double precision. That's
// quick enough for ./plain to do for every pair, which core/direct isn't.
//
// As in core/measures, u is 2^-53 and m is the number of readings in a window.

import math

// Scaling by 2^1000 at most keeps the factor itself an ordinary float, and is enough to bring the
// square of any difference between readings into range.
const max_shift = 1000

// How to normalise one window, so that its readings have a mean of 0 and a sum of squares of 1.
pub type Shape {
  // The readings are multiplied by this power of 2. That brings the largest near 1, where squares
  // neither overflow nor vanish.
  scale: F64,
  // The first scaled reading, and the mean's distance from it. Their sum would round away a small
  // wiggle on a high level, so they're subtracted one at a time.
  anchor: F64,
  mean: F64,
  // One over the root of the sum of squared deviations, or 0 for a flat window.
  gain: F64,
}

// The readings must be finite.
pub simd fn Shape.of(window: [F64]) -> Shape {
  require window.size > 0

  var peak = 0.0
  for reading in window { peak = peak.max_ignoring_nan(reading.abs()) }
  shift = (-peak.frexp().1).clamp(-max_shift, max_shift)
  scale = 1.0.ldexp(shift)
  anchor = window[0] * scale

  // An ordinary sum's error would grow with the window, and the bounds count on one that doesn't.
  mean = math.exact_sum(window.map(reading => reading * scale - anchor)) / F64(window.size)
  centred = Shape { scale, anchor, mean, gain: 1.0 }
  squares = math.sum_of(window, reading => centred.normalise(reading).powi(2))
  Shape { ..centred, gain: if squares == 0.0 { 0.0 } else { 1.0 / squares.sqrt() } }
}

// Whether all of the window's readings are equal.
pub fn Shape.is_flat(self) -> Bool { @gain == 0.0 }

// Normalises one of the window's readings. Taking `gain` as exact, the error is under 7u.
pub inline fn Shape.normalise(self, reading: F64) -> F64 {
  (reading * @scale - @anchor - @mean) * @gain
}

// The covariance of two normalised windows, which is their correlation. It depends only on their
// readings, and not on where they are or on which comes first.
pub simd fn correlation(a: [F64], a_shape: Shape, b: [F64], b_shape: Shape) -> F64 {
  require a.size == b.size

  math.sum_of_pairs(a, b, (x, y) => a_shape.normalise(x) * b_shape.normalise(y))
}

// A bound on the error of `correlation`. Subtracting the anchors costs under 3u * sqrt(m), the sum
// about mu / 32, the gains (m / 32 + 2 * sqrt(m) + 16)u, and the rest under 20u. This is twice
// their total.
pub fn correlation_error(window: Size) -> F64 {
  (5.0 * F64(window).sqrt() + F64(window) / 16.0 + 36.0) * F64.epsilon()
}
