// A window's mean, spread and correlation, with each sum worked out exactly and rounded once.
// They're good to a few units in the last place, so they can measure the package's rounding errors.

import math

// The distance of each reading from the mean, times 2^shift.
fn deviations(window: [F64], shift: Int) -> List<F64> {
  xs = window.map(x => x.ldexp(shift))
  rough = math.exact_sum(xs) / F64(xs.size)
  rest = math.exact_sum(xs + List.filled(xs.size, -rough)) / F64(xs.size)
  xs.map(x => math.exact_sum([x, -rough, -rest]))
}

// This brings the largest reading near 1.
fn shift_for(window: [F64]) -> Int { -(window.map(x => x.abs()).max() else 0.0).frexp().1 }

fn dot(a: [F64], b: [F64]) -> F64 { math.exact_sum(List.filled_by(a.size, k => a[k] * b[k])) }

// The mean's distance from the first reading.
pub fn mean(window: [F64]) -> F64 {
  -deviations(window, shift_for(window))[0].ldexp(-shift_for(window))
}

// The root of the sum of squared deviations.
pub fn spread(window: [F64]) -> F64 {
  all = deviations(window, shift_for(window))
  dot(all, all).sqrt().ldexp(-shift_for(window))
}

// It's NaN if either window is flat.
pub fn correlation(a: [F64], b: [F64]) -> F64 {
  (x, y) = (deviations(a, shift_for(a)), deviations(b, shift_for(b)))
  dot(x, y) / (dot(x, x) * dot(y, y)).sqrt()
}
