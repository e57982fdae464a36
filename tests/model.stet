// The definitions in SPEC.md, written the slow and obvious way. This uses none of the package.

import math

pub fn is_flat(window: [F64]) -> Bool { window.all(x => x == window[0]) }

// Gives the window a mean of 0 and a standard deviation of 1, or returns none if it's flat or has a
// missing reading.
fn normalised(window: [F64]) -> List<F64>? {
  if window.any(x => x.is_nan()) or is_flat(window) { return none }

  // These two steps don't change the shape. They keep extreme levels and scales within a float.
  (_, exponent) = (window.map(x => x.abs()).max() else panic("the window is empty")).frexp()
  xs = window.map(x => x.ldexp(-exponent) - window[0].ldexp(-exponent))

  mean = math.exact_sum(xs) / F64(xs.size)
  deviation = (math.exact_sum(xs.map(x => (x - mean) * (x - mean))) / F64(xs.size)).sqrt()
  xs.map(x => (x - mean) / deviation)
}

pub type Model { window: Size, shapes: List<List<F64>?> }

pub fn Model.new(series: [F64], window: Size) -> Model {
  shapes = List.filled_by(series.size - window + 1, at => normalised(series[at..at + window]))
  Model { window, shapes }
}

pub fn Model.left_out_count(self) -> Size { @shapes.count(shape => shape is none) }

// Returns none for windows that may not be matched.
pub fn Model.squared_distance(self, i: Int, j: Int) -> F64? {
  if (i - j).abs() < @window { return none }
  a = try @shapes[i]
  b = try @shapes[j]
  var sum = 0.0
  for k in 0..@window { sum += (a[k] - b[k]) * (a[k] - b[k]) }
  sum
}

pub fn Model.least_squared_distance(self, i: Int) -> F64? {
  List.filled_by(@shapes.size, j => j).filter_map(j => @squared_distance(i, j)).min()
}
