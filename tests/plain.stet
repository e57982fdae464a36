// The plain version of core/sweep, which compares every pair directly. The two must agree exactly.

import ../core/direct
import ../core/grades { Grade }
import ../core/minima { Minima }
import ./shapes { Shape }

pub fn minima_of(series: [F64], window: Size) -> Minima {
  count = series.size - window + 1
  all_shapes = List.filled_by(count, at => shape_of(series[at..at + window]))
  var found = Minima.new(count, window)
  for i in 0..count {
    a = all_shapes[i] else continue
    for j in i + window..count {
      b = all_shapes[j] else continue
      found.record(i, j, grade(series[i..i + window], a, series[j..j + window], b))
    }
  }

  found
}

// It's none if the window has a missing reading, or is flat.
pub fn shape_of(window: [F64]) -> Shape? {
  if window.any(reading => reading.is_nan()) { return none }
  shape = Shape.of(window)
  if shape.is_flat() { none } else { shape }
}

// What direct.grade gives, but only as slowly at the edge of a grade.
pub inline fn grade(a: [F64], a_shape: Shape, b: [F64], b_shape: Shape) -> Grade {
  correlation = shapes.correlation(a, a_shape, b, b_shape)
  error = shapes.correlation_error(a.size)
  best = grades.of(correlation + error)
  if best == grades.of(correlation - error) { best } else { direct.grade(a, b) }
}
