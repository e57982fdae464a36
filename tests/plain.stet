// The plain version of core/sweep, which compares every pair directly. The two must agree exactly.

import ../core/grades
import ../core/minima { Minima }
import ../core/shapes { Shape }

pub fn minima_of(series: [F64], window: Size) -> Minima {
  count = series.size - window + 1
  all_shapes = List.filled_by(count, at => Shape.of(series[at..at + window]))
  var found = Minima.new(count, window)
  for i in 0..count {
    for j in i + window..count {
      (a, b) = (all_shapes[i], all_shapes[j])
      if a.is_flat() or b.is_flat() { continue }
      correlation = shapes.correlation(series[i..i + window], a, series[j..j + window], b)
      found.record(i, j, grades.of(correlation))
    }
  }

  found
}
