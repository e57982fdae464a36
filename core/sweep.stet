// Goes through the comparison table, whose diagonal k pairs each window i with window i + k. The
// diagonals below the window's size are left out, since their windows overlap.

import ./grades
import ./minima { Minima }
import ./shapes { Shape }

pub fn find_minima(series: [F64], window: Size) -> Minima {
  require 2 <= window <= series.size

  count = series.size - window + 1
  all_shapes = List.filled_by(count, at => Shape.of(series[at..at + window]))
  var minima = Minima.new(count, window)
  for diagonal in window..count {
    for i in 0..count - diagonal {
      j = i + diagonal
      (a, b) = (all_shapes[i], all_shapes[j])
      if a.is_flat() or b.is_flat() { continue }
      correlation = shapes.correlation(series[i..i + window], a, series[j..j + window], b)
      minima.record(i, j, grades.of(correlation))
    }
  }

  minima
}
