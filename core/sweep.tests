import ./shapes { Shape }
import ../tests/samples { Kind, Sample }

// Compares every pair directly.
fn plain_minima(series: [F64], window: Size) -> Minima {
  count = series.size - window + 1
  all_shapes = List.filled_by(count, at => Shape.of(series[at..at + window]))
  var minima = Minima.new(count, window)
  for i in 0..count {
    for j in i + window..count {
      (a, b) = (all_shapes[i], all_shapes[j])
      if a.is_flat() or b.is_flat() { continue }
      correlation = shapes.correlation(series[i..i + window], a, series[j..j + window], b)
      minima.record(i, j, grades.of(correlation))
    }
  }

  minima
}

test "rolling gives exactly what comparing directly does" (sample: Sample) {
  series = sample.series()
  expect find_minima(series, sample.window, each(1, 3)) == plain_minima(series, sample.window)
}

test "no kind of stretch spoils the ordinary readings after it" {
  series = samples.stretch(each(Kind.all), 90, 1) + samples.stretch(:walk, 130, 2)
  window = each(2, 8, 33)
  expect find_minima(series, window, 2) == plain_minima(series, window)
}

test "a diagonal may run off the table at any lane" {
  series = samples.stretch(:noise, each(8..56), 1)
  expect find_minima(series, 4, each(1, 2)) == plain_minima(series, 4)
}
