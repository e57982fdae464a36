import ../tests/plain
import ../tests/samples { Kind, Sample }

test "rolling gives exactly what comparing directly does" (sample: Sample) {
  series = sample.series()
  expect find_minima(series, sample.window, each(1, 3)) == plain.minima_of(series, sample.window)
}

test "no kind of stretch spoils the ordinary readings after it" {
  series = samples.stretch(each(Kind.all), 90, 1) + samples.stretch(:walk, 130, 2)
  window = each(2, 8, 33)
  expect find_minima(series, window, 2) == plain.minima_of(series, window)
}

test "a diagonal may run off the table at any lane" {
  series = samples.stretch(:noise, each(8..56), 1)
  expect find_minima(series, 4, each(1, 2)) == plain.minima_of(series, 4)
}

test "a series may have several bands, tiles and rounds" {
  series = samples.stretch(:walk, 500, 1) + samples.stretch(each(Kind.noise, :glitches), 400, 2)
  expected = plain.minima_of(series, 8)
  for threads in [1, 2, 3] { expect find_minima(series, 8, threads) == expected }
}
