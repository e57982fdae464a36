import ../tests/samples { Sample }

test "a guess is a stretch of the table" (sample: Sample) {
  series = sample.series()
  measured = Windows.new(series, sample.window)
  guessed = Guesses.new(measured)
  for probe in 0..guessed.count() {
    stretch = guessed.stretch(probe) else continue
    expect stretch.diagonal >= sample.window and stretch.start + stretch.diagonal < measured.count()
  }
}

test "a repeat in noise is guessed, from among several batches" {
  var series = samples.stretch(:noise, 900, 1)
  for k in 0..100 { series[650 + k] = 3.0 * series[100 + k] + 1.0 }

  // Faint windows need guesses as much as any.
  if each(false, true) { series = series.map(x => x * 1e-318) + [1e300] }
  guessed = Guesses.new(Windows.new(series, 24))
  right = List.filled_by(guessed.count(), probe => guessed.stretch(probe)?.diagonal == 550)
  expect right.count(is_right => is_right) >= 20
}
