import ./shapes
import ../tests/samples { Kind }

// Rolls a band down the whole table, restarting it only at the top, and returns its largest drift.
fn roll_and_check(series: [F64], window: Size) -> F64 {
  all_shapes = List.filled_by(series.size - window + 1, at => Shape.of(series[at..at + window]))
  terms = Terms.new(series, window, all_shapes)
  bars = List.filled(all_shapes.size + lanes, -F64.infinity())
  error = shapes.correlation_error(window)
  var band = Band.new(window), largest = 0.0
  for i in 0..all_shapes.size - window {
    if i > 0 { expect band.advance(terms, bars) == 0xffff }
    expect band.row == i
    for lane in 0..min(lanes, all_shapes.size - window - i) {
      j = i + window + lane
      (a, b) = (series[i..i + window], series[j..j + window])
      direct = shapes.correlation(a, all_shapes[i], b, all_shapes[j])
      if i == 0 { band.restart(lane, direct, error) }
      (covariance, drift) = (band.covariance[lane], band.drift[lane])
      if (covariance + drift).is_finite() { expect (covariance - direct).abs() <= drift + error }
      if not (drift <= largest) { largest = drift }
    }
  }

  expect band.advance(terms, bars) == 0
  largest
}

test "the drift covers the rolled covariance's error" (kind: Kind, next: Kind, seed: u8) {
  series = samples.stretch(kind, 80, seed) + samples.stretch(next, 80, Int(seed) + 1)
  _ = roll_and_check(series, each(2, 3, 20))
}

test "on ordinary readings, the drift stays well under a grade" {
  kind = each(Kind.noise, :walk, :high_level, :huge, :tiny)
  expect roll_and_check(samples.stretch(kind, 300, 1), 40) < 5e-11
}

test "a band stops only where a bar is reached" {
  series = samples.stretch(:noise, 60, 1)
  all_shapes = List.filled_by(56, at => Shape.of(series[at..at + 5]))
  terms = Terms.new(series, 5, all_shapes)
  var band = Band.new(5), bars = List.filled(56 + lanes, 3.0)
  for lane in 0..lanes { band.restart(lane, 0.0, 0.0) }
  bars[23] = -3.0

  // Window 23 is each lane's second window in turn, and later the first window of them all.
  for row in 3..=18 { expect band.advance(terms, bars) == u64(1) << (18 - row) }
  expect band.advance(terms, bars) == 0xffff and band.row == 23
  expect band.advance(terms, bars) == 0
}
