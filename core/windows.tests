import ../tests/exact
import ../tests/model { is_flat }
import ../tests/outages
import ../tests/samples { Kind }

// Checks the first window against each of the others.
fn expect_within_doubt(series: [F64], size: Size) {
  measured = Windows.new(series, size)
  a = series[..size]
  for at in 0..measured.count() {
    b = series[at..at + size]
    expect measured.is_left_out(at) == is_flat(b)
    expect (measured.usual.spreads[at] == 0.0) == is_flat(b)
    if measured.usual.spreads[0] > 0.0 and measured.usual.spreads[at] > 0.0 {
      estimate = measured.usual.correlation(0, measured.usual, at)
      expect estimate.is_near(exact.correlation(a, b), measured.doubt / 2.0)
    }
  }
}

test "an estimate is within its doubt of the exact correlation" (kind: Kind, next: Kind, seed: u8) {
  series = samples.joined([(kind, 50), (next, 40)], seed)
  expect_within_doubt(series, each(2, 3, 16, 37))
}

test "so is that of long windows" {
  expect_within_doubt(samples.stretch(each(Kind.all), 730, 1), 720)
}

test "so is that of a magnified window, with one at either scale" (kind: Kind, seed: u8) {
  size = each(2, 3, 16)
  series = samples.joined([(:tiny, 20), (kind, 20)], seed) + [1e300]
  measured = Windows.new(series, size)
  faint = measured.magnified else panic("no window is faint")
  a = series[..size]
  for at in 0..measured.count() {
    b = series[at..at + size]
    if is_flat(a) or is_flat(b) { continue }
    estimate = faint.correlation(0, measured.suited_to(at), at)
    expect estimate.is_near(exact.correlation(a, b), measured.doubt / 2.0)
  }
}

test "only a window that's faint beside the rest of the series has no spread" {
  series = [0.0, 1e-320, 0.0, each(1e-300, 1.0, F64.max_value())]
  spreads = Windows.new(series, 2).usual.spreads
  expect spreads[0].is_nan() == (series[3] > 1.0)
  expect spreads[2] > 0.0 and spreads[2].is_finite()
}

// A pair with no estimate is compared from scratch, which takes hundreds of times as long.
test "every window has a scale at which it can be estimated" (kind: Kind, next: Kind, seed: u8) {
  var series = samples.joined([(kind, 40), (next, 40)], seed)
  series += List.filled_by(120, at => 1.5.ldexp(120 - 10 * at)) + [each(1e300, F64.max_value())]
  measured = Windows.new(series, each(2, 5))
  for at in 0..measured.count() { expect measured.suited_to(at).spreads[at].is_finite() }
}

test "an outage leaves no window without a spread, however faint the readings around it" {
  series = outages.periodic(samples.stretch(:tiny, 40, 1) + [1e300], size: each(1, 9), period: 20)
  measured = Windows.new(series, 5)
  for at in 0..measured.count() { expect measured.suited_to(at).spreads[at].is_finite() }
}
