import ../tests/exact
import ../tests/model { is_flat }
import ../tests/samples { Kind }

// Checks the first window against each of the others.
fn expect_within_doubt(series: [F64], size: Size) {
  measured = Windows.new(series, size)
  a = series[..size]
  for at in 0..measured.count() {
    b = series[at..at + size]
    expect measured.is_left_out(at) == is_flat(b)
    expect (measured.spreads[at] == 0.0) == is_flat(b)
    if measured.spreads[0] > 0.0 and measured.spreads[at] > 0.0 {
      direct = exact.correlation(a, b)
      expect measured.correlation(0, measured, at).is_near(direct, measured.doubt / 2.0)
    }
  }
}

test "an estimate is within its doubt of direct comparison" (kind: Kind, next: Kind, seed: u8) {
  series = samples.joined([(kind, 50), (next, 40)], seed)
  expect_within_doubt(series, each(2, 3, 16, 37))
}

test "so is that of long windows" {
  expect_within_doubt(samples.stretch(each(Kind.all), 730, 1), 720)
}

test "so is that of a magnified window, with one at either scale" (kind: Kind, seed: u8) {
  size = each(2, 3, 16)
  series = samples.joined([(:tiny, 20), (kind, 20)], seed) + [1e300]
  (usual, faint) = (Windows.new(series, size), Windows.magnified(series, size, threads: 1))
  a = series[..size]
  for at in 0..usual.count() {
    b = series[at..at + size]
    if is_flat(a) or is_flat(b) { continue }
    estimate = faint.correlation(0, if usual.spreads[at].is_nan() { faint } else { usual }, at)
    expect estimate.is_near(exact.correlation(a, b), usual.doubt / 2.0)
  }
}

// The other bounds are built on these two, which are from the top of windows.stet.
fn expect_near_exact(series: [F64], size: Size) {
  measured = Windows.new(series, size)
  (m, u) = (F64(size), F64.epsilon() / 2.0)
  for at in 0..measured.count() {
    if measured.is_left_out(at) or measured.spreads[at].is_nan() { continue }
    window = measured.readings()[at..at + size]
    spread = exact.spread(window)
    expect measured.means[at].is_near(
      exact.mean(window),
      (m.sqrt() / 16.0 + 12.0) * u * spread / 2.0,
    )
    expect measured.spreads[at].is_near(spread, (m / 32.0 + m.sqrt() + 6.0) * u * spread / 2.0)
  }
}

test "means and spreads have half the error that they may have" (kind: Kind, next: Kind, seed: u8) {
  series = samples.joined([(kind, 25), (next, 25)], seed)
  expect_near_exact(series, each(2, 3, 16, 37))
}

// Every reading is taken from the first, so it's worst if that's far from the rest.
test "so do those of long windows, even after a glitch" {
  expect_near_exact([each(0.0, 1e6)] + samples.stretch(each(Kind.all), 2001, 1), 2000)
}

test "a mean and a spread that can be worked out by hand" {
  series = [1.0, 3.0, 5.0, 7.0].map(x => x + 9e15)
  measured = Windows.new(series, 4)
  expect measured.means == [3.0] and measured.spreads == [20.0.sqrt()]
}

test "only a window that's faint beside the rest of the series has no spread" {
  series = [0.0, 1e-320, 0.0, each(1e-300, 1.0, F64.max_value())]
  spreads = Windows.new(series, 2).spreads
  expect spreads[0].is_nan() == (series[3] > 1.0)
  expect spreads[2] > 0.0 and spreads[2].is_finite()
}

test "a sum takes each item once" {
  size = each(0..70)
  expect sum_of(List.filled_by(size, at => F64(at + 1)), x => x) == F64(size * (size + 1) / 2)
}
