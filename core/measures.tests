import ../tests/exact
import ../tests/samples { Kind }
import ./windows { Windows }

// The other bounds are built on these two, which are from the top of measures.stet.
fn expect_near_exact(series: [F64], size: Size) {
  measured = Windows.new(series, size)
  (m, u) = (F64(size), F64.epsilon() / 2.0)
  for at in 0..measured.count() {
    if measured.is_left_out(at) or measured.usual.spreads[at].is_nan() { continue }
    window = measured.usual.readings()[at..at + size]
    spread = exact.spread(window)
    expect measured.usual.means[at].is_near(
      exact.mean(window),
      (m.sqrt() / 16.0 + 12.0) * u * spread / 2.0,
    )
    expect measured.usual.spreads[at].is_near(
      spread,
      (m / 32.0 + m.sqrt() + 6.0) * u * spread / 2.0,
    )
  }
}

test "means and spreads have half the error that they may have" (kind: Kind, next: Kind, seed: u8) {
  series = samples.joined([(kind, 25), (next, 25)], seed)
  expect_near_exact(series, each(2, 3, 16, 37))
}

// Every reading is taken from the first, so it's worst if that's far from the rest.
test "so do those of long windows, even after a glitch" {
  expect_near_exact([each(0.0, 1e6)] + samples.stretch(each(Kind.all), 2001, 1), 2000)
}

test "a mean and a spread that can be worked out by hand" {
  series = [1.0, 3.0, 5.0, 7.0].map(x => x + 9e15)
  measured = Windows.new(series, 4)
  expect measured.usual.means == [3.0] and measured.usual.spreads == [20.0.sqrt()]
}

test "a sum takes each item once" {
  size = each(0..70)
  expect sum_of(List.filled_by(size, at => F64(at + 1)), x => x) == F64(size * (size + 1) / 2)
}
