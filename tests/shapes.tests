import ./exact
import ./samples { Kind }

fn compare(a: [F64], b: [F64]) -> F64 { correlation(a, Shape.of(a), b, Shape.of(b)) }

const swell = [1.0, 2.0, 4.0, 3.0]
const ramp = [1.0, 2.0, 3.0, 4.0]

test "correlations that can be worked out by hand" {
  expect compare(swell, swell).is_near(1.0, 1e-15)
  expect compare(swell, ramp).is_near(0.8, 1e-15)
  expect compare(ramp, ramp.reversed()).is_near(-1.0, 1e-15)
  expect compare([1.0, 0.0, -1.0, 0.0], [0.0, 1.0, 0.0, -1.0]) == 0.0
}

test "a high level doesn't drown a small wiggle" {
  expect compare(swell.map(x => x + 9e15), ramp).is_near(0.8, 1e-15)
}

test "scale makes no difference, from the smallest floats to the largest" {
  shift = each(-1074, -1022, -600, 600, 1021)
  expect compare(swell.map(x => x.ldexp(shift)), ramp) == compare(swell, ramp)
}

test "readings may span the whole range of floats" {
  expect compare([F64.min_value(), F64.max_value()], [0.0, 1.0]).is_near(1.0, 1e-15)
}

test "a window is flat only if its readings are all equal" (level: F64, size: u8) {
  if not level.is_finite() { return }
  var window = List.filled(Int(size) + 1, level)
  expect Shape.of(window).is_flat()

  window.push(level.nextafter(if level > 0.0 { 0.0 } else { 1.0 }))
  expect not Shape.of(window).is_flat()
}

test "the order of two windows doesn't change a bit" (pairs: List<(i16, i16)>) {
  if pairs.is_empty() { return }
  a = pairs.map(pair => F64(pair.0) / 7.0)
  b = pairs.map(pair => F64(pair.1) / 3.0)
  expect compare(a, b) == compare(b, a)
}

// What's left of the tolerance after rounding to a grade, as an error in the correlation.
fn allowed_error(window: Size) -> F64 { (F64(window) + 8.0).ldexp(-50) }

fn expect_near_exact(series: [F64], window: Size) {
  (a, b) = (series[..window], series[series.size - window..])
  if Shape.of(a).is_flat() or Shape.of(b).is_flat() { return }
  expect compare(a, b).is_near(exact.correlation(a, b), allowed_error(window) / 8.0)
}

test "the estimate from two shapes has an eighth of the error that it may have" (
  kind: Kind,
  next: Kind,
  seed: u8,
) {
  series = samples.joined([(kind, 40), (next, 40)], seed)
  expect_near_exact(series, each(2, 3, 5, 16, 37, 60))
}

test "so it does for long windows that are alike, where the errors don't cancel" {
  series = samples.stretch(each(Kind.all), 3007, 1)
  expect_near_exact(series, 3000)
}
