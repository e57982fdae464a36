fn compare(a: [F64], b: [F64]) -> F64 { correlation(a, Shape.of(a), b, Shape.of(b)) }

const swell = [1.0, 2.0, 4.0, 3.0]
const ramp = [1.0, 2.0, 3.0, 4.0]

test "correlations that can be worked out by hand" {
  expect compare(swell, swell).is_near(1.0, 1e-15)
  expect compare(swell, ramp).is_near(0.8, 1e-15)
  expect compare(ramp, ramp.reversed()).is_near(-1.0, 1e-15)
  expect compare([1.0, 0.0, -1.0, 0.0], [0.0, 1.0, 0.0, -1.0]) == 0.0
}

test "a high level doesn't drown a small wiggle" {
  expect compare(swell.map(x => x + 9e15), ramp).is_near(0.8, 1e-15)
}

test "scale makes no difference, from the smallest floats to the largest" {
  shift = each(-1074, -1022, -600, 600, 1021)
  expect compare(swell.map(x => x.ldexp(shift)), ramp) == compare(swell, ramp)
}

test "readings may span the whole range of floats" {
  expect compare([F64.min_value(), F64.max_value()], [0.0, 1.0]).is_near(1.0, 1e-15)
}

test "a window is flat only if its readings are all equal" (level: F64, size: u8) {
  if not level.is_finite() { return }
  var window = List.filled(Int(size) + 1, level)
  expect Shape.of(window).is_flat()

  window.push(level.nextafter(if level > 0.0 { 0.0 } else { 1.0 }))
  expect not Shape.of(window).is_flat()
}

test "the order of two windows doesn't change a bit" (pairs: List<(i16, i16)>) {
  if pairs.is_empty() { return }
  a = pairs.map(pair => F64(pair.0) / 7.0)
  b = pairs.map(pair => F64(pair.1) / 3.0)
  expect compare(a, b) == compare(b, a)
}
