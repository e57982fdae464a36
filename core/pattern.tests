import ../tests/edges
import ../tests/model { is_flat }
import ../tests/samples { Kind }

// The profile puts the earlier of two windows first, and a pattern may be either.
fn expect_exact_grades(readings: [F64], series: [F64]) {
  (pattern, measured) = (Pattern.new(readings), Windows.new(series, readings.size))
  for at in 0..measured.count() {
    window = series[at..][..readings.size]
    if is_flat(readings) or is_flat(window) {
      expect pattern.grade(measured, at) is none
    } else {
      expect pattern.grade(measured, at) == direct.grade(readings, window)
      expect pattern.grade(measured, at) == direct.grade(window, readings)
    }
  }
}

test "a pattern gets its exact grades, whatever its scale and the series'" (
  own: Kind,
  kind: Kind,
  next: Kind,
  seed: u8,
) {
  size = [2, 3, 8, 20][seed % 4]
  series = samples.joined([(kind, size + 2), (next, size)], seed)
  expect_exact_grades(samples.stretch(own, size, Int(seed) + 2), series)
}

test "so it does against windows that are too faint for the series' scale" {
  series = samples.stretch(:tiny, 12, 1) + [1e300]
  expect_exact_grades(samples.stretch(each(Kind.all), 5, 2), series)
}

test "so it does on each side of a grade's edge" (own: Kind, kind: Kind, seed: u8) {
  size = [3, 8, 20][seed % 3]
  (a, b) = (samples.stretch(own, size, seed), samples.stretch(kind, size, Int(seed) + 1))
  if is_flat(a) or is_flat(b) { return }
  for moved in edges.astride(a, b) { expect_exact_grades(a, moved) }
}

test "so it does exactly between two grades" {
  (a, b) = edges.exactly_between_grades()
  expect_exact_grades(a, b)
}
