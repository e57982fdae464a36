import ../tests/edges
import ../tests/samples { Kind }

fn is_flat(window: [F64]) -> Bool { window.all(x => x == window[0]) }

// The profile puts the earlier of two windows first, and a pattern may be either.
fn expect_exact_grades(readings: [F64], series: [F64]) {
  (pattern, table) = (Pattern.new(readings), Table.new(series, readings.size))
  for at in 0..table.windows.count() {
    window = series[at..][..readings.size]
    if is_flat(readings) or is_flat(window) {
      expect pattern.grade(table, at) is none
    } else {
      expect pattern.grade(table, at) == direct.grade(readings, window)
      expect pattern.grade(table, at) == direct.grade(window, readings)
    }
  }
}

test "a pattern gets its exact grades, whatever its scale and the series'" (
  own: Kind,
  kind: Kind,
  next: Kind,
  seed: u8,
) {
  size = [2, 3, 8, 20][seed % 4]
  series = samples.stretch(kind, size + 2, seed) + samples.stretch(next, size, Int(seed) + 1)
  expect_exact_grades(samples.stretch(own, size, Int(seed) + 2), series)
}

test "so it does against windows that are too faint for the series' scale" {
  series = samples.stretch(:tiny, 12, 1) + [1e300]
  expect_exact_grades(samples.stretch(each(Kind.all), 5, 2), series)
}

test "so it does on each side of a grade's edge" (own: Kind, kind: Kind, seed: u8) {
  size = [3, 8, 20][seed % 3]
  (a, b) = (samples.stretch(own, size, seed), samples.stretch(kind, size, Int(seed) + 1))
  if is_flat(a) or is_flat(b) { return }
  for moved in edges.astride(a, b) { expect_exact_grades(a, moved) }
}

// The correlation is 1 - 2^-33, so no estimate can tell which way it rounds.
test "so it does exactly between two grades" {
  rest: List<F64> = [92681.0, 408.0, 19.0, 2.0, 1.0]
  (a, b) = (rest + [0.0, 1.0], rest + [1.0, 0.0])
  expect_exact_grades(a + a.map(x => -x), b + b.map(x => -x))
}
