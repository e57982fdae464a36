import ../tests/edges
import ../tests/exact
import ../tests/samples { Kind }

test "grades that can be worked out by hand" {
  expect grade([1.0, 2.0, 4.0], [5.0, 7.0, 11.0]) == 0
  expect grade([1.0, 2.0, 3.0], [1.0, 3.0, 2.0]) == 1 << 31
  expect grade([1.0, 0.0, -1.0, 0.0], [0.0, 1.0, 0.0, -1.0]) == 1 << 32
  expect grade([F64.min_value(), F64.max_value()], [5e-324, 0.0]) == grades.worst
}

test "a grade is the one nearest to the correlation" (kind: Kind, next: Kind, seed: u8) {
  size = each(2, 3, 16, 37)
  (a, b) = (samples.stretch(kind, size, seed), samples.stretch(next, size, Int(seed) + 1))
  correlation = exact.correlation(a, b)
  if correlation.is_nan() { return }
  expect grades.of(correlation + 2e-15) <= grade(a, b) <= grades.of(correlation - 2e-15)
}

// Whole numbers of about 46 bits, which can be scaled and moved a little without rounding.
fn whole_readings(kind: Kind, size: Size, seed: Int) -> List<F64> {
  samples.stretch(kind, size, seed).map(x => x.ldexp(44).round())
}

test "pairs that are equally close have one grade, even on its very edge" (seed: u8) {
  (kind, size) = (each(Kind.noise, :walk), each(3, 8, 20))
  a = whole_readings(kind, size, seed)
  for b in edges.astride(a, samples.stretch(kind, size, Int(seed) + 1)) {
    expect grade(a.map(x => 3.0 * x + 7.0), b) == grade(a, b)
    expect grade(a.reversed(), b.reversed()) == grade(a, b)
    expect grade(b.map(x => -x), a.map(x => -x.ldexp(-1074))) == grade(a, b)
  }
}
