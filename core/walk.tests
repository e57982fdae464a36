import ../tests/samples { Kind }

// On one diagonal, nearly every pair is some window's closest, so nearly every grade is checked.
test "a walk gives each pair its exact grade" (kind: Kind, next: Kind, seed: u8) {
  series = samples.stretch(kind, 70, seed) + samples.stretch(next, 50, Int(seed) + 1)
  window = each(2, 3, 20)
  table = Table.new(series, window)
  count = table.windows.count()
  var walked = Minima.new(count, window), compared = Minima.new(count, window)
  table.walk([Stretch { diagonal: 33, start: 5, end: count }], edit walked)
  for i in 5..count - 33 {
    if table.windows.is_flat(i) or table.windows.is_flat(i + 33) { continue }
    compared.record(i, i + 33, table.exact_grade(i, i + 33))
  }

  expect walked == compared
}

test "a pair is recorded if it ties, and passed over if it's beaten for both windows" {
  series = samples.stretch(:cycle, 100, 1)
  var table = Table.new(series, 7), known = Minima.new(94, 7)
  table.walk([Stretch { diagonal: 14, start: 0, end: 94 }], edit known)
  table.narrow_gaps([known])

  var later = Minima.new(94, 7)
  table.walk([Stretch { diagonal: 8, start: 0, end: 64 }], edit later)
  expect later == Minima.new(94, 7)
  table.walk([Stretch { diagonal: 7, start: 0, end: 64 }], edit later)
  expect later.nearest(each(0..71))?.grade == 0
}

// Otherwise the answers would still be right, but every step would cost a whole window.
test "on ordinary readings, a roll seldom needs a fresh start" {
  table = Table.new(samples.stretch(each(Kind.noise, :high_level), 500, 1), 40)
  var minima = Minima.new(461, 40), row = 0, starts = 0
  while row < 400 {
    row = table.roll(50, row, 400, edit minima)
    starts += 1
  }

  // Every pair is graded here, and about one in a hundred is too near another grade to be sure.
  expect starts <= 10
}

test "a roll stops once a glitch has gone by, and the next one goes on" {
  var series = samples.stretch(:noise, 200, 1)
  series[10] = each(1e12, 1e250)
  var minima = Minima.new(193, 8)
  table = Table.new(series, 8)
  expect table.roll(50, 0, 56, edit minima) < 24
  expect table.roll(50, 16, 56, edit minima) == 56
}

// A pair with no estimate is compared from scratch, which takes hundreds of times as long.
test "every window has a scale at which it can be estimated" (kind: Kind, next: Kind, seed: u8) {
  var series = samples.stretch(kind, 40, seed) + samples.stretch(next, 40, Int(seed) + 1)
  series += List.filled_by(120, at => 1.5.ldexp(120 - 10 * at)) + [each(1e300, F64.max_value())]
  table = Table.new(series, each(2, 5))
  for at in 0..table.windows.count() { expect table.suited_to(at).spreads[at].is_finite() }
}

// The rows at which a walk down one diagonal starts afresh.
fn fresh_starts(series: [F64]) -> List<Size> {
  table = Table.new(series, 8)
  var minima = Minima.new(table.windows.count(), 8), starts = List<Size>(), row = 0
  while row < 120 {
    starts.push(row)
    row = table.roll(160, row, 120, edit minima)
  }

  starts
}

test "a roll gets as far through faint windows as it does through loud ones" {
  (a, b) = (samples.stretch(:tiny, 150, 1), samples.stretch(:tiny, 150, 2))
  (loud_a, loud_b) = (a.map(x => x.ldexp(2000)), b.map(x => x.ldexp(2000)))
  expected = fresh_starts(loud_a + loud_b + [1e300])
  expect expected.size <= 5
  expect fresh_starts(each(a + loud_b, loud_a + b, a + b) + [1e300]) == expected
}
