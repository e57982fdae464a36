import ../tests/edges
import ../tests/plain
import ../tests/samples { Kind }
import ../tests/shapes { Shape }

// On one diagonal, nearly every pair is some window's closest, so nearly every grade is checked.
test "a walk gives each pair its exact grade" (kind: Kind, next: Kind, seed: u8) {
  series = samples.joined([(kind, 70), (next, 50)], seed)
  window = each(2, 3, 20)
  table = Table.new(series, window)
  count = table.windows.count()
  var walked = Minima.new(count, window), compared = Minima.new(count, window)
  table.walk([Stretch { diagonal: 33, start: 5, end: count }], edit walked)
  for i in 5..count - 33 {
    if table.windows.is_left_out(i) or table.windows.is_left_out(i + 33) { continue }
    compared.record(i, i + 33, table.exact_grade(i, i + 33))
  }

  expect walked == compared
}

test "a pair is recorded if it ties, and passed over if it's beaten for both windows" {
  series = samples.stretch(:cycle, 100, 1)
  var table = Table.new(series, 7), known = Minima.new(94, 7)
  table.walk([Stretch { diagonal: 14, start: 0, end: 94 }], edit known)
  table.narrow_gaps([known])

  var later = Minima.new(94, 7)
  table.walk([Stretch { diagonal: 8, start: 0, end: 64 }], edit later)
  expect later == Minima.new(94, 7)
  table.walk([Stretch { diagonal: 7, start: 0, end: 64 }], edit later)
  expect later.nearest(each(0..71))?.grade == 0
}

// Otherwise the answers would still be right, but every step would cost a whole window.
test "on ordinary readings, a roll seldom needs a fresh start" {
  table = Table.new(samples.stretch(each(Kind.noise, :high_level), 500, 1), 40)
  var minima = Minima.new(461, 40), row = 0, starts = 0
  while row < 400 {
    row = table.roll(50, row, 400, edit minima)
    starts += 1
  }

  // Every pair is graded here, and about one in a hundred is too near another grade to be sure.
  expect starts <= 10
}

test "a roll stops once a glitch has gone by, and the next one goes on" {
  var series = samples.stretch(:noise, 200, 1)
  series[10] = each(1e12, 1e250)
  var minima = Minima.new(193, 8)
  table = Table.new(series, 8)
  expect table.roll(50, 0, 56, edit minima) < 24
  expect table.roll(50, 16, 56, edit minima) == 56
}

// The rows at which a walk down one diagonal starts afresh.
fn fresh_starts(series: [F64]) -> List<Size> {
  table = Table.new(series, 8)
  var minima = Minima.new(table.windows.count(), 8), starts = List<Size>(), row = 0
  while row < 120 {
    starts.push(row)
    row = table.roll(160, row, 120, edit minima)
  }

  starts
}

test "a roll gets as far through faint windows as it does through loud ones" {
  (a, b) = (samples.stretch(:tiny, 150, 1), samples.stretch(:tiny, 150, 2))
  (loud_a, loud_b) = (a.map(x => x.ldexp(2000)), b.map(x => x.ldexp(2000)))
  expected = fresh_starts(loud_a + loud_b + [1e300])
  expect expected.size <= 5
  expect fresh_starts(each(a + loud_b, loud_a + b, a + b) + [1e300]) == expected
}

// Returns two series that differ only in the last bits of the last reading, and in the grade of the
// last pair on the diagonal. An error that's over its bound, however slightly, misgrades one of
// them.
fn astride_a_grade(series: [F64], window: Size, diagonal: Size) -> List<List<F64>> {
  last = series.size - window
  edges.astride(series[last - diagonal..][..window], series[last..]).map(b => series[..last] + b)
}

// Rolls to the last pair of a diagonal, with only a share of the bound on each step's error.
// Returns whether both of the series that are astride a grade get theirs.
fn is_graded_exactly(series: [F64], window: Size, diagonal: Size, share: F64) -> Bool {
  astride_a_grade(series, window, diagonal).all(moved => {
    // The readings after the pair keep it away from the table's edge, where nothing is rolled.
    var table = Table.new(moved + List.filled(lanes, moved[0]), window)
    table.step_error *= share
    row = moved.size - window - diagonal

    // No other pair is within its gap, so none starts the roll afresh unless the errors make it.
    table.set_gaps(0, table.windows.count(), 0.0)
    table.set_gaps(row, row + 1, widest_gap)
    var minima = Minima.new(table.windows.count(), window)
    table.walk([Stretch { diagonal, start: 0, end: row + 1 }], edit minima)
    table.windows.is_left_out(row)
      or table.windows.is_left_out(row + diagonal)
      or minima.nearest(row)?.grade == table.exact_grade(row, row + diagonal)
  })
}

test "a pair on the edge of a grade is graded exactly, with an eighth of the bound" (
  kind: Kind,
  next: Kind,
  seed: u8,
) {
  series = samples.joined([(kind, 60), (next, 140)], seed)
  expect is_graded_exactly(series, each(3, 8, 20), 150, share: 0.125)
}

// A roll's errors are those of the loudest readings that it has passed. The first windows are
// quiet, or the bound on the start's error would cover those too.
fn after_a_swell(size: Size, seed: Int) -> List<F64> {
  var series = samples.stretch(:noise, 2 * size, seed)
  for at in size / 4..size / 2 {
    (series[at], series[size + at]) = (300.0 * series[at], 300.0 * series[size + at])
  }

  series
}

test "so it is after a swell, where no bound at all would misgrade it" {
  window = each(3, 24, 100)
  all_series = List.filled_by(6, seed => after_a_swell(4 * window + 40, seed))
  expect all_series.all(series => is_graded_exactly(series, window, series.size / 2, share: 0.125))
  expect not all_series.all(
    series => is_graded_exactly(series, window, series.size / 2, share: 0.0)
  )
}

// A roll is scaled to its first window, so a far louder one can overflow it.
test "a pair isn't lost where a roll only just overflows" (seed: u8) {
  shift = each(1018..1027)
  quiet = samples.stretch(:noise, 12, seed).map(x => x.ldexp(-500))
  series = quiet
    + samples.stretch(:noise, 28, seed).map(x => x.ldexp(shift - 500))
    + samples.stretch(:noise, 60, Int(seed) + 1)
  var table = Table.new(series, 8), minima = Minima.new(93, 8)
  table.set_gaps(0, 93, 1.0)  // With the widest gap, the bar would overflow first.
  table.walk([Stretch { diagonal: 45, start: 0, end: 32 }], edit minima)
  for row in 0..32 {
    grade = table.exact_grade(row, row + 45)
    if grade < grades.of(0.001) { expect minima.nearest(row)?.grade == grade }
  }
}

// Gives each window the gap of its better pair on the diagonal, so that those pairs are right at
// their bars, and checks that a walk finds them all.
fn expect_none_lost(series: [F64], window: Size, diagonal: Size) {
  var table = Table.new(series, window)
  count = table.windows.count()
  var walked = Minima.new(count, window), compared = Minima.new(count, window)
  for i in 0..count - diagonal {
    if table.windows.is_left_out(i) or table.windows.is_left_out(i + diagonal) { continue }
    (a, b) = (series[i..][..window], series[i + diagonal..][..window])
    compared.record(i, i + diagonal, plain.grade(a, Shape.of(a), b, Shape.of(b)))
  }

  table.narrow_gaps([compared])

  // Until both sides have changed, no pair is within its gap, so none starts the roll afresh.
  table.set_gaps(0, diagonal / 2, 0.0)
  table.set_gaps(diagonal, diagonal + diagonal / 2, 0.0)
  table.walk([Stretch { diagonal, start: 0, end: count }], edit walked)
  for at in diagonal / 2..count - diagonal { expect walked.nearest(at) == compared.nearest(at) }
}

test "no pair is lost, whatever scales a roll starts at and comes to" (
  seed: u8,
  is_row_first: Bool,
) {
  // Readings with the first of these shifts are all 0, and so flat.
  (row_start, column_start) = (each(-2000, -300, 0, 800), each(-2000, -1060, 0, 800))
  (row_change, column_change) = if is_row_first { (8, 16) } else { (16, 8) }
  noise = samples.stretch(:noise, 64, seed)
  for column_shift in -1070..1020 by 32 {
    shifts = List.filled_by(32, at => if at < row_change {
      row_start
    } else {
      8 * Int(seed) - 1070
    }) + List.filled_by(32, at => if at < column_change { column_start } else { column_shift })

    expect_none_lost(List.filled_by(64, at => noise[at].ldexp(shifts[at])), 4, 32)
  }
}
