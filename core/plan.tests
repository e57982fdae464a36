import ../tests/samples

test "a strip takes in the costly windows that are near each other, and no others" {
  series = samples.stretch(:noise, 1000, 1)
  table = Table.new(series, 24)
  var costs = List.filled(table.windows.count().ceil_div(unit), 100.0)
  for at in [1, 10, 12, 40, costs.size - 1] { costs[at] = 1e6 }
  costs[25] = 1e4
  found = worthwhile_strips(table, costs, stride: 4).map(((strip, _)) => (strip.start, strip.end))

  // The first few windows can't be in a strip.
  expect found == [(160, 211), (640, 659), (976, 977)]
}

test "each grain is quicker to roll than the one before" {
  series = samples.stretch(:noise, 100, 1)
  table = Table.new(series, 8)
  rung = each(1..grains.size)
  expect rolling_cost(table, grains[rung]) < rolling_cost(table, grains[rung - 1])
}
