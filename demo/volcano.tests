test "five years hold an event a month, of which three are one of a kind" {
  history = simulate(5, seed: 1)
  expect history.tilt.size == 43_830 and history.tilt.all(reading => reading.is_finite())
  expect history.events.size == 60
  for kind in Kind.all {
    expect history.events.count(event => event.kind == kind) == if recurs(kind) { 19 } else { 1 }
  }
}

expect simulate(1, seed: 7) == simulate(1, seed: 7)
