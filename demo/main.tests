expect sparkline([0.0, 0.0, 1.0, 3.0, 4.0, 4.0]) == "▁▅█"

test "a window is named after an event that it overlaps" {
  history = volcano.simulate(1, seed: 1)
  start = history.events[0].start
  expect describe(history, start - window + 1).ends_with("swelling and collapse")
  expect describe(history, start - window).ends_with("quiet")
}

test "a family's days are in date order" {
  family = [240, 0, 47].map(position => motifs.Occurrence { position, distance: 0.0 })
  expect days_of(family) == "1, 2, 11"
}
