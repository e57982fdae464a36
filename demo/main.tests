expect sparkline([0.0, 0.0, 1.0, 3.0, 4.0, 4.0]) == "▁▅█"

test "a window is named after an event that it overlaps" {
  history = volcano.simulate(1, seed: 1)
  start = history.events[0].start
  expect describe(history, start - window + 1).ends_with("swelling and collapse")
  expect describe(history, start - window).ends_with("quiet")
}
