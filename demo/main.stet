// Looks for repeated patterns and strange moments in five years of a simulated volcano's tilt.

import cores
import motifs
import ./volcano { History }

const years = 5
const window = 72  // Three days.

fn main() {
  history = volcano.simulate(years, seed: 1)
  start = Clock.monotonic()
  profile = motifs.profile(history.tilt, window, threads: cores.count())
  Log.line("compared {profile.size()} windows in {(Clock.monotonic() - start).ms()} ms")

  Console.print("Closest pairs")
  for pair in profile.closest_pairs(4) {
    Console.print("  distance {pair.distance.to_fixed(2)}")
    Console.print("    {describe(history, pair.first)}")
    Console.print("    {describe(history, pair.second)}")
  }

  Console.print("\nLoneliest windows")
  for found in profile.loneliest(4) {
    Console.print("  distance {found.distance.to_fixed(2)}")
    Console.print("    {describe(history, found.position)}")
  }
}

// When a window begins, how it looks, and what the volcano was really doing.
fn describe(history: History, position: Size) -> Text {
  day = "{position / 24 + 1}".pad_start(4)
  picture = sparkline(history.tilt[position..position + window])
  "day {day}  {picture}  {history.kind_during(position, window)?.title else "quiet"}"
}

// Draws a bar for every two readings, which mustn't all be equal.
fn sparkline(readings: [F64]) -> Text {
  bars = "▁▂▃▄▅▆▇█".char_list()
  low = readings.min() else panic("the window is empty")
  high = readings.max() else panic("the window is empty")
  var line = ""
  for two in readings.chunks(2) {
    height = (two.sum() / F64(two.size) - low) / (high - low)
    line.push_char(bars[(height * F64(bars.size)).to_int_clamped(0, bars.size - 1)])
  }

  line
}
