// Looks for repeated patterns and strange moments in five years of a simulated volcano's tilt.

import cores
import motifs { Family }
import ./volcano { History }

const years = 5
const window = 72  // Three days.
const radius = 2.0
const spacing = 2 * window  // So an event's tail isn't counted as another event.

fn main() {
  history = volcano.simulate(years, seed: 1)
  start = Clock.monotonic()
  profile = motifs.profile(history.tilt, window, threads: cores.count())
  Log.line("compared {profile.size()} windows in {(Clock.monotonic() - start).ms()} ms")

  Console.print("Closest pairs")
  for pair in profile.spaced_closest_pairs(4, spacing) {
    Console.print("  distance {pair.distance.to_fixed(2)}")
    Console.print("    {describe(history, pair.first)}")
    Console.print("    {describe(history, pair.second)}")
  }

  Console.print("\nFamilies")
  for family in profile.families(3, radius, spacing) {
    Console.print("  {family.size} occurrences, on days {days_of(family)}")
    Console.print("    {describe(history, family[0].position)}")
  }

  Console.print("\nLoneliest windows")
  for found in profile.spaced_loneliest(4, spacing) {
    Console.print("  distance {found.distance.to_fixed(2)}")
    Console.print("    {describe(history, found.position)}")
  }
}

// When a window begins, how it looks, and what the volcano was really doing.
fn describe(history: History, position: Size) -> Text {
  day = "{day_of(position)}".pad_start(4)
  picture = sparkline(history.tilt[position..position + window])
  "day {day}  {picture}  {history.kind_during(position, window)?.title else "quiet"}"
}

fn day_of(position: Size) -> Int { position / 24 + 1 }

// A family lists its closest members first, but these are in date order.
fn days_of(family: Family) -> Text {
  family.map(member => day_of(member.position)).sorted().map(day => "{day}").join(", ")
}

// Draws a bar for every two readings, which mustn't all be equal.
fn sparkline(readings: [F64]) -> Text {
  bars = "▁▂▃▄▅▆▇█".char_list()
  low = readings.min() else panic("the window is empty")
  high = readings.max() else panic("the window is empty")
  var line = ""
  for two in readings.chunks(2) {
    height = (two.sum() / F64(two.size) - low) / (high - low)
    line.push_char(bars[(height * F64(bars.size)).to_int_clamped(0, bars.size - 1)])
  }

  line
}
