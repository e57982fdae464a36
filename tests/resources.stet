// Makes one profile and searches it, checks the memory that each took, and prints how many threads
// the process then has. Neither figure ever falls, so each case needs a process of its own.

import io
import motifs
import unix { Process }
import ../demo/volcano
import ./outages
import ./samples

fn main() {
  [readings, years, window, threads] =
    Env.args() else panic("give readings, years, window, threads")
  var series = copy volcano.simulate(number(years.text()), seed: 1).tilt
  per_reading = match readings.text() {
    "tilt" => 36
    "outages" => {
      series = outages.periodic(series, size: 80, period: 2900)
      44
    }
    "extremes" => {
      series = samples.with_extremes(series, 2000, is_decay: false)
      68
    }
    else => panic("the readings are tilt, outages or extremes")
  }

  check(series, number(window.text()), number(threads.text()), per_reading)
}

fn check(series: [F64], window: Int, threads: Int, per_reading: Int) {
  before = peak_memory()
  profile = motifs.profile(series, window, threads) catch e { panic("{e}") }
  _ = profile.closest_pairs(100)
  _ = profile.loneliest(100)
  taken = peak_memory() - before

  // These are at most INTERNALS.md's figures, with room for the code and each core's workspace.
  allowed = (per_reading + 8 * min(threads, 256)) * series.size + (3 + min(threads, 4)) * 500_000
  if taken > allowed {
    panic("{threads} threads took {taken} bytes, and may take {allowed}")
  }

  // With no limit on the radius, every window is a candidate.
  _ = profile.occurrences(0, F64.infinity(), window)
  _ = profile.pattern_occurrences(series[..window], F64.infinity(), window)
  for radius in [2.0, F64.infinity()] { _ = profile.families(20, radius, window) }
  searching = peak_memory() - before
  if searching > allowed + 50 * series.size { panic("searching took {searching} bytes") }

  started = io.list_names("/proc/self/task") catch e { panic("{e}") }
  Console.print("{started.size}")
}

fn peak_memory() -> Int {
  :ok(_, _, peak) = Process.resource_usage() else panic("the memory used isn't known")
  peak
}

fn number(text: Str) -> Int { text.to_int() else panic("{text} isn't a number") }
