// Times the package for ./speed and ./near_ties. It goes by processor time, on all threads
// together, since other programs may be using the cores.

import motifs
import unix { Process }

// Limits the time for a profile and its two lists, and then for its families.
pub fn check_profile(name: Str, series: [F64], window: Size, limit: Duration) {
  start = processor_time()
  profile = motifs.profile(series, window, threads: 4) catch e { panic("{e}") }
  _ = profile.closest_pairs(series.size)
  _ = profile.loneliest(series.size)
  check_time("{name}, at a window of {window}", start, limit)

  profiled = processor_time()
  for radius in [0.0, 2.0, F64.infinity()] { _ = profile.families(series.size, radius, window) }
  check_time("  and its families", profiled, 20s)
}

pub fn check_time(name: Str, start: Duration, limit: Duration) {
  taken = processor_time() - start
  Console.print("{name}: {taken.ms()} ms")
  if taken > limit { panic("that's over {limit}") }
}

pub fn processor_time() -> Duration {
  :ok(user, system, _) = Process.resource_usage() else panic("the time used isn't known")
  Duration.from_ms((user + system) / 1000)
}
