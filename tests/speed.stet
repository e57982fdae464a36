// Checks that five years of readings take seconds, whatever they're like. It goes by processor
// time, on all threads together, since other programs may be using the cores.

import motifs
import unix { Process }
import ../demo/volcano
import ./samples { Kind }

fn main() {
  tilt = volcano.simulate(5, seed: 1).tilt
  for window in [24, 168, 720] {
    check("faint noise", samples.with_extremes(tilt, 2000, is_decay: false), window, 10s)
    check("a decay to nothing", samples.with_extremes(tilt, 2000, is_decay: true), window, 10s)
  }

  check("years of faint noise", samples.with_extremes(tilt, 25_000, is_decay: false), 168, 10s)
  check("faint tilt", tilt.map(reading => reading * 1e-318) + [1e300], 4000, 15s)

  drift = List.filled_by(tilt.size, hour => (12.34567 * F64(hour)).round() / 100.0)
  check("a drift, read to two places", drift, volcano.hours_per_year, 60s)

  decay = List.filled_by(tilt.size, hour => (690.0 - F64(hour) / 32.0).exp())
  check("one long decay", decay, volcano.hours_per_year, 80s)

  for window in [24, 720, volcano.hours_per_year] {
    check("pairs at the edge of a grade", samples.at_an_edge(tilt.size, window, 1), window, 90s)
  }

  // Nothing can be screened out of a ramp, where every pair ties.
  for kind in Kind.all {
    check(
      kind.name,
      samples.stretch(kind, tilt.size, 1),
      168,
      if kind is :ramp { 40s } else { 10s },
    )
  }
}

fn check(name: Str, series: [F64], window: Size, limit: Duration) {
  start = processor_time()
  profile = motifs.profile(series, window, threads: 4) catch e { panic("{e}") }
  _ = profile.closest_pairs(series.size)
  _ = profile.loneliest(series.size)
  taken = processor_time() - start
  Console.print("{name}, at a window of {window}: {taken.ms()} ms")
  if taken > limit { panic("that's over {limit}") }
}

fn processor_time() -> Duration {
  :ok(user, system, _) = Process.resource_usage() else panic("the time used isn't known")
  Duration.from_ms((user + system) / 1000)
}
