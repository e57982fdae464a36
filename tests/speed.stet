// Checks that five years of readings take seconds, whatever they're like. It goes by processor
// time, on all threads together, since other programs may be using the cores. The argument
// says whether to time "near-ties", which are the slowest, or "the-rest".

import motifs
import unix { Process }
import ../bench/tiltmeter
import ../demo/volcano
import ./outages
import ./samples { Kind }

fn main() {
  [readings] = Env.args() else panic("give near-ties or the-rest")
  tilt = volcano.simulate(5, seed: 1).tilt
  match readings.text() {
    "near-ties" => check_near_ties(tilt.size)
    "the-rest" => check_the_rest(tilt)
    else => panic("the readings are near-ties or the-rest")
  }
}

fn check_near_ties(size: Size) {
  drift = List.filled_by(size, hour => (12.34567 * F64(hour)).round() / 100.0)
  check("a drift, read to two places", drift, volcano.hours_per_year, 60s)

  decay = List.filled_by(size, hour => (690.0 - F64(hour) / 32.0).exp())
  check("one long decay", decay, volcano.hours_per_year, 80s)

  for window in [24, 720, volcano.hours_per_year] {
    check("pairs at the edge of a grade", samples.at_an_edge(size, window, 1), window, 90s)
  }
}

fn check_the_rest(tilt: [F64]) {
  check_one_search(tilt)
  check_lists()
  for window in [4, 72, volcano.hours_per_year] { check_outages(tilt, window) }

  // A short window has thousands of families, at the right radius.
  for window in [2, 3, 4, 5, 8, 24, 72, 720, volcano.hours_per_year, tilt.size / 2] {
    check_families(tilt, window)
    check_families(tiltmeter.axis(5, seed: 1), window)
  }

  for window in [24, 168, 720] {
    check("faint noise", samples.with_extremes(tilt, 2000, is_decay: false), window, 10s)
    check("a decay to nothing", samples.with_extremes(tilt, 2000, is_decay: true), window, 10s)
  }

  check("years of faint noise", samples.with_extremes(tilt, 25_000, is_decay: false), 168, 10s)
  check("faint tilt", tilt.map(reading => reading * 1e-318) + [1e300], 4000, 15s)

  // Nothing can be screened out of a ramp, where every pair ties.
  for kind in Kind.all {
    check(
      kind.name,
      samples.stretch(kind, tilt.size, 1),
      168,
      if kind is :ramp { 40s } else { 10s },
    )
  }
}

fn check(name: Str, series: [F64], window: Size, limit: Duration) {
  start = processor_time()
  profile = motifs.profile(series, window, threads: 4) catch e { panic("{e}") }
  _ = profile.closest_pairs(series.size)
  _ = profile.loneliest(series.size)
  check_time("{name}, at a window of {window}", start, limit)

  profiled = processor_time()
  for radius in [0.0, 2.0, F64.infinity()] { _ = profile.families(series.size, radius, window) }
  check_time("  and its families", profiled, 20s)
}

fn check_outages(tilt: [F64], window: Size) {
  check("fifteen outages", outages.periodic(tilt, 80, 2900), window, 10s)
  check("an outage of years", outages.periodic(tilt, 25_000, tilt.size), window, 10s)
  check("few complete windows", outages.periodic(tilt, 1, window + 12), window, 10s)
  check("no readings at all", outages.periodic(tilt, 1, 1), window, 10s)
}

fn check_one_search(tilt: [F64]) {
  profile = motifs.profile(tilt, 72, threads: 4)
  start = processor_time()
  _ = profile.occurrences(100, F64.infinity(), 72)
  _ = profile.pattern_occurrences(samples.stretch(:tides, 72, 1), F64.infinity(), 72)
  check_time("one search of each kind", start, 200ms)
}

// The series is long enough to show up any cost that grows with both its length and the spacing.
fn check_lists() {
  profile = motifs.profile(volcano.simulate(20, seed: 1).tilt, 72, threads: 4)
  for spacing in [72, 144, 5000, profile.size() / 2, profile.size(), Int.max_value()] {
    start = processor_time()
    _ = profile.spaced_closest_pairs(profile.size(), spacing)
    _ = profile.spaced_loneliest(profile.size(), spacing)
    check_time("both lists, at a spacing of {spacing}", start, 100ms)
  }
}

fn check_families(tilt: [F64], window: Size) {
  profile = motifs.profile(tilt, window, threads: 4)
  for share in [0.0, 0.003, 0.03, 0.2, 1.0] {
    start = processor_time()
    formed = profile.families(tilt.size, share * 2.0 * F64(window).sqrt(), window)
    check_time("{formed.size} families, at a window of {window}", start, 10s)
  }
}

fn check_time(name: Str, start: Duration, limit: Duration) {
  taken = processor_time() - start
  Console.print("{name}: {taken.ms()} ms")
  if taken > limit { panic("that's over {limit}") }
}

fn processor_time() -> Duration {
  :ok(user, system, _) = Process.resource_usage() else panic("the time used isn't known")
  Duration.from_ms((user + system) / 1000)
}
