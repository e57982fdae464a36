// Checks that five years of readings take seconds, whatever they're like. ./near_ties has the
// slowest.

import motifs
import ../bench/tiltmeter
import ../demo/volcano { hours_per_year }
import ./outages
import ./samples { Kind }
import ./timing { check_profile, check_time, processor_time }

fn main() {
  tilt = volcano.simulate(5, seed: 1).tilt
  check_one_search(tilt)
  check_lists_at_any_spacing()
  check_outages(tilt)
  check_families_at_any_window(tilt)
  check_families_at_any_window(tiltmeter.axis(5, seed: 1))
  check_extreme_scales(tilt)
  check_each_kind_of_readings(tilt.size)
}

fn check_one_search(tilt: [F64]) {
  profile = motifs.profile(tilt, 72, threads: 4)
  start = processor_time()
  _ = profile.occurrences(100, F64.infinity(), 72)
  _ = profile.pattern_occurrences(samples.stretch(:tides, 72, 1), F64.infinity(), 72)
  check_time("one search of each kind", start, 200ms)
}

// The series is long enough to show up any cost that grows with both its length and the spacing.
fn check_lists_at_any_spacing() {
  profile = motifs.profile(volcano.simulate(20, seed: 1).tilt, 72, threads: 4)
  for spacing in [72, 144, 5000, profile.size() / 2, profile.size(), Int.max_value()] {
    start = processor_time()
    _ = profile.spaced_closest_pairs(profile.size(), spacing)
    _ = profile.spaced_loneliest(profile.size(), spacing)
    check_time("both lists, at a spacing of {spacing}", start, 100ms)
  }
}

fn check_outages(tilt: [F64]) {
  for window in [4, 72, hours_per_year] {
    check_profile("fifteen outages", outages.periodic(copy tilt, 80, 2900), window, 10s)
    check_profile("an outage of years", outages.periodic(copy tilt, 25_000, tilt.size), window, 10s)
    check_profile("few complete windows", outages.periodic(copy tilt, 1, window + 12), window, 10s)
    check_profile("no readings at all", outages.periodic(copy tilt, 1, 1), window, 10s)
  }
}

// A short window has thousands of families, at the right radius.
fn check_families_at_any_window(tilt: [F64]) {
  for window in [2, 3, 4, 5, 8, 24, 72, 720, hours_per_year, tilt.size / 2] {
    profile = motifs.profile(tilt, window, threads: 4)
    for share in [0.0, 0.003, 0.03, 0.2, 1.0] {
      start = processor_time()
      formed = profile.families(tilt.size, share * 2.0 * F64(window).sqrt(), window)
      check_time("{formed.size} families, at a window of {window}", start, 10s)
    }
  }
}

fn check_extreme_scales(tilt: [F64]) {
  noise = samples.with_extremes(tilt, 2000, is_decay: false)
  decay = samples.with_extremes(tilt, 2000, is_decay: true)
  for window in [24, 168, 720] {
    check_profile("faint noise", noise, window, 10s)
    check_profile("a decay to nothing", decay, window, 10s)
  }

  long_noise = samples.with_extremes(tilt, 25_000, is_decay: false)
  check_profile("years of faint noise", long_noise, 168, 10s)
  check_profile("faint tilt", tilt.map(reading => reading * 1e-318) + [1e300], 4000, 15s)
}

fn check_each_kind_of_readings(size: Size) {
  for kind in Kind.all {
    // Nothing can be screened out of a ramp, where every pair ties.
    limit = if kind is :ramp { 40s } else { 10s }
    check_profile(kind.name, samples.stretch(kind, size, 1), 168, limit)
  }
}
