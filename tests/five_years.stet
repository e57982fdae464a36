// Runs the package at full size, as optimized code on real threads, which ordinary tests don't use.

import motifs { Profile }
import ../demo/volcano { History, Kind }
import ./model { Model }

const window = 72

fn main() {
  history = volcano.simulate(5, seed: 1)
  check_findings(history, check_series(history.tilt))

  // The same, from an instrument with an offset, that sticks for a month and has glitches.
  var damaged = history.tilt.map(reading => reading + 1e9)
  damaged[5000..5720].fill(1e9)
  for at in 1000..damaged.size by 3001 { damaged[at] = 10.0.powi(at % 300) }
  _ = check_series(damaged)
}

fn check(holds: Bool, rule: Str) {
  if not holds { panic("broken: {rule}") }
}

fn check_series(series: [F64]) -> Profile {
  start = Clock.monotonic()
  profile = motifs.profile(series, window, threads: 1) catch e { panic("{e}") }
  check(Clock.monotonic() - start < 10s, "five years take seconds, even on one thread")

  for threads in [2, 3, 4, 7, 64] {
    divided = motifs.profile(series, window, threads) catch e { panic("{e}") }
    check(divided == profile, "{threads} threads give what one does")
  }

  model = Model.new(series, window)
  allowed = motifs.tolerance(window).powi(2)
  for at in 0..profile.size() {
    if profile.nearest(at) is some(found) {
      direct = model.squared_distance(at, found.neighbour) else panic("{at} has a forbidden match")
      check((found.distance.powi(2) - direct).abs() <= allowed, "the distance at {at} is right")
    }
  }

  // Searching for every window's match directly would take minutes.
  for at in 0..profile.size() by 211 {
    least = model.least_squared_distance(at)
    check((profile.nearest(at) is none) == (least is none), "{at} has a match if it can")
    if profile.nearest(at) is some(found) and least is some(best) {
      check(found.distance.powi(2) <= best + allowed, "{at} has no closer match")
    }
  }

  profile
}

fn check_findings(history: History, profile: Profile) {
  for pair in profile.closest_pairs(10) {
    kind = history.kind_during(pair.first, window) else panic("a closest pair is quiet")
    check(history.kind_during(pair.second, window) == kind, "a closest pair is of one kind")
  }

  strange = profile.loneliest(4).map(found => history.kind_during(found.position, window))
  for kind in Kind.all {
    check(strange.has(kind) != volcano.recurs(kind), "the loneliest are what happened only once")
  }
}
