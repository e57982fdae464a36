// Runs the package at full size, as optimized code on real threads, which ordinary tests don't use.

import motifs { Profile }
import ../demo/volcano { History, Kind }
import ./answers
import ./model { Model }
import ./outages
import ./plain_search { PlainSearch }

const window = 72
const radius = 2.0
const spacing = 144

fn main() {
  history = volcano.simulate(5, seed: 1)
  profile = check_series(history.tilt)
  check_findings(history, profile)
  check_kinds(history, profile)
  check(profile.left_out_count() == 0, "none of the volcano's windows is left out")

  patchy = motifs.profile(outages.periodic(history.tilt, size: 1, period: 72), window, 4)
  check(patchy.left_out_count() == 43_759, "missing every 72nd reading leaves them all out")

  // The same, from an instrument with an offset, that sticks for a month and has glitches.
  var damaged = history.tilt.map(reading => reading + 1e9)
  damaged[5000..5720].fill(1e9)
  for at in 1000..damaged.size by 3001 { damaged[at] = 10.0.powi(at % 300) }
  _ = check_series(damaged)

  broken = outages.periodic(history.tilt, size: 80, period: 2900)
  check_outages(broken, check_series(broken))

  for seed in 1..=20 {
    other = volcano.simulate(5, seed)
    other_profile = motifs.profile(other.tilt, window, threads: 4)
    check_events(other, other_profile, seed)
    check_lower_radius(other, other_profile, seed)
  }
}

fn check(holds: Bool, rule: Str) {
  if not holds { panic("broken: {rule}") }
}

fn check_series(series: [F64]) -> Profile {
  start = Clock.monotonic()
  profile = motifs.profile(series, window, threads: 1) catch e { panic("{e}") }
  check(Clock.monotonic() - start < 10s, "five years take seconds, even on one thread")

  check_searches(series, profile)
  families = profile.families(series.size, radius, spacing)
  for threads in [2, 3, 4, 7, 64] {
    divided = motifs.profile(series, window, threads) catch e { panic("{e}") }
    check(divided == profile, "{threads} threads give what one does")
    check(divided.families(series.size, radius, spacing) == families, "so do their families")
  }

  model = Model.new(series, window)
  check(profile.left_out_count() == model.left_out_count(), "the count of those left out is right")

  allowed = motifs.tolerance(window).powi(2)
  for at in 0..profile.size() {
    if profile.nearest(at) is some(found) {
      direct = model.squared_distance(at, found.neighbour) else panic("{at} has a forbidden match")
      check((found.distance.powi(2) - direct).abs() <= allowed, "the distance at {at} is right")
    }
  }

  // Searching for every window's match directly would take minutes.
  for at in 0..profile.size() by 211 {
    least = model.least_squared_distance(at)
    check((profile.nearest(at) is none) == (least is none), "{at} has a match if it can")
    if profile.nearest(at) is some(found) and least is some(best) {
      check(found.distance.powi(2) <= best + allowed, "{at} has no closer match")
    }
  }

  profile
}

fn check_searches(series: [F64], profile: Profile) {
  plain = PlainSearch { series, window, radius, spacing }
  families = profile.families(series.size, radius, spacing)
  check(families == plain.families(profile, series.size), "the families are a plain search's")

  unlimited = PlainSearch { series, window, radius: F64.infinity(), spacing: window }
  other_station = volcano.simulate(5, seed: 2).tilt
  for at in 100..profile.size() by 5001 {
    found = profile.occurrences(at, unlimited.radius, unlimited.spacing)
    check(found == unlimited.occurrences(at), "window {at} has a plain search's occurrences")

    pattern = other_station[at..][..window]
    like_it = profile.pattern_occurrences(pattern, unlimited.radius, unlimited.spacing)
    check(like_it == unlimited.pattern_occurrences(pattern), "so has the other station's")
  }
}

fn check_outages(series: [F64], profile: Profile) {
  var reported = answers.matches(profile).map(found => found.neighbour)
  for pair in profile.closest_pairs(series.size) { reported.extend([pair.first, pair.second]) }
  for found in profile.loneliest(series.size) { reported.push(found.position) }
  for family in profile.families(series.size, F64.infinity(), window) {
    reported.append(family.map(member => member.position))
  }

  for at in reported {
    check(series[at..][..window].all(x => x.is_finite()), "window {at} touches no outage")
  }
}

fn check_findings(history: History, profile: Profile) {
  for pair in profile.closest_pairs(10) {
    kind = history.kind_during(pair.first, window) else panic("a closest pair is quiet")
    check(history.kind_during(pair.second, window) == kind, "a closest pair is of one kind")
  }

  strange = profile.loneliest(4).map(found => history.kind_during(found.position, window))
  for kind in Kind.all {
    check(strange.has(kind) != volcano.recurs(kind), "the loneliest are what happened only once")
  }

  touching = profile.loneliest(3).map(found => found.position)
  check(touching == [22_064, 42_574, 22_136], "with no spacing given, windows may touch")
  spaced = profile.spaced_loneliest(4, spacing).map(found => found.position)
  check(spaced == [22_064, 42_574, 11_139, 2395], "a spacing passes over the rest of the sloshing")
}

// However long a list is, only one of its windows holds any part of an event.
fn check_events(history: History, profile: Profile, seed: Int) {
  all = profile.size()
  paired = profile.spaced_closest_pairs(all, spacing).flat_map(pair => [pair.first, pair.second])
  lonely = profile.spaced_loneliest(all, spacing).map(found => found.position)
  for listed in [paired, lonely] {
    for event in history.events {
      times = listed.count(at => event.start - window < at < event.start + event.kind.hours)
      check(times <= 1, "with seed {seed}, the event at {event.start} is listed at most once")
    }
  }

  strangest = lonely[..3].map(at => history.kind_during(at, window))
  for kind in [Kind.sloshing, :landslide, :dike] {
    check(strangest.has(kind), "with seed {seed}, the {kind.title} is one of the three loneliest")
  }
}

// README.md's advice, for a family that holds two kinds of event.
fn check_lower_radius(history: History, profile: Profile, seed: Int) {
  for family in profile.families(3, radius, spacing) {
    kinds = family.map(member => history.kind_during(member.position, window))
    is_mixed = kinds.any(kind => kind != kinds[0])
    check(
      is_mixed == (kinds[kinds.size - 1] != kinds[0]),
      "with seed {seed}, the farthest shows it",
    )
  }

  for family in profile.families(3, 1.5, spacing) {
    kinds = family.map(member => history.kind_during(member.position, window))
    check(kinds.all(kind => kind == kinds[0]), "with seed {seed}, a lower radius parts the kinds")
  }
}

fn check_kinds(history: History, profile: Profile) {
  kinds = profile.families(3, radius, spacing).map(family => {
    family.map(member => history.kind_during(member.position, window))
  })

  for kind in Kind.all.filter(volcano.recurs) {
    check(kinds.has(List<Kind?>.filled(19, kind)), "the 19 events of each kind make a family")
  }
}
