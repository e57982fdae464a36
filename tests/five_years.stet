// Runs the package at full size, as optimized code on real threads, which ordinary tests don't use.

import motifs { Profile }
import ../demo/volcano { History, Kind }
import ./answers
import ./model { Model }
import ./outages
import ./plain_search { PlainSearch }

const window = 72
const radius = 2.0
const spacing = 144

fn main() {
  history = volcano.simulate(5, seed: 1)
  profile = checked_profile(history.tilt)
  check_left_out_counts(history.tilt, profile)
  check_each_pair_is_of_one_kind(history, profile)
  check_each_recurring_kind_is_a_family(history, profile)
  check_only_one_offs_are_loneliest(history, profile)
  check_a_spacing_passes_over_a_tail(profile)

  // The same, from an instrument with an offset, that sticks for a month and has glitches.
  var damaged = history.tilt.map(reading => reading + 1e9)
  damaged[5000..5720].fill(1e9)
  for at in 1000..damaged.size by 3001 { damaged[at] = 10.0.powi(at % 300) }
  _ = checked_profile(damaged)

  broken = outages.periodic(history.tilt, size: 80, period: 2900)
  check_no_answer_touches_an_outage(broken, checked_profile(broken))

  for seed in 1..=20 {
    other = volcano.simulate(5, seed)
    other_profile = motifs.profile(other.tilt, window, threads: 4)
    check_no_event_is_listed_twice(other, other_profile, seed)
    check_each_one_off_is_found(other, other_profile, seed)
    check_advice_on_mixed_families(other, other_profile, seed)
  }
}

fn check(holds: Bool, rule: Str) {
  if not holds { panic("broken: {rule}") }
}

// These hold of any series.

fn checked_profile(series: [F64]) -> Profile {
  start = Clock.monotonic()
  profile = motifs.profile(series, window, threads: 1) catch e { panic("{e}") }
  check(Clock.monotonic() - start < 10s, "five years take seconds, even on one thread")

  check_threads_change_nothing(series, profile)
  check_matches_against_the_model(series, profile)
  check_searches_against_plain_ones(series, profile)
  profile
}

fn check_threads_change_nothing(series: [F64], profile: Profile) {
  families = profile.families(series.size, radius, spacing)
  for threads in [2, 3, 4, 7, 64] {
    divided = motifs.profile(series, window, threads) catch e { panic("{e}") }
    check(divided == profile, "{threads} threads give what one does")
    check(divided.families(series.size, radius, spacing) == families, "so do their families")
  }
}

fn check_matches_against_the_model(series: [F64], profile: Profile) {
  model = Model.new(series, window)
  check(profile.left_out_count() == model.left_out_count(), "the count of those left out is right")

  allowed = motifs.tolerance(window).powi(2)
  for at in 0..profile.size() {
    if profile.nearest(at) is some(found) {
      square = model.squared_distance(at, found.neighbour) else panic("{at} has a forbidden match")
      check((found.distance.powi(2) - square).abs() <= allowed, "the distance at {at} is right")
    }
  }

  // Searching for every window's match directly would take minutes.
  for at in 0..profile.size() by 211 {
    least = model.least_squared_distance(at)
    check((profile.nearest(at) is none) == (least is none), "{at} has a match if it can")
    if profile.nearest(at) is some(found) and least is some(best) {
      check(found.distance.powi(2) <= best + allowed, "{at} has no closer match")
    }
  }
}

fn check_searches_against_plain_ones(series: [F64], profile: Profile) {
  plain = PlainSearch { series, window, radius, spacing }
  families = profile.families(series.size, radius, spacing)
  check(families == plain.families(profile, series.size), "the families are a plain search's")

  unlimited = PlainSearch { series, window, radius: F64.infinity(), spacing: window }
  other_station = volcano.simulate(5, seed: 2).tilt
  for at in 100..profile.size() by 5001 {
    found = profile.occurrences(at, unlimited.radius, unlimited.spacing)
    check(found == unlimited.occurrences(at), "window {at} has a plain search's occurrences")

    pattern = other_station[at..][..window]
    like_it = profile.pattern_occurrences(pattern, unlimited.radius, unlimited.spacing)
    check(like_it == unlimited.pattern_occurrences(pattern), "so has the other station's")
  }
}

fn check_no_answer_touches_an_outage(series: [F64], profile: Profile) {
  var reported = answers.matches(profile).map(found => found.neighbour)
  for pair in profile.closest_pairs(series.size) { reported.extend([pair.first, pair.second]) }
  for found in profile.loneliest(series.size) { reported.push(found.position) }
  for family in profile.families(series.size, F64.infinity(), window) {
    reported.append(family.map(member => member.position))
  }

  for at in reported {
    check(series[at..][..window].all(x => x.is_finite()), "window {at} touches no outage")
  }
}

// These are what a watcher should find in the demo's volcano.

fn check_left_out_counts(tilt: [F64], profile: Profile) {
  check(profile.left_out_count() == 0, "none of the volcano's windows is left out")

  patchy = motifs.profile(outages.periodic(copy tilt, size: 1, period: 72), window, 4)
  check(patchy.left_out_count() == 43_759, "missing every 72nd reading leaves them all out")
}

fn check_each_pair_is_of_one_kind(history: History, profile: Profile) {
  for pair in profile.closest_pairs(10) {
    kind = history.kind_during(pair.first, window) else panic("a closest pair is quiet")
    check(history.kind_during(pair.second, window) == kind, "a closest pair is of one kind")
  }
}

fn check_each_recurring_kind_is_a_family(history: History, profile: Profile) {
  kinds = profile.families(3, radius, spacing).map(family => {
    family.map(member => history.kind_during(member.position, window))
  })

  for kind in Kind.all.filter(volcano.recurs) {
    check(kinds.has(List<Kind?>.filled(19, kind)), "the 19 events of each kind make a family")
  }
}

fn check_only_one_offs_are_loneliest(history: History, profile: Profile) {
  strange = profile.loneliest(4).map(found => history.kind_during(found.position, window))
  for kind in Kind.all {
    check(strange.has(kind) != volcano.recurs(kind), "the loneliest are what happened only once")
  }
}

fn check_a_spacing_passes_over_a_tail(profile: Profile) {
  touching = profile.loneliest(3).map(found => found.position)
  check(touching == [22_064, 42_574, 22_136], "with no spacing given, windows may touch")
  spaced = profile.spaced_loneliest(4, spacing).map(found => found.position)
  check(spaced == [22_064, 42_574, 11_139, 2395], "a spacing passes over the rest of the sloshing")
}

// However long a list is, only one of its windows holds any part of an event.
fn check_no_event_is_listed_twice(history: History, profile: Profile, seed: Int) {
  all = profile.size()
  paired = profile.spaced_closest_pairs(all, spacing).flat_map(pair => [pair.first, pair.second])
  lonely = profile.spaced_loneliest(all, spacing).map(found => found.position)
  for listed in [paired, lonely] {
    for event in history.events {
      times = listed.count(at => event.start - window < at < event.start + event.kind.hours)
      check(times <= 1, "with seed {seed}, the event at {event.start} is listed at most once")
    }
  }
}

fn check_each_one_off_is_found(history: History, profile: Profile, seed: Int) {
  loners = profile.spaced_loneliest(3, spacing)
  strangest = loners.map(found => history.kind_during(found.position, window))
  for kind in [Kind.sloshing, :landslide, :dike] {
    check(strangest.has(kind), "with seed {seed}, the {kind.title} is one of the three loneliest")
  }
}

// README.md's advice, for a family that holds two kinds of event.
fn check_advice_on_mixed_families(history: History, profile: Profile, seed: Int) {
  for family in profile.families(3, radius, spacing) {
    kinds = family.map(member => history.kind_during(member.position, window))
    is_mixed = kinds.any(kind => kind != kinds[0])
    check(
      is_mixed == (kinds[kinds.size - 1] != kinds[0]),
      "with seed {seed}, the farthest shows it",
    )
  }

  for family in profile.families(3, 1.5, spacing) {
    kinds = family.map(member => history.kind_during(member.position, window))
    check(kinds.all(kind => kind == kinds[0]), "with seed {seed}, a lower radius parts the kinds")
  }
}
