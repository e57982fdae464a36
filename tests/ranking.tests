import motifs { Match, Pair, Profile }
import ./answers { matches, shown_loners, shown_pairs }
import ./examples { broken_lookalikes, floats, lookalikes, profile_of, ten_copies }
import ./outages { Outages }
import ./samples { Kind, Sample }

fn is_clear(used: [Size], position: Size, spacing: Int) -> Bool {
  used.all(other => (other - position).abs() >= spacing)
}

// These two search all that's left for each pick, as a person would.
fn plain_pairs(profile: Profile, count: Size, spacing: Int) -> List<Pair> {
  var pairs = List<Pair>(), used = List<Size>()
  for _ in 0..count {
    left = matches(profile)
      .filter(m => is_clear([m.neighbour], m.position, spacing))
      .filter(m => [m.position, m.neighbour].all(at => is_clear(used, at, spacing)))
      .map(m => (m.distance, min(m.position, m.neighbour), max(m.position, m.neighbour)))

    (distance, first, second) = left.min_by(key => key) else break
    pairs.push(Pair { first, second, distance })
    used.extend([first, second])
  }

  pairs
}

fn plain_loneliest(profile: Profile, count: Size, spacing: Int) -> List<Match> {
  var loners = List<Match>(), used = List<Size>()
  for _ in 0..count {
    left = matches(profile).filter(m => is_clear(used, m.position, spacing))
    loner = left.min_by(m => (-m.distance, m.position)) else break
    loners.push(loner)
    used.push(loner.position)
  }

  loners
}

test "both lists agree with a plain search" (sample: Sample, count: u8) {
  profile = motifs.profile(sample.series(), sample.window, threads: 2)
  expect profile.closest_pairs(count) == plain_pairs(profile, count, sample.window)
  expect profile.loneliest(count) == plain_loneliest(profile, count, sample.window)
}

test "so do the lists of a series that has many blocks of windows" {
  series = samples.stretch(each(Kind.walk, :coin_flips, :cycle), 300, 1)
  profile = motifs.profile(series, each(3, 70), threads: 2)
  expect profile.closest_pairs(300) == plain_pairs(profile, 300, profile.window())
  expect profile.loneliest(300) == plain_loneliest(profile, 300, profile.window())
}

test "a pattern that's planted twice in noise is the closest pair" {
  var series = samples.stretch(:noise, 300, 1)
  for k in 0..20 { series[200 + k] = 5.0 * series[30 + k] - 2.0 }
  pairs = motifs.profile(series, 20, threads: 2).closest_pairs(2)
  expect pairs[0] == Pair { first: 30, second: 200, distance: 0.0 }
  expect pairs[1].distance > 2.0
}

test "a single blip in a cycle is the loneliest, and is reported once" {
  var series = samples.stretch(:cycle, 200, 1)
  series[100] += 3.0
  loners = motifs.profile(series, 14, threads: 2).loneliest(2)
  expect 87 <= loners[0].position <= 100 and loners[0].distance > 1.0
  expect loners[1].distance == 0.0
}

test "when everything ties, the earliest windows are reported" {
  profile = motifs.profile(samples.stretch(:ramp, 40, 0), 10, threads: 2)
  expect profile.closest_pairs(9) == [Pair { first: 0, second: 10, distance: 0.0 }]
  expect profile.loneliest(9).map(found => found.position) == [0, 10, 20, 30]
}

test "a flat series has nothing to report" {
  profile = motifs.profile(List.filled(50, 3.0), 5, threads: 2)
  expect profile.closest_pairs(3).is_empty() and profile.loneliest(3).is_empty()
}

fn expect_plain_lists(profile: Profile, count: Size, spacing: Int) {
  expect profile.spaced_closest_pairs(count, spacing) == plain_pairs(profile, count, spacing)
  expect profile.spaced_loneliest(count, spacing) == plain_loneliest(profile, count, spacing)
}

type Slack = Int where 0 <= it <= 40

test "both lists agree with a plain search at any spacing, even if readings are missing" (
  sample: Sample,
  outages: Outages?,
  count: u8,
  slack: Slack,
) {
  series = outages?.applied_to(sample.series()) else sample.series()
  profile = motifs.profile(series, sample.window, threads: 2)
  expect_plain_lists(profile, count, sample.window + slack)
}

test "so do they if the spacing takes in whole blocks of windows, or the whole series" {
  series = samples.stretch(each(Kind.walk, :coin_flips, :cycle), 300, 1)
  profile = motifs.profile(series, 3, threads: 2)
  for spacing in [7, 64, 130, 297, 298, 299] { expect_plain_lists(profile, 300, spacing) }
}

test "a lonely window is passed over if it isn't spaced from a listed one" {
  profile = lookalikes()
  expect shown_loners(profile.loneliest(10)) == "18 (1.2041), 6 (0.9428), 1 (0.7691), 11 (0.5796)"
  expect profile.spaced_loneliest(10, each(4, 5)) == profile.loneliest(10)
  expect shown_loners(profile.spaced_loneliest(10, 6))
    == "18 (1.2041), 6 (0.9428), 0 (0.5046), 12 (0.2485)"
  expect shown_loners(profile.spaced_loneliest(10, 8)) == "18 (1.2041), 6 (0.9428)"
}

test "a pair is passed over if its windows aren't spaced from each other, or from a listed one" {
  profile = lookalikes()
  expect shown_pairs(profile.closest_pairs(10)) == "8 and 16, 4 and 12 (0.2485), 0 and 20 (0.5046)"
  expect profile.spaced_closest_pairs(10, 4) == profile.closest_pairs(10)
  expect profile.spaced_closest_pairs(10, 8) == [Pair { first: 8, second: 16, distance: 0.0 }]
  expect shown_pairs(profile.spaced_closest_pairs(10, 9)) == "0 and 20 (0.5046)"
}

test "a pair is still a window and its own match, and a lonely window's match may be anywhere" {
  profile = ten_copies()
  expect profile.spaced_closest_pairs(10, 9) == [Pair { first: 0, second: 12, distance: 0.0 }]

  loners = profile.spaced_loneliest(10, 9)
  expect loners.map(found => found.position) == [0, 9, 18, 27, 36]
  expect loners.all(found => found.distance == 0.0) and loners[0].neighbour == 4
}

test "pairs that tie go by their earlier windows" {
  profile = profile_of(floats([0, 1, 3, 2, 9, 0, 8, 1, 9, 0, 8, 1, 0, 1, 3, 2]))
  expect shown_pairs(profile.closest_pairs(10)) == "0 and 12, 4 and 8"
}

test "both lists are spaced across a missing reading" {
  profile = broken_lookalikes()
  expect shown_pairs(profile.spaced_closest_pairs(10, 6)) == "4 and 12 (0.2485)"
  expect shown_loners(profile.spaced_loneliest(10, 6)) == "18 (2.0626), 1 (1.7377), 11 (0.5796)"
  expect shown_loners(profile.spaced_loneliest(2, 6)) == "18 (2.0626), 1 (1.7377)"
  expect shown_pairs(profile.spaced_closest_pairs(10, 9)) == "0 and 20 (0.5046)"
  expect shown_loners(profile.spaced_loneliest(10, 9)) == "18 (2.0626), 1 (1.7377)"
}

test "the largest spacing leaves no pairs, and one lonely window" {
  expect lookalikes().spaced_closest_pairs(10, Int.max_value()).is_empty()
  expect shown_loners(lookalikes().spaced_loneliest(10, Int.max_value())) == "18 (1.2041)"
}

test "a spacing that's smaller than the window is refused, even with a count of 0" {
  (count, spacing) = (each(0, 10), each(3, 0, -1, Int.min_value()))
  expect lookalikes().spaced_closest_pairs(count, spacing) fails :spacing_too_small
  expect lookalikes().spaced_loneliest(count, spacing) fails :spacing_too_small
}

// A caller that lists its failures would stop compiling if either of these could fail.
fn count_entries(profile: Profile) -> Int fails nothing {
  profile.closest_pairs(10).size + profile.loneliest(10).size
}

expect count_entries(lookalikes()) == 7

// So would one whose claims use the names in rules/former_names.stet, if those went.
fn best_pairs(profile: Profile) -> List<Pair> {
  claim every i, pair in result {
    motifs.are_apart(pair.first, pair.second, window: profile.window())
      and every other in result[..i] { motifs.are_separate(pair, other, window: profile.window()) }
  }

  profile.closest_pairs(2)
}

expect best_pairs(lookalikes()).size == 2
