// The closest pairs and the loneliest windows.

import motifs { Pair, Profile }
import ./answers { shown_loners, shown_pairs }
import ./examples { broken_lookalikes, floats, lookalikes, profile_of, ten_copies }
import ./outages { Outages }
import ./plain_lists
import ./samples { Kind, Sample }

// Both lists are what picking by hand would give.

// Checks both lists with no spacing, and with each of these.
fn expect_plain_lists(profile: Profile, count: Size, spacings: [Int]) {
  expect profile.closest_pairs(count) == plain_lists.closest_pairs(profile, count, profile.window())
  expect profile.loneliest(count) == plain_lists.loneliest(profile, count, profile.window())
  for spacing in spacings {
    expect profile.spaced_closest_pairs(count, spacing)
      == plain_lists.closest_pairs(profile, count, spacing)
    expect profile.spaced_loneliest(count, spacing)
      == plain_lists.loneliest(profile, count, spacing)
  }
}

type Slack = Int where 0 <= it <= 40

test "both lists agree with plain ones at any spacing, whether or not readings are missing" (
  sample: Sample,
  outages: Outages,
  count: u8,
  slack: Slack,
) {
  for series in [sample.series(), outages.applied_to(sample.series())] {
    profile = motifs.profile(series, sample.window, threads: 2)
    expect_plain_lists(profile, count, [sample.window + slack])
  }
}

test "both lists agree with plain ones if a spacing takes in whole blocks, or the whole series" {
  series = samples.stretch(each(Kind.walk, :coin_flips, :cycle), 300, 1)
  profile = motifs.profile(series, each(3, 70), threads: 2)
  spacings = [7, 64, 130, 297, 298, 299].filter(spacing => spacing >= profile.window())
  expect_plain_lists(profile, 300, spacings)
}

// They're in order, and ties go to the earlier.

test "a pattern that's planted twice in noise is the closest pair" {
  var series = samples.stretch(:noise, 300, 1)
  for k in 0..20 { series[200 + k] = 5.0 * series[30 + k] - 2.0 }
  pairs = motifs.profile(series, 20, threads: 2).closest_pairs(2)
  expect pairs[0] == Pair { first: 30, second: 200, distance: 0.0 }
  expect pairs[1].distance > 2.0
}

test "a single blip in a cycle is the loneliest, and is reported once" {
  var series = samples.stretch(:cycle, 200, 1)
  series[100] += 3.0
  loners = motifs.profile(series, 14, threads: 2).loneliest(2)
  expect 87 <= loners[0].position <= 100 and loners[0].distance > 1.0
  expect loners[1].distance == 0.0
}

test "when everything ties, the earliest windows are reported" {
  profile = motifs.profile(samples.stretch(:ramp, 40, 0), 10, threads: 2)
  expect profile.closest_pairs(9) == [Pair { first: 0, second: 10, distance: 0.0 }]
  expect profile.loneliest(9).map(found => found.position) == [0, 10, 20, 30]
}

test "pairs that tie go by their earlier windows" {
  profile = profile_of(floats([0, 1, 3, 2, 9, 0, 8, 1, 9, 0, 8, 1, 0, 1, 3, 2]))
  expect shown_pairs(profile.closest_pairs(10)) == "0 and 12, 4 and 8"
}

// Their windows are spaced.

test "a lonely window is passed over if it isn't spaced from a listed one" {
  profile = lookalikes()
  expect shown_loners(profile.loneliest(10)) == "18 (1.2041), 6 (0.9428), 1 (0.7691), 11 (0.5796)"
  expect profile.spaced_loneliest(10, each(4, 5)) == profile.loneliest(10)
  expect shown_loners(profile.spaced_loneliest(10, 6))
    == "18 (1.2041), 6 (0.9428), 0 (0.5046), 12 (0.2485)"
  expect shown_loners(profile.spaced_loneliest(10, 8)) == "18 (1.2041), 6 (0.9428)"
}

test "a pair is passed over if its windows aren't spaced from each other, or from a listed one" {
  profile = lookalikes()
  expect shown_pairs(profile.closest_pairs(10)) == "8 and 16, 4 and 12 (0.2485), 0 and 20 (0.5046)"
  expect profile.spaced_closest_pairs(10, 4) == profile.closest_pairs(10)
  expect profile.spaced_closest_pairs(10, 8) == [Pair { first: 8, second: 16, distance: 0.0 }]
  expect shown_pairs(profile.spaced_closest_pairs(10, 9)) == "0 and 20 (0.5046)"
}

test "a pair is still a window and its own match, and a lonely window's match may be anywhere" {
  profile = ten_copies()
  expect profile.spaced_closest_pairs(10, 9) == [Pair { first: 0, second: 12, distance: 0.0 }]

  loners = profile.spaced_loneliest(10, 9)
  expect loners.map(found => found.position) == [0, 9, 18, 27, 36]
  expect loners.all(found => found.distance == 0.0) and loners[0].neighbour == 4
}

test "both lists are spaced across a missing reading" {
  profile = broken_lookalikes()
  expect shown_pairs(profile.spaced_closest_pairs(10, 6)) == "4 and 12 (0.2485)"
  expect shown_loners(profile.spaced_loneliest(10, 6)) == "18 (2.0626), 1 (1.7377), 11 (0.5796)"
  expect shown_loners(profile.spaced_loneliest(2, 6)) == "18 (2.0626), 1 (1.7377)"
  expect shown_pairs(profile.spaced_closest_pairs(10, 9)) == "0 and 20 (0.5046)"
  expect shown_loners(profile.spaced_loneliest(10, 9)) == "18 (2.0626), 1 (1.7377)"
}

test "the largest spacing leaves no pairs, and one lonely window" {
  expect lookalikes().spaced_closest_pairs(10, Int.max_value()).is_empty()
  expect shown_loners(lookalikes().spaced_loneliest(10, Int.max_value())) == "18 (1.2041)"
}
