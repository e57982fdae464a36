// A pattern's occurrences, a window's, and families.

import motifs
import ./answers { shown, shown_families }
import ./examples { floats, infinite, lookalikes, missing, profile_of, ten_copies }
import ./outages { Outages }
import ./plain_search { PlainSearch }
import ./samples { Kind, Sample }

// Every search gives what searching by hand would.

// A radius, as a share of the greatest distance, and how much wider than the window the spacing is.
table Reach | share: F64 {
  exact     | 0.0
  near      | 0.2
  far       | 0.6
  unlimited | infinite
}

type Slack = Int where 0 <= it <= 9

fn plain_for(series: [F64], window: Size, reach: Reach, slack: Slack) -> PlainSearch {
  radius = reach.share * 2.0 * F64(window).sqrt()
  PlainSearch { series, window, radius, spacing: window + slack }
}

test "a pattern's occurrences agree with a plain search" (
  sample: Sample,
  kind: Kind,
  reach: Reach,
  slack: Slack,
) {
  series = sample.series()
  plain = plain_for(series, sample.window, reach, slack)
  pattern = samples.stretch(kind, sample.window, sample.seed)
  profile = motifs.profile(series, sample.window, threads: each(1, 3))
  expect profile.pattern_occurrences(pattern, plain.radius, plain.spacing)
    == plain.pattern_occurrences(pattern)
}

test "a window's occurrences agree with a plain search" (
  sample: Sample,
  at: u8,
  reach: Reach,
  slack: Slack,
) {
  series = sample.series()
  plain = plain_for(series, sample.window, reach, slack)
  profile = motifs.profile(series, sample.window, threads: each(1, 3))
  position = Int(at) % profile.size()
  expect profile.occurrences(position, plain.radius, plain.spacing) == plain.occurrences(position)
}

test "families agree with a plain search" (sample: Sample, count: u8, reach: Reach, slack: Slack) {
  series = sample.series()
  plain = plain_for(series, sample.window, reach, slack)
  profile = motifs.profile(series, sample.window, threads: each(1, 3))
  expect profile.families(count, plain.radius, plain.spacing) == plain.families(profile, count)
}

test "families agree with a plain search in a longer series, which has several" {
  series = samples.stretch(each(Kind.noise, :coin_flips, :glitches), 300, 1)
  plain = plain_for(series, 5, :near, each(0, 2))
  profile = motifs.profile(series, 5, threads: 2)
  formed = profile.families(300, plain.radius, plain.spacing)
  expect formed == plain.families(profile, 300)
  expect formed.size >= 4
}

test "every search agrees with a plain one if readings are missing" (
  sample: Sample,
  outages: Outages,
  reach: Reach,
  slack: Slack,
) {
  (complete, window) = (sample.series(), sample.window)
  series = outages.applied_to(complete)
  plain = plain_for(series, window, reach, slack)
  profile = motifs.profile(series, window, threads: 3)
  expect profile.families(99, plain.radius, plain.spacing) == plain.families(profile, 99)
  for at in 0..profile.size() by 7 {
    expect profile.occurrences(at, plain.radius, plain.spacing) == plain.occurrences(at)
    pattern = complete[at..][..window]
    expect profile.pattern_occurrences(pattern, plain.radius, plain.spacing)
      == plain.pattern_occurrences(pattern)
  }
}

// A search has the profile's readings and distances.

test "a window's next occurrence is its match in the profile, to the last bit" (sample: Sample) {
  profile = motifs.profile(sample.series(), sample.window, threads: 2)
  for at in 0..profile.size() {
    closest = profile.nearest(at) else continue
    next = profile.occurrences(at, closest.distance, sample.window)[1]
    expect next.position == closest.neighbour and next.distance.bits() == closest.distance.bits()
  }
}

test "a profile searches the readings as they were when it was made" {
  var series: List<F64> = [0.0, 1.0, 3.0, 0.0, 1.0, 3.0]
  profile = motifs.profile(series, 3, threads: 1)
  series.reverse()
  expect shown(profile.pattern_occurrences([0.0, 1.0, 3.0], 0.0, 3)) == "0, 3"
  expect profile.pattern_occurrences(series[..3], 0.0, 3).is_empty()
}

test "a window that has no match isn't lonely, but a search can still list it" {
  profile = profile_of(floats([0, 1, 3, 2, 0, 1, 3, 2]))
  expect profile.nearest(2) is none
  expect profile.loneliest(10).map(found => (found.position, found.distance))
    == [(0, 0.0), (4, 0.0)]
  expect shown(profile.pattern_occurrences([3.0, 2.0, 0.0, 1.0], 0.0, 4)) == "2"
  expect shown(profile.occurrences(2, infinite, 4)) == "2"
}

// Occurrences are within the radius, and in order.

test "a pattern is found at any level and scale, earliest first" {
  found = ten_copies().pattern_occurrences([10.0, 30.0, 70.0, 50.0], radius: 0.0, spacing: 5)
  expect shown(found) == "0, 8, 16, 24, 32"
}

test "a window comes first, even if earlier ones are just like it" {
  found = ten_copies().occurrences(6, radius: 0.0, spacing: 4)
  expect shown(found) == "6, 2, 10, 14, 18, 22, 26, 30, 34"
}

test "a wider radius lists more, and an infinite one admits any distance" {
  near = "8, 16, 0 (0.6306), 20 (1.1239)"
  expect shown(lookalikes().occurrences(8, 1.2, 4)) == near
  expect shown(lookalikes().occurrences(8, infinite, 4)) == "{near}, 12 (2.6011), 4 (2.7180)"
}

test "a distance is within the radius if, as reported, it's no greater" {
  profile = lookalikes()
  reported = profile.occurrences(8, 1.2, 4)[2].distance
  expect shown(profile.occurrences(8, reported, 4)) == "8, 16, 0 (0.6306)"
  expect shown(profile.occurrences(8, reported.nextafter(0.0), 4)) == "8, 16"
}

// They're spaced, even in different families.

test "the largest spacing leaves a pattern its closest window" {
  found = lookalikes().pattern_occurrences([0.0, 3.0, 9.0, 4.0], infinite, Int.max_value())
  expect shown(found) == "8"
}

test "the largest spacing leaves a window by itself" {
  expect shown(lookalikes().occurrences(20, infinite, Int.max_value())) == "20"
}

test "a family is spaced from the earlier ones" {
  expect shown_families(lookalikes().families(10, 0.6, 5)) == "[8, 16]"
}

test "a missing reading counts towards the spacing" {
  profile = profile_of([0.0, 1.0, 3.0, 2.0, missing, 0.0, 1.0, 3.0, 2.0])
  expect shown_families(profile.families(10, 0.0, 5)) == "[0, 5]"
  expect shown_families(profile.families(10, 0.0, 6)) == ""
}

// Each family is led by the free window with the closest match.

test "ten exact copies make one closest pair, and their family lists them all" {
  expect ten_copies().closest_pairs(10).size == 1
  expect shown_families(ten_copies().families(10, 0.0, 4))
    == "[0, 4, 8, 12, 16, 20, 24, 28, 32, 36]"
}

test "families are formed in order of their leaders' matches, up to the count" {
  expect shown_families(lookalikes().families(10, 0.6, 4))
    == "[8, 16] [4, 12 (0.2485)] [0, 20 (0.5046)]"
  expect shown_families(lookalikes().families(1, 0.6, 4)) == "[8, 16]"
  expect shown_families(lookalikes().families(0, 0.6, 4)) == ""
}

test "a window can't lead unless it's spaced from its closest match" {
  expect shown_families(ten_copies().families(10, 0.0, 8)) == "[8, 0, 16, 24, 32]"
  expect shown_families(lookalikes().families(10, infinite, Int.max_value())) == ""
}

// Window 20 is within the radius of window 0, which is its closest match, but not of window 8.
test "a window joins a family by its distance from the leader, and can't lead without its match" {
  expect shown_families(lookalikes().families(10, 0.7, 4)) == "[8, 16, 0 (0.6306)] [4, 12 (0.2485)]"
}

test "a leader's match is within the radius if, as reported, it's no greater" {
  reported = lookalikes().nearest(4)?.distance else panic("it has no match")
  expect shown_families(lookalikes().families(10, reported, 4)) == "[8, 16] [4, 12 (0.2485)]"
  expect shown_families(lookalikes().families(10, reported.nextafter(0.0), 4)) == "[8, 16]"
}
