// A window that's flat or holds a missing reading is left out of every answer, and is counted.

import motifs { Match, Pair }
import ./answers { matches, shown, shown_families }
import ./examples { broken_lookalikes, flat_ends, infinite, missing, profile_of }

// Flat windows.

test "a flat window has no match, and is nobody's match" {
  profile = motifs.profile([4.0, 4.0, 4.0, 4.0, 4.0, 5.0, 4.0, 3.0], 2, threads: 3)
  expect profile.nearest(each(0..4)) is none
  expect profile.nearest(4)?.neighbour == 6
  expect profile.nearest(5) is none
}

test "a flat window has no occurrences" {
  expect flat_ends().occurrences(0, infinite, 4).is_empty()
}

test "a flat window isn't listed, and a flat pattern has no occurrences" {
  profile = flat_ends()
  expect shown(profile.pattern_occurrences([1.0, 1.0, 1.0, 0.0], infinite, 4)) == "2, 7 (3.2660)"
  expect profile.pattern_occurrences([7.0; 4], infinite, 4).is_empty()
}

test "a flat series has nothing to report" {
  profile = motifs.profile(List.filled(50, 3.0), 5, threads: 2)
  expect profile.closest_pairs(3).is_empty() and profile.loneliest(3).is_empty()
}

test "a flat series has no families" {
  expect shown_families(profile_of([3.0; 20]).families(10, infinite, 4)) == ""
}

test "a window whose readings differ in one last bit isn't flat" {
  profile = profile_of([1.0, 1.0, 1.0, 1.0.nextafter(2.0), 0.0, 0.0, 0.0, 5.0])
  expect profile.left_out_count() == 0
  expect profile.closest_pairs(10) == [Pair { first: 0, second: 4, distance: 0.0 }]
}

// Missing readings.

test "any NaN is a missing reading, which keeps its place and leaves out its windows" {
  nan = F64.from_bits(each<u64>(0x7ff8_0000_0000_0000, 0x7ff0_0000_0000_0001, u64.max_value()))
  profile = profile_of([0.0, 1.0, 3.0, 2.0, nan, 0.0, 1.0, 3.0, 2.0])
  expect profile.size() == 6
  expect profile.nearest(0) == Match { position: 0, neighbour: 5, distance: 0.0 }
  expect profile.nearest(5) == Match { position: 5, neighbour: 0, distance: 0.0 }
  expect profile.nearest(each(1..=4)) is none
  expect profile.closest_pairs(10) == [Pair { first: 0, second: 5, distance: 0.0 }]
  expect profile.loneliest(10).map(found => found.position) == [0, 5]
}

test "a series with one complete window, or none, has nothing to report" {
  series = each([missing; 8], [0.0, 1.0, 3.0, 2.0, 0.0, 1.0, 3.0, missing])
  profile = profile_of(series)
  expect profile.size() == 5 and profile.nearest(each(0..5)) is none
  expect profile.closest_pairs(10).is_empty() and profile.loneliest(10).is_empty()
  expect profile.families(10, F64.infinity(), 4).is_empty()
}

test "a window with a missing reading has no match, and its own match gets the next best" {
  profile = broken_lookalikes()
  for at in 0..profile.size() { expect (profile.nearest(at) is none) == (6 <= at <= 9) }
  found = profile.nearest(16) else panic("it has no match")
  expect found.neighbour == 0 and found.distance.to_fixed(4) == "0.6306"
}

test "a window with a missing reading has no occurrences" {
  expect broken_lookalikes().occurrences(each(6..=9), infinite, 4).is_empty()
}

test "a window with a missing reading isn't among a pattern's occurrences, or in a family" {
  found = broken_lookalikes().pattern_occurrences([0.0, 3.0, 9.0, 4.0], 1.2, 4)
  expect shown(found) == "16, 0 (0.6306), 20 (1.1239)"
  expect shown_families(broken_lookalikes().families(10, 0.6, 4))
    == "[4, 12 (0.2485)] [0, 20 (0.5046)]"
}

// The count.

// How many windows are left out, how many have no match, and how many there are.
fn counts(series: [F64]) -> (Int, Int, Int) {
  profile = profile_of(series)
  (profile.left_out_count(), profile.size() - matches(profile).size, profile.size())
}

test "a profile counts the windows that are flat or hold a missing reading" {
  expect counts([5.0, 5.0, 5.0, 5.0, 5.0, 1.0, 4.0, 2.0, 8.0, 8.0, 8.0, 8.0]) == (3, 5, 9)
  expect counts([0.0, 1.0, 3.0, 2.0, missing, 0.0, 1.0, 3.0, 2.0]) == (4, 4, 6)
  expect counts([missing; 8]) == (5, 5, 5)
}

test "a window that just has nothing to be compared with isn't counted" {
  expect counts([0.0, 1.0, 3.0, 2.0, 0.0, 1.0, 3.0, 2.0]) == (0, 3, 5)
  expect counts([5.0, 5.0, 5.0, 5.0, missing, 0.0, 1.0, 3.0, 2.0]) == (5, 6, 6)
}

test "readings of 0 and -0 are equal, so they make a window flat" {
  expect counts([0.0, -0.0, 0.0, -0.0, 0.0, 0.0, 0.0, 5.0]) == (4, 5, 5)
}
