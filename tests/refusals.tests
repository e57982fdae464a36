// Bad input is refused, for a reason that's true. With several things wrong, it's the first.

import motifs { Occurrence, Problem, SearchProblem }
import ./answers { shown }
import ./examples { broken_lookalikes, flat_ends, infinite, lookalikes, missing }

fn profile_reason(series: [F64], window: Int, threads: Int) -> Text {
  _ = motifs.profile(series, window, threads) catch e { return "{e}" }
  "it wasn't refused"
}

test "input that has no profile is refused" {
  series = [1.0, 2.0, 4.0, 3.0, 5.0]
  expect motifs.profile(series, each(Int.min_value(), 0, 1), threads: 3) fails :window_too_small
  expect motifs.profile(series, each(3, Int.max_value()), threads: 3) fails :series_too_short
  expect motifs.profile(series, 2, threads: each(Int.min_value(), 0)) fails :no_threads
  expect motifs.profile([], 2, threads: 3) fails :series_too_short
  expect motifs.profile([missing; 7], 4, threads: 3) fails :series_too_short
}

test "an infinite reading is refused, with its position" {
  bad = each(infinite, -infinite)
  expect motifs.profile([1.0, 2.0, bad, 3.0, bad], 2, threads: 3) fails :not_finite(2)
}

test "the reason names the earliest infinite reading, and never a missing one" {
  series = [0.0, missing, 3.0, 2.0, 0.0, -infinite, 3.0, infinite]
  expect motifs.profile(series, 4, threads: 3) fails :not_finite(5)
  expect "{Problem.not_finite(5)}".starts_with("reading 5 ")
}

test "a profile is refused for the first of its threads, window, length and readings" {
  expect profile_reason([infinite], window: 1, threads: 0) == "the work needs at least 1 thread"
  expect profile_reason([infinite], window: 1, threads: 1) == "a window needs at least 2 readings"
  expect profile_reason([infinite], window: 4, threads: 1)
    == "the series needs to be at least twice as long as the window"
  expect profile_reason([0.0, 1.0, infinite, 2.0, 0.0, 1.0, 3.0, 2.0], window: 4, threads: 1)
    == "reading 2 isn't a finite number"
}

test "a list's spacing is refused if it's smaller than the window, even with a count of 0" {
  (count, spacing) = (each(0, 10), each(3, 0, -1, Int.min_value()))
  expect lookalikes().spaced_closest_pairs(count, spacing) fails :spacing_too_small
  expect lookalikes().spaced_loneliest(count, spacing) fails :spacing_too_small
}

fn refusal(search: fn() -> Int fails SearchProblem) -> SearchProblem? {
  _ = search() catch e { return e }
  none
}

test "a bad radius or spacing is refused, even if there's nothing to find" {
  (radius, spacing, reason) = each<(F64, Int, SearchProblem)>(
    (-1.0, 4, :negative_radius),
    (-5e-324, 4, :negative_radius),
    (-infinite, 3, :negative_radius),
    (F64.nan(), 4, :radius_not_a_number),
    (1.0, 3, :spacing_too_small),
    (-0.0, Int.min_value(), :spacing_too_small),
  )
  profile = lookalikes()
  expect refusal(() => profile.occurrences(8, radius, spacing).size) == reason
  expect refusal(() => flat_ends().occurrences(0, radius, spacing).size) == reason
  for count in [0, 10] {
    expect refusal(() => profile.families(count, radius, spacing).size) == reason
  }

  for pattern in [[0.0, 3.0, 9.0, 4.0], [7.0; 4]] {
    expect refusal(() => profile.pattern_occurrences(pattern, radius, spacing).size) == reason
  }
}

test "a radius of -0 isn't negative" {
  expect shown(lookalikes().occurrences(8, -0.0, 4)) == "8, 16"
}

test "a position with no window is refused" {
  position = each(Int.min_value(), -1, 21, Int.max_value())
  expect lookalikes().occurrences(position, 1.0, 4) fails :no_such_window
}

test "a pattern of the wrong length is refused" {
  pattern = List.filled_by(each(0, 3, 5), k => F64(k + 1))
  expect lookalikes().pattern_occurrences(pattern, 1.0, 4) fails :wrong_pattern_length
}

test "a pattern's reading that isn't finite is refused, with its position" {
  pattern = [1.0, 2.0, each(infinite, -infinite, F64.nan()), each(4.0, infinite)]
  expect lookalikes().pattern_occurrences(pattern, 1.0, 4) fails :pattern_not_finite(2)
  expect "{SearchProblem.pattern_not_finite(2)}".starts_with("reading 2 of the pattern")
}

test "a pattern with a missing reading is refused, even if it's the series' own" {
  pattern = [0.0, F64.nan(), 9.0, 4.0]
  expect broken_lookalikes().pattern_occurrences(pattern, 1.2, 4) fails :pattern_not_finite(1)
}

fn search_reason(search: fn() -> List<Occurrence> fails SearchProblem) -> Text {
  _ = search() catch e { return "{e}" }
  "it wasn't refused"
}

test "a window's search is refused for the first of its radius, spacing and position" {
  profile = lookalikes()
  expect search_reason(() => profile.occurrences(-1, -1.0, 3)) == "the radius is negative"
  expect search_reason(() => profile.occurrences(-1, F64.nan(), 3)) == "the radius isn't a number"
  expect search_reason(() => profile.occurrences(-1, 1.0, 3))
    == "the spacing is smaller than the window"
  expect search_reason(() => profile.occurrences(-1, 1.0, 4))
    == "there's no window at that position"
}

test "a pattern's search is refused for the first of its spacing, length and readings" {
  (profile, short) = (lookalikes(), [1.0, F64.nan(), 3.0])
  expect search_reason(() => profile.pattern_occurrences(short, 1.0, 3))
    == "the spacing is smaller than the window"
  expect search_reason(() => profile.pattern_occurrences(short, 1.0, 4))
    == "the pattern needs to be just as long as the window"
  expect search_reason(() => profile.pattern_occurrences([1.0, F64.nan(), 3.0, infinite], 1.0, 4))
    == "reading 1 of the pattern isn't a finite number"
}
