// Computes the matrix profile of a series: for every window, the most similar window elsewhere,
// after normalising for level and scale. A profile can then be searched for a pattern's
// occurrences.

pub module

// The words that the claims below are made in.
part rules/profile, rules/lists, rules/searches, rules/former_names

must not panic

import ./core/definition
import ./core/grades
import ./core/listing { Terms }
import ./core/minima { Minima }
import ./core/pattern { grade_of }
import ./core/ranking
import ./core/search
import ./core/shares
import ./core/spacing { is_spaced_from }
import ./core/sweep
import ./core/windows

pub type Problem =
  | no_threads
  | window_too_small  // It takes two readings to make a shape.
  | series_too_short  // It doesn't hold two windows side by side.
  | not_finite(Int)   // The reading at this position is the earliest infinite one.

Problem is Shown {
  fn text(self) -> Text {
    match self {
      :no_threads => "the work needs at least 1 thread"
      :window_too_small => "a window needs at least 2 readings"
      :series_too_short => "the series needs to be at least twice as long as the window"
      :not_finite(at) => "reading {at} isn't a finite number"
    }
  }
}

// Why a search of a profile, or a list's spacing, was refused.
pub type SearchProblem =
  | negative_radius
  | radius_not_a_number
  | spacing_too_small  // It's less than the window, so the windows in a list could overlap.
  | no_such_window
  | wrong_pattern_length
  | pattern_not_finite(Int)  // The pattern's reading at this position is a NaN or an infinity.

SearchProblem is Shown {
  fn text(self) -> Text {
    match self {
      :negative_radius => "the radius is negative"
      :radius_not_a_number => "the radius isn't a number"
      :spacing_too_small => "the spacing is smaller than the window"
      :no_such_window => "there's no window at that position"
      :wrong_pattern_length => "the pattern needs to be just as long as the window"
      :pattern_not_finite(at) => "reading {at} of the pattern isn't a finite number"
    }
  }
}

// The window at `position`, and the one most like it. A window's position is that of its first
// reading. The distance is Euclidean, once each window has a mean of 0 and a standard deviation of
// 1, so it runs from 0 for the same shape to 2 * sqrt(window) for the opposite one.
pub data Match { position: Size, neighbour: Size, distance: F64 }

// Two windows that are alike, of which `first` is the earlier.
pub data Pair { first: Size, second: Size, distance: F64 }

// A window's `position`, and its `distance` from what was searched for.
pub type Occurrence = listing.Occurrence

// The window that leads it, and then that window's other occurrences.
pub type Family = listing.Family

// It keeps its own copy of the readings, to search.
pub type Profile { series: List<F64>, minima: Minima }
  where 2 <= minima.window <= series.size and minima.size() == series.size - minima.window + 1
  claim every at in 0..@minima.size() {
    if @minima.nearest(at) is some(found) {
      definition.may_match(@series, @minima.window, at, found.position)
    }
  }

// Profiles are equal if they have the same matches, whatever readings those came from.
pub Profile is Equal {
  fn equals(self, other: Profile) -> Bool { @minima == other.minima }
}

// Compares every run of `window` readings with every other that it doesn't overlap. The work is
// divided among up to `threads` threads, or 256 if that's fewer, and the result is the same to the
// last bit for any number.
//
// A NaN is a missing reading. It keeps its place, and every window that holds it is left out, as a
// flat one is: it has no match, is nobody's match and is in no list.
pub fn profile(series: [F64], window: Int, threads: Int) -> Profile fails Problem {
  claim succeeds
    == (threads >= 1
      and window >= 2
      and series.size >= 2 * window
      and series.all(x => x.is_finite() or x.is_nan()))
  claim if succeeds {
    result.window() == window and result.size() == series.size - window + 1
  }

  claim if succeeds { identical(result.readings(), series) }
  claim terminates

  // A refusal gives a reason that's true.
  claim if fails :no_threads { threads < 1 }
  claim if fails :window_too_small { window < 2 }
  claim if fails :series_too_short { series.size < 2 * window }
  claim if fails :not_finite(at) {
    0 <= at < series.size
      and series[at].abs() == F64.infinity()
      and series[..at].all(x => x.is_finite() or x.is_nan())
  }

  // A window that's flat, or has a missing reading, has no match and is nobody's match.
  claim if succeeds {
    every at in 0..result.size() {
      if result.nearest(at) is some(found) {
        definition.may_match(series, window, at, found.neighbour)
      }
    }
  }

  // Each window gets its closest match, and the earliest of those that tie. That doesn't depend on
  // `threads`. It's only proved of runs in which the error bounds hold, and those are only tested.
  claim if succeeds and result.estimates_held() {
    every at in 0..result.size() {
      result.nearest(at) == definition.closest(series, window, at).map(best => Match {
        position: at,
        neighbour: best.position,
        distance: grades.distance(best.grade, window),
      })
    }
  }

  if threads < 1 { fail :no_threads }
  if window < 2 { fail :window_too_small }
  if window > series.size / 2 { fail :series_too_short }
  if series.find_where(reading => reading.abs() == F64.infinity()) is some(at) {
    fail :not_finite(at)
  }

  // The readings are copied once the sweep has freed its memory.
  closest = sweep.find_minima(series, window, min(threads, shares.most_threads))
  Profile { series, minima: closest }
}

// The number of readings in a window.
pub fn Profile.window(self) -> Size { @minima.window }

// The number of windows. Their positions start at 0.
pub fn Profile.size(self) -> Size { @minima.size() }

// The number of windows that are left out, for being flat or holding a missing reading. One that
// just has nothing to be compared with isn't counted. Each call goes through the readings.
pub fn Profile.left_out_count(self) -> Size {
  claim result == range_list(0, @size()).count(at => @is_left_out(at))
  claim terminates

  windows.find_left_out(@series, @window()).count(is_out => is_out)
}

// Returns the window's closest match, or the earliest of several that are equally close. It's none
// if there's no such window, if it's left out, or if all the others are left out or overlap it.
pub fn Profile.nearest(self, position: Int) -> Match? {
  claim if result is some(found) {
    found.position == position
      and found.neighbour < @size()
      and is_spaced_from(position, found.neighbour, @window())
  }

  claim if result is some(found) { @is_complete(position) and @is_complete(found.neighbour) }

  if not (0 <= position < @size()) { return none }

  found = try @minima.nearest(position)
  Match { position, neighbour: found.position, distance: grades.distance(found.grade, @window()) }
}

// Returns up to `count` repeated patterns, closest first, and earliest first if they tie. Each is a
// window and its closest match, and no two windows in the list overlap.
pub fn Profile.closest_pairs(self, count: Size) -> List<Pair> {
  claim @are_closest_pairs(result, count, @window())

  @spaced_closest_pairs(count, @window()) catch _ { never }
}

// The same, but any two windows in the list are at least `spacing` apart, even those of one pair.
// It's a call of its own so that callers of `closest_pairs` have no failure to handle.
pub fn Profile.spaced_closest_pairs(self, count: Size, spacing: Int) -> List<Pair>
    fails SearchProblem {
  claim if spacing < @window() { fails :spacing_too_small } else { succeeds }
  claim if succeeds { @are_closest_pairs(result, count, spacing) }
  claim terminates

  if spacing < @window() { fail :spacing_too_small }

  proof grades.distances_keep_order(@window())
  ranking.closest(@minima, count, spacing).map(link => Pair {
    first: min(link.position, link.neighbour),
    second: max(link.position, link.neighbour),
    distance: grades.distance(link.grade, @window()),
  })
}

// Returns up to `count` windows that are farthest from their closest matches, farthest first, and
// earliest first if they tie. No two of them overlap. A window that has no match isn't listed.
pub fn Profile.loneliest(self, count: Size) -> List<Match> {
  claim @are_loneliest(result, count, @window())

  @spaced_loneliest(count, @window()) catch _ { never }
}

// The same, but any two of them are at least `spacing` apart. Their matches may be anywhere.
pub fn Profile.spaced_loneliest(self, count: Size, spacing: Int) -> List<Match>
    fails SearchProblem {
  claim if spacing < @window() { fails :spacing_too_small } else { succeeds }
  claim if succeeds { @are_loneliest(result, count, spacing) }
  claim terminates

  if spacing < @window() { fail :spacing_too_small }

  proof grades.distances_keep_order(@window())
  ranking.loneliest(@minima, count, spacing).map(link => Match {
    position: link.position,
    neighbour: link.neighbour,
    distance: grades.distance(link.grade, @window()),
  })
}

// Lists the window at `position`, and then those that are within `radius` of it, closest first, and
// earliest first if they tie. One that's less than `spacing` from a window that's already listed is
// passed over. A window that's flat, or has a missing reading, has no occurrences and is never
// listed.
pub fn Profile.occurrences(self, position: Int, radius: F64, spacing: Int) -> List<Occurrence>
    fails SearchProblem {
  claim succeeds == (radius >= 0.0 and spacing >= @window() and 0 <= position < @size())
  claim if fails :negative_radius { radius < 0.0 }
  claim if fails :radius_not_a_number { radius.is_nan() }
  claim if fails :spacing_too_small { spacing < @window() }
  claim if fails :no_such_window { not (0 <= position < @size()) }
  claim not (fails :wrong_pattern_length or fails :pattern_not_finite(_))
  claim terminates
  claim if succeeds {
    every found in result { @is_complete(found.position) }
  }

  claim if succeeds {
    are_spaced(result, spacing)
      and if @is_left_out(position) {
        result.is_empty()
      } else {
        @is_family([], position, result, radius, spacing)
      }
  }

  terms = @terms(radius, spacing)
  if not (0 <= position < @size()) { fail :no_such_window }

  search.of_window(terms, position)
}

// Lists the windows that are within `radius` of the pattern, which is one window's worth of
// readings at any level and scale. They're closest first, and earliest first if they tie. One
// that's less than `spacing` from a window that's already listed is passed over. A flat pattern has
// none, and one with a missing reading is refused.
pub fn Profile.pattern_occurrences(
  self,
  pattern: [F64],
  radius: F64,
  spacing: Int,
) -> List<Occurrence> fails SearchProblem {
  claim succeeds
    == (radius >= 0.0
      and spacing >= @window()
      and pattern.size == @window()
      and pattern.all(x => x.is_finite()))
  claim if fails :negative_radius { radius < 0.0 }
  claim if fails :radius_not_a_number { radius.is_nan() }
  claim if fails :spacing_too_small { spacing < @window() }
  claim if fails :wrong_pattern_length { pattern.size != @window() }
  claim if fails :pattern_not_finite(at) { 0 <= at < pattern.size and not pattern[at].is_finite() }
  claim never fails :no_such_window
  claim terminates
  claim if succeeds {
    every found in result { @is_complete(found.position) }
  }

  claim if succeeds {
    are_spaced(result, spacing) and @are_near(pattern, result, radius)
  }

  claim if succeeds { @misses_none([], pattern, result, radius, spacing) }

  terms = @terms(radius, spacing)
  if pattern.size != @window() { fail :wrong_pattern_length }
  if pattern.find_where(x => not x.is_finite()) is some(at) { fail :pattern_not_finite(at) }

  search.of_pattern(terms, pattern)
}

// Forms up to `count` families, one after another. A window is free if it's at least `spacing` from
// every member of the earlier families. A free window can lead if its closest match is free, spaced
// from it and within `radius`. Of those, the one with the closest match leads, or the earliest if
// they tie, and its family is its occurrences among the free windows.
pub fn Profile.families(self, count: Size, radius: F64, spacing: Int) -> List<Family>
    fails SearchProblem {
  claim succeeds == (radius >= 0.0 and spacing >= @window())
  claim if fails :negative_radius { radius < 0.0 }
  claim if fails :radius_not_a_number { radius.is_nan() }
  claim if fails :spacing_too_small { spacing < @window() }
  claim not (fails :no_such_window or fails :wrong_pattern_length or fails :pattern_not_finite(_))
  claim terminates
  claim if succeeds {
    every i, family in result {
      family.size > 0
        and @leads(result[..i], family[0].position, radius, spacing)
        and @is_family(result[..i], family[0].position, family, radius, spacing)
    }
  }

  // Any two members are spaced, even in different families.
  claim if succeeds {
    every i, family in result {
      are_spaced(family, spacing)
        and every member in family { is_free(result[..i], member.position, spacing) }
    }
  }

  claim if succeeds {
    every family in result {
      every member in family { @is_complete(member.position) }
    }
  }

  // It only stops early if no window can lead.
  claim if succeeds {
    result.size == count
      or (result.size < count
        and every at in 0..@size() { not @can_lead(result, at, radius, spacing) })
  }

  search.families(@terms(radius, spacing), @minima, count)
}

fn Profile.terms(self, radius: F64, spacing: Int) -> Terms fails SearchProblem {
  if radius < 0.0 { fail :negative_radius }
  if radius.is_nan() { fail :radius_not_a_number }
  if spacing < @window() { fail :spacing_too_small }
  Terms { series: @series, window: @window(), radius, spacing }
}

// How far rounding can move a distance. If d is reported and D is exact, then d² is within
// tolerance² of D². So d is within the tolerance of D, and much nearer unless both are close to 0.
pub fn tolerance(window: Size) -> F64 {
  // The first term is from rounding to a grade, and the second from the sums over a window.
  size = F64(window)
  (size * (1.0.ldexp(-32) + (size + 8.0).ldexp(-49))).sqrt()
}
