// What the profile has to be, for claims to use. It knows nothing of rolling, screens or threads.

import ./direct
import ./grades { Grade }
import ./minima { Nearest, is_no_worse }

pub spec fn is_flat(series: [F64], window: Int, at: Int) -> Bool {
  0 <= at and at + window <= series.size and every k in at..at + window { series[k] == series[at] }
}

pub spec fn has_missing(series: [F64], window: Int, at: Int) -> Bool {
  0 <= at and at + window <= series.size and any k in at..at + window { series[k].is_nan() }
}

// Such a window has no shape, so it's never matched or listed.
pub spec fn is_left_out(series: [F64], window: Int, at: Int) -> Bool {
  is_flat(series, window, at) or has_missing(series, window, at)
}

// Whether there are windows at both positions, and they neither overlap nor are left out.
pub spec fn may_match(series: [F64], window: Int, a: Int, b: Int) -> Bool {
  0 <= min(a, b)
    and min(a, b) + window <= max(a, b) <= series.size - window
    and not is_left_out(series, window, a)
    and not is_left_out(series, window, b)
}

// The grade that comparing two windows directly gives.
pub spec fn grade(series: [F64], window: Int, a: Int, b: Int) -> Grade {
  opaque

  if not may_match(series, window, a, b) or window < 1 { return grades.worst }
  (first, second) = (min(a, b), max(a, b))
  direct.grade(series[first..first + window], series[second..second + window])
}

// The window's closest match, or the earliest of several that are equally close.
pub spec fn closest(series: [F64], window: Int, at: Int) -> Nearest? {
  opaque

  claim if result is some(found) { is_match(series, window, at, found) }
  claim every other: Size {
    if may_match(series, window, at, other) {
      is_no_worse(result, Nearest { grade: grade(series, window, at, other), position: other })
    }
  }

  closest_before(series, window, at, series.size)
}

pub spec fn is_match(series: [F64], window: Int, at: Int, found: Nearest) -> Bool {
  may_match(series, window, at, found.position)
    and found.grade == grade(series, window, at, found.position)
}

spec fn closest_before(series: [F64], window: Int, at: Int, end: Int) -> Nearest? {
  claim if result is some(found) { found.position < end and is_match(series, window, at, found) }
  claim every other: Size {
    if other < end and may_match(series, window, at, other) {
      is_no_worse(result, Nearest { grade: grade(series, window, at, other), position: other })
    }
  }

  if end <= 0 { return none }
  earlier = closest_before(series, window, at, end - 1)
  position = Size.of(end - 1) else return earlier
  if not may_match(series, window, at, position) { return earlier }
  latest = Nearest { grade: grade(series, window, at, position), position }
  if earlier is some(found) and found.grade <= latest.grade { found } else { latest }
}
