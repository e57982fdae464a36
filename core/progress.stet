// The terms in which ./walk and ./sweep claim that a thread's minima get nearer to ./definition.
//
// The bounds on rounding errors, and that of ./outlines, aren't proved. So wherever the code acts
// on one, it calls Minima.rely_on with what it takes to be true. Nothing is claimed of the grades
// in minima that have relied on something false.

import ./definition
import ./minima { Minima, is_no_worse }
import ./windows { Windows }

// Whether each match is of two windows that may be matched, and has their grade.
pub spec fn is_sound(measured: Windows, minima: Minima) -> Bool {
  every at in 0..minima.size() {
    if minima.nearest(at) is some(found) {
      definition.may_match(measured.series, measured.size, at, found.position)
        and if minima.estimates_held {
          found.grade == definition.grade(measured.series, measured.size, at, found.position)
        }
    }
  }
}

// Whether the window's closest match needn't be looked for any more.
pub spec fn is_settled(measured: Windows, minima: Minima, at: Int) -> Bool {
  opaque

  if minima.estimates_held and 0 <= at < minima.size() {
    is_no_worse(minima.nearest(at), definition.closest(measured.series, measured.size, at))
  }
}

// What any work on a thread's minima has to keep.
pub spec fn builds_on(measured: Windows, now: Minima, before: Minima) -> Bool {
  now.window == before.window
    and now.size() == before.size()
    and (if is_sound(measured, before) { is_sound(measured, now) })
    and every at in 0..now.size() {
      if is_settled(measured, before, at) { is_settled(measured, now, at) }
    }
}
