// The terms in which ./walk and ./sweep claim that a thread's minima get nearer to ./definition.

import ./definition
import ./minima { Minima }
import ./windows { Windows }

// Whether each match is of two windows that may be matched.
pub spec fn is_sound(measured: Windows, minima: Minima) -> Bool {
  every at in 0..minima.size() {
    if minima.nearest(at) is some(found) {
      definition.may_match(measured.series, measured.size, at, found.position)
    }
  }
}

// What any work on a thread's minima has to keep.
pub spec fn builds_on(measured: Windows, now: Minima, before: Minima) -> Bool {
  now.window == before.window
    and now.size() == before.size()
    and if is_sound(measured, before) { is_sound(measured, now) }
}
