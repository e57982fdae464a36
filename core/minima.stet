// The closest match that has been seen so far for each window. Each thread keeps its own.

must only panic explicitly

import ./grades { Grade }

pub data Nearest { grade: Grade, position: Size }

pub type Minima { pub readonly window: Size, pub readonly nearest: List<Nearest?> }
  // Every match is a real window, and shares no reading with the one that it's matched with.
  claim every at, entry in @nearest {
    if entry is some(found) {
      found.position < @nearest.size
        and (found.position + @window <= at or at + @window <= found.position)
    }
  }

pub fn Minima.new(count: Size, window: Size) -> Minima {
  claim result.window == window and result.nearest.size == count
  claim every entry in result.nearest { entry is none }

  Minima { window, nearest: List<Nearest?>.filled(count, none) }
}

// Offers two windows to each other as a match.
pub fn Minima.record(edit self, first: Size, second: Size, grade: Grade) {
  require first < second < @nearest.size
  proved require first + @window <= second
  claim @window == old @window and @nearest.size == old @nearest.size
  claim every at, entry in old @nearest {
    @nearest[at]
      == if at == first {
        better(entry, Nearest { grade, position: second })
      } else if at == second {
        better(entry, Nearest { grade, position: first })
      } else {
        entry
      }
  }

  @nearest[first] = better(@nearest[first], Nearest { grade, position: second })
  @nearest[second] = better(@nearest[second], Nearest { grade, position: first })
}

// Keeps the better of the two matches for each window.
pub fn Minima.merge(edit self, other: Minima) {
  require other.window == @window, other.nearest.size == @nearest.size
  claim @window == old @window and @nearest.size == old @nearest.size
  claim every at, entry in old @nearest { @nearest[at] == better(entry, other.nearest[at]) }

  for at, entry in other.nearest { @nearest[at] = better(@nearest[at], entry) }
}

fn better(a: Nearest?, b: Nearest?) -> Nearest? {
  claim result == a or result == b

  // Neither match is dropped for nothing, for a farther one, or for a later one that's as close.
  claim is_no_worse(result, a) and is_no_worse(result, b)

  x = a else return b
  y = b else return a
  if y.grade < x.grade or (y.grade == x.grade and y.position < x.position) { y } else { x }
}

spec fn is_no_worse(kept: Nearest?, offered: Nearest?) -> Bool {
  other = offered else return true
  kept is some(found)
    and found.grade <= other.grade
    and if found.grade == other.grade { found.position <= other.position }
}

// This is why it can't matter which thread sees a pair, or when, or how often.
pub proof fn order_is_ignored(a: Nearest?, b: Nearest?, c: Nearest?) {
  claim better(a, b) == better(b, a)
  claim better(better(a, b), c) == better(a, better(b, c))
  claim better(a, a) == a and better(a, none) == a
}
