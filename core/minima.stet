// The closest match that has been seen so far for each window. Each thread keeps its own.

import ./grades { Grade }

pub data Nearest { grade: Grade, position: Size }

// A match is kept as one number, grade * span + position % span, which has room for no more.
const span = 1 << 29
const no_match = (grades.worst + 1) * span

type Key = Int where 0 <= it <= no_match
type High = u32 where it < 1 << 27

// `far` has each match's position / span. It's empty if those are all 0, as they are for any series
// of under 500 million readings.
pub type Minima {
  pub readonly window: Size,
  keys: List<Key>,
  far: List<High>,
  // Whether every estimate that these relied on was right. Only claims can read it.
  pub readonly estimates_held: ProofOnly<Bool>,
} where window > 0 and (far.size == keys.size or (far.size == 0 and keys.size <= span))
  // Every match is a real window, and shares no reading with the one that it's matched with.
  claim every at in 0..@keys.size {
    if decode(@keys, @far, at) is some(found) {
      found.position < @keys.size
        and (found.position + @window <= at or at + @window <= found.position)
    }
  }

pub Minima is Equal {
  fn equals(self, other: Minima) -> Bool {
    @window == other.window and @keys == other.keys and @far == other.far
  }
}

pub fn Minima.new(count: Size, window: Size) -> Minima {
  require window > 0
  claim result.window == window and result.size() == count and result.estimates_held
  claim every at in 0..count { result.nearest(at) is none }

  far = List<High>.filled(if count <= span { 0 } else { count }, 0)
  Minima { window, keys: List<Key>.filled(count, no_match), far, estimates_held: proof_only(true) }
}

// The number of windows.
pub fn Minima.size(self) -> Size { @keys.size }

pub inline fn Minima.nearest(self, at: Size) -> Nearest? {
  require at < @size()

  decode(@keys, @far, at)
}

// Lowers the gap of each window from `start` on to that of its match.
pub simd fn Minima.narrow(self, start: Size, doubt: F64, edit gaps: [F32]) {
  require start + gaps.size <= @size()
  proved require 0.0 <= doubt <= 0.25
  claim every k, gap in gaps { @is_narrowed(start + k, doubt, gap, (old gaps)[k]) }

  keys = @keys[start..start + gaps.size]
  for k, edit gap in gaps {
    own = grades.gap(keys[k] / span, doubt)
    gap = if own < gap { own } else { gap }
  }
}

// Whether a window's gap still admits every grade that it did, apart from those that are beaten.
pub spec fn Minima.is_narrowed(self, at: Size, doubt: F64, gap: F32, before: F32) -> Bool {
  every grade: Grade {
    if grades.admits(before, grade, doubt) {
      grades.admits(gap, grade, doubt)
        or (at < @size() and @nearest(at) is some(found) and found.grade < grade)
    }
  }
}

// Notes something that's taken on trust, since it rests on error bounds that aren't proved.
pub inline fn Minima.rely_on(edit self, estimate_is_right: ProofOnly<Bool>) {
  claim identical(self, Minima { ..old self, estimates_held: @estimates_held })
  claim @estimates_held == (old @estimates_held and estimate_is_right)

  @estimates_held = proof_only(@estimates_held and estimate_is_right)
}

// Offers two windows to each other as a match.
pub inline fn Minima.record(edit self, first: Size, second: Size, grade: Grade) {
  require first < second < @size()
  proved require first + @window <= second
  claim @estimates_held == old @estimates_held
  claim @window == old @window and @size() == old @size()
  claim every at in 0..@size() {
    @nearest(at)
      == if at == first {
        better((old self).nearest(at), Nearest { grade, position: second })
      } else if at == second {
        better((old self).nearest(at), Nearest { grade, position: first })
      } else {
        (old self).nearest(at)
      }
  }

  offer(edit @keys, edit @far, first, Nearest { grade, position: second })
  offer(edit @keys, edit @far, second, Nearest { grade, position: first })
}

// Keeps the better of the two matches for each window.
pub fn Minima.merge(edit self, other: Minima) {
  require other.window == @window, other.size() == @size()
  claim @estimates_held == (old @estimates_held and other.estimates_held)
  claim @window == old @window and @size() == old @size()
  claim every at in 0..@size() {
    @nearest(at) == better((old self).nearest(at), other.nearest(at))
  }

  @rely_on(other.estimates_held)
  for at in 0..@size() {
    if other.nearest(at) is some(found) { offer(edit @keys, edit @far, at, found) }
  }
}

// Gives each window the best match that any of the parts has for it.
pub fn merge_all(take parts: List<Minima>) -> Minima {
  require parts.size > 0
  require parts.all(part => part.window == parts[0].window and part.size() == parts[0].size())
  claim result.window == parts[0].window and result.size() == parts[0].size()
  claim result.estimates_held == every part in parts { part.estimates_held }
  claim every at in 0..result.size() { is_best_of(parts, at, result.nearest(at)) }

  spec given = parts
  var rest = parts
  var all = rest.pop() else never
  for done in reverse 0..rest.size {
    invariant every at in 0..all.size() { is_best_of(given[done..], at, all.nearest(at)) }

    all.merge(rest[done])
  }

  all
}

pub spec fn is_best_of(parts: [Minima], at: Size, best: Nearest?) -> Bool {
  (every part in parts { at < part.size() and is_no_worse(best, part.nearest(at)) })
    and any part in parts { at < part.size() and part.nearest(at) == best }
}

inline fn decode(keys: [Key], far: [High], at: Size) -> Nearest? {
  require at < keys.size, far.is_empty() or far.size == keys.size

  if keys[at] == no_match { return none }

  high = if far.is_empty() { 0 } else { Int(far[at]) }
  Nearest { grade: keys[at] / span, position: high * span + keys[at] % span }
}

inline fn offer(edit keys: [Key], edit far: [High], at: Size, offered: Nearest) {
  key = offered.grade * span + offered.position % span
  if far.is_empty() {
    keys[at] = min(keys[at], key)
    return
  }

  high = u32(offered.position / span)
  if (offered.grade, high, key) < (keys[at] / span, far[at], keys[at]) {
    keys[at] = key
    far[at] = high
  }
}

spec fn better(a: Nearest?, b: Nearest?) -> Nearest? {
  claim result == a or result == b

  // Neither match is dropped for nothing, for a farther one, or for a later one that's as close.
  claim is_no_worse(result, a) and is_no_worse(result, b)

  x = a else return b
  y = b else return a
  if y.grade < x.grade or (y.grade == x.grade and y.position < x.position) { y } else { x }
}

pub spec fn is_no_worse(kept: Nearest?, offered: Nearest?) -> Bool {
  other = offered else return true
  kept is some(found)
    and found.grade <= other.grade
    and if found.grade == other.grade { found.position <= other.position }
}

// This is why it can't matter which thread sees a pair, or when, or how often.
pub proof fn order_is_ignored(a: Nearest?, b: Nearest?, c: Nearest?) {
  claim better(a, b) == better(b, a)
  claim better(better(a, b), c) == better(a, better(b, c))
  claim better(a, a) == a and better(a, none) == a
}
