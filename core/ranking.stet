// Picks the closest pairs and the loneliest windows. The windows beside a good pick are nearly as
// good, since they show the same event, so those that overlap an earlier pick are passed over.
//
// Sorting every window would cost far more than a short list needs. So the windows are divided into
// blocks, and a heap holds the best candidate from each.

must only panic explicitly

import ./grades { Grade }
import ./minima { Minima }

const block_size = 64

// A window and its closest match.
pub data Link { position: Size, neighbour: Size, grade: Grade }

type Order = closest_pairs | loneliest_windows

pub fn closest(minima: Minima, count: Size) -> List<Link> {
  claim result.size <= count
  claim every link in result { is_in(minima, link) }
  claim every i, link in result {
    every earlier in result[..i] { not pairs_overlap(earlier, link, minima.window) }
  }

  pick(minima, count, :closest_pairs)
}

pub fn loneliest(minima: Minima, count: Size) -> List<Link> {
  claim result.size <= count
  claim every link in result { is_in(minima, link) }
  claim every i, link in result {
    every earlier in result[..i] { not overlap(earlier.position, link.position, minima.window) }
  }

  pick(minima, count, :loneliest_windows)
}

// Takes up to `count` links in order, passing over each that overlaps one that's been taken.
inline fn pick(minima: Minima, count: Size, order: Order) -> List<Link> {
  var picked = List<Link>(), covered = List.filled(minima.size(), false), heap = Heap<Link>()
  for start in 0..minima.size() by block_size {
    best = best_in_block(minima, covered, start, order) else continue
    heap.push(best, (a, b) => order.is_before(a, b))
  }

  while picked.size < count {
    invariant every link in heap.items() { is_in(minima, link) }
    invariant every link in picked {
      is_in(minima, link) and is_covered(covered, link, order, minima.window)
    }

    link = heap.pop((a, b) => order.is_before(a, b)) else break
    if order.is_free(link, covered) {
      picked.push(link)
      cover(edit covered, link.position, minima.window)
      if order is :closest_pairs { cover(edit covered, link.neighbour, minima.window) }
    }

    start = link.position - link.position % block_size
    next = best_in_block(minima, covered, start, order) else continue
    heap.push(next, (a, b) => order.is_before(a, b))
  }

  picked
}

inline fn best_in_block(minima: Minima, covered: [Bool], start: Size, order: Order) -> Link? {
  require covered.size == minima.size()
  claim if result is some(link) { is_in(minima, link) }

  var best: Link? = none
  for position in start..min(start + block_size, minima.size()) {
    found = minima.nearest(position) else continue
    link = Link { position, neighbour: found.position, grade: found.grade }
    if best is some(leader) and not order.is_before(link, leader) { continue }
    if order.is_free(link, covered) { best = link }
  }

  best
}

inline fn Order.is_before(self, a: Link, b: Link) -> Bool {
  match self {
    :closest_pairs => if a.grade == b.grade {
      a.in_order() < b.in_order()
    } else {
      a.grade < b.grade
    }
    :loneliest_windows => if a.grade == b.grade {
      a.position < b.position
    } else {
      a.grade > b.grade
    }
  }
}

fn Link.in_order(self) -> (Size, Size) { (min(@position, @neighbour), max(@position, @neighbour)) }

// A lonely window's match isn't listed, so it may be anywhere.
inline fn Order.is_free(self, link: Link, covered: [Bool]) -> Bool {
  not covered[link.position] and (self is :loneliest_windows or not covered[link.neighbour])
}

// Marks every window that overlaps this one.
fn cover(edit covered: [Bool], position: Size, window: Size) {
  require position < covered.size, window > 0
  claim every at, was in old covered { covered[at] == (was or overlap(position, at, window)) }

  covered[max(position - window + 1, 0)..min(position + window, covered.size)].fill(true)
}

spec fn is_covered(covered: [Bool], link: Link, order: Order, window: Size) -> Bool {
  every at, is_marked in covered {
    is_marked
      or not (overlap(link.position, at, window)
        or (order is :closest_pairs and overlap(link.neighbour, at, window)))
  }
}

spec fn overlap(a: Size, b: Size, window: Size) -> Bool { a < b + window and b < a + window }

spec fn pairs_overlap(a: Link, b: Link, window: Size) -> Bool {
  overlap(a.position, b.position, window)
    or overlap(a.position, b.neighbour, window)
    or overlap(a.neighbour, b.position, window)
    or overlap(a.neighbour, b.neighbour, window)
}

spec fn is_in(minima: Minima, link: Link) -> Bool {
  link.position < minima.size()
    and minima.nearest(link.position) is some(found)
    and found.position == link.neighbour
    and found.grade == link.grade
}
