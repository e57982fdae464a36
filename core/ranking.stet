// Picks the closest pairs and the loneliest windows. The windows beside a good pick are nearly as
// good, since they show the same event, so those that overlap an earlier pick are passed over.
//
// Sorting every window would cost far more than a short list needs. So the windows are divided into
// blocks, and a heap holds the best candidate from each.

import ./grades { Grade }
import ./minima { Minima }

const block_size = 64

// A window and its closest match.
pub data Link { position: Size, neighbour: Size, grade: Grade }

pub type Order = closest_pairs | loneliest_windows

pub fn closest(minima: Minima, count: Size) -> List<Link> {
  claim is_ranking(minima, count, :closest_pairs, result)
  claim terminates

  pick(minima, count, :closest_pairs)
}

pub fn loneliest(minima: Minima, count: Size) -> List<Link> {
  claim is_ranking(minima, count, :loneliest_windows, result)
  claim terminates

  pick(minima, count, :loneliest_windows)
}

// Up to `count` links in order, of which no two clash. Any other link clashes with one that's
// listed and doesn't come after it, or else the list is full of links that don't.
pub spec fn is_ranking(minima: Minima, count: Size, order: Order, links: [Link]) -> Bool {
  links.size <= count and is_in_order(minima, order, links) and every at in 0..minima.size() {
    if link_at(minima, at) is some(link) {
      is_displaced(link, links, order, minima.window)
        or (links.size == count and follows_all(link, links, order))
    }
  }
}

// Takes up to `count` links in order, passing over each that overlaps one that's been taken.
inline fn pick(minima: Minima, count: Size, order: Order) -> List<Link> {
  claim is_ranking(minima, count, order, result)

  var picked = List<Link>(), covered = List.filled(minima.size(), false), heap = Heap<Link>()
  for block in 0..minima.size().ceil_div(block_size) {
    invariant is_heap(heap.items(), (a, b) => order.is_before(a, b))
    invariant every link in heap.items() { is_in(minima, link) }
    invariant every at in 0..min(block * block_size, minima.size()) {
      if link_at(minima, at) is some(link) { has_leader(link, heap.items(), order) }
    }

    push_leader(edit heap, minima, covered, block, order)
  }

  while picked.size < count {
    invariant picked.size <= count and is_in_order(minima, order, picked)
    invariant is_heap(heap.items(), (a, b) => order.is_before(a, b))
    invariant every link in heap.items() { is_in(minima, link) }
    invariant every at, is_marked in covered {
      is_marked == any link in picked { takes_up(link, at, order, minima.window) }
    }

    invariant every at in 0..minima.size() {
      if link_at(minima, at) is some(link) {
        if order.is_free(link, covered) {
          follows_all(link, picked, order) and has_leader(link, heap.items(), order)
        } else {
          is_displaced(link, picked, order, minima.window)
        }
      }
    }

    // A leader that has been overlapped is replaced by one that hasn't.
    decreases (count - picked.size, heap.items().count(link => not order.is_free(link, covered)))

    link = heap.pop((a, b) => order.is_before(a, b)) else break
    if order.is_free(link, covered) {
      picked.push(link)
      cover(edit covered, link.position, minima.window)
      if order is :closest_pairs { cover(edit covered, link.neighbour, minima.window) }
    }

    push_leader(edit heap, minima, covered, link.position / block_size, order)
  }

  picked
}

// Adds the block's best free link to the heap, if it has any.
inline fn push_leader(
  edit heap: Heap<Link>,
  minima: Minima,
  covered: [Bool],
  block: Size,
  order: Order,
) {
  if best_in_block(minima, covered, block, order) is some(best) {
    heap.push(best, (a, b) => order.is_before(a, b))
  }
}

inline fn best_in_block(minima: Minima, covered: [Bool], block: Size, order: Order) -> Link? {
  require covered.size == minima.size(), block * block_size < minima.size()
  claim if result is some(best) {
    is_in(minima, best) and order.is_free(best, covered) and best.position / block_size == block
  }

  claim every at in block * block_size..min((block + 1) * block_size, minima.size()) {
    if link_at(minima, at) is some(link) and order.is_free(link, covered) {
      result is some(best) and not order.is_before(link, best)
    }
  }

  var best: Link? = none
  for position in block * block_size..min((block + 1) * block_size, minima.size()) {
    found = minima.nearest(position) else continue
    link = Link { position, neighbour: found.position, grade: found.grade }
    if best is some(leader) and not order.is_before(link, leader) { continue }
    if order.is_free(link, covered) { best = link }
  }

  best
}

inline fn Order.is_before(self, a: Link, b: Link) -> Bool {
  match self {
    :closest_pairs => if a.grade == b.grade {
      a.in_order() < b.in_order()
    } else {
      a.grade < b.grade
    }
    :loneliest_windows => if a.grade == b.grade {
      a.position < b.position
    } else {
      a.grade > b.grade
    }
  }
}

fn Link.in_order(self) -> (Size, Size) { (min(@position, @neighbour), max(@position, @neighbour)) }

// A lonely window's match isn't listed, so it may be anywhere.
inline fn Order.is_free(self, link: Link, covered: [Bool]) -> Bool {
  not covered[link.position] and (self is :loneliest_windows or not covered[link.neighbour])
}

// Marks every window that overlaps this one.
pub fn cover(edit covered: [Bool], position: Size, window: Size) {
  require position < covered.size, window > 0
  claim every at, was in old covered { covered[at] == (was or overlap(position, at, window)) }

  covered[max(position - window + 1, 0)..min(position + window, covered.size)].fill(true)
}

spec fn overlap(a: Size, b: Size, window: Size) -> Bool { a < b + window and b < a + window }

// Whether listing this link rules out the window at `at`.
spec fn takes_up(link: Link, at: Size, order: Order, window: Size) -> Bool {
  overlap(link.position, at, window)
    or (order is :closest_pairs and overlap(link.neighbour, at, window))
}

// Whether two links can't both be listed.
spec fn clash(a: Link, b: Link, order: Order, window: Size) -> Bool {
  takes_up(a, b.position, order, window)
    or (order is :closest_pairs and takes_up(a, b.neighbour, order, window))
}

spec fn is_in_order(minima: Minima, order: Order, links: [Link]) -> Bool {
  every i, link in links {
    is_in(minima, link) and every k in 0..i {
      not clash(links[k], link, order, minima.window) and not order.is_before(link, links[k])
    }
  }
}

spec fn is_displaced(link: Link, links: [Link], order: Order, window: Size) -> Bool {
  any listed in links {
    clash(listed, link, order, window) and not order.is_before(link, listed)
  }
}

spec fn follows_all(link: Link, links: [Link], order: Order) -> Bool {
  every listed in links { not order.is_before(link, listed) }
}

// Whether one of the leaders is from the link's block, and doesn't come after it.
spec fn has_leader(link: Link, leaders: [Link], order: Order) -> Bool {
  any leader in leaders {
    leader.position / block_size == link.position / block_size and not order.is_before(link, leader)
  }
}

spec fn link_at(minima: Minima, at: Size) -> Link? {
  if at >= minima.size() { return none }
  found = try minima.nearest(at)
  Link { position: at, neighbour: found.position, grade: found.grade }
}

spec fn is_in(minima: Minima, link: Link) -> Bool {
  link.neighbour < minima.size() and link_at(minima, link.position) == link
}
