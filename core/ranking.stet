// Picks the closest pairs and the loneliest windows. The windows beside a good pick are nearly as
// good, since they show the same event, so those that are less than the spacing from an earlier
// pick are passed over.
//
// Sorting every window would cost far more than a short list needs. So the windows are divided into
// blocks, and a heap holds the best candidate from each.

import ./grades { Grade }
import ./minima { Minima }
import ./spacing { Spacing, cover, is_spaced_from }

const block_size = 64

// A window and its closest match.
pub data Link { position: Size, neighbour: Size, grade: Grade }

pub type Order = closest_pairs | loneliest_windows

pub fn closest(minima: Minima, count: Size, spacing: Spacing) -> List<Link> {
  claim is_ranking(minima, count, spacing, :closest_pairs, result)
  claim terminates

  pick(minima, count, spacing, :closest_pairs)
}

pub fn loneliest(minima: Minima, count: Size, spacing: Spacing) -> List<Link> {
  claim is_ranking(minima, count, spacing, :loneliest_windows, result)
  claim terminates

  pick(minima, count, spacing, :loneliest_windows)
}

// Up to `count` links in order, of which no two clash. Any other that could be listed clashes with
// one that is and doesn't come after it, or else the list is full of links that don't.
pub spec fn is_ranking(
  minima: Minima,
  count: Size,
  spacing: Int,
  order: Order,
  links: [Link],
) -> Bool {
  links.size <= count
    and is_in_order(minima, spacing, order, links)
    and every at in 0..minima.size() {
      if link_at(minima, at) is some(link) and not clashes_with_itself(link, order, spacing) {
        is_displaced(link, links, order, spacing)
          or (links.size == count and follows_all(link, links, order))
      }
    }
}

// Takes up to `count` links in order, passing over each that clashes with one that's been taken.
inline fn pick(minima: Minima, count: Size, spacing: Spacing, order: Order) -> List<Link> {
  claim is_ranking(minima, count, spacing, order, result)

  var picked = List<Link>(), covered = List.filled(minima.size(), false), heap = Heap<Link>()
  for block in 0..minima.size().ceil_div(block_size) {
    invariant is_heap(heap.items(), (a, b) => order.is_before(a, b))
    invariant every at in 0..min(block * block_size, minima.size()) {
      if link_at(minima, at) is some(link) and not clashes_with_itself(link, order, spacing) {
        has_leader(link, heap.items(), order)
      }
    }

    push_leader(edit heap, minima, covered, spacing, block, order)
  }

  while picked.size < count {
    invariant picked.size <= count and is_in_order(minima, spacing, order, picked)
    invariant is_heap(heap.items(), (a, b) => order.is_before(a, b))
    invariant every link in heap.items() { is_in(minima, link) }
    invariant every at, is_marked in covered {
      is_marked == any link in picked { takes_up(link, at, order, spacing) }
    }

    invariant every at in 0..minima.size() {
      if link_at(minima, at) is some(link) and not clashes_with_itself(link, order, spacing) {
        if order.is_free(link, covered, spacing) {
          follows_all(link, picked, order) and has_leader(link, heap.items(), order)
        } else {
          is_displaced(link, picked, order, spacing)
        }
      }
    }

    // A leader that has been covered is replaced by one that hasn't.
    decreases (
      count - picked.size,
      heap.items().count(link => not order.is_free(link, covered, spacing)),
    )

    link = heap.pop((a, b) => order.is_before(a, b)) else break
    if order.is_free(link, covered, spacing) {
      picked.push(link)
      cover(edit covered, link.position, spacing)
      if order is :closest_pairs { cover(edit covered, link.neighbour, spacing) }
    }

    push_leader(edit heap, minima, covered, spacing, link.position / block_size, order)
  }

  picked
}

// Adds the block's best free link to the heap, if it has any.
inline fn push_leader(
  edit heap: Heap<Link>,
  minima: Minima,
  covered: [Bool],
  spacing: Spacing,
  block: Size,
  order: Order,
) {
  if best_in_block(minima, covered, spacing, block, order) is some(best) {
    heap.push(best, (a, b) => order.is_before(a, b))
  }
}

inline fn best_in_block(
  minima: Minima,
  covered: [Bool],
  spacing: Spacing,
  block: Size,
  order: Order,
) -> Link? {
  require covered.size == minima.size(), block * block_size < minima.size()
  claim if result is some(best) {
    is_in(minima, best)
      and order.is_free(best, covered, spacing)
      and best.position / block_size == block
  }

  claim every at in block * block_size..min((block + 1) * block_size, minima.size()) {
    if link_at(minima, at) is some(link) and order.is_free(link, covered, spacing) {
      result is some(best) and not order.is_before(link, best)
    }
  }

  var best: Link? = none
  for position in block * block_size..min((block + 1) * block_size, minima.size()) {
    found = minima.nearest(position) else continue
    link = Link { position, neighbour: found.position, grade: found.grade }
    if best is some(leader) and not order.is_before(link, leader) { continue }
    if order.is_free(link, covered, spacing) { best = link }
  }

  best
}

inline fn Order.is_before(self, a: Link, b: Link) -> Bool {
  match self {
    :closest_pairs => if a.grade == b.grade {
      a.in_order() < b.in_order()
    } else {
      a.grade < b.grade
    }
    :loneliest_windows => if a.grade == b.grade {
      a.position < b.position
    } else {
      a.grade > b.grade
    }
  }
}

fn Link.in_order(self) -> (Size, Size) { (min(@position, @neighbour), max(@position, @neighbour)) }

// A lonely window's match isn't listed, so it may be anywhere.
inline fn Order.is_free(self, link: Link, covered: [Bool], spacing: Spacing) -> Bool {
  not covered[link.position]
    and (self is :loneliest_windows
      or (not covered[link.neighbour] and (link.neighbour - link.position).abs() >= spacing))
}

// Whether listing this link rules out the window at `at`.
spec fn takes_up(link: Link, at: Size, order: Order, spacing: Int) -> Bool {
  not is_spaced_from(link.position, at, spacing)
    or (order is :closest_pairs and not is_spaced_from(link.neighbour, at, spacing))
}

// Whether two links can't both be listed.
spec fn clash(a: Link, b: Link, order: Order, spacing: Int) -> Bool {
  takes_up(a, b.position, order, spacing)
    or (order is :closest_pairs and takes_up(a, b.neighbour, order, spacing))
}

spec fn clashes_with_itself(link: Link, order: Order, spacing: Int) -> Bool {
  order is :closest_pairs and not is_spaced_from(link.position, link.neighbour, spacing)
}

spec fn is_in_order(minima: Minima, spacing: Int, order: Order, links: [Link]) -> Bool {
  every i, link in links {
    is_in(minima, link) and not clashes_with_itself(link, order, spacing) and every k in 0..i {
      not clash(links[k], link, order, spacing) and not order.is_before(link, links[k])
    }
  }
}

spec fn is_displaced(link: Link, links: [Link], order: Order, spacing: Int) -> Bool {
  any listed in links {
    clash(listed, link, order, spacing) and not order.is_before(link, listed)
  }
}

spec fn follows_all(link: Link, links: [Link], order: Order) -> Bool {
  every listed in links { not order.is_before(link, listed) }
}

// Whether one of the leaders is from the link's block, and doesn't come after it.
spec fn has_leader(link: Link, leaders: [Link], order: Order) -> Bool {
  any leader in leaders {
    leader.position / block_size == link.position / block_size and not order.is_before(link, leader)
  }
}

spec fn link_at(minima: Minima, at: Size) -> Link? {
  if at >= minima.size() { return none }
  found = try minima.nearest(at)
  Link { position: at, neighbour: found.position, grade: found.grade }
}

spec fn is_in(minima: Minima, link: Link) -> Bool {
  link.neighbour < minima.size() and link_at(minima, link.position) == link
}
