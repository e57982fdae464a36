// Picks the closest pairs and the loneliest windows. The windows beside a good pick are nearly as
// good, since they show the same event, so those that aren't spaced from an earlier pick are passed
// over.
//
// Sorting every window would cost far more than a short list needs. So the windows are divided into
// blocks, and a heap holds the best candidate from each.

import ./grades { Grade }
import ./minima { Minima }
import ./spacing { Spacing, cover, is_spaced_from }

const block_size = 64

// A window and its closest match.
pub data Link { position: Size, neighbour: Size, grade: Grade }

pub type Order = closest_first | farthest_first

// Which of a link's windows are listed. Only those have to be spaced, so a lonely window's match
// may be anywhere.
pub type Listed = both_windows | own_window

pub data Criteria { order: Order, listed: Listed, spacing: Spacing }

pub fn closest(minima: Minima, count: Size, spacing: Spacing) -> List<Link> {
  claim Criteria { order: :closest_first, listed: :both_windows, spacing }.is_ranking(
    minima, count, result,
  )
  claim terminates

  pick(minima, count, Criteria { order: :closest_first, listed: :both_windows, spacing })
}

pub fn loneliest(minima: Minima, count: Size, spacing: Spacing) -> List<Link> {
  claim Criteria { order: :farthest_first, listed: :own_window, spacing }.is_ranking(
    minima, count, result,
  )
  claim terminates

  pick(minima, count, Criteria { order: :farthest_first, listed: :own_window, spacing })
}

// Takes up to `count` candidates in order, passing over each that clashes with one that's been
// taken.
inline fn pick(minima: Minima, count: Size, criteria: Criteria) -> List<Link> {
  claim criteria.is_ranking(minima, count, result)

  order = criteria.order
  var picked = List<Link>(), covered = List.filled(minima.size(), false), heap = Heap<Link>()
  for block in 0..minima.size().ceil_div(block_size) {
    invariant is_heap(heap.items(), (a, b) => order.is_before(a, b))
    invariant every at in 0..min(block * block_size, minima.size()) {
      if criteria.candidate_at(minima, at) is some(link) {
        order.is_represented(link, heap.items())
      }
    }

    push_best(edit heap, minima, covered, block, criteria)
  }

  while picked.size < count {
    invariant picked.size <= count and criteria.is_in_order(minima, picked)
    invariant is_heap(heap.items(), (a, b) => order.is_before(a, b))
    invariant every link in heap.items() { criteria.is_candidate(minima, link) }
    invariant every at, is_covered in covered {
      is_covered == any link in picked { criteria.takes_up(link, at) }
    }

    invariant every at in 0..minima.size() {
      if criteria.candidate_at(minima, at) is some(link) {
        if criteria.is_free(link, covered) {
          order.follows_all(link, picked) and order.is_represented(link, heap.items())
        } else {
          criteria.is_displaced(link, picked)
        }
      }
    }

    // A block's best that has been covered is replaced by one that hasn't.
    decreases (count - picked.size, heap.items().count(link => not criteria.is_free(link, covered)))

    link = heap.pop((a, b) => order.is_before(a, b)) else break
    if criteria.is_free(link, covered) {
      picked.push(link)
      criteria.take_up(link, edit covered)
    }

    push_best(edit heap, minima, covered, link.position / block_size, criteria)
  }

  picked
}

// Adds the block's best free candidate to the heap, if it has any.
inline fn push_best(
  edit heap: Heap<Link>,
  minima: Minima,
  covered: [Bool],
  block: Size,
  criteria: Criteria,
) {
  if best_in_block(minima, covered, block, criteria) is some(best) {
    heap.push(best, (a, b) => criteria.order.is_before(a, b))
  }
}

inline fn best_in_block(minima: Minima, covered: [Bool], block: Size, criteria: Criteria) -> Link? {
  require covered.size == minima.size(), block * block_size < minima.size()
  claim if result is some(best) {
    criteria.is_candidate(minima, best)
      and criteria.is_free(best, covered)
      and best.position / block_size == block
  }

  claim every at in block * block_size..min((block + 1) * block_size, minima.size()) {
    if criteria.candidate_at(minima, at) is some(link) and criteria.is_free(link, covered) {
      result is some(best) and not criteria.order.is_before(link, best)
    }
  }

  var best: Link? = none
  for position in block * block_size..min((block + 1) * block_size, minima.size()) {
    found = minima.nearest(position) else continue
    link = Link { position, neighbour: found.position, grade: found.grade }
    if best is some(so_far) and not criteria.order.is_before(link, so_far) { continue }
    if criteria.is_free(link, covered) and criteria.can_list(link) { best = link }
  }

  best
}

inline fn Order.is_before(self, a: Link, b: Link) -> Bool {
  match self {
    :closest_first => if a.grade == b.grade {
      a.in_order() < b.in_order()
    } else {
      a.grade < b.grade
    }
    :farthest_first => if a.grade == b.grade { a.position < b.position } else { a.grade > b.grade }
  }
}

fn Link.in_order(self) -> (Size, Size) { (min(@position, @neighbour), max(@position, @neighbour)) }

// Whether the link is a candidate, whatever else is listed. A pair's own windows have to be spaced.
inline fn Criteria.can_list(self, link: Link) -> Bool {
  @listed is :own_window or (link.neighbour - link.position).abs() >= @spacing
}

// Whether none of the windows that it would list is covered.
inline fn Criteria.is_free(self, link: Link, covered: [Bool]) -> Bool {
  not covered[link.position] and (@listed is :own_window or not covered[link.neighbour])
}

inline fn Criteria.take_up(self, link: Link, edit covered: [Bool]) {
  cover(edit covered, link.position, @spacing)
  if @listed is :both_windows { cover(edit covered, link.neighbour, @spacing) }
}

// The rest is for claims to use. rules/lists.stet has the same rules in a caller's terms.

// Up to `count` candidates in order, of which no two clash. Any other candidate clashes with one
// that's listed and doesn't come after it, or else the list is full of links that don't.
pub spec fn Criteria.is_ranking(self, minima: Minima, count: Size, links: [Link]) -> Bool {
  links.size <= count and @is_in_order(minima, links) and every at in 0..minima.size() {
    if @candidate_at(minima, at) is some(link) {
      @is_displaced(link, links) or (links.size == count and @order.follows_all(link, links))
    }
  }
}

// The window's link, unless it has no match, or it's a pair whose own windows aren't spaced.
spec fn Criteria.candidate_at(self, minima: Minima, at: Size) -> Link? {
  if at >= minima.size() { return none }
  found = try minima.nearest(at)
  if @listed is :both_windows and not is_spaced_from(at, found.position, @spacing) { return none }
  Link { position: at, neighbour: found.position, grade: found.grade }
}

spec fn Criteria.is_candidate(self, minima: Minima, link: Link) -> Bool {
  link.neighbour < minima.size() and @candidate_at(minima, link.position) == link
}

// Whether listing this link rules out the window at `at`.
spec fn Criteria.takes_up(self, link: Link, at: Size) -> Bool {
  not is_spaced_from(link.position, at, @spacing)
    or (@listed is :both_windows and not is_spaced_from(link.neighbour, at, @spacing))
}

// Whether two links can't both be listed.
spec fn Criteria.clash(self, a: Link, b: Link) -> Bool {
  @takes_up(a, b.position) or (@listed is :both_windows and @takes_up(a, b.neighbour))
}

spec fn Criteria.is_in_order(self, minima: Minima, links: [Link]) -> Bool {
  every i, link in links {
    @is_candidate(minima, link) and every k in 0..i {
      not @clash(links[k], link) and not @order.is_before(link, links[k])
    }
  }
}

spec fn Criteria.is_displaced(self, link: Link, links: [Link]) -> Bool {
  any other in links { @clash(other, link) and not @order.is_before(link, other) }
}

spec fn Order.follows_all(self, link: Link, links: [Link]) -> Bool {
  every other in links { not @is_before(link, other) }
}

// Whether one of the blocks' bests is from the link's block, and doesn't come after it.
spec fn Order.is_represented(self, link: Link, bests: [Link]) -> Bool {
  any best in bests {
    best.position / block_size == link.position / block_size and not @is_before(link, best)
  }
}
