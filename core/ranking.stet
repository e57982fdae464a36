// Picks the closest pairs and the loneliest windows. The windows beside a good pick are nearly as
// good, since they show the same event, so those that overlap an earlier pick are passed over.

must only panic explicitly

import ./grades { Grade }
import ./minima { Minima }

// A window and its closest match.
pub data Link { position: Size, neighbour: Size, grade: Grade }

pub fn closest(minima: Minima, count: Size) -> List<Link> {
  claim result.size <= count
  claim every link in result { is_in(minima, link) }
  claim every i, link in result {
    every earlier in result[..i] { not pairs_overlap(earlier, link, minima.window) }
  }

  ranked = links(minima).sorted_by(link => {
    (link.grade, min(link.position, link.neighbour), max(link.position, link.neighbour))
  })

  pick(ranked, count, (a, b) => pairs_overlap(a, b, minima.window))
}

pub fn loneliest(minima: Minima, count: Size) -> List<Link> {
  claim result.size <= count
  claim every link in result { is_in(minima, link) }
  claim every i, link in result {
    every earlier in result[..i] { not overlap(earlier.position, link.position, minima.window) }
  }

  ranked = links(minima).sorted_by(link => (-link.grade, link.position))
  pick(ranked, count, (a, b) => overlap(a.position, b.position, minima.window))
}

fn links(minima: Minima) -> List<Link> {
  claim every link in result { is_in(minima, link) }

  var all_links = List<Link>()
  for position, entry in minima.nearest {
    found = entry else continue
    all_links.push(Link { position, neighbour: found.position, grade: found.grade })
  }

  all_links
}

// Takes up to `count` links in order, passing over each that clashes with one that's been taken.
inline fn pick(ranked: [Link], count: Size, clash: pure fn(Link, Link) -> Bool) -> List<Link> {
  var picked = List<Link>()
  for link in ranked {
    if picked.size == count { break }
    if not picked.any(earlier => clash(earlier, link)) { picked.push(link) }
  }

  picked
}

fn overlap(a: Size, b: Size, window: Size) -> Bool { a < b + window and b < a + window }

fn pairs_overlap(a: Link, b: Link, window: Size) -> Bool {
  overlap(a.position, b.position, window)
    or overlap(a.position, b.neighbour, window)
    or overlap(a.neighbour, b.position, window)
    or overlap(a.neighbour, b.neighbour, window)
}

spec fn is_in(minima: Minima, link: Link) -> Bool {
  link.position < minima.nearest.size
    and minima.nearest[link.position] is some(found)
    and found.position == link.neighbour
    and found.grade == link.grade
}
