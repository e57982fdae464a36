// The closest pairs and the loneliest windows, written the slow and obvious way. Each pick looks at
// all that's left, as a person would.

import motifs { Match, Pair, Profile }
import ./answers { matches }

pub fn closest_pairs(profile: Profile, count: Size, spacing: Int) -> List<Pair> {
  var pairs = List<Pair>(), used = List<Size>()
  for _ in 0..count {
    left = matches(profile)
      .filter(m => is_clear([m.neighbour], m.position, spacing))
      .filter(m => [m.position, m.neighbour].all(at => is_clear(used, at, spacing)))
      .map(m => (m.distance, min(m.position, m.neighbour), max(m.position, m.neighbour)))

    (distance, first, second) = left.min_by(key => key) else break
    pairs.push(Pair { first, second, distance })
    used.extend([first, second])
  }

  pairs
}

pub fn loneliest(profile: Profile, count: Size, spacing: Int) -> List<Match> {
  var loners = List<Match>(), used = List<Size>()
  for _ in 0..count {
    left = matches(profile).filter(m => is_clear(used, m.position, spacing))
    loner = left.min_by(m => (-m.distance, m.position)) else break
    loners.push(loner)
    used.push(loner.position)
  }

  loners
}

fn is_clear(used: [Size], position: Size, spacing: Int) -> Bool {
  used.all(other => (other - position).abs() >= spacing)
}
