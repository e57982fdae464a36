// The words in which the closest pairs and the loneliest windows make their claims.
//
// These say what a caller gets, in the pairs and distances that a caller sees. core/ranking.stet
// states the rules again in links and grades, as its loop needs them, and these are proved from
// those.

part of motifs

pub spec fn Profile.are_closest_pairs(self, list: [Pair], count: Size, spacing: Int) -> Bool {
  list.size <= count
    and (every pair in list {
      pair.first + spacing <= pair.second < @size()
        and @is_complete(pair.first)
        and @is_complete(pair.second)
        and (@pair_at(pair.first) == pair or @pair_at(pair.second) == pair)
    })
    and (every i, pair in list {
      every other in list[..i] {
        pair.is_spaced_from(other, spacing) and is_closer(other, pair)
      }
    })
    // A pair whose own windows are spaced is only passed over for one that it isn't spaced from and
    // that's no worse, or if the list is full.
    and every at in 0..@size() {
      if @pair_at(at) is some(pair) and is_spaced_from(pair.first, pair.second, spacing) {
        (any other in list {
          not pair.is_spaced_from(other, spacing) and not is_closer(pair, other)
        }) or (list.size == count and every other in list { not is_closer(pair, other) })
      }
    }
}

pub spec fn Profile.are_loneliest(self, list: [Match], count: Size, spacing: Int) -> Bool {
  list.size <= count
    and (every found in list {
      is_spaced_from(found.position, found.neighbour, @window())
        and @is_complete(found.position)
        and @is_complete(found.neighbour)
        and @nearest(found.position) == found
    })
    and (every i, found in list {
      every other in list[..i] {
        is_spaced_from(found.position, other.position, spacing) and is_lonelier(other, found)
      }
    })
    // A window is only passed over for one that it isn't spaced from and that's no less lonely, or
    // if the list is full.
    and every at in 0..@size() {
      if @nearest(at) is some(found) {
        (any other in list {
          not is_spaced_from(at, other.position, spacing) and not is_lonelier(found, other)
        }) or (list.size == count and every other in list { not is_lonelier(found, other) })
      }
    }
}

// Whether each window of one pair is spaced from each window of the other.
pub spec fn Pair.is_spaced_from(self, other: Pair, spacing: Int) -> Bool {
  is_spaced_from(@first, other.first, spacing)
    and is_spaced_from(@first, other.second, spacing)
    and is_spaced_from(@second, other.first, spacing)
    and is_spaced_from(@second, other.second, spacing)
}

// The order of the closest pairs.
pub spec fn is_closer(a: Pair, b: Pair) -> Bool {
  a.distance < b.distance
    or (a.distance == b.distance and (a.first, a.second) < (b.first, b.second))
}

// The order of the loneliest windows.
pub spec fn is_lonelier(a: Match, b: Match) -> Bool {
  a.distance > b.distance or (a.distance == b.distance and a.position < b.position)
}

// A window and its closest match.
pub spec fn Profile.pair_at(self, position: Size) -> Pair? {
  found = try @nearest(position)
  Pair {
    first: min(position, found.neighbour),
    second: max(position, found.neighbour),
    distance: found.distance,
  }
}
