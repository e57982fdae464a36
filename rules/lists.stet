// The words in which the closest pairs and the loneliest windows make their claims.
//
// These say what a caller gets, in the pairs and distances that a caller sees. core/ranking.stet
// states the rules again in links and grades, as its loop needs them, and these are proved from
// those.

part of motifs

pub spec fn Profile.are_closest_pairs(self, list: [Pair], count: Size, spacing: Int) -> Bool {
  list.size <= count
    and (every pair in list {
      pair.first + spacing <= pair.second < @size()
        and @is_complete(pair.first)
        and @is_complete(pair.second)
        and (@pair_at(pair.first) == pair or @pair_at(pair.second) == pair)
    })
    and (every i, pair in list {
      every other in list[..i] {
        are_separate(pair, other, spacing) and is_closer(other, pair)
      }
    })
    // A pair whose own windows are spaced is only passed over for one that it isn't spaced from and
    // that's no worse, or if the list is full.
    and every at in 0..@size() {
      if @pair_at(at) is some(pair) and are_apart(pair.first, pair.second, spacing) {
        (any other in list {
          not are_separate(pair, other, spacing) and not is_closer(pair, other)
        }) or (list.size == count and every other in list { not is_closer(pair, other) })
      }
    }
}

pub spec fn Profile.are_loneliest(self, list: [Match], count: Size, spacing: Int) -> Bool {
  list.size <= count
    and (every found in list {
      are_apart(found.position, found.neighbour, @window())
        and @is_complete(found.position)
        and @is_complete(found.neighbour)
        and @nearest(found.position) == found
    })
    and (every i, found in list {
      every other in list[..i] {
        are_apart(found.position, other.position, spacing) and is_lonelier(other, found)
      }
    })
    // A window is only passed over for one that it isn't spaced from and that's no less lonely, or
    // if the list is full.
    and every at in 0..@size() {
      if @nearest(at) is some(found) {
        (any other in list {
          not are_apart(at, other.position, spacing) and not is_lonelier(found, other)
        }) or (list.size == count and every other in list { not is_lonelier(found, other) })
      }
    }
}

// Whether two positions are at least `window` apart, so that windows that long share no reading.
pub spec fn are_apart(a: Int, b: Int, window: Int) -> Bool { a + window <= b or b + window <= a }

// Whether each window of one pair is that far from each window of the other.
pub spec fn are_separate(a: Pair, b: Pair, window: Int) -> Bool {
  are_apart(a.first, b.first, window)
    and are_apart(a.first, b.second, window)
    and are_apart(a.second, b.first, window)
    and are_apart(a.second, b.second, window)
}

// The order of the closest pairs.
pub spec fn is_closer(a: Pair, b: Pair) -> Bool {
  a.distance < b.distance
    or (a.distance == b.distance and (a.first, a.second) < (b.first, b.second))
}

// The order of the loneliest windows.
pub spec fn is_lonelier(a: Match, b: Match) -> Bool {
  a.distance > b.distance or (a.distance == b.distance and a.position < b.position)
}

// A window and its closest match.
pub spec fn Profile.pair_at(self, position: Size) -> Pair? {
  found = try @nearest(position)
  Pair {
    first: min(position, found.neighbour),
    second: max(position, found.neighbour),
    distance: found.distance,
  }
}
