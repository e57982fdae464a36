test "a tie goes to the earlier position, whichever is seen first" {
  var minima = Minima.new(5, 2)
  pairs = each([(0, 2), (2, 4)], [(2, 4), (0, 2)])
  for (first, second) in pairs { minima.record(first, second, 7) }
  expect minima.nearest(2) == Nearest { grade: 7, position: 0 }
  expect minima.nearest(1) is none
}

test "a closer match beats an earlier one" {
  var minima = Minima.new(5, 2)
  minima.record(0, 2, 7)
  minima.record(2, 4, 6)
  expect minima.nearest(2) == Nearest { grade: 6, position: 4 }
  expect minima.nearest(0) == Nearest { grade: 7, position: 2 }
}

// With so few values, there are many ties.
type Small = Int where 0 <= it < 3
data Sighting { first: Small, gap: Small, grade: Small, is_mine: Bool }

test "two threads' minima merge into what one thread would have" (sightings: List<Sighting>) {
  var whole = Minima.new(7, 2), mine = Minima.new(7, 2), yours = Minima.new(7, 2)
  for seen in sightings {
    second = seen.first + 2 + seen.gap
    whole.record(seen.first, second, seen.grade)
    edit part = if seen.is_mine { mine } else { yours }
    part.record(seen.first, second, seen.grade)
  }

  mine.merge(yours)
  expect mine == whole
}

// A series that needs `far` would take months, so this gives it to a short one.
test "positions that don't fit in a key are kept too, and the earliest still wins" {
  var keys = List<Key>.filled(1, no_match), far = List<High>.filled(1, 0)
  expect decode(keys, far, 0) is none
  for position in each([5 * span + 1, 2 * span + 9], [2 * span + 9, 5 * span + 1]) {
    offer(edit keys, edit far, 0, Nearest { grade: grades.worst, position })
  }

  expect decode(keys, far, 0) == Nearest { grade: grades.worst, position: 2 * span + 9 }
  offer(edit keys, edit far, 0, Nearest { grade: 0, position: 1 << 55 })
  expect decode(keys, far, 0) == Nearest { grade: 0, position: 1 << 55 }
}
