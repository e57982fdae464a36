// What ./search has to give, for its claims to use. It knows nothing of sorting or covering.
//
// The rules that a caller relies on are in rules/searches.stet, which says why they're stated
// twice.

import ./grades
import ./minima { Minima }
import ./pattern
import ./spacing { is_spaced_from }

pub data Occurrence { position: Size, distance: F64 }

pub type Family = List<Occurrence>

pub data Terms { series: [F64], window: Size, radius: F64, spacing: Int }
  where 2 <= window <= series.size and spacing >= window

// Closest first, and earliest first if they tie.
pub spec fn ranks_before(a: Occurrence, b: Occurrence) -> Bool {
  a.distance < b.distance or (a.distance == b.distance and a.position < b.position)
}

pub spec fn Terms.count(self) -> Int { @series.size - @window + 1 }

pub spec fn Terms.is_spaced_from_all(self, list: [Occurrence], at: Int) -> Bool {
  every found in list { is_spaced_from(found.position, at, @spacing) }
}

pub spec fn Terms.is_free(self, earlier: [Family], at: Int) -> Bool {
  every family in earlier { @is_spaced_from_all(family, at) }
}

// A window and its distance from the readings, if it's near them, which means within the radius.
pub spec fn Terms.near(self, readings: [F64], at: Size) -> Occurrence? {
  grade = try pattern.grade_of(readings, @series, at)
  distance = grades.distance(grade, @window)
  if distance <= @radius { Occurrence { position: at, distance } } else { none }
}

// Whether the entries from `start` on are the occurrences of the readings, among the free windows.
// Those before `start` were put first.
pub spec fn Terms.is_listing(
  self,
  earlier: [Family],
  readings: [F64],
  list: [Occurrence],
  start: Size,
) -> Bool {
  @is_in_order(earlier, readings, list, start) and every at in 0..@count() {
    if @is_free(earlier, at) and @near(readings, at) is some(found) {
      @is_accounted_for(list, start, found)
    }
  }
}

pub spec fn Terms.is_in_order(
  self,
  earlier: [Family],
  readings: [F64],
  list: [Occurrence],
  start: Size,
) -> Bool {
  every i in start..list.size {
    @near(readings, list[i].position) == list[i]
      and @is_free(earlier, list[i].position)
      and (every k in 0..i { is_spaced_from(list[k].position, list[i].position, @spacing) })
      and every k in start..i { ranks_before(list[k], list[i]) }
  }
}

// Whether it's listed, or isn't spaced from an entry that comes before it.
pub spec fn Terms.is_accounted_for(
  self,
  list: [Occurrence],
  start: Size,
  found: Occurrence,
) -> Bool {
  any i in 0..list.size {
    not is_spaced_from(list[i].position, found.position, @spacing)
      and (i < start or not ranks_before(found, list[i]))
  }
}

// Whether the list is of this window, and then its occurrences among the free windows.
pub spec fn Terms.is_family(self, earlier: [Family], at: Size, list: [Occurrence]) -> Bool {
  opaque

  at < @count()
    and list.size > 0
    and list[0] == Occurrence { position: at, distance: 0.0 }
    and @is_listing(earlier, @series[at..at + @window], list, 1)
}

// A window, with the distance to its closest match.
pub spec fn matched(minima: Minima, at: Size) -> Occurrence? {
  if at >= minima.size() { return none }
  closest = try minima.nearest(at)
  Occurrence { position: at, distance: grades.distance(closest.grade, minima.window) }
}

pub spec fn Terms.can_lead(self, minima: Minima, earlier: [Family], at: Size) -> Bool {
  at < minima.size()
    and minima.nearest(at) is some(closest)
    and @is_free(earlier, at)
    and @is_free(earlier, closest.position)
    and is_spaced_from(at, closest.position, @spacing)
    and grades.distance(closest.grade, minima.window) <= @radius
}

// Whether the window can lead, and no other that can has a closer match, or is earlier and ties.
pub spec fn Terms.leads(self, minima: Minima, earlier: [Family], at: Size) -> Bool {
  opaque

  @can_lead(minima, earlier, at)
    and matched(minima, at) is some(leader)
    and every other in 0..minima.size() {
      if @can_lead(minima, earlier, other) and matched(minima, other) is some(rival) {
        not ranks_before(rival, leader)
      }
    }
}

pub spec fn Terms.are_families(self, minima: Minima, families: [Family]) -> Bool {
  every i, family in families {
    family.size > 0
      and @leads(minima, families[..i], family[0].position)
      and @is_family(families[..i], family[0].position, family)
  }
}
