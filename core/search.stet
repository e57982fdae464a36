// Lists the windows that are like a pattern, and gathers them into families.
//
// A search compares its pattern with every free window, which costs the window times the length of
// the series. But a longer window leaves room for fewer families, so listing them all costs at most
// the square of the length, whatever the window. That's little enough for the caller's own thread.

import ./definition
import ./grades
import ./listing { Family, Occurrence, Terms, ranks_before }
import ./minima { Minima }
import ./pattern { Pattern }
import ./spacing { cover, is_spaced_from }
import ./windows { Windows }

pub fn of_pattern(terms: Terms, readings: [F64]) -> List<Occurrence> {
  require readings.size == terms.window
  claim terms.is_listing([], readings, result, 0)

  var search = Search.new(terms), list = List<Occurrence>()
  search.gather(readings, edit list, proof_only([]))
  list
}

pub fn of_window(terms: Terms, position: Size) -> List<Occurrence> {
  require position + terms.window <= terms.series.size
  claim if definition.is_left_out(terms.series, terms.window, position) {
    result.is_empty()
  } else {
    terms.is_family([], position, result)
  }

  var search = Search.new(terms)
  if search.windows.is_left_out(position) { return [] }
  search.gather_around(position, proof_only([]))
}

// A window that can't lead never can again, so one pass over them finds every leader.
pub fn families(terms: Terms, minima: Minima, count: Size) -> List<Family> {
  require minima.size() == terms.series.size - terms.window + 1
  claim result.size <= count and terms.are_families(minima, result)
  claim result.size == count
    or every at in 0..minima.size() { not terms.can_lead(minima, result, at) }

  var search = Search.new(terms), formed = List<Family>()
  leaders = by_closest_match(minima)
  for done, leader in leaders {
    invariant identical(search.terms, terms) and search.covers(formed, [])

    // The families so far are right, and no window that's been passed can lead another.
    invariant formed.size <= count and terms.are_families(minima, formed)
    invariant every k in 0..done { not terms.can_lead(minima, formed, leaders[k].position) }

    if formed.size == count { break }
    if not search.can_lead(minima, leader.position) { continue }
    prove terms.leads(minima, formed, leader.position)
    formed.push(search.gather_around(leader.position, proof_only(formed)))
  }

  formed
}

// Each window that has a match, with the distance to it, in order.
fn by_closest_match(minima: Minima) -> List<Occurrence> {
  claim is_sorted(result)
  claim every found in result { listing.matched(minima, found.position) == found }
  claim every at in 0..minima.size() {
    if listing.matched(minima, at) is some(found) { result.has(found) }
  }

  var matched = List<Occurrence>()
  for position in 0..minima.size() {
    invariant every found in matched { listing.matched(minima, found.position) == found }

    closest = minima.nearest(position) else continue
    matched.push(Occurrence { position, distance: grades.distance(closest.grade, minima.window) })
  }

  sort(edit matched)
  matched
}

fn sort(edit list: [Occurrence]) {
  proved require every found in list { found.distance >= 0.0 }
  claim is_permutation(list, old list) and is_sorted(list)

  list.sort_with((a, b) => (a.distance, a.position) < (b.distance, b.position))
}

spec fn is_sorted(list: [Occurrence]) -> Bool {
  every i in 0..list.size {
    every k in 0..i { not ranks_before(list[i], list[k]) }
  }
}

// `covered` marks the windows that aren't spaced from one that's been listed.
type Search { terms: Terms, windows: Windows, covered: List<Bool> }
  where windows.size == terms.window
    and covered.size == windows.count()
    and covered.size == terms.series.size - terms.window + 1
  claim identical(@windows, Windows.new(@terms.series, @terms.window))

fn Search.new(terms: Terms) -> Search {
  claim identical(result.terms, terms) and result.covers([], [])

  windows = Windows.new(terms.series, terms.window)
  covered = List.filled(windows.count(), false)
  Search { terms, windows, covered }
}

// Whether what's been listed is these families, and then this list.
spec fn Search.covers(self, earlier: [Family], list: [Occurrence]) -> Bool {
  every at, is_covered in @covered {
    is_covered != (@terms.is_free(earlier, at) and @terms.is_spaced_from_all(list, at))
  }
}

fn Search.can_lead(self, minima: Minima, position: Size) -> Bool {
  require minima.size() == @covered.size, position < minima.size()

  closest = minima.nearest(position) else return false
  not @covered[position]
    and not @covered[closest.position]
    and (closest.position - position).abs() >= @terms.spacing
    and grades.distance(closest.grade, minima.window) <= @terms.radius
}

// Lists a window, and then its occurrences among those that aren't covered.
fn Search.gather_around(edit self, position: Size, earlier: ProofOnly<List<Family>>) -> Family {
  require position < @covered.size
  proved require @covers(earlier, [])
  claim identical(@terms, old @terms) and @covers(earlier, result)
  claim result.size > 0 and result[0].position == position
  claim @terms.is_family(earlier, position, result)

  var list: Family = [Occurrence { position, distance: 0.0 }]
  cover(edit @covered, position, @terms.spacing)
  @gather(@terms.series[position..position + @terms.window], edit list, earlier)
  list
}

// Adds the windows that are within the radius of the readings, closest first, passing over each
// that's covered by then.
fn Search.gather(
  edit self,
  readings: [F64],
  edit list: List<Occurrence>,
  earlier: ProofOnly<List<Family>>,
) {
  require readings.size == @terms.window
  proved require list.size <= 1 and @covers(earlier, list)
  claim identical(@terms, old @terms) and @covers(earlier, list)
  claim old list.size <= list.size and identical(list[..old list.size], old list)
  claim @terms.is_listing(earlier, readings, list, old list.size)

  near = @candidates(readings)
  for done, found in near {
    invariant identical(@terms, old @terms) and @covers(earlier, list)
    invariant @terms.is_in_order(earlier, readings, list, old list.size)
    invariant every k in 0..done { @terms.is_accounted_for(list, old list.size, near[k]) }
    invariant every k in done..near.size {
      every i in old list.size..list.size { not ranks_before(near[k], list[i]) }
    }

    if @covered[found.position] { continue }
    list.push(found)
    cover(edit @covered, found.position, @terms.spacing)
  }
}

// All the windows that are within the radius and aren't covered, in order.
simd fn Search.candidates(self, readings: [F64]) -> List<Occurrence> {
  require readings.size == @terms.window
  claim is_sorted(result)
  claim @are_candidates(readings, result, @covered.size)

  sought = Pattern.new(readings)
  var near = List<Occurrence>()
  for position in 0..@covered.size {
    invariant @are_candidates(readings, near, position)

    if @covered[position] { continue }
    grade = sought.grade(@windows, position) else continue
    distance = grades.distance(grade, @terms.window)
    if distance <= @terms.radius { near.push(Occurrence { position, distance }) }
  }

  sort(edit near)
  near
}

spec fn Search.are_candidates(self, readings: [F64], list: [Occurrence], end: Size) -> Bool {
  end <= @covered.size
    and (every found in list {
      found.position < end
        and not @covered[found.position]
        and @terms.near(readings, found.position) == found
    })
    and every at in 0..end {
      if not @covered[at] and @terms.near(readings, at) is some(found) { list.has(found) }
    }
}
