// Lists the windows that are like a pattern, and gathers them into families.
//
// A search compares its pattern with every free window, which costs the window times the length of
// the series. But a longer window leaves room for fewer families, so listing them all costs at most
// the square of the length, whatever the window. That's little enough for the caller's own thread.

import ./grades
import ./minima { Minima }
import ./pattern { Pattern }
import ./ranking
import ./walk { Table }

pub data Occurrence { position: Size, distance: F64 }

pub type Search {
  table: Table,
  radius: F64,
  spacing: Int,
  // Whether each window is less than the spacing from one that's been listed.
  covered: List<Bool>,
} where spacing > 0 and covered.size == table.gaps.size

pub fn Search.new(series: [F64], window: Size, radius: F64, spacing: Int) -> Search {
  require 2 <= window <= series.size, spacing > 0

  table = Table.new(series, window)
  covered = List.filled(table.windows.count(), false)
  Search { table, radius, spacing, covered }
}

// A window that can't lead never can again, so one pass over them finds every leader.
pub fn Search.families(edit self, minima: Minima, count: Size) -> List<List<Occurrence>> {
  require @table.fits(minima)

  var formed = List<List<Occurrence>>()
  for leader in by_closest_match(minima) {
    if formed.size == count { break }
    if @can_lead(minima, leader.position) { formed.push(@gather_around(leader.position)) }
  }

  formed
}

// Each window that has a match, with the distance to it, in order.
fn by_closest_match(minima: Minima) -> List<Occurrence> {
  claim every found in result { found.position < minima.size() }

  var matched = List<Occurrence>()
  for position in 0..minima.size() {
    closest = minima.nearest(position) else continue
    matched.push(Occurrence { position, distance: grades.distance(closest.grade, minima.window) })
  }

  matched.sort_with((a, b) => is_before(a, b))
  matched
}

fn Search.can_lead(self, minima: Minima, position: Size) -> Bool {
  require @table.fits(minima), position < minima.size()

  closest = minima.nearest(position) else return false
  not @covered[position]
    and not @covered[closest.position]
    and (closest.position - position).abs() >= @spacing
    and grades.distance(closest.grade, minima.window) <= @radius
}

// Lists a free window, and then its occurrences among the others.
pub fn Search.gather_around(edit self, position: Size) -> List<Occurrence> {
  require position < @covered.size

  if @table.windows.is_flat(position) { return [] }

  @cover(position)
  others = @gather(@table.windows.series[position..position + @table.windows.size])
  [Occurrence { position, distance: 0.0 }] + others
}

// Lists the free windows that are within the radius of these readings, closest first, passing over
// each that isn't spaced from one that's been listed.
pub fn Search.gather(edit self, readings: [F64]) -> List<Occurrence> {
  require readings.size == @table.windows.size

  var listed = List<Occurrence>()
  for found in @candidates(Pattern.new(readings)) {
    if @covered[found.position] { continue }
    listed.push(found)
    @cover(found.position)
  }

  listed
}

// All the free windows that are within the radius, in order.
simd fn Search.candidates(self, sought: Pattern) -> List<Occurrence> {
  require sought.size() == @table.windows.size
  claim every found in result { found.position < @covered.size }

  var near = List<Occurrence>()
  for position in 0..@covered.size {
    if @covered[position] { continue }
    grade = sought.grade(@table, position) else continue
    distance = grades.distance(grade, sought.size())
    if distance <= @radius { near.push(Occurrence { position, distance }) }
  }

  near.sort_with((a, b) => is_before(a, b))
  near
}

fn Search.cover(edit self, position: Size) {
  require position < @covered.size

  // A spacing of the series' length already covers every window.
  ranking.cover(edit @covered, position, min(@spacing, @covered.size))
}

// Closest first, and earliest first if they tie.
pub inline fn is_before(a: Occurrence, b: Occurrence) -> Bool {
  a.distance < b.distance or (a.distance == b.distance and a.position < b.position)
}
