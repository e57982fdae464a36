// The searches of a profile, written the slow and obvious way. Each pick looks at every window.

import motifs { Occurrence, Profile }
import ../core/grades
import ./answers
import ./plain

pub data PlainSearch { series: [F64], window: Size, radius: F64, spacing: Int }

pub fn PlainSearch.pattern_occurrences(self, pattern: [F64]) -> List<Occurrence> {
  @spaced_from([], pattern)
}

pub fn PlainSearch.occurrences(self, position: Size) -> List<Occurrence> {
  readings = @series[position..][..@window]
  if plain.shape_of(readings) is none { return [] }
  first = Occurrence { position, distance: 0.0 }
  [first] + @spaced_from([first], readings)
}

pub fn PlainSearch.families(self, profile: Profile, count: Size) -> List<List<Occurrence>> {
  matches = answers.matches(profile)
  var formed = List<List<Occurrence>>(), members = List<Occurrence>()
  while formed.size < count {
    able = matches.filter(m => {
      m.distance <= @radius
        and (m.position - m.neighbour).abs() >= @spacing
        and @is_spaced(m.position, members)
        and @is_spaced(m.neighbour, members)
    })

    position = (able.min_by(m => (m.distance, m.position)) else break).position
    leader = Occurrence { position, distance: 0.0 }
    members.push(leader)
    others = @spaced_from(members, @series[position..][..@window])
    members.extend(others)
    formed.push([leader] + others)
  }

  formed
}

// The pattern's occurrences among the windows that are spaced from all of `earlier`.
fn PlainSearch.spaced_from(self, earlier: [Occurrence], pattern: [F64]) -> List<Occurrence> {
  var left = @distances(pattern), listed = List<Occurrence>()
  left.retain(found => found.distance <= @radius and @is_spaced(found.position, earlier))
  loop {
    closest = copy (left.min_by(found => (found.distance, found.position)) else return listed)
    listed.push(closest)
    left.retain(found => @is_spaced(found.position, [closest]))
  }
}

fn PlainSearch.is_spaced(self, position: Size, others: [Occurrence]) -> Bool {
  others.all(other => (other.position - position).abs() >= @spacing)
}

// Every window that has a distance from the pattern.
fn PlainSearch.distances(self, pattern: [F64]) -> List<Occurrence> {
  sought = plain.shape_of(pattern) else return []
  var all = List<Occurrence>()
  for position in 0..=@series.size - @window {
    readings = @series[position..][..@window]
    shape = plain.shape_of(readings) else continue
    distance = grades.distance(plain.grade(pattern, sought, readings, shape), @window)
    all.push(Occurrence { position, distance })
  }

  all
}
