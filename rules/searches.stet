// The words in which the searches of a profile make their claims.
//
// These say what a caller gets, in terms of a Profile's own methods. core/search.stet works below
// that type, and its loops have to describe a list that's only partly made. So core/listing.stet
// states the rules again in that form, and these are proved from those.

part of motifs

// A window, and its distance from these readings. It's none if either is left out.
pub spec fn Profile.compared(self, readings: [F64], at: Size) -> Occurrence? {
  grade = try grade_of(readings, @series, at)
  Occurrence { position: at, distance: grades.distance(grade, @window()) }
}

// Whether each window in the list is spaced from all the others.
pub spec fn are_spaced(list: [Occurrence], spacing: Int) -> Bool {
  every i, found in list {
    every other in list[..i] { is_spaced_from(other.position, found.position, spacing) }
  }
}

// Whether a window is spaced from every member of the earlier families.
pub spec fn is_free(earlier: [Family], at: Int, spacing: Int) -> Bool {
  every family in earlier {
    every member in family { is_spaced_from(member.position, at, spacing) }
  }
}

// Whether each entry is near the readings, which means within the radius, and they're in order.
pub spec fn Profile.are_near(self, readings: [F64], list: [Occurrence], radius: F64) -> Bool {
  every i, found in list {
    found.position < @size()
      and not @is_left_out(found.position)
      and @compared(readings, found.position) == found
      and found.distance <= radius
      and every other in list[..i] { listing.ranks_before(other, found) }
  }
}

// Whether a free window within the radius is only passed over for one that it isn't spaced from,
// and that's closer, or as close and earlier.
pub spec fn Profile.misses_none(
  self,
  earlier: [Family],
  readings: [F64],
  list: [Occurrence],
  radius: F64,
  spacing: Int,
) -> Bool {
  every at in 0..@size() {
    if is_free(earlier, at, spacing)
        and @compared(readings, at) is some(found)
        and found.distance <= radius {
      any other in list {
        not is_spaced_from(other.position, at, spacing) and not listing.ranks_before(found, other)
      }
    }
  }
}

// Whether the list is the leader, and then its occurrences among the windows that it leaves free.
pub spec fn Profile.is_family(
  self,
  earlier: [Family],
  leader: Int,
  list: [Occurrence],
  radius: F64,
  spacing: Int,
) -> Bool {
  if not (0 <= leader < @size()) or @is_left_out(leader) or list.size == 0 { return false }
  readings = @series[leader..leader + @window()]
  list[0].position == leader
    and list[0].distance == 0.0
    and @are_near(readings, list[1..], radius)
    and @misses_none(earlier + [[list[0]]], readings, list[1..], radius, spacing)
}

pub spec fn Profile.can_lead(self, earlier: [Family], at: Size, radius: F64, spacing: Int) -> Bool {
  @nearest(at) is some(found)
    and is_free(earlier, at, spacing)
    and is_free(earlier, found.neighbour, spacing)
    and is_spaced_from(at, found.neighbour, spacing)
    and found.distance <= radius
}

// Whether the window can lead, and no other that can has a closer match, or ties and is earlier.
pub spec fn Profile.leads(self, earlier: [Family], at: Size, radius: F64, spacing: Int) -> Bool {
  @can_lead(earlier, at, radius, spacing)
    and @nearest(at) is some(own)
    and every other in 0..@size() {
      if @can_lead(earlier, other, radius, spacing) and @nearest(other) is some(rival) {
        own.distance < rival.distance or (own.distance == rival.distance and at <= other)
      }
    }
}
