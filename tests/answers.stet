// Puts a profile's answers in forms that are easy to compare.

import motifs { Family, Match, Occurrence, Pair, Profile }

// The match of each window that has one, in order of position.
pub fn matches(profile: Profile) -> List<Match> {
  List.filled_by(profile.size(), at => at).filter_map(at => profile.nearest(at))
}

pub fn shown_pairs(list: [Pair]) -> Text {
  list.map(pair => "{pair.first} and {shown_at(pair.second, pair.distance)}").join(", ")
}

pub fn shown_loners(list: [Match]) -> Text {
  list.map(found => shown_at(found.position, found.distance)).join(", ")
}

pub fn shown(list: [Occurrence]) -> Text {
  list.map(found => shown_at(found.position, found.distance)).join(", ")
}

pub fn shown_families(list: [Family]) -> Text { list.map(family => "[{shown(family)}]").join(" ") }

// A distance is only shown if it isn't exactly 0.
fn shown_at(position: Size, distance: F64) -> Text {
  if distance == 0.0 { "{position}" } else { "{position} ({distance.to_fixed(4)})" }
}
