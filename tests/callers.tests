// Programs that use the package have to go on compiling.

import motifs { Pair, Profile }
import ./examples { lookalikes }

// A caller that lists its failures would stop compiling if either of these could fail.
fn count_entries(profile: Profile) -> Int fails nothing {
  profile.closest_pairs(10).size + profile.loneliest(10).size
}

expect count_entries(lookalikes()) == 7

// So would one whose claims use the names in rules/former_names.stet, if those went.
fn best_pairs(profile: Profile) -> List<Pair> {
  claim every i, pair in result {
    motifs.are_apart(pair.first, pair.second, window: profile.window())
      and every other in result[..i] { motifs.are_separate(pair, other, window: profile.window()) }
  }

  profile.closest_pairs(2)
}

expect best_pairs(lookalikes()).size == 2
