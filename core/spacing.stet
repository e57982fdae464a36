// Keeps the windows of a list apart, so that neighbours that show one event aren't all listed.

pub type Spacing = Int where it > 0

// The one meaning of "spaced" in every claim. At a spacing of the window, it says that two windows
// don't overlap.
pub spec fn is_spaced_from(at: Int, other: Int, spacing: Int) -> Bool {
  at + spacing <= other or other + spacing <= at
}

// A window is *covered* once a window that it isn't spaced from has been listed. This marks those
// that listing `position` covers, itself among them.
pub fn cover(edit covered: [Bool], position: Size, spacing: Spacing) {
  require position < covered.size
  claim every at, was in old covered {
    covered[at] == (was or not is_spaced_from(position, at, spacing))
  }

  // A spacing of the series' length already covers every window.
  reach = min(spacing, covered.size)
  covered[max(position - reach + 1, 0)..min(position + reach, covered.size)].fill(true)
}
