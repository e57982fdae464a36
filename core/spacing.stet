// Keeps the windows of a list apart, so that neighbours that show one event aren't all listed.

// The one meaning of "spaced" in every claim. At a spacing of the window, it says that two windows
// don't overlap.
pub spec fn is_spaced_from(at: Int, other: Int, spacing: Int) -> Bool {
  at + spacing <= other or other + spacing <= at
}
