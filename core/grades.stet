// Pairs of windows are ranked by a whole number, their grade, and never by a raw float. Otherwise
// rounding noise would choose between two windows that are equally close.

const grades_per_unit = 1 << 32
const worst = 2 * grades_per_unit

// How far a correlation is below 1, to the nearest 2^-32. A lower grade is a closer match.
pub type Grade = Int where 0 <= it <= worst

// A higher correlation never has a higher grade. The clamp is for correlations that rounding has
// taken past 1 or -1.
pub fn of(correlation: F64) -> Grade {
  ((1.0 - correlation) * F64(grades_per_unit) + 0.5).to_int_clamped(0, worst)
}

// Returns the grade of every correlation within `doubt` of this one, if they all have the same.
pub fn of_all_near(correlation: F64, doubt: F64) -> Grade? {
  if not (correlation + doubt).is_finite() { return none }
  grade = of(correlation + doubt)
  if grade == of(correlation - doubt) { grade } else { none }
}

// A correlation that's below all those of this grade or a lower one, with half a grade to spare.
pub fn floor(grade: Grade) -> F64 {
  if grade == worst { -F64.infinity() } else { 1.0 - F64(grade + 1) / F64(grades_per_unit) }
}

// The Euclidean distance between two windows, once each has a mean of 0 and a standard deviation
// of 1. Two distances are equal only if their grades are.
pub fn distance(grade: Grade, window: Int) -> F64 {
  (2.0 * F64(window) * F64(grade) / F64(grades_per_unit)).sqrt()
}
