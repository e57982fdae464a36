// Pairs of windows are ranked by a whole number, their grade, and never by a raw float. Otherwise
// rounding noise would choose between two windows that are equally close.

const grades_per_unit = 1 << 32
pub const worst = 2 * grades_per_unit

// How far a correlation is below 1, to the nearest 2^-32. A lower grade is a closer match.
pub type Grade = Int where 0 <= it <= worst

// A higher correlation never has a higher grade. The clamp is for correlations that rounding has
// taken past 1 or -1.
pub fn of(correlation: F64) -> Grade { unclamped(correlation).to_int_clamped(0, worst) }

inline fn unclamped(correlation: F64) -> F64 {
  ((1.0 - correlation) * F64(grades_per_unit) + 0.5).floor()
}

// Returns the grade of every correlation within `doubt` of this one, or NaN if they may differ.
// It's a float so that vector lanes can work it out, and `if_sure` converts it.
pub inline fn estimate(correlation: F64, doubt: F64) -> F64 {
  best = unclamped(correlation + doubt)
  if unclamped(correlation - doubt) - best == 0.0 { best } else { F64.nan() }
}

// The same for a correlation of high + low, which is too precise for one float.
pub inline fn estimate_of_sum(high: F64, low: F64, doubt: F64) -> F64 {
  unit = F64(grades_per_unit)
  whole = (high * unit).floor()

  // The margin is for rounding `rest`, which is from about 0 to 1.
  rest = (high * unit - whole) + low * unit
  margin = doubt * unit + 1.0.ldexp(-48)
  best = (0.5 - rest - margin).floor()
  if (0.5 - rest + margin).floor() - best == 0.0 { unit - whole + best } else { F64.nan() }
}

pub inline fn if_sure(estimated: F64) -> Grade? { estimated.to_int(0, worst) }

// How far below 1 an estimate can be, if it's within `doubt` of a correlation of this grade or a
// lower one. There's half a grade to spare, and the margin makes up for rounding to an F32.
pub inline fn gap(grade: Size, doubt: F64) -> F32 {
  require grade <= worst + 1
  claim every lower: Grade {
    if lower <= grade and 0.0 <= doubt <= 0.25 { admits(result, lower, doubt) }
  }

  F32((F64(grade + 1) / F64(grades_per_unit) + 2.0 * doubt) * (1.0 + 1.0.ldexp(-23)))
}

// Whether a gap is wide enough to let a pair of this grade through.
pub spec fn admits(width: F32, grade: Grade, doubt: F64) -> Bool {
  opaque

  F64(width) >= F64(grade + 1) / F64(grades_per_unit) + 2.0 * doubt
}

// The Euclidean distance between two windows, once each has a mean of 0 and a standard deviation
// of 1. Two distances are equal only if their grades are.
pub fn distance(grade: Grade, window: Size) -> F64 {
  claim result >= 0.0

  (2.0 * F64(window) * F64(grade) / F64(grades_per_unit)).sqrt()
}

pub proof fn distances_keep_order(window: Size) {
  require window > 0
  claim every a: Grade {
    every b: Grade {
      if a < b { distance(a, window) < distance(b, window) }
    }
  }
}

// A grade is the nearest multiple of 2^-32, which is the first term of the tolerance.
pub proof fn is_nearest(correlation: F64) {
  require -1.0 <= correlation <= 1.0
  claim (F64(of(correlation)) - (1.0 - correlation) * F64(grades_per_unit)).abs() <= 0.50001
}

// A gap never shuts out a pair that beats or ties the grade that it was made for.
pub proof fn is_within_gap(correlation: F64, estimated: F64, doubt: F64, width: F32) {
  require -1.0 <= correlation <= 2.0, 0.0 <= doubt <= 0.25, width <= 4.0
  require correlation - doubt <= estimated <= 3.0, admits(width, of(correlation), doubt)
  claim estimated > 1.0 - F64(width)
}

// If an estimate gives a grade, it's that of any correlation within its doubt.
pub proof fn is_sure(correlation: F64, estimated: F64, doubt: F64) {
  require estimated - doubt <= correlation <= estimated + doubt
  claim if if_sure(estimate(estimated, doubt)) is some(grade) { of(correlation) == grade }

  keeps_order(estimated - doubt, correlation)
  keeps_order(correlation, estimated + doubt)
  same_if_no_difference(unclamped(estimated - doubt), unclamped(estimated + doubt))
}

proof fn keeps_order(lower: F64, higher: F64) {
  require lower <= higher
  claim unclamped(higher) <= unclamped(lower)
}

proof fn same_if_no_difference(a: F64, b: F64) {
  claim if a - b == 0.0 { a == b }
}
