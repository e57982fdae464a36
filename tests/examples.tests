// Small profiles whose answers can be worked out by hand. Their window is 4.

import motifs { Profile }

pub const missing = F64.nan()
pub const infinite = F64.infinity()

pub fn profile_of(series: [F64]) -> Profile {
  motifs.profile(series, window: 4, threads: 3) catch e { panic("{e}") }
}

pub fn ten_copies() -> Profile {
  profile_of(List.filled_by(40, at => [0.0, 1.0, 3.0, 2.0][at % 4]))
}

pub fn flat_ends() -> Profile { profile_of(floats([5, 5, 5, 5, 5, 1, 4, 2, 8, 8, 8, 8])) }

// Windows 8 and 16 have the same shape, 4 is like 12, and 0 is like 20.
const lookalike_readings = [0, 2, 9, 6, 9, 0, 8, 1, 0, 3, 9, 4, 9, 0, 9, 0, 1, 7, 19, 9, 0, 1, 9, 8]

pub fn lookalikes() -> Profile { profile_of(floats(lookalike_readings)) }

// The same with reading 9 missing, which leaves out windows 6 to 9.
pub fn broken_lookalikes() -> Profile {
  var series = floats(lookalike_readings)
  series[9] = missing
  profile_of(series)
}

pub fn floats(readings: [Int]) -> List<F64> { readings.map(x => F64(x)) }
