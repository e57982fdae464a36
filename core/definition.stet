// What the profile has to be, for claims to use. It knows nothing of rolling, screens or threads.

pub spec fn is_flat(series: [F64], window: Int, at: Int) -> Bool {
  0 <= at and at + window <= series.size and every k in at..at + window { series[k] == series[at] }
}

// Whether there are windows at both positions, and they neither overlap nor are flat.
pub spec fn may_match(series: [F64], window: Int, a: Int, b: Int) -> Bool {
  0 <= min(a, b)
    and min(a, b) + window <= max(a, b) <= series.size - window
    and not is_flat(series, window, a)
    and not is_flat(series, window, b)
}
