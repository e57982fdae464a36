// Takes readings out of a series, for tests. Each function takes its series and doesn't copy it, so
// that ./resources can use one without raising its peak memory.

import random

// For a test's parameter: one reading that's missing by itself, and up to two outages. Each starts
// some number of 256ths of the way along.
pub data Outages { single: u8, more: MoreOutages }

type Length = Int where 1 <= it <= 30
type MoreOutages = List<(u8, Length)> where it.size <= 2

pub fn Outages.applied_to(self, take complete: List<F64>) -> List<F64> {
  var series = complete
  take_out(edit series, Int(@single) * series.size / 256, 1)
  for (place, size) in @more { take_out(edit series, Int(place) * series.size / 256, size) }
  series
}

// Takes out the last `size` readings of every `period`.
pub fn periodic(take complete: List<F64>, size: Size, period: Size) -> List<F64> {
  var series = complete
  for start in period - size..series.size by period { take_out(edit series, start, size) }
  series
}

// Takes out from 1 to `most` stretches of up to 512 readings, most of them short.
pub fn scattered(take complete: List<F64>, most: Size, seed: Int) -> List<F64> {
  var rng = random.new(seed), series = complete
  for _ in 0..=rng.below(most) {
    start = rng.below(series.size)
    take_out(edit series, start, 1 + rng.below(1 << rng.below(10)))
  }

  series
}

fn take_out(edit series: [F64], start: Size, size: Size) {
  series[start..min(start + size, series.size)].fill(F64.nan())
}
