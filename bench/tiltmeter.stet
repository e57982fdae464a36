// The benchmark's readings: the demo's volcano, as a real instrument would record it.

import random
import ../demo/volcano

// One axis, rounded to 0.01 microradian, with two outages a year filled in by a straight line.
pub fn axis(years: Size, seed: Int) -> List<F64> {
  require years > 0

  var tilt = volcano.simulate(years, seed).tilt.map(reading => (100.0 * reading).round() / 100.0)
  var rng = random.new(seed)
  for _ in 0..2 * years {
    hours = 3 + rng.below(7 * 24 - 2)
    before = rng.below(tilt.size - hours - 1)
    slope = (tilt[before + hours + 1] - tilt[before]) / F64(hours + 1)
    for hour in 1..=hours { tilt[before + hour] = tilt[before] + slope * F64(hour) }
  }

  tilt
}
