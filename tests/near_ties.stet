// Checks that five years of readings take seconds even if nearly all their pairs all but tie. These
// are the slowest that we know of, and take as long as all of ./speed does.

import ../demo/volcano { hours_per_year }
import ./samples
import ./timing { check_profile }

const size = 5 * hours_per_year

fn main() {
  drift = List.filled_by(size, hour => (12.34567 * F64(hour)).round() / 100.0)
  check_profile("a drift, read to two places", drift, hours_per_year, 60s)

  decay = List.filled_by(size, hour => (690.0 - F64(hour) / 32.0).exp())
  check_profile("one long decay", decay, hours_per_year, 80s)

  for window in [24, 720, hours_per_year] {
    check_profile("pairs at the edge of a grade", samples.at_an_edge(size, window, 1), window, 90s)
  }
}
