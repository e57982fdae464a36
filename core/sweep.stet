// Goes through the comparison table, whose diagonal k pairs each window i with window i + k. The
// diagonals below the window's size are left out, since their windows overlap.
//
// A pair's grade is always the one that comparing its windows directly would give. The rolled
// covariance only saves that work: nearly always, it shows that the pair is too far apart to
// matter, or leaves just one grade possible. So its rounding errors never reach the result.
//
// The diagonals are swept in rounds. Between those, the threads tell each other how close a match
// they have for each window, so that none of them records pairs that another has beaten.

import parallel
import ./grades
import ./minima { Minima }
import ./walk { Stretch, Table }
import ./windows { Windows }

const growth = 3  // Each round covers this many times as many diagonals as all those before it.

pub fn find_minima(series: [F64], window: Size, threads: Int) -> Minima {
  require 2 <= window <= series.size / 2, threads > 0
  tested claim result.window == window and result.nearest.size == series.size - window + 1

  count = series.size - window + 1
  rescaled = windows.rescaled(series)
  readings = if rescaled is some(moved) { moved[..] } else { series }
  var table = Table.new(series, Windows.new(series, readings, window))

  // A share with few diagonals would be wasted.
  shares = min(threads, (count - window).ceil_div(16))
  var parts = parallel.filled_by(shares, _ => Minima.new(count, window)), start = window
  while start < count {
    end = min(start + max(shares, growth * (start - window)), count)
    parts.parallel_each((share, edit part) => {
      for diagonal in start + share..end by shares {
        table.walk([Stretch { diagonal, start: 0, end: count }], edit part)
      }
    })

    table.narrow_gaps(parts)
    start = end
  }

  var merged = parts.pop() else panic("there are no shares")
  for part in parts { merged.merge(part) }
  merged
}
