// Rolls the covariance of normalised windows down neighbouring diagonals, one in each vector lane.
//
// A step from windows (i - 1, j - 1) to (i, j) takes out the first readings, rescales what's left
// for the new windows' spreads, and adds their last readings. Each lane also carries a bound on the
// rounding error that has built up, so that its user knows when to compare the windows afresh.

import ./shapes { Shape }

pub const lanes = 16

// Twice what one step can add to the error. Each of the four terms in a step is at most 1 and is
// off by under 13u, and the step's own arithmetic adds under 8u, so that's 60u before the doubling.
const step_error = 64.0 * F64.epsilon()

// What each window contributes to a step. The lists go on past the last window, as if with flat
// ones, so that a band can run off the table's edge.
pub type Terms { first: List<F64>, last: List<F64>, carry: List<F64> }
  where last.size == first.size and carry.size == first.size

pub fn Terms.new(series: [F64], window: Size, shapes: [Shape]) -> Terms {
  require window >= 2, shapes.size == series.size - window + 1

  // By Welford's update, one pair of readings accounts for m / (m - 1) times the product of their
  // deviations. Each side takes the root of that factor.
  weight = (F64(window) / F64(window - 1)).sqrt()
  size = shapes.size + lanes
  var first = List.filled(size, 0.0), last = List.filled(size, 0.0), carry = List.filled(size, 0.0)
  for at, shape in shapes {
    first[at] = weight * shape.normalise(series[at])
    last[at] = weight * shape.normalise(series[at + window - 1])
    if at > 0 { carry[at] = shapes[at - 1].magnification_of(shape) }
  }

  Terms { first, last, carry }
}

// Lane k is at the pair of windows (row, row + diagonal + k). Its true covariance is within its
// drift of the one here. If either is a NaN or an infinity, nothing is known about it.
pub type Band {
  pub readonly diagonal: Size,
  pub readonly row: Size,
  pub readonly covariance: [F64; lanes],
  pub readonly drift: [F64; lanes],
}

// Starts at the top row, with nothing known.
pub fn Band.new(diagonal: Size) -> Band {
  Band { diagonal, row: 0, covariance: [0.0; lanes], drift: [F64.infinity(); lanes] }
}

// Restarts a lane from a covariance that's within `error` of the true one.
pub fn Band.restart(edit self, lane: Size, covariance: F64, error: F64) {
  require lane < lanes

  @covariance[lane] = covariance
  @drift[lane] = error + step_error
}

// Rolls on to the next row in which some pair's covariance may reach the bar of one of its windows.
// Returns a bit for each such lane, or 0 if the band has run off the table.
pub simd fn Band.advance(edit self, terms: Terms, bars: [F64]) -> u64 {
  require bars.size == terms.first.size

  (first, last, carry) = (terms.first[..], terms.last[..], terms.carry[..])
  var covariance = @covariance, drift = @drift, reached: u64 = 0, i = @row
  var j = i + @diagonal
  while reached == 0 and j + 1 + lanes < bars.size {
    for k in 0..lanes {
      rescale = carry[i + 1] * carry[j + 1 + k]
      overlap = (-first[i]).mul_add(first[j + k], covariance[k])
      covariance[k] = overlap.mul_add(rescale, last[i + 1] * last[j + 1 + k])
      drift[k] = drift[k].mul_add(rescale, step_error)
    }

    i += 1
    j += 1
    for k in 0..lanes {
      bar = if bars[i] < bars[j + k] { bars[i] } else { bars[j + k] }

      // It's this way round so that a NaN counts as reaching the bar.
      reached |= if covariance[k] + drift[k] < bar { 0 } else { u64(1) << k }
    }
  }

  (@covariance, @drift, @row) = (covariance, drift, i)
  reached
}
