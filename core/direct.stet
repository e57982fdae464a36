// Compares two windows directly, in whole numbers of any size. This defines a pair's grade. Nothing
// is rounded before the grade itself, so pairs that are equally close always have the same one.
// It's slow, and the sweep only needs it where every estimate leaves a grade in doubt.

import big { Integer }
import ./grades { Grade }

// The readings must be finite, and neither window may be flat.
pub fn grade(a: [F64], b: [F64]) -> Grade {
  require a.size == b.size
  claim never panics
  claim terminates

  (x, y) = (whole_numbers(a), whole_numbers(b))
  (shared, variances) = (covariance(x, y), times(covariance(x, x), covariance(y, y)))

  // The correlation is shared / sqrt(variances). It has grade g or a lower one if it's above
  // (worst - 2g - 1) / worst. Squaring both sides, with their signs, does away with the root.
  scaled = signed_square(shared.mul_int(grades.worst))
  var low: Grade = 0, high: Grade = grades.worst
  while low < high {
    middle = (low + high) / 2
    edge = times(variances, signed_square(Integer.from_int(grades.worst - 2 * middle - 1)))
    if scaled.compare(edge) > 0 { high = middle } else { low = middle + 1 }
  }

  low
}

// The readings, all multiplied by one power of 2.
fn whole_numbers(window: [F64]) -> List<Integer> {
  claim result.size == window.size

  parts = window.map(reading => reading.frexp())
  lowest = parts.map(((_, exponent)) => exponent).min() else return []
  parts.map(((fraction, exponent)) => {
    Integer.from_int(fraction.ldexp(53).to_int_clamped(-(1 << 53), 1 << 53)).shl(exponent - lowest)
  })
}

// The sum of the products of the deviations from the means, times the number of readings.
fn covariance(x: [Integer], y: [Integer]) -> Integer {
  require x.size == y.size

  var x_sum = Integer.from_int(0), y_sum = Integer.from_int(0), products = Integer.from_int(0)
  for k in 0..x.size {
    x_sum = x_sum.add(x[k])
    y_sum = y_sum.add(y[k])
    products = products.add(times(x[k], y[k]))
  }

  products.mul_int(x.size).sub(times(x_sum, y_sum))
}

fn signed_square(n: Integer) -> Integer { times(n, n.abs()) }

// Long multiplication. Integer.mul is recursive, so it can't be proved not to run out of stack.
fn times(a: Integer, b: Integer) -> Integer {
  var product = Integer.from_int(0)
  for limb in reverse b.magnitude.limbs {
    for digit in [u32(limb >> 32), u32.wrap(limb)] {
      product = product.shl(32).add(a.mul_int(digit))
    }
  }

  if b.negative { product.neg() } else { product }
}
