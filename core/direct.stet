// Compares two windows directly, in whole numbers. This defines a pair's grade. Nothing is rounded
// before the grade itself, so pairs that are equally close always have the same one. It's slow, and
// the sweep only needs it where every estimate leaves a grade in doubt.
//
// The claims need this to be proved to return, which std's big integers aren't. So a number here is
// a list of 32-bit digits, lowest first, in two's complement. All have room for the largest result.

import ./grades { Grade }

type Mantissa = Int where -(1 << 53) <= it <= 1 << 53
type Shift = Int where 0 <= it <= 2200

// The whole number mantissa * 2^shift.
data Reading { mantissa: Mantissa, shift: Shift }

const one = Reading { mantissa: 1, shift: 0 }

// The readings must be finite, and neither window may be flat.
pub fn grade(a: [F64], b: [F64]) -> Grade {
  require a.size == b.size

  // A sum of readings has under shift + 102 bits. The largest result has four of those as factors,
  // and two of 34 bits.
  (x, y) = (whole_numbers(a), whole_numbers(b))
  digits = (4 * (max(widest_shift(x), widest_shift(y)) + 102) + 2 * 34).ceil_div(32)
  shared = covariance(x, y, digits)
  variances = product(covariance(x, x, digits), covariance(y, y, digits))

  // The correlation is shared / sqrt(variances). It has grade g or a lower one if it's above
  // (worst - 2g - 1) / worst. Squaring both sides, with their signs, does away with the root.
  square = multiple(product(shared, shared), grades.worst)
  factor = if is_negative(shared) { -grades.worst } else { grades.worst }
  var low: Grade = 0, high: Grade = grades.worst
  while low < high {
    middle = (low + high) / 2
    edge = grades.worst - 2 * middle - 1
    var difference = multiple(multiple(variances, edge), edge.abs())
    add_multiple(edit difference, square, -factor)
    if is_negative(difference) { high = middle } else { low = middle + 1 }
  }

  low
}

// The readings, all multiplied by one power of 2.
fn whole_numbers(window: [F64]) -> List<Reading> {
  claim result.size == window.size

  var readings = window.map(reading => {
    (fraction, exponent) = reading.frexp()
    mantissa = fraction.ldexp(53).to_int_clamped(-(1 << 53), 1 << 53)
    Reading { mantissa, shift: exponent + 1100 }
  })

  var lowest = widest_shift(readings)
  for reading in readings { lowest = min(lowest, reading.shift) }
  for edit reading in readings { reading.shift -= lowest }
  readings
}

fn widest_shift(readings: [Reading]) -> Shift {
  var widest: Shift = 0
  for reading in readings { widest = max(widest, reading.shift) }
  widest
}

// The sum of the products of the deviations from the means, times the number of readings.
fn covariance(x: [Reading], y: [Reading], digits: Size) -> List<u32> {
  require x.size == y.size, digits <= 300

  zero = List.filled(digits, u32(0))
  var x_sum = copy zero, y_sum = copy zero, products = copy zero
  for k in 0..x.size {
    add_product(edit x_sum, x[k], one)
    add_product(edit y_sum, y[k], one)
    add_product(edit products, x[k], y[k])
  }

  var total = multiple(products, x.size)
  add_multiple(edit total, product(x_sum, y_sum), -1)
  total
}

fn add_product(edit sum: [u32], a: Reading, b: Reading) {
  shift = a.shift + b.shift
  moved = i128(a.mantissa.abs()) * i128(1 << (shift % 32))
  digits = [u32.wrap(moved), u32.wrap(moved >> 32), u32.wrap(moved >> 64)]
  add_multiple(edit sum, digits, if a.mantissa < 0 { -b.mantissa } else { b.mantissa }, shift / 32)
}

fn product(a: [u32], b: [u32]) -> List<u32> {
  var total = List.filled(a.size, u32(0))
  for place, digit in b { add_multiple(edit total, a, digit, place) }
  total
}

fn multiple(a: [u32], factor: Int) -> List<u32> {
  var total = List.filled(a.size, u32(0))
  add_multiple(edit total, a, factor)
  total
}

// Adds a * factor, moved up by `place` digits. If `a` has too few digits, the rest are 0.
fn add_multiple(edit sum: [u32], a: [u32], factor: Int, place: Size = 0) {
  var carry = i128(0)
  for at in place..sum.size {
    if at - place >= a.size and carry == 0 { return }
    carry = carry +% i128(sum[at]) +% i128(a.get(at - place) else 0) * i128(factor)
    sum[at] = u32.wrap(carry)
    carry >>= 32
  }
}

fn is_negative(a: [u32]) -> Bool { a.last() is some(top) and top >= 1 << 31 }
