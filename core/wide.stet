// Arithmetic at twice double precision, on eight numbers side by side. Each is the sum of a high
// part and a far smaller low part.
//
// With u as 2^-53, the error of a sum is under 4u² times the sum of its terms' sizes, and that of a
// product, a quotient or a root is under 16u² times its size, unless something underflows.

pub const lanes = 8

pub type Row = [F64; lanes]

pub data Wide { high: Row, low: Row }

pub inline fn Wide.all(x: F64) -> Wide { Wide { high: [x; lanes], low: [0.0; lanes] } }

// The exact sum, by Knuth's method.
pub inline fn Wide.sum_of(a: Row, b: Row) -> Wide {
  var sum = Wide.all(0.0)
  for k in 0..lanes {
    sum.high[k] = a[k] + b[k]
    from_b = sum.high[k] - a[k]
    sum.low[k] = (a[k] - (sum.high[k] - from_b)) + (b[k] - from_b)
  }

  sum
}

// Moves what it can of the low part into the high one.
inline fn Wide.tidied(self) -> Wide {
  var tidy = Wide.all(0.0)
  for k in 0..lanes {
    tidy.high[k] = @high[k] + @low[k]
    tidy.low[k] = @low[k] - (tidy.high[k] - @high[k])
  }

  tidy
}

pub inline fn Wide.plus(self, other: Wide) -> Wide {
  var sum = Wide.sum_of(@high, other.high)
  for k in 0..lanes { sum.low[k] += @low[k] + other.low[k] }
  sum.tidied()
}

pub inline fn Wide.minus(self, other: Wide) -> Wide {
  var negated = Wide.all(0.0)
  for k in 0..lanes {
    (negated.high[k], negated.low[k]) = (-other.high[k], -other.low[k])
  }

  @plus(negated)
}

pub inline fn Wide.times(self, other: Wide) -> Wide {
  var product = Wide.all(0.0)
  for k in 0..lanes {
    product.high[k] = @high[k] * other.high[k]
    lost = @high[k].mul_add(other.high[k], -product.high[k])
    product.low[k] = @high[k].mul_add(other.low[k], @low[k].mul_add(other.high[k], lost))
  }

  product.tidied()
}

pub inline fn Wide.over(self, other: Wide) -> Wide {
  var quotient = Wide.all(0.0)
  for k in 0..lanes {
    rough = @high[k] / other.high[k]
    rest = (-rough).mul_add(other.high[k], @high[k]) + (-rough).mul_add(other.low[k], @low[k])
    (quotient.high[k], quotient.low[k]) = (rough, rest / other.high[k])
  }

  quotient.tidied()
}

pub inline fn Wide.sqrt(self) -> Wide {
  var root = Wide.all(0.0)
  for k in 0..lanes {
    rough = @high[k].sqrt()
    rest = (-rough).mul_add(rough, @high[k]) + @low[k]
    (root.high[k], root.low[k]) = (rough, rest / (2.0 * rough))
  }

  root.tidied()
}

// The last lane, in every lane.
pub inline fn Wide.last(self) -> Wide {
  Wide { high: [@high[lanes - 1]; lanes], low: [@low[lanes - 1]; lanes] }
}

// Each lane plus all those before it.
pub inline fn Wide.running_sums(self) -> Wide { @add_shifted(1).add_shifted(2).add_shifted(4) }

inline fn Wide.add_shifted(self, shift: Size) -> Wide {
  @plus(Wide { high: shifted(@high, shift), low: shifted(@low, shift) })
}

// The same, in double precision.
pub inline fn running_sums(steps: Row) -> Row {
  add_shifted(add_shifted(add_shifted(steps, 1), 2), 4)
}

inline fn add_shifted(xs: Row, shift: Size) -> Row {
  var sums = shifted(xs, shift)
  for k in 0..lanes { sums[k] += xs[k] }
  sums
}

inline fn shifted(xs: Row, shift: Size) -> Row {
  var moved = [0.0; lanes]
  for k in 0..lanes {
    moved[k] = if k >= shift { xs[k - shift] } else { 0.0 }
  }

  moved
}
