// Steers a pair of windows to the edge of a grade, where the slightest error misgrades it.

import ./plain
import ./shapes { Shape }

// Returns two windows that are `b` but for their last readings, which differ only in their last
// bits, and that have different grades against `a`. It's empty if that reading makes no difference.
pub fn astride(a: [F64], b: [F64]) -> List<List<F64>> {
  (rest, shape) = (b[..b.size - 1], Shape.of(a))
  var near = b[b.size - 1], far = near / 2.0 + b[0] / 2.0
  wanted = grade(a, shape, b)
  if grade(a, shape, rest + [far]) == wanted { return [] }

  for _ in 0..60 {
    middle = near / 2.0 + far / 2.0
    if grade(a, shape, rest + [middle]) == wanted { near = middle } else { far = middle }
  }

  [near, far].map(last => rest + [last])
}

fn grade(a: [F64], a_shape: Shape, b: [F64]) -> Int { plain.grade(a, a_shape, b, Shape.of(b)) }
