// Steers a pair of windows to the edge of a grade, where the slightest error misgrades it.

import ./plain
import ./shapes { Shape }

// Returns two windows that are `b` but for their last readings, which differ only in their last
// bits, and that have different grades against `a`. It's empty if that reading makes no difference.
pub fn astride(a: [F64], b: [F64]) -> List<List<F64>> {
  (rest, shape) = (b[..b.size - 1], Shape.of(a))
  var near = b[b.size - 1], far = near / 2.0 + b[0] / 2.0
  wanted = grade(a, shape, b)
  if grade(a, shape, rest + [far]) == wanted { return [] }

  for _ in 0..60 {
    middle = near / 2.0 + far / 2.0
    if grade(a, shape, rest + [middle]) == wanted { near = middle } else { far = middle }
  }

  [near, far].map(last => rest + [last])
}

// Two windows of 14 readings. The squares of each add up to 2^33, so their correlation is
// 1 - 2^-33, and no estimate can tell which way that rounds.
pub fn exactly_between_grades() -> (List<F64>, List<F64>) {
  rest: List<F64> = [92681.0, 408.0, 19.0, 2.0, 1.0]
  (a, b) = (rest + [0.0, 1.0], rest + [1.0, 0.0])
  (a + a.map(x => -x), b + b.map(x => -x))
}

fn grade(a: [F64], a_shape: Shape, b: [F64]) -> Int { plain.grade(a, a_shape, b, Shape.of(b)) }
