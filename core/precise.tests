import ./direct
import ../tests/edges
import ../tests/model { is_flat }
import ../tests/samples { Kind }

// Rolls along two series of one size, with only a share of the bound on each step's error.
fn estimates(a: [F64], b: [F64], window: Size, share: F64 = 1.0) -> List<F64> {
  var roll = Roll.new(a, b, window), all = List<F64>()
  roll.step_error *= share
  for done in 0..=a.size - window by lanes { all.extend(roll.next(done)) }
  all.truncate(a.size - window + 1)
  all
}

// Otherwise the answers would still be right, but slow.
test "it grades every pair, at any level or scale" {
  (kind, window) = (each(Kind.walk, :ramp, :high_level, :huge, :tiny), each(2, 9, 20))
  (a, b) = (samples.stretch(kind, 45, 1), samples.stretch(kind, 45, 2))
  for at, estimate in estimates(a, b, window) {
    expect grades.if_sure(estimate) == direct.grade(a[at..][..window], b[at..][..window])
  }
}

test "it grades each pair before a missing reading, and none from there on" {
  var a = samples.stretch(:walk, 45, 1)
  (b, missing) = (samples.stretch(:walk, 45, 2), each(20..28))
  a[missing] = F64.nan()
  for at, estimate in estimates(a, b, 5) {
    expected = if at + 5 <= missing { direct.grade(a[at..][..5], b[at..][..5]) } else { none }
    expect grades.if_sure(estimate) == expected
  }
}

// Steers the last pair to each side of a grade's edge, and returns how many get the wrong grade.
fn misgraded(a: [F64], b: [F64], window: Size, share: F64) -> Int {
  last = a.size - window
  if [0, last].any(at => is_flat(a[at..][..window]) or is_flat(b[at..][..window])) { return 0 }

  edges.astride(a[last..], b[last..]).count(moved => {
    estimate = estimates(a, b[..last] + moved, window, share)[last]
    grades.if_sure(estimate) is some(grade) and grade != direct.grade(a[last..], moved)
  })
}

test "a pair on the edge of a grade isn't misgraded, with an eighth of the bound" (
  kind: Kind,
  next: Kind,
  other: Kind,
  seed: u8,
) {
  a = samples.joined([(kind, 30), (next, 30)], seed)
  b = samples.stretch(other, 60, Int(seed) + 2)
  (first, second) = if seed % 2 == 0 { (a, b) } else { (b, a) }
  expect misgraded(first, second, [3, 8, 20][seed % 3], share: 0.125) == 0
}

test "nor is it after a swell of any size, where no bound at all would misgrade it" {
  is_first = each(true, false)
  var unbounded = 0
  for shift in 20..60 by 2 {
    (noise, b) = (samples.stretch(:noise, 40, shift), samples.stretch(:noise, 40, shift + 1))
    a = List.filled_by(40, at => noise[at].ldexp(if 10 <= at < 20 { shift } else { 0 }))
    (first, second) = if is_first { (a, b) } else { (b, a) }
    expect misgraded(first, second, 5, share: 0.125) == 0
    unbounded += misgraded(first, second, 5, share: 0.0)
  }

  expect unbounded > 0
}

test "it tells apart pairs that differ only in the last bit of a reading" {
  (a, b) = (samples.stretch(:walk, 200, 1), samples.stretch(:walk, 200, 2))
  both = edges.astride(a[150..], b[150..])
  expect both.size == 2
  for moved in both {
    estimate = estimates(a, b[..150] + moved, 50)[150]
    expect grades.if_sure(estimate) == direct.grade(a[150..], moved)
  }
}
