import ./direct
import ./minima { Minima }
import ../tests/samples { Kind }

const grains = [
  finest,
  Grain { stride: 2, block: 1 },
  Grain { stride: 4, block: 2 },
  Grain { stride: 8, block: 4 },
]

// An outline, worked out as the top of outlines.stet describes it.
fn plain_outline(measured: Windows, sketches: Outlines, at: Size) -> List<F64> {
  block = sketches.grain.block
  shared = measured.usual.readings()[at + sketches.grain.stride - 1..at + measured.size]
  sums = List.filled_by(shared.size / block, t => {
    math.exact_sum(shared[t * block..][..block].map(x => x - shared[0])) * sketches.scale
  })

  mean = math.exact_sum(sums) / F64(sums.size)
  sums.map(sum => sum - mean)
}

// Gives windows i and j the gaps that their own pair would. Returns how far the covariance of each
// pair of groups that has them is above the bar, at the least, as a share of the product of the
// groups' spreads. It's none if rounding errors or the bar would flag them anyway.
fn clearance(series: [F64], window: Size, grain: Grain, i: Size, j: Size) -> F64? {
  var table = Table.new(series, window)
  count = table.windows.count()
  if table.windows.is_left_out(i) or table.windows.is_left_out(j) { return none }

  var minima = Minima.new(count, window)
  minima.record(i, j, direct.grade(series[i..i + window], series[j..j + window]))
  table.narrow_gaps([minima])
  for (start, end) in [(0, i), (i + 1, j), (j + 1, count)] { table.set_gaps(start, end, 0.0) }
  sketches = Outlines.new(table, grain)

  var found = List<F64>()
  for back in 0..min(grain.stride, i + 1) {
    (p, q) = (i - back, j - back)
    spreads = [p, q].map(at => F64(sketches.spreads[at]))
    if not spreads.all(spread => 1e-10 < spread < 1e10) { continue }

    // Either window's bar has to let the pair through, since the other may have a better match.
    bar = max(sketches.bars[p] * sketches.spreads[q], sketches.spreads[p] * sketches.bars[q])
    (a, b) = (plain_outline(table.windows, sketches, p), plain_outline(table.windows, sketches, q))
    found.push((math.dot(a, b) - F64(bar)) / (spreads[0] * spreads[1]))
  }

  found.min()
}

// Rounding a bar, the spreads and their product can cost 2^-22.
const spare = 1.0.ldexp(-23)

test "a pair clears the bar that its own grade sets" (kind: Kind, next: Kind, seed: u8) {
  series = samples.joined([(kind, 50), (next, 40)], seed)
  (i, j) = (Int(seed) % 20, 44 + Int(seed) % 23)
  if clearance(series, 24, grains[each(0..4)], i, j) is some(height) { expect height > spare }
}

// These pulses are level within each block, and the readings around them are at their mean. So
// their outlines lose nothing, and the bound is as tight as it can be.
test "even if its outlines lose nothing, and then only just" (seed: u8, difference: u8) {
  grain = grains[each(0..4)]
  shape = samples.stretch(:noise, 4, seed)
  blur =
    samples.stretch(:noise, 4, Int(seed) + 1).map(x => x * 0.1 * 0.5.powi(Int(difference) % 24))
  var series = List.filled(128, 0.0)
  for k in 0..4 * grain.block {
    (a, b) = (shape[k / grain.block], shape[k / grain.block] + blur[k / grain.block])
    at = 7 + grain.stride + k
    (series[at], series[at + 4 * grain.block]) = (a, -a)
    (series[at + 64], series[at + 64 + 4 * grain.block]) = (3.0 * b, -3.0 * b)
  }

  height = clearance(series, 48, grain, 8, 72) else panic("the pulses weren't screened")
  expect spare < height < 1e-5
}
