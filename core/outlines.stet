// A cheap stand-in for each group of neighbouring windows, which can show that two groups are too
// far apart for any of their pairs to matter.
//
// The group at position p is the `stride` windows from p on. Its outline is made from the readings
// that they all share, by summing those in blocks and subtracting the blocks' mean. That's a
// projection, so it can only shorten a vector. Say that windows a and b have a correlation r > 0.
// Then a's deviations are a positive multiple of b's, plus a remainder whose square is 1 - r² times
// a's. The same goes for their outlines A and B, with a remainder R that's no longer. So unless R
// is longer than A, the covariance A·B is at least sqrt(|A|² - |R|²) times |B|. That root, for the
// longest R of any match that would matter to the group, is A's *bar*. |A| is its spread.

import math
import parallel
import ./layout
import ./shares
import ./walk { Table }
import ./windows { Windows }

pub const max_stride = 64

// The lists go on this far past the last window, so that a band can run off the table's edge.
const padding = layout.width + max_stride

const piece_size = 2048  // A thread works on this many outlines at a time.
const lanes = 16

// Outlines are scaled so that a typical window's spread is 1. Their products stay in an F32's
// range, since a number under `least` becomes 0, and a window over `most` is given an infinite
// error.
const least = 1.0.ldexp(-62)
const most = 1.0.ldexp(50)

// The spread and the bar of a group with nothing to match, which no ordinary covariance reaches.
const out_of_reach = F32(1.0.ldexp(60))

pub data Grain { stride: Size, block: Size }
  where 1 <= block <= stride <= max_stride and stride % block == 0

// Each outline is then its one window.
pub const finest = Grain { stride: 1, block: 1 }

// The number of blocks in an outline.
pub fn Grain.blocks(self, window: Size) -> Int { (window - @stride + 1) / @block }

// The number of readings in those blocks.
pub fn Grain.length(self, window: Size) -> Int {
  shared = window - @stride + 1
  shared - shared % @block
}

// Whether the outlines of such windows would have two blocks, which it takes to make a shape.
pub fn Grain.suits(self, window: Size) -> Bool { @stride - 1 + 2 * @block <= window }

pub type Outlines {
  pub readonly window: Size,
  pub readonly count: Size,
  pub readonly grain: Grain,
  // What a window's spread is multiplied by, and what a block's sum is.
  unit: F64,
  pub readonly scale: F64,
  // By Welford's update, moving two outlines on by a block takes the product of their `first`s out
  // of their covariance, and adds that of the new ones' `last`s.
  pub readonly first: List<F32>,
  pub readonly last: List<F32>,
  pub readonly spreads: List<F32>,
  pub readonly bars: List<F32>,
  // The error of a step is under 2^-24 times the root of the product of its outlines' weights. This
  // has the largest of each 16.
  weights: List<F64>,
  // The gaps that the bars were set from.
  pub readonly gaps: ProofOnly<List<F32>>,
}
  where grain.suits(window)
    and window <= shares.most_items
    and count + padding <= first.size
    and last.size == first.size
    and spreads.size == first.size
    and bars.size == first.size
    and lanes * weights.size == first.size

// Whether these are the outlines of that many windows of that size.
pub fn Outlines.fit(self, measured: Windows) -> Bool {
  @window == measured.size and @count == measured.count()
}

pub fn Outlines.new(table: Table, grain: Grain) -> Outlines {
  require grain.suits(table.windows.size)
  claim result.fit(table.windows) and result.grain == grain

  size = (table.windows.count() + padding).round_up(lanes)
  var sketches = Outlines {
    window: table.windows.size,
    count: table.windows.count(),
    grain,
    unit: 1.0 / typical_spread(table.windows),
    scale: 0.0,
    first: List.filled(size, F32(0)),
    last: List.filled(size, F32(0)),
    spreads: List.filled(size, out_of_reach),
    bars: List.filled(size, out_of_reach),
    weights: List.filled(size / lanes, 0.0),
    gaps: proof_only([]),
  }

  sketches.redraw(table, grain)
  sketches
}

// Changes the grain, without taking more memory.
pub fn Outlines.redraw(edit self, table: Table, grain: Grain) {
  require grain.suits(table.windows.size)
  require @fit(table.windows)
  claim @grain == grain and identical(@gaps, table.gaps)

  measured = table.windows
  unit = @unit
  (@grain, @scale) = (grain, scale_of(unit, grain))
  edit first = @first[..]
  edit last = @last[..]
  edit spreads = @spreads[..]
  edit weights = @weights[..]
  share = shares.size(measured.count().ceil_div(lanes), measured.threads, piece_size / lanes)
  parallel.each_index(measured.count().ceil_div(lanes).ceil_div(share), index => {
    edit own_first = first.chunk_up_to(index, lanes * share)
    edit own_last = last.chunk_up_to(index, lanes * share)
    edit own_spreads = spreads.chunk_up_to(index, lanes * share)
    edit own_weights = weights.chunk_up_to(index, share)
    start = lanes * index * share
    draw(
      measured,
      grain,
      unit,
      start,
      edit own_first,
      edit own_last,
      edit own_spreads,
      edit own_weights,
    )
  })

  @set_bars(table)
}

fn scale_of(unit: F64, grain: Grain) -> F64 { unit / F64(grain.block).sqrt() }

// Draws the outlines from `start` on, as far as there's room for them.
fn draw(
  measured: Windows,
  grain: Grain,
  unit: F64,
  start: Size,
  edit first: [F32],
  edit last: [F32],
  edit spreads: [F32],
  edit weights: [F64],
) {
  require grain.suits(measured.size)
  require last.size == first.size, spreads.size == first.size, lanes * weights.size == first.size

  for at in 0..min(first.size, measured.count() - start) by piece_size {
    invariant at % lanes == 0

    (here, end) = (start + at, min(at + piece_size, first.size))
    edit some_first = first[at..end]
    edit some_last = last[at..end]
    edit some_spreads = spreads[at..end]
    count = min(end - at, measured.count() - here)
    if grain == finest {
      copy_windows(measured, unit, here, count, edit some_first, edit some_last, edit some_spreads)
    } else {
      piece = Piece.new(measured, grain, scale_of(unit, grain), here, count)
      piece.sketch(edit some_first, edit some_last, edit some_spreads)
    }

    edit some_weights = weights[at / lanes..]
    weigh(measured, unit, here, some_first[..count], some_last, some_spreads, edit some_weights)
    mark_left_out_groups(measured, grain.stride, here, edit some_spreads)
  }
}

// The error of rolling over the outlines in start..end on each side of a diagonal is under the
// product of the two sides' error weights, by the Cauchy-Schwarz inequality.
pub inline fn Outlines.error_weight(self, start: Size, end: Size) -> F64 {
  require start <= end <= @first.size

  steps_per_weight = F64(lanes.ceil_div(@grain.block))
  total = steps_per_weight * math.sum(@weights[start / lanes..end.ceil_div(lanes)])

  // Each step also rounds the error that's been added in.
  compounding = (F64(end - start) * 1.0.ldexp(-22)).exp()
  (1.01 * 1.0.ldexp(-24) * compounding * total).sqrt()
}

// Sets each outline's bar from the gaps of the windows in its group.
pub fn Outlines.set_bars(edit self, table: Table) {
  require @fit(table.windows)
  claim identical(@gaps, table.gaps)

  @gaps = proof_only(table.gaps)
  (spreads, stride, unit) = (@spreads[..], @grain.stride, @unit)
  count = table.windows.count()
  @bars[..count].parallel_chunks(
    shares.size(count, table.windows.threads, piece_size),
    (start, edit bars) => {
      for at in 0..bars.size by piece_size {
        size = min(piece_size, bars.size - at)
        remainders = longest_remainders(table, start + at, size, stride, unit)
        subtract_remainders(spreads[start + at..][..size], remainders, edit bars[at..at + size])
      }
    },
  )
}

fn typical_spread(measured: Windows) -> F64 {
  var sample = List<F64>()
  for at in 0..measured.count() by measured.count().ceil_div(64) {
    if measured.usual.spreads[at] > 0.0 { sample.push(measured.usual.spreads[at]) }
  }

  sample.sort()
  if sample.is_empty() { 1.0 } else { sample[sample.size / 2] }
}

// The blocks for `count` outlines, from `start` on. The scaled sum of the block at k is kept in two
// parts, levels[k] * block * scale + wiggles[k], so that a high level doesn't round a wiggle away.
type Piece {
  count: Size,
  grain: Grain,
  blocks: Size,
  scale: F64,
  levels: List<F64>,
  wiggles: List<F64>,
}
  where count <= piece_size
    and 2 <= blocks <= shares.most_items
    and wiggles.size == (count + lanes - 1) / lanes * lanes + (blocks - 1) * grain.block
    and levels.size >= wiggles.size

simd fn Piece.new(measured: Windows, grain: Grain, scale: F64, start: Size, count: Size) -> Piece {
  require grain.suits(measured.size), 0 < count <= piece_size, start + count <= measured.count()
  claim result.count == count

  blocks = grain.blocks(measured.size)
  size = count.round_up(lanes) + (blocks - 1) * grain.block
  var levels =
    copy measured.usual.readings()[start + grain.stride - 1..].first_items(size + grain.block)
  levels.grow_to(size + grain.block, levels[levels.size - 1])
  var wiggles = List.filled(size, 0.0)
  for k in 1..grain.block {
    (these, later) = (levels[..wiggles.size], levels[k..k + wiggles.size])
    for at, edit wiggle in wiggles { wiggle += (later[at] - these[at]) * scale }
  }

  Piece { count, grain, blocks, scale, levels, wiggles }
}

simd fn Piece.sketch(self, edit first: [F32], edit last: [F32], edit spreads: [F32]) {
  require @count <= first.size,
    first.size % lanes == 0,
    last.size == first.size,
    spreads.size == first.size

  (block, level_scale) = (@grain.block, @scale * F64(@grain.block))
  (share, welford) = (1.0 / F64(@blocks), (F64(@blocks) / F64(@blocks - 1)).sqrt())
  for at in 0..@count by lanes {
    (anchors, first_wiggles) = (@levels[at..at + lanes], @wiggles[at..at + lanes])
    var sums = [0.0; lanes], squares = [0.0; lanes], deviations = [0.0; lanes]
    for t in 0..@blocks {
      (level, wiggle) = (@levels[at + t * block..][..lanes], @wiggles[at + t * block..][..lanes])
      for k in 0..lanes {
        sums[k] += (level[k] - anchors[k]).mul_add(level_scale, wiggle[k])
      }
    }

    for t in 0..@blocks {
      (level, wiggle) = (@levels[at + t * block..][..lanes], @wiggles[at + t * block..][..lanes])
      for k in 0..lanes {
        deviations[k] = (level[k] - anchors[k]).mul_add(level_scale, wiggle[k]) - share * sums[k]
        squares[k] = deviations[k].mul_add(deviations[k], squares[k])
      }
    }

    edit some_first = first[at..at + lanes]
    edit some_last = last[at..at + lanes]
    edit some_spreads = spreads[at..at + lanes]
    for k in 0..lanes {
      some_first[k] = narrowed(welford * (first_wiggles[k] - share * sums[k]))
      some_last[k] = narrowed(welford * deviations[k])
      some_spreads[k] = narrowed(squares[k].sqrt())
    }
  }
}

// The finest outlines, whose means and spreads are already known.
simd fn copy_windows(
  measured: Windows,
  unit: F64,
  start: Size,
  count: Size,
  edit first: [F32],
  edit last: [F32],
  edit spreads: [F32],
) {
  require start + count <= measured.count()
  require count <= first.size, count <= last.size, count <= spreads.size

  (firsts, lasts) = (
    measured.usual.readings()[start..][..count],
    measured.usual.readings()[start + measured.size - 1..][..count],
  )
  (means, whole) =
    (measured.usual.means[start..][..count], measured.usual.spreads[start..][..count])
  weight = unit * (F64(measured.size) / F64(measured.size - 1)).sqrt()
  for k, edit x in first[..count] { x = narrowed(-means[k] * weight) }
  for k, edit x in last[..count] { x = narrowed((lasts[k] - firsts[k] - means[k]) * weight) }
  for k, edit x in spreads[..count] { x = narrowed(whole[k] * unit) }
}

inline fn narrowed(x: F64) -> F32 {
  F32(if x.abs() < least { 0.0 } else { x })
}

simd fn weigh(
  measured: Windows,
  unit: F64,
  start: Size,
  first: [F32],
  last: [F32],
  spreads: [F32],
  edit weights: [F64],
) {
  require start + first.size <= measured.count()
  require first.size <= last.size, first.size <= spreads.size, first.size <= lanes * weights.size

  // The sums in double precision, here and where a tile starts, are off by under
  // 2^-39 + m^1.5 * 2^-50 times the windows' spreads. The floor is for numbers under `least`.
  share = 1.0.ldexp(-14) + F64(measured.size).pow(1.5) * 1.0.ldexp(-25)
  floor = 1.0.ldexp(-56)
  whole = measured.usual.spreads[start..][..first.size]
  (a, b, c) = (first[..whole.size], last[..whole.size], spreads[..whole.size])
  var all_weights = List.filled(whole.size, 0.0)
  for k, edit weight in all_weights {
    // A step rounds two covariances, and both factors of two products.
    own = 2.0 * (F64(a[k]).powi(2) + F64(b[k]).powi(2) + F64(c[k]).powi(2))
    spread = whole[k] * unit
    weight = if spread < most { own + share * spread * spread + floor } else { F64.infinity() }
  }

  for at in 0..all_weights.size by lanes {
    var heaviest = 0.0
    for weight in all_weights[at..].first_items(lanes) {
      heaviest = if weight > heaviest { weight } else { heaviest }
    }

    weights[at / lanes] = heaviest
  }
}

// Puts each group out of reach if its windows are all left out, or past the last one.
fn mark_left_out_groups(measured: Windows, stride: Size, start: Size, edit spreads: [F32]) {
  require start <= measured.count()

  left_out = measured.left_out[start..]
  for k, is_out in left_out.first_items(spreads.size) {
    if is_out and not left_out[k..].first_items(stride).has(false) { spreads[k] = out_of_reach }
  }

  spreads[min(left_out.size, spreads.size)..].fill(out_of_reach)
}

// For `count` groups from `start` on, the square of the longest remainder that would matter.
simd fn longest_remainders(
  table: Table,
  start: Size,
  count: Size,
  stride: Size,
  unit: F64,
) -> List<F64> {
  require start + count <= table.windows.count(), stride <= max_stride
  claim result.size == count

  // The margin covers rounding the spreads and the bars, and their products.
  margin = 1.0.ldexp(-20) + F64(table.windows.size) * 1.0.ldexp(-48)
  gaps = table.gaps[start..].first_items(count + stride)
  spreads = table.windows.usual.spreads[start..start + gaps.size]
  var squares = List.filled(count + stride, 0.0)
  for at, edit square in squares[..gaps.size] {
    (gap, spread) = (F64(gaps[at]), spreads[at] * unit)
    known = spread * spread * (gap * (2.0 - gap) + margin)
    square = if gap < 0.0 {
      0.0
    } else if (gap < 1.0) & (known >= 0.0) {
      known
    } else {
      F64.infinity()
    }
  }

  var longest = copy squares[..count]
  for k in 1..stride {
    later = squares[k..k + longest.size]
    for at, edit square in longest {
      square = if later[at] > square { later[at] } else { square }
    }
  }

  longest
}

// If the remainder may be the longer, the bar is below any covariance.
simd fn subtract_remainders(spreads: [F32], remainders: [F64], edit bars: [F32]) {
  require spreads.size == bars.size, remainders.size == bars.size

  for at, edit bar in bars {
    square = F64(spreads[at]) * F64(spreads[at]) - remainders[at]
    bar = if square > 0.0 { F32(square.sqrt()) } else { -2.0 * spreads[at] }
  }
}
