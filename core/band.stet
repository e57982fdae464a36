// Rolls the covariance of outlines down a band of neighbouring diagonals, in single precision, and
// flags the stretches in which some pair might matter. ./layout says which is where.
//
// A band is rolled a tile at a time. Each starts afresh, with a bound on all of its rounding errors
// added in, so the rolled covariance is never below the true one.

import masks
import ./layout {
  column_sets, column_step, drop, lanes, skew, span, staggered_rows, top, vectors, width,
  words_per_group,
}
import ./outlines { Outlines }
import ./runs { Run, Tile }
import ./walk { Stretch }
import ./windows { Windows }

// The number of rows in a tile. A taller one needs fewer fresh starts, but has more error.
pub fn tile_height(sketches: Outlines) -> Size {
  claim result > 0

  block = sketches.grain.block
  length = sketches.grain.length(sketches.window)
  max(512 * block, min(8 * length, 4096 * block + 2 * length)).round_up(sketches.grain.stride)
}

// One thread's workspace, for the tiles that start at one row.
pub type Screen {
  pub readonly row: Size = 0,
  pub readonly height: Size = 0,
  // The outlines at the staggered rows, interleaved, and the rows' share of a tile's error.
  row_outlines: List<[F64; staggered_rows]> = [],
  row_weight: F64 = 0.0,
  column_sums: List<F64> = [],
  covariances: List<F32> = List.filled(width, F32(0)),
  // For each group of rows, a bit for each diagonal. There are clear flags before and after them.
  flags: List<u16> = [],
  latest: List<Run> = List.filled(width, runs.no_run),
  pub readonly stretches: List<Stretch> = [],
} where covariances.size == width and latest.size == width

pub fn Screen.new() -> Screen { Screen {} }

pub simd fn Screen.move_to(
  edit self,
  measured: Windows,
  sketches: Outlines,
  row: Size,
  height: Size,
) {
  require sketches.fit(measured)
  claim @row == row and @height == height

  (@row, @height) = (row, height)
  @row_outlines.clear()
  if row + skew >= measured.count() { return }

  end = min(row + skew + height, measured.count())
  @row_weight = sketches.error_weight(row, end)
  (block, blocks) = (sketches.grain.block, sketches.grain.blocks(measured.size))
  @row_outlines.grow_to(blocks, [0.0; staggered_rows])
  for r in 0..staggered_rows {
    shared = measured.usual.readings()[row + drop(r) + sketches.grain.stride - 1..]
    var total = 0.0
    for t, edit sums in @row_outlines {
      var sum = 0.0
      for x in shared[t * block..(t + 1) * block] { sum += x - shared[0] }
      sums[r] = sum * sketches.scale
      total += sums[r]
    }

    mean = total / F64(blocks)
    for edit sums in @row_outlines { sums[r] -= mean }
  }
}

// Whether the pair of windows (i, j) is in a tile. Tiles that follow each other from row 0 cover a
// band between them. Any other tile has all its rows from `skew` on.
pub spec fn is_in_tile(row: Int, height: Int, diagonal: Int, window: Int, i: Int, j: Int) -> Bool {
  offset = j - i - diagonal
  0 <= offset < width
    and i < top(row + height, offset)
    and (i >= top(row, offset) or (row == 0 and diagonal >= window))
}

// Whether the latest scan flagged this pair of its tile, or couldn't screen it.
pub spec fn Screen.lets_through(self, sketches: Outlines, diagonal: Int, i: Int, j: Int) -> Bool {
  offset = j - i - diagonal
  group = (i - top(@row, offset)) / sketches.grain.stride
  i < top(@row, offset) or runs.is_set(@flags, width * (group + 1) + offset)
}

// Flags the pairs in one tile of the band that may be within the gap of one of their windows, and
// sets `stretches` to cover them. A negative diagonal pairs each window with an earlier one.
pub simd fn Screen.scan(edit self, measured: Windows, sketches: Outlines, diagonal: Int) {
  require sketches.fit(measured), -(@row + skew) <= diagonal <= measured.count() + width
  require diagonal >= 0 or @row + @height <= measured.count()
  claim @stretches.all(stretch => stretch.diagonal >= measured.size)
  claim every i in 0..measured.count() {
    every j in 0..measured.count() {
      if is_in_tile(@row, @height, diagonal, measured.size, i, j)
          and (j - i).abs() >= measured.size
          and @lets_through(sketches, diagonal, i, j) {
        walk.have(@stretches, i, j)
      }
    }
  }

  @stretches.clear()
  if @row == 0 and diagonal >= measured.size {
    add_top(diagonal, measured.count(), edit @stretches)
  }

  column = @row + skew + diagonal
  if column >= measured.count() { return }

  height = min(@height, measured.count() - column)
  padded = @flag(measured, sketches, column, height)
  tile = Tile { row: @row, lowest: diagonal, stride: sketches.grain.stride, window: measured.size }
  runs.collect(tile, @flags[..padded], edit @latest, edit @stretches)

  prove every i in 0..measured.count() {
    every j in 0..measured.count() {
      if is_in_tile(@row, @height, diagonal, measured.size, i, j)
          and (j - i).abs() >= measured.size
          and i >= top(@row, j - i - diagonal)
          and @lets_through(sketches, diagonal, i, j) {
        walk.have(@stretches, i, j)
      }
    }
  } by {
    spec offset = j - i - diagonal
    spec group = (i - top(@row, offset)) / tile.stride
    prove 0 <= group < height.ceil_div(tile.stride)
    prove runs.matters(tile, @flags[..padded], width * group + offset)
    prove runs.is_listed(tile, @stretches, width * group + offset)
  }
}

// The stagger leaves most of a band's diagonals with a few rows above its first tile. Those aren't
// screened, so this adds a stretch for each diagonal that has any. There are `count` windows.
inline fn add_top(diagonal: Size, count: Size, edit stretches: List<Stretch>) {
  proved require stretches.is_empty()
  claim stretches.all(stretch => stretch.diagonal >= diagonal)
  claim every offset in 0..min(width, count - diagonal) { has_top(stretches, diagonal, offset) }

  for offset in 0..min(width, count - diagonal) {
    end = layout.stagger(offset)
    if end > 0 {
      stretches.push(Stretch { diagonal: diagonal + offset, start: 0, end })
    }
  }
}

spec fn has_top(stretches: [Stretch], diagonal: Int, offset: Int) -> Bool {
  top(0, offset) == 0 or any stretch in stretches {
    stretch.diagonal == diagonal + offset and stretch.start == 0 and stretch.end == top(0, offset)
  }
}

// Sets the flags for `height` rows of the tile whose first column is `column`. Returns how many
// words of flags ./runs has to read.
inline fn Screen.flag(
  edit self,
  measured: Windows,
  sketches: Outlines,
  column: Size,
  height: Size,
) -> Size {
  require sketches.fit(measured), column < measured.count(), column + height <= measured.count()

  used = words_per_group * height.ceil_div(sketches.grain.stride)
  padded = runs.make_room(edit @flags, used)
  @start(measured, sketches, column, height)
  roll(sketches, @covariances, @row, column, edit @flags[words_per_group..words_per_group + used])
  padded
}

// Works out the covariances at the top of a tile, and adds the bound on its errors.
simd fn Screen.start(edit self, measured: Windows, sketches: Outlines, column: Size, height: Size) {
  require sketches.fit(measured), column < measured.count(), column + height <= measured.count()

  block = sketches.grain.block
  error = @row_weight * sketches.error_weight(column, column + span + height)

  // The rows' outlines sum to 0, so the columns' means needn't be subtracted.
  readings = measured.usual.readings()[column + sketches.grain.stride - 1..]
  (anchor, scale) = (readings[0], sketches.scale)
  @column_sums.clear()
  @column_sums.grow_to(span + (@row_outlines.size - 1) * block, 0.0)
  for k in 0..block {
    later = readings[k..].first_items(@column_sums.size)
    for at, edit sum in @column_sums[..later.size] { sum += (later[at] - anchor) * scale }
  }

  for c in 0..column_sets {
    var sums = [[0.0; lanes]; staggered_rows]
    for t in 0..@row_outlines.size {
      others = @column_sums[column_step * c + t * block..][..lanes]
      for r in 0..staggered_rows {
        for k in 0..lanes {
          sums[r][k] = @row_outlines[t][r].mul_add(others[k], sums[r][k])
        }
      }
    }

    edit out = @covariances[staggered_rows * lanes * c..][..staggered_rows * lanes]
    for r in 0..staggered_rows {
      for k in 0..lanes { out[lanes * r + k] = F32(sums[r][k] + error) }
    }
  }
}

simd fn roll(sketches: Outlines, start: [F32], row: Size, column: Size, edit flags: [u16]) {
  require start.size == width, flags.size % words_per_group == 0
  require row + flags.size / words_per_group * sketches.grain.stride + skew < sketches.first.size
  require column + flags.size / words_per_group * sketches.grain.stride + span
    <= sketches.first.size

  block = sketches.grain.block
  steps = sketches.grain.stride / block
  (first, last) = (sketches.first[..], sketches.last[..])
  (spreads, bars) = (sketches.spreads[..], sketches.bars[..])
  var covariances = [[F32(0); lanes]; vectors], i = row, j = column
  for v in 0..vectors {
    for k in 0..lanes { covariances[v][k] = start[lanes * v + k] }
  }

  for at in 0..flags.size by words_per_group {
    invariant at % words_per_group == 0
    invariant i == row + at / words_per_group * sketches.grain.stride and j == i + column - row

    (spread_i, bar_i) = (spreads[i..i + skew + 1], bars[i..i + skew + 1])
    (spread_j, bar_j) = (spreads[j..j + span], bars[j..j + span])
    edit out = flags[at..at + words_per_group]
    for r in 0..staggered_rows {
      for c in 0..column_sets {
        var bar = [F32(0); lanes]
        for k in 0..lanes {
          for_i = bar_i[drop(r)] * spread_j[column_step * c + k]
          for_j = spread_i[drop(r)] * bar_j[column_step * c + k]
          bar[k] = if for_i < for_j { for_i } else { for_j }
        }

        // It's this way round so that a NaN is flagged.
        out[staggered_rows * c + r] =
          masks.bitmask_x16(k => not (covariances[staggered_rows * c + r][k] < bar[k]))
      }
    }

    for step in 0..steps {
      invariant i == row + at / words_per_group * sketches.grain.stride + step * block
        and j == i + column - row

      (first_i, first_j) = (first[i..i + skew + 1], first[j..j + span])
      i += block
      j += block
      (last_i, last_j) = (last[i..i + skew + 1], last[j..j + span])
      for r in 0..staggered_rows {
        for c in 0..column_sets {
          for k in 0..lanes {
            before = covariances[staggered_rows * c + r][k]
            shared = (-first_j[column_step * c + k]).mul_add(first_i[drop(r)], before)
            covariances[staggered_rows * c + r][k] =
              last_i[drop(r)].mul_add(last_j[column_step * c + k], shared)
          }
        }
      }
    }
  }
}
