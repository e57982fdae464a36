// Turns the flags of a tile into stretches to walk.
//
// A tile's rows are in groups of `stride`, and each group has a bit for each of the band's
// diagonals. Those are numbered in order, so bit n is for group n / width and offset n % width.

import masks
import ./layout { flags_per_word, skew, width, words_per_group }
import ./outlines
import ./shares
import ./walk { Stretch }

// Words of flags are compared this many at a time, which makes a u64 of bits.
const words_at_once = 64

// The tile that starts at `row`, in the band whose first diagonal is `lowest`.
pub data Tile { row: Size, lowest: Int, stride: Size, window: Size }
  where row <= shares.most_items
    and -(row + skew) <= lowest <= 2 * shares.most_items
    and 0 < stride <= outlines.max_stride
    and window <= shares.most_items

// The rows of a diagonal's latest stretch, which isn't listed until it can grow no longer.
pub data Run { start: Size, end: Size }

pub const no_run = Run { start: 0, end: 0 }

// The position of the earlier window of a diagonal's first pair in a group.
inline fn Tile.start(self, group: Size, offset: Size) -> Size {
  @row + layout.stagger(offset) + group * @stride + min(@lowest + offset, 0)
}

inline fn Tile.diagonal(self, offset: Size) -> Size { (@lowest + offset).abs() }

// Makes room for `used` words of flags after the clear group at the start, and clears as many after
// them as `collect` needs. Returns the number of words in all.
pub inline fn make_room(edit flags: List<u16>, used: Size) -> Size {
  require used <= words_per_group * shares.most_items

  padded = words_per_group + (used + words_per_group).round_up(words_at_once)
  flags.grow_to(padded, 0)
  flags[words_per_group + used..padded].fill(0)
  padded
}

// Adds stretches that take in every flagged group, apart from those of windows that overlap. The
// flags begin and end with a group that's clear. It only visits the bits that differ from the group
// before, so a long run costs no more than a short one.
pub simd fn collect(tile: Tile, flags: [u16], edit runs: [Run], edit stretches: List<Stretch>) {
  require flags.size % words_at_once == words_per_group, runs.size == width
  require stretches.all(stretch => stretch.diagonal >= tile.window)
  proved require every at in flags.size - words_per_group..flags.size { flags[at] == 0 }
  claim stretches.all(stretch => stretch.diagonal >= tile.window)
  claim (old stretches).is_prefix_of(stretches)
  claim every n in 0..flags_per_word * (flags.size - words_per_group) {
    if matters(tile, flags, n) { is_listed(tile, stretches, n) }
  }

  runs.fill(no_run)
  spec var done = 0
  for at in 0..flags.size - words_per_group by words_at_once {
    invariant at % words_at_once == 0 and done == flags_per_word * at
    invariant (old stretches).is_prefix_of(stretches)
    invariant has_reached(tile, flags, runs, stretches, done)

    (before, after) = (flags[at..][..words_at_once], flags[at + words_per_group..][..words_at_once])
    var changed = masks.bitmask_x64(k => before[k] != after[k])
    while changed != 0 {
      invariant flags_per_word * at <= done <= flags_per_word * (at + words_at_once)
        and done % flags_per_word == 0
      invariant (old stretches).is_prefix_of(stretches)
      invariant has_reached(tile, flags, runs, stretches, done)
      invariant every k in 0..words_at_once {
        has_bit(changed, k) == (done <= flags_per_word * (at + k) and before[k] != after[k])
      }

      k = masks.first_set_bit(changed)
      changed = masks.clear_first_set_bit(changed)
      proof pass(tile, flags, runs, stretches, done, flags_per_word * (at + k))
      spec done = flags_per_word * (at + k)
      var bits = u64(before[k] ^ after[k])
      while bits != 0 {
        invariant bits < 1 << flags_per_word
          and flags_per_word * (at + k) <= done <= flags_per_word * (at + k + 1)
        invariant (old stretches).is_prefix_of(stretches)
        invariant has_reached(tile, flags, runs, stretches, done)
        invariant every bit in 0..flags_per_word {
          n = flags_per_word * (at + k) + bit
          has_bit(bits, bit) == (done <= n and is_set(flags, n) != is_set(flags, n + width))
        }

        bit = masks.first_set_bit(bits)
        bits = masks.clear_first_set_bit(bits)
        n = flags_per_word * (at + k) + bit
        proof pass(tile, flags, runs, stretches, done, n)
        turn(tile, flags, n, edit runs, edit stretches)
        spec done = n + 1
      }

      proof pass(tile, flags, runs, stretches, done, flags_per_word * (at + k + 1))
      spec done = flags_per_word * (at + k + 1)
    }

    proof pass(tile, flags, runs, stretches, done, flags_per_word * (at + words_at_once))
    spec done = flags_per_word * (at + words_at_once)
  }

  prove has_reached(tile, flags, runs, stretches, flags_per_word * (flags.size - words_per_group))
  for offset, run in runs {
    invariant (old stretches).is_prefix_of(stretches)
    invariant every n in 0..flags_per_word * (flags.size - words_per_group) {
      if matters(tile, flags, n) {
        is_listed(tile, stretches, n) or (n % width >= offset and is_in(tile, runs[n % width], n))
      }
    }

    close(tile, offset, run, edit stretches)
  }
}

// Begins or ends a run, at a flag that differs from the one in the group before.
inline fn turn(tile: Tile, flags: [u16], n: Size, edit runs: [Run], edit stretches: List<Stretch>) {
  proved require runs.size == width and n + width < flags_per_word * flags.size
  proved require is_set(flags, n) != is_set(flags, n + width)
  proved require has_reached(tile, flags, runs, stretches, n)
  claim (old stretches).is_prefix_of(stretches)
  claim has_reached(tile, flags, runs, stretches, n + 1)

  offset = n % width
  here = tile.start(n / width, offset)
  begins = (flags[n / flags_per_word + words_per_group] >> (n % flags_per_word)) & 1 == 1

  // Rolling across a short gap is quicker than a fresh start after it.
  if begins & (here - (8 + tile.window / 8) > runs[offset].end) {
    close(tile, offset, runs[offset], edit stretches)
    runs[offset].start = here
  }

  runs[offset].end = here
}

inline fn close(tile: Tile, offset: Size, run: Run, edit stretches: List<Stretch>) {
  proved require offset < width
  claim (old stretches).is_prefix_of(stretches)
  claim every n: Size {
    if is_listed(tile, old stretches, n)
        or (n % width == offset and is_in(tile, run, n) and tile.diagonal(offset) >= tile.window) {
      is_listed(tile, stretches, n)
    }
  }

  if run.start < run.end and tile.diagonal(offset) >= tile.window {
    stretches.push(Stretch { diagonal: tile.diagonal(offset), start: run.start, end: run.end })
  }
}

// Bit n of the flags, counting those of the clear group at the start.
pub spec fn is_set(flags: [u16], n: Int) -> Bool {
  opaque

  0 <= n < flags_per_word * flags.size
    and has_bit(u64(flags[n / flags_per_word]), n % flags_per_word)
}

pub spec fn first_row(tile: Tile, n: Int) -> Int {
  offset = n % width
  layout.top(tile.row, offset) + n / width * tile.stride + min(tile.lowest + offset, 0)
}

pub spec fn matters(tile: Tile, flags: [u16], n: Int) -> Bool {
  is_set(flags, n + width) and (tile.lowest + n % width).abs() >= tile.window
}

pub spec fn is_listed(tile: Tile, stretches: [Stretch], n: Int) -> Bool {
  any stretch in stretches {
    stretch.diagonal == (tile.lowest + n % width).abs()
      and stretch.start <= first_row(tile, n)
      and first_row(tile, n) + tile.stride <= stretch.end
  }
}

spec fn is_in(tile: Tile, run: Run, n: Int) -> Bool {
  run.start <= first_row(tile, n) and first_row(tile, n) + tile.stride <= run.end
}

// Whether each flag before bit `done` is in a stretch, or in its diagonal's run, or will be once
// that ends.
spec fn has_reached(
  tile: Tile,
  flags: [u16],
  runs: [Run],
  stretches: [Stretch],
  done: Int,
) -> Bool {
  opaque

  runs.size == width
    and (every n in done..done + width { runs[n % width].start <= first_row(tile, n) })
    and every n in 0..done {
      run = runs[n % width]
      if matters(tile, flags, n) {
        is_listed(tile, stretches, n)
          or is_in(tile, run, n)
          or (run.start <= first_row(tile, n) and is_set(flags, next_on_diagonal(done, n)))
      }
    }
}

// The first bit from `done` on that's for the same diagonal as bit n.
spec fn next_on_diagonal(done: Int, n: Int) -> Int { done + (n - done).floor_mod(width) }

// There's nothing to do for the flags that are the same as in the group before.
proof fn pass(tile: Tile, flags: [u16], runs: [Run], stretches: [Stretch], start: Int, end: Int) {
  require 0 <= start <= end, has_reached(tile, flags, runs, stretches, start)
  require every n in start..end { is_set(flags, n) == is_set(flags, n + width) }
  decreases end - start
  claim has_reached(tile, flags, runs, stretches, end)

  if start < end { pass(tile, flags, runs, stretches, start + 1, end) }
}
