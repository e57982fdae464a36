// A parallel loop takes a thread for each chunk, if there's a core for it. So the loops in this
// package keep to the caller's limit by having no more chunks than that.

// Each share of the sweep has minima of its own, even if it has to wait for a core. Without this
// limit, a huge number of threads would make the memory grow with the square of the length.
pub const most_threads = 256

pub const most_items = 1 << 48  // No list has more.

pub type Threads = Int where 1 <= it <= most_threads

// The size of chunk that divides `count` items among at most `threads`, in multiples of `unit`.
pub fn size(count: Size, threads: Threads, unit: Size) -> Size {
  require count <= most_items, 0 < unit <= most_items
  claim 0 < result <= 2 * most_items
  claim count.ceil_div(result) <= threads

  max(count.ceil_div(threads), 1).round_up(unit)
}

test "the chunks cover the items, with no more of them than threads" (count: u16, threads: u8) {
  chunk = size(count, Int(threads) + 1, 16)
  expect chunk % 16 == 0 and Int(count).ceil_div(chunk) <= Int(threads) + 1
}
