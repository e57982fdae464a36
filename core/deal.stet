// Deals out one round's bands to the threads. They go in sheaves, whose tiles share most of what
// they read. The deal goes back and forth, so that each thread gets as many long diagonals as short
// ones.

import ./shares { Threads }

const max_sheaf = 8

// The bands in start..end, `sheaf` at a time.
pub type Deal {
  pub readonly start: Size,
  pub readonly end: Size,
  pub readonly threads: Threads,
  pub readonly sheaf: Size,
} where start < end <= shares.most_items and 1 <= sheaf <= max_sheaf

pub fn Deal.new(start: Size, end: Size, threads: Threads) -> Deal {
  require start < end <= shares.most_items
  claim result.start == start and result.end == end and result.threads == threads

  Deal { start, end, threads, sheaf: ((end - start) / (4 * threads)).clamp(1, max_sheaf) }
}

// The number of sheaves that each thread is dealt. The last may be past the end.
pub fn Deal.turns(self) -> Size { (@end - @start).ceil_div(@sheaf).ceil_div(@threads) }

pub fn Deal.sheaf_start(self, thread: Size, turn: Size) -> Size {
  require thread < @threads, turn < @turns()

  place = if turn % 2 == 0 { thread } else { @threads - 1 - thread }
  @start + @sheaf * (turn * @threads + place)
}

// The turn in which a band is dealt.
pub spec fn Deal.turn_of(self, band: Int) -> Int {
  opaque

  claim if @start <= band < @end { 0 <= result < @turns() }

  (band - @start) / @sheaf / @threads
}

// The thread that it's dealt to. That there is one is what shows that no band is left out.
pub spec fn Deal.holder(self, band: Int) -> Int {
  opaque

  claim if @start <= band < @end {
    0 <= result < @threads and 0 <= band - @sheaf_start(result, @turn_of(band)) < @sheaf
  }

  place = (band - @start) / @sheaf % @threads
  if @turn_of(band) % 2 == 0 { place } else { @threads - 1 - place }
}

test "each band is dealt once" (start: u8, size: u8, others: u8) {
  deal = Deal.new(start, Int(start) + size + 1, Int(others) % 20 + 1)
  var dealt = List<Int>()
  for thread in 0..deal.threads {
    for turn in 0..deal.turns() {
      first = deal.sheaf_start(thread, turn)
      for index in first..min(first + deal.sheaf, deal.end) { dealt.push(index) }
    }
  }

  expect dealt.sorted() == List.filled_by(deal.end - deal.start, k => deal.start + k)
}
