// Chooses how coarsely to screen the table, by trying a few bands. A bad plan costs time, but can't
// change an answer.
//
// Coarser outlines are quicker to roll, but flag more stretches to walk. Most of those come from a
// few awkward windows: one that's like no other, or whose shape is nearly all at one end, as when
// an event has just begun. So the bands disregard them, and their rows are screened afterwards in
// strips, at the finest grain.
//
// Costs are in vector instructions, roughly.

import parallel
import ./band { Screen }
import ./layout
import ./outlines { Grain, Outlines }
import ./walk { Stretch, Table }

// From finest to coarsest. Each is quicker to roll than the one before.
const grains: List<Grain> = [
  outlines.finest,
  Grain { stride: 2, block: 1 },
  Grain { stride: 4, block: 1 },
  Grain { stride: 4, block: 2 },
  Grain { stride: 8, block: 2 },
  Grain { stride: 8, block: 4 },
  Grain { stride: 16, block: 4 },
  Grain { stride: 16, block: 8 },
  Grain { stride: 32, block: 8 },
  Grain { stride: 32, block: 16 },
  Grain { stride: 64, block: 32 },
]

const sampled_bands = 4
const least_bands = 8 * sampled_bands  // A smaller table is quicker to screen than to plan for.
const max_strip = 1024                 // A taller strip would have too much rounding error.
const unit = 16                        // Costs are added up for this many windows at a time.

// The windows in start..end. A strip's tile begins a little above it.
pub data Strip { start: Size, end: Size } where layout.skew <= start < end

pub data Plan { sketches: Outlines, strips: List<Strip> }
  where strips.all(strip => strip.end <= sketches.count)

pub fn choose(table: Table) -> Plan {
  claim result.sketches.fit(table.windows)

  (count, window) = (table.windows.count(), table.windows.size)
  if count - window < least_bands * layout.width {
    return Plan { sketches: Outlines.new(table, outlines.finest), strips: [] }
  }

  // The first try is one that suits smooth readings.
  usable = usable_grains(window)
  var rung = usable[1..].count(grain => 4 * grain.stride * grain.block * grain.block <= window)
  var sketches = Outlines.new(table, usable[rung])
  var best = Trial.of(table, sketches)
  step = if rung > 0 and best.may_be_beaten_by(table, usable[rung - 1]) { -1 } else { 1 }
  while usable.get(rung + step) is some(grain) and best.may_be_beaten_by(table, grain) {
    decreases if step > 0 { usable.size - rung } else { rung }

    sketches.redraw(table, grain)
    next = Trial.of(table, sketches)
    if next.cost() >= best.cost() { break }
    (best, rung) = (next, rung + step)
  }

  // If nearly everything is flagged, as in pure noise, one rung makes no difference.
  if best.cost() > 1.5 * rolling_cost(table, outlines.finest) { (best.strips, rung) = ([], 0) }
  if sketches.grain != usable[rung] { sketches.redraw(table, usable[rung]) }
  Plan { sketches, strips: best.strips }
}

// An outline has to have most of its window.
fn usable_grains(window: Size) -> List<Grain> {
  require window >= 2
  claim result.size > 0 and result.all(grain => grain.suits(window))

  var usable: List<Grain> = [outlines.finest]
  for grain in grains[1..] {
    if 6 * grain.stride <= window { usable.push(grain) }
  }

  usable
}

// What a grain would cost: for rolling the bands, and for the rest.
type Trial { rolling: F64, rest: F64, strips: List<Strip> }

fn Trial.of(table: Table, sketches: Outlines) -> Trial {
  require sketches.fit(table.windows), table.windows.size < table.windows.count()
  claim result.strips.all(strip => strip.end <= table.windows.count())

  costs = walking_costs(table, sketches)
  var rest = costs.sum(), strips = List<Strip>()
  if sketches.grain != outlines.finest {
    for (strip, saving) in worthwhile_strips(table, costs, sketches.grain.stride) {
      strips.push(strip)
      rest -= saving
    }
  }

  Trial { rolling: rolling_cost(table, sketches.grain), rest, strips }
}

fn Trial.cost(self) -> F64 { @rolling + @rest }

// Whether a neighbouring grain is worth a trial, going by what one usually does to the rest.
fn Trial.may_be_beaten_by(self, table: Table, grain: Grain) -> Bool {
  rolling = rolling_cost(table, grain)
  rolling + @rest * (if rolling < @rolling { 3.0 } else { 0.55 }) < @cost()
}

// A vector takes two instructions to roll on by a block, and four to test.
fn rolling_cost(table: Table, grain: Grain) -> F64 {
  pairs = F64(table.windows.count() - table.windows.size).powi(2) / 2.0
  pairs / F64(layout.lanes) * (2.0 / F64(grain.block) + 4.0 / F64(grain.stride))
}

// Estimates what the whole table's stretches would cost, for each `unit` of windows that's to
// blame.
fn walking_costs(table: Table, sketches: Outlines) -> List<F64> {
  require sketches.fit(table.windows), table.windows.size < table.windows.count()
  claim result.size == table.windows.count().ceil_div(unit)

  (count, window) = (table.windows.count(), table.windows.size)
  threads = min(table.windows.threads, sampled_bands)
  units = count.ceil_div(unit)
  var samples = List.filled(threads * units, F32(0))
  parallel.each_index(threads, thread => {
    var screen = Screen.new()
    edit own = samples.chunk(thread, units)
    for k in thread..sampled_bands by threads {
      diagonal: Size = window + (2 * k + 1) * (count - window) / least_bands
      for row in 0..count - diagonal by band.tile_height(sketches) {
        screen.move_to(table.windows, sketches, row, band.tile_height(sketches))
        screen.scan(table.windows, sketches, diagonal)
        for stretch in screen.stretches { charge(edit own, sketches, stretch) }
      }
    }
  })

  // On average, those bands are 7/8 as long as the longest, and all of them half as long.
  scale = F64(count - window) / F64(sampled_bands * layout.width) * 4.0 / 7.0
  var costs = List.filled(units, 0.0)
  for thread in 0..threads {
    for at, cost in samples.chunk(thread, units) { costs[at] += scale * F64(cost) }
  }

  costs
}

// Charges each part of a stretch to the side whose bar is lower.
fn charge(edit costs: [F32], sketches: Outlines, stretch: Stretch) {
  require sketches.count <= unit * costs.size

  end = min(stretch.end, sketches.count - stretch.diagonal)
  var start_cost = F32(150 + sketches.window)
  for i in stretch.start..end by unit {
    j = i + stretch.diagonal
    is_row = sketches.bars[i] * sketches.spreads[j] < sketches.spreads[i] * sketches.bars[j]
    costs[(if is_row { i } else { j }) / unit] += start_cost + F32(10 * min(end - i, unit))
    start_cost = 0.0
  }
}

// Returns each strip that's quicker to screen by itself, and how much that saves.
fn worthwhile_strips(table: Table, costs: [F64], stride: Size) -> List<(Strip, F64)> {
  require costs.size == table.windows.count().ceil_div(unit), 0 < stride <= outlines.max_stride
  claim result.all(found => found.0.end <= table.windows.count())

  (count, window) = (table.windows.count(), table.windows.size)
  unit_cost = F64(count) / F64(layout.lanes) * 6.0 * F64(unit)
  start_cost =
    F64(count) / F64(layout.width) * F64(96 * (layout.skew + stride) + 40 * window + 1000)

  // Each run starts at a unit that's worth it, and ends where it had saved the most.
  var strips = List<(Strip, F64)>(), start = layout.skew / unit
  while start < costs.size {
    var end = start + 1, saving = costs[start] - unit_cost, most = saving
    for at in start + 1..min(start + max_strip / unit, costs.size) {
      if saving <= 0.0 or saving < most - start_cost { break }
      saving += costs[at] - unit_cost
      if saving > most { (end, most) = (at + 1, saving) }
    }

    if most > start_cost {
      strips.push(
        (Strip { start: unit * start, end: min(unit * end + stride - 1, count) }, most - start_cost)
      )
    }

    start = end
  }

  strips
}
