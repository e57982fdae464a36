// Guesses close matches, so that the sweep can rule out most pairs from the start. A bad guess
// costs time, but can't change an answer.
//
// One window in every few is a probe. Each probe is sampled at a few readings, and hashed by which
// side it's on of some random planes. Sorting by that hash brings similar probes together, and each
// is then compared with a batch of its neighbours in that order. If two probes are alike, so are
// the pairs of windows around them on the same diagonal.

import random
import sorted/numbers
import ./shares
import ./walk { Stretch, Table }
import ./windows { Windows }

const max_samples = 32
const planes = 24
const lanes = 16
const vectors = 8
const batch_size = lanes * vectors
const least_share = 16 * batch_size  // Fewer probes aren't worth a thread.

pub type Guesses { probes: Probes, partners: List<Size> }

pub fn Guesses.new(table: Table) -> Guesses {
  claim result.window() == table.windows.size

  var rng = random.new(1)
  probes = Probes.new(table.windows, edit rng)
  var normals = List<F32>()
  for _ in 0..probes.offsets.size * planes { normals.push(F32(rng.float() - 0.5)) }

  share = shares.size(probes.count, table.windows.threads, least_share)

  // Each key has a hash above a probe's number. Once they're sorted, only the numbers are kept.
  var order = List.filled_by(probes.count, probe => probe)
  hash_unit = 1 << max(u64(probes.count).bit_width(), 32)
  order.parallel_chunks(share, (_, edit keys) => probes.hash(table, normals, hash_unit, edit keys))
  numbers.sort_ints(edit order)
  for edit key in order { key &= hash_unit - 1 }

  var found = copy order
  found.parallel_chunks(share, (_, edit batches) => probes.pair_up(table, edit batches))
  var partners = List.filled(probes.count, Size(0))
  for k, probe in order { partners[probe] = found[k] }
  Guesses { probes, partners }
}

pub fn Guesses.window(self) -> Size { @probes.window }

pub fn Guesses.count(self) -> Size { @partners.size }

// The stretch around a probe and its partner, unless they overlap.
pub fn Guesses.stretch(self, probe: Size) -> Stretch? {
  claim if result is some(found) { found.diagonal >= @window() }

  (a, b) = (@probes.position(probe), @probes.position(@partners[probe]))
  if (a - b).abs() < @probes.window { return none }

  reach = 8 + @probes.window / 6
  Stretch { diagonal: (a - b).abs(), start: max(min(a, b) - reach, 0), end: min(a, b) + reach }
}

// `offsets` says which of a window's readings are sampled.
type Probes { window: Size, spacing: Size, count: Size, offsets: List<Size> }

// The probes and their samples are spaced unevenly, or they could all be at one point of a cycle.
fn Probes.new(measured: Windows, edit rng: random.Rng) -> Probes {
  window = measured.size
  (spacing, samples) = (2 + window / 48, min(window, max_samples))
  var offsets = List<Size>()
  for k in 0..samples {
    offsets.push(rng.between(k * window / samples, (k + 1) * window / samples - 1))
  }

  Probes { window, spacing, count: measured.count() / spacing, offsets }
}

inline fn Probes.position(self, probe: Size) -> Size {
  probe * @spacing + Int((u64(probe) *% 0x9e37_79b9_7f4a_7c15).mul_high(u64(@spacing)))
}

// Fills a row of `samples` for each offset, with a normalised reading from each probe in the batch.
inline fn Probes.sample(self, table: Table, batch: [Int], edit samples: [[F32; batch_size]]) {
  require batch.size <= batch_size, samples.size == @offsets.size

  for b, probe in batch {
    at = @position(probe)
    measured = table.suited_to(at)
    window = measured.readings()[at..at + @window]
    (first, mean, gain) = (window[0], measured.means[at], 1.0 / measured.spreads[at])
    for t, offset in @offsets { samples[t][b] = F32((window[offset] - first - mean) * gain) }
  }
}

// Adds to each probe's number its hash, times `hash_unit`.
simd fn Probes.hash(self, table: Table, normals: [F32], hash_unit: Int, edit keys: [Int]) {
  var samples = List.filled(@offsets.size, [F32(0); batch_size])
  var hashes = List.filled(batch_size, u32(0))
  for start in 0..keys.size by batch_size {
    edit batch = keys[start..min(start + batch_size, keys.size)]
    @sample(table, batch, edit samples)
    for v in 0..batch.size.ceil_div(lanes) {
      var sides = [[F32(0); lanes]; planes], bits = [u32(0); lanes]
      for t in 0..samples.size {
        (row, normal) = (samples[t][lanes * v..][..lanes], normals[planes * t..][..planes])
        for plane in 0..planes {
          for k in 0..lanes {
            sides[plane][k] = normal[plane].mul_add(row[k], sides[plane][k])
          }
        }
      }

      for plane in 0..planes {
        for k in 0..lanes {
          bits[k] |= if sides[plane][k] > 0.0 { u32(1) << plane } else { 0 }
        }
      }

      edit out = hashes[lanes * v..][..lanes]
      for k in 0..lanes { out[k] = bits[k] }
    }

    for b, edit key in batch { key |= Int(hashes[b]) *% hash_unit }
  }
}

// Replaces each probe with the one in its batch that's most like it.
simd fn Probes.pair_up(self, table: Table, edit probes: [Int]) {
  var samples = List.filled(@offsets.size, [F32(0); batch_size])
  var handicaps = List.filled(batch_size, F32(0)), places = List.filled(batch_size, F32(0))
  for start in 0..probes.size by batch_size {
    batch = copy probes[start..].first_items(batch_size)
    @sample(table, batch, edit samples)

    // The nearest b to a is the one with the highest a·b - b·b / 2.
    handicaps.fill(-F32.infinity())
    handicaps[..batch.size].fill(0.0)
    edit all_handicaps = handicaps[..batch_size]
    for t in 0..samples.size {
      for b in 0..batch_size { all_handicaps[b] -= 0.5 * samples[t][b] * samples[t][b] }
    }

    for b, probe in batch { places[b] = F32(@position(probe)) / F32(@window) }
    for b in 0..batch.size {
      probes[start + b] = batch[nearest(samples, handicaps, places, b)]
    }
  }
}

// Returns the best column of `samples` for column `own`, among those whose place is 1 or more away.
inline fn nearest(
  samples: [[F32; batch_size]],
  handicaps: [F32],
  places: [F32],
  own: Size,
) -> Size {
  require handicaps.size == batch_size, places.size == batch_size, own < batch_size

  var scores = [[F32(0); lanes]; vectors]
  for v in 0..vectors {
    for k in 0..lanes { scores[v][k] = handicaps[lanes * v + k] }
  }

  for t in 0..samples.size {
    for v in 0..vectors {
      for k in 0..lanes {
        scores[v][k] = samples[t][own].mul_add(samples[t][lanes * v + k], scores[v][k])
      }
    }
  }

  var best = [-F32.infinity(); lanes], columns = [u32(0); lanes]
  for v in 0..vectors {
    for k in 0..lanes {
      is_better = ((places[lanes * v + k] - places[own]).abs() >= 1.0) & (scores[v][k] > best[k])
      best[k] = if is_better { scores[v][k] } else { best[k] }
      columns[k] = if is_better { u32(lanes * v + k) } else { columns[k] }
    }
  }

  var top = -F32.infinity(), column: u32 = 0
  for k in 0..lanes {
    top = if best[k] > top { best[k] } else { top }
  }

  for k in 0..lanes {
    column = max(column, if best[k] == top { columns[k] } else { 0 })
  }

  Int(column)
}
