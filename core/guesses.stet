// Guesses close matches, so that the sweep can rule out most pairs from the start. A bad guess
// costs time, but can't change an answer.
//
// One window in every few is a probe. Each probe is sampled at a few readings, and hashed by which
// side it's on of some random planes. Sorting by that hash brings similar probes together, and each
// is then compared with a batch of its neighbours in that order. If two probes are alike, so are
// the pairs of windows around them on the same diagonal.

import random
import sorted/numbers
import ./shares
import ./walk { Stretch }
import ./windows { Windows }

const max_samples = 32
const planes = 24
const lanes = 16
const vectors = 8
const batch_size = lanes * vectors
const least_share = 16 * batch_size  // Fewer probes aren't worth a thread.

// For each probe, the position of the window that's guessed to be like it.
pub type Guesses { probes: Probes, partners: List<Size> } where partners.size == probes.count

pub fn Guesses.new(measured: Windows) -> Guesses {
  claim result.window() == measured.size

  var rng = random.new(1)
  probes = Probes.new(measured, edit rng)
  var normals = List<F32>()
  for _ in 0..probes.offsets.size * planes { normals.push(F32(rng.float() - 0.5)) }

  share = shares.size(probes.count, measured.threads, least_share)

  var keys = List.filled(probes.count, 0)
  keys.parallel_chunks(
    share,
    (first, edit chunk) => probes.hash(measured, normals, first, edit chunk),
  )
  numbers.sort_ints(edit keys)

  var found = List.filled(probes.count, Size(0))
  found.parallel_chunks(share, (first, edit chunk) => {
    probes.pair_up(measured, keys[first..][..chunk.size], edit chunk)
  })

  var partners = List.filled(probes.count, Size(0))
  for k, key in keys { partners[probes.named_by(key)] = found[k] }
  Guesses { probes, partners }
}

pub fn Guesses.window(self) -> Size { @probes.window }

pub fn Guesses.count(self) -> Size { @partners.size }

// The stretch around a probe and its partner, unless they overlap.
pub fn Guesses.stretch(self, probe: Size) -> Stretch? {
  require probe < @count()
  claim if result is some(found) { found.diagonal >= @window() }

  (a, b) = (@probes.position(probe), @partners[probe])
  if (a - b).abs() < @probes.window { return none }

  reach = 8 + @probes.window / 6
  Stretch { diagonal: (a - b).abs(), start: max(min(a, b) - reach, 0), end: min(a, b) + reach }
}

// `positions` is the number of windows, and `offsets` says which of a window's readings are
// sampled.
type Probes { window: Size, positions: Size, spacing: Size, count: Size, offsets: List<Size> }
  where 0 < spacing <= shares.most_items
    and window <= shares.most_items
    and count * spacing <= positions <= shares.most_items
    and offsets.all(offset => offset < window)

// Whether these are the probes of those windows.
fn Probes.fit(self, measured: Windows) -> Bool {
  @window == measured.size and @positions == measured.count()
}

// The probes and their samples are spaced unevenly, or they could all be at one point of a cycle.
fn Probes.new(measured: Windows, edit rng: random.Rng) -> Probes {
  claim result.window == measured.size and result.positions == measured.count()

  window = measured.size
  (spacing, samples) = (2 + window / 48, min(window, max_samples))
  var offsets = List<Size>()
  for k in 0..samples {
    offsets.push(rng.between(k * window / samples, (k + 1) * window / samples - 1))
  }

  Probes {
    window,
    positions: measured.count(),
    spacing,
    count: measured.count() / spacing,
    offsets,
  }
}

fn Probes.position(self, probe: Size) -> Size {
  require probe < @count
  claim result < @positions

  probe * @spacing + Int((u64(probe) *% 0x9e37_79b9_7f4a_7c15).mul_high(u64(@spacing)))
}

// A probe's key is its hash times the number of probes, plus its own number.
inline fn Probes.named_by(self, key: Int) -> Size { key.floor_mod(@count) }

// Fills one column of `samples` with normalised readings from the window at this position.
inline fn Probes.sample(
  self,
  measured: Windows,
  at: Size,
  column: Size,
  edit samples: [[F32; batch_size]],
) {
  require @fit(measured), at < measured.count()
  require column < batch_size, samples.size == @offsets.size

  suited = measured.suited_to(at)
  window = suited.readings()[at..at + @window]
  (first, mean, gain) = (window[0], suited.means[at], 1.0 / suited.spreads[at])
  for t, offset in @offsets {
    samples[t][column] = F32((window[offset] - first - mean) * gain)
  }
}

// Works out the keys of the probes from `first` on.
simd fn Probes.hash(self, measured: Windows, normals: [F32], first: Size, edit keys: [Int]) {
  require @fit(measured), normals.size == planes * @offsets.size, first + keys.size <= @count

  var samples = List.filled(@offsets.size, [F32(0); batch_size])
  var hashes = List.filled(batch_size, u32(0))
  for start in 0..keys.size by batch_size {
    edit batch = keys[start..min(start + batch_size, keys.size)]
    for b in 0..batch.size {
      at = @position(first + start + b)
      @sample(measured, at, b, edit samples)
    }

    for v in 0..batch.size.ceil_div(lanes) {
      var sides = [[F32(0); lanes]; planes], bits = [u32(0); lanes]
      for t in 0..samples.size {
        (row, normal) = (samples[t][lanes * v..][..lanes], normals[planes * t..][..planes])
        for plane in 0..planes {
          for k in 0..lanes {
            sides[plane][k] = normal[plane].mul_add(row[k], sides[plane][k])
          }
        }
      }

      for plane in 0..planes {
        for k in 0..lanes {
          bits[k] |= if sides[plane][k] > 0.0 { u32(1) << plane } else { 0 }
        }
      }

      edit out = hashes[lanes * v..][..lanes]
      for k in 0..lanes { out[k] = bits[k] }
    }

    for b, edit key in batch { key = Int(hashes[b]) *% @count +% (first + start + b) }
  }
}

// For each key's probe, finds the position of the one in its batch that's most like it.
simd fn Probes.pair_up(self, measured: Windows, keys: [Int], edit partners: [Size]) {
  require @fit(measured), partners.size == keys.size, keys.size <= @count

  var samples = List.filled(@offsets.size, [F32(0); batch_size])
  var handicaps = List.filled(batch_size, F32(0)), places = List.filled(batch_size, F32(0))
  var positions = List.filled(batch_size, Size(0))
  for start in 0..keys.size by batch_size {
    batch = keys[start..].first_items(batch_size)
    for b, key in batch {
      positions[b] = @position(@named_by(key))
      places[b] = F32(positions[b]) / F32(@window)
      @sample(measured, positions[b], b, edit samples)
    }

    // The nearest b to a is the one with the highest a·b - b·b / 2.
    handicaps.fill(-F32.infinity())
    handicaps[..batch.size].fill(0.0)
    edit all_handicaps = handicaps[..batch_size]
    for t in 0..samples.size {
      for b in 0..batch_size { all_handicaps[b] -= 0.5 * samples[t][b] * samples[t][b] }
    }

    for b in 0..batch.size {
      partners[start + b] = positions[nearest(samples, handicaps, places, b)]
    }
  }
}

// Returns the best column of `samples` for column `own`, among those whose place is 1 or more away.
inline fn nearest(
  samples: [[F32; batch_size]],
  handicaps: [F32],
  places: [F32],
  own: Size,
) -> Size {
  require handicaps.size == batch_size, places.size == batch_size, own < batch_size
  claim result < batch_size

  var scores = [[F32(0); lanes]; vectors]
  for v in 0..vectors {
    for k in 0..lanes { scores[v][k] = handicaps[lanes * v + k] }
  }

  for t in 0..samples.size {
    for v in 0..vectors {
      for k in 0..lanes {
        scores[v][k] = samples[t][own].mul_add(samples[t][lanes * v + k], scores[v][k])
      }
    }
  }

  var best = [-F32.infinity(); lanes], columns = [u32(0); lanes]
  for v in 0..vectors {
    for k in 0..lanes {
      is_better = ((places[lanes * v + k] - places[own]).abs() >= 1.0) & (scores[v][k] > best[k])
      best[k] = if is_better { scores[v][k] } else { best[k] }
      columns[k] = if is_better { u32(lanes * v + k) } else { columns[k] }
    }
  }

  var top = -F32.infinity(), column: u32 = 0
  for k in 0..lanes {
    top = if best[k] > top { best[k] } else { top }
  }

  for k in 0..lanes {
    column = max(column, if best[k] == top { columns[k] } else { 0 })
  }

  Int(column)
}
