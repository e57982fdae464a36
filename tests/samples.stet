// Series for tests, pieced together from stretches that are hard on the arithmetic.

import random

pub type Kind =
  | noise
  | walk
  | coin_flips  // Many windows tie.
  | ramp        // All windows tie.
  | cycle
  | tides  // A noisy cycle, so that many windows nearly tie.
  | flat
  | high_level
  | glitches
  | decay
  | huge
  | tiny
  | any_magnitude
  | last_bit  // The readings are neighbouring floats.

pub fn stretch(kind: Kind, size: Size, seed: Int) -> List<F64> {
  var rng = random.new(seed), walked = 0.0, readings = List<F64>()
  for at in 0..size {
    noise = rng.normal()
    walked += noise
    readings.push(match kind {
      :noise => noise
      :walk => walked
      :coin_flips => F64(rng.below(2))
      :ramp => 0.1 * F64(at)
      :cycle => (F64(at % 7) + 0.3).sin()
      :tides => (F64(at) / 3.82).sin() + 0.5 * (F64(at) / 1.98).sin() + 0.05 * noise
      :flat => 0.1
      :high_level => 1e13 + walked
      :glitches => if rng.chance(0.05) { 10.0.powi(rng.below(16)) } else { noise }
      :decay => (2.0 + noise.abs()) * 0.5.powi(at)
      :huge => (2.0 * rng.float() - 1.0) * F64.max_value()
      :tiny => noise * 1e-320
      :any_magnitude => noise.ldexp(rng.below(2080) - 1070)
      :last_bit => 1.0 + F64(rng.below(2)) * F64.epsilon()
    })
  }

  readings
}

// Puts stretches of these kinds and sizes end to end. Each takes the next seed.
pub fn joined(stretches: [(Kind, Size)], seed: Int) -> List<F64> {
  var readings = List<F64>()
  for i, (kind, size) in stretches { readings.append(stretch(kind, size, seed + i)) }
  readings
}

type Window = Int where 2 <= it <= 12
type Length = Int where 1 <= it <= 30
type Stretches = List<(Kind, Length)> where it.size <= 4

pub data Sample { window: Window, start: Kind, rest: Stretches, seed: u8 }

// It always has room for two windows.
pub fn Sample.series(self) -> List<F64> {
  rest = @rest.map(((kind, size)) => (kind, Size(size)))
  joined([(@start, Size(2 * @window))] + rest, @seed)
}

// Puts `size` of the smallest readings a quarter of the way along, and one of the largest later.
pub fn with_extremes(ordinary: [F64], size: Size, is_decay: Bool) -> List<F64> {
  var series = copy ordinary
  for k, noise in stretch(:noise, size, 1) {
    series[ordinary.size / 4 + k] = if is_decay { (-F64(k) / 2.0).exp() } else { noise * 1e-318 }
  }

  series[ordinary.size * 7 / 8] = if is_decay { F64.max_value() } else { 1e300 }
  series
}

// A ramp with just enough noise to put every pair near the edge between the two closest grades. So
// none can be screened out, and an estimate is as likely as it can be to leave a grade in doubt.
pub fn at_an_edge(size: Size, window: Size, seed: Int) -> List<F64> {
  (noise, scale) = (stretch(:noise, size, seed), F64(window) * (1.0.ldexp(-33) / 12.0).sqrt())
  List.filled_by(size, at => F64(at) + scale * noise[at])
}
