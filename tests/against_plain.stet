// Compares the sweep with its plain version, as optimized code on real threads. These series are
// too long for an ordinary test, and have many bands, tiles and rounds. The arguments are how many
// generated ones to try, and whether they're all "complete" or have "outages".

import parallel
import random
import ../bench/tiltmeter
import ../core/sweep
import ./outages
import ./plain
import ./samples { Kind }

type Case { name: Text, series: List<F64>, window: Size }

fn main() {
  [argument, readings] = Env.args() else panic("give the number of series, and complete or outages")
  tries = argument.to_int() else panic("that isn't a number")
  tilt = copy tiltmeter.axis(years: 2, seed: 1)[..9000]
  ordinary = [720, 72, 24].map(window => Case { name: "the tiltmeter", series: tilt, window })
  extreme = [false, true].map(is_decay => {
    Case { name: "both extremes", series: samples.with_extremes(tilt, 2000, is_decay), window: 48 }
  })

  near_ties = [5, 100, 700].map(window => {
    Case { name: "a grade's edge", series: samples.at_an_edge(3000, window, 1), window }
  })

  all = ordinary + extreme + near_ties + List.filled_by(tries, generated)
  match readings.text() {
    "complete" => compare(all)
    "outages" => compare(List.filled_by(all.size, k => all[k].broken(seed: k)))
    else => panic("the readings are complete or outages")
  }
}

fn Case.broken(self, seed: Int) -> Case {
  series = outages.scattered(@series, most: min(@series.size / @window, 30), seed)
  Case { name: "{@name}, with outages,", series, window: @window }
}

fn compare(all: [Case]) {
  expected = parallel.map(all, one => plain.minima_of(one.series, one.window))
  for k, one in all {
    for threads in [1, 3] {
      if sweep.find_minima(one.series, one.window, threads) != expected[k] {
        panic("{one.name} differs at a window of {one.window}, on {threads} threads")
      }
    }
  }
}

// Stretches of any kind, with more of the ordinary ones, and a few spikes and steps.
fn generated(seed: Int) -> Case {
  var rng = random.new(seed), series = List<F64>()

  // One in eight is long enough for the sweep to plan for.
  is_long = seed % 8 == 0
  window = 2 + rng.below(if is_long { 100 } else { 4 << rng.below(8) })
  size = 2 * window + if is_long { 8200 } else { rng.below(3000) }
  usual = Kind.all[rng.below(Kind.all.size)]
  while series.size < size {
    kind = match rng.below(8) {
      0 => Kind.all[rng.below(Kind.all.size)]
      1..=2 => usual
      3..=4 => Kind.walk
      else => Kind.tides
    }

    series.append(samples.stretch(kind, 1 + rng.below(size), rng.below(1 << 30)))
  }

  series.truncate(size)
  for _ in 0..rng.below(6) {
    at = rng.below(size)
    jump = 10.0.powi(rng.below(4)) * rng.normal()
    for edit reading in series[at..min(at + (1 << rng.below(8)), size)] { reading += jump }
  }

  Case { name: "series {seed}", series, window }
}
