// Each window's closest match, and its distance.

import motifs { Match }
import ./answers { matches }
import ./edges
import ./examples { floats, missing, profile_of }
import ./model { Model }
import ./outages { Outages }
import ./samples { Kind, Sample }

// Every distance is within the tolerance, and no closer window is missed.

fn expect_agreement(series: [F64], window: Size) {
  profile = motifs.profile(series, window, threads: 3)
  model = Model.new(series, window)
  allowed = motifs.tolerance(window).powi(2)
  expect profile.size() == series.size - window + 1
  expect profile.left_out_count() == model.left_out_count()
  for at in 0..profile.size() {
    least = model.least_squared_distance(at)
    expect (profile.nearest(at) is none) == (least is none)
    if profile.nearest(at) is some(found) and least is some(best) {
      square = model.squared_distance(at, found.neighbour) else panic("a forbidden match")
      expect (found.distance.powi(2) - square).abs() <= allowed
      expect (found.distance.powi(2) - best).abs() <= allowed

      // No earlier window is just as close.
      for earlier in 0..found.neighbour { expect model.squared_distance(at, earlier) != square }
    }
  }
}

test "generated series agree with the model" (sample: Sample) {
  expect_agreement(sample.series(), sample.window)
}

test "series with missing readings agree with the model" (sample: Sample, outages: Outages) {
  expect_agreement(outages.applied_to(sample.series()), sample.window)
}

test "each kind of series agrees with the model" {
  expect_agreement(samples.stretch(each(Kind.all), 120, 1), each(2, 3, 35))
}

test "faint readings keep their matches after a glitch and a flat stretch" {
  faint = List.filled_by(60, at => F64([2, 7, 1, 8, 2, 8, 1][at % 7]) * 1e-159)
  series = [0.0, 0.0, 0.0, 1.0] + faint[..30] + List.filled(300, 0.0) + faint
  expect_agreement(series, 6)
}

test "a shape is found again at another level and scale" {
  profile = profile_of([0.0, 1.0, 3.0, 2.0, -9.0, 100.0, 110.0, 130.0, 120.0])
  expect profile.nearest(0) == Match { position: 0, neighbour: 5, distance: 0.0 }
  expect profile.nearest(5) == Match { position: 5, neighbour: 0, distance: 0.0 }
  expect profile.nearest(each(-1, 6)) is none
}

test "a pair exactly between two grades gets the farther one" {
  (a, b) = edges.exactly_between_grades()
  profile = motifs.profile(a + b, 14, threads: 3)
  expect profile.nearest(0)?.distance == 28.0.ldexp(-32).sqrt()
}

test "the tolerance is what README.md says" {
  expect motifs.tolerance(168).is_near(0.000198, 0.000001)
}

// The answer is the same on any number of threads.

fn bits_of(series: [F64], window: Size, threads: Int) -> List<(Size, Size, u64)> {
  profile = motifs.profile(series, window, threads)
  matches(profile).map(found => (found.position, found.neighbour, found.distance.bits()))
}

test "the number of threads doesn't change a bit" (sample: Sample) {
  series = sample.series()
  alone = bits_of(series, sample.window, 1)
  for threads in [2, 3, 4, 7, Int.max_value()] {
    expect bits_of(series, sample.window, threads) == alone
  }
}

test "the number of threads doesn't matter if each has many bands, or ties to settle" {
  series = samples.stretch(each(Kind.walk, :coin_flips, :cycle, :glitches), 1100, 1)
  alone = bits_of(series, 6, 1)
  for threads in [2, 3, 5, 24, 25, 26] { expect bits_of(series, 6, threads) == alone }
}

// No window is matched with one that overlaps it, and ties go to the earlier.

test "windows may touch but not overlap" {
  profile = motifs.profile([1.0, 2.0, 3.0, 3.0, 2.0, 1.0], 3, threads: 3)
  expect profile.nearest(0) == Match { position: 0, neighbour: 3, distance: 12.0.sqrt() }
  expect profile.nearest(1) is none and profile.nearest(2) is none
}

test "on a ramp, each window gets the earliest that it doesn't overlap" {
  profile = motifs.profile(samples.stretch(:ramp, 300, 0), 10, threads: 3)
  for position in 0..profile.size() {
    neighbour = if position < 10 { position + 10 } else { 0 }
    expect profile.nearest(position) == Match { position, neighbour, distance: 0.0 }
  }
}

test "of two copies that are equally far from a window, the earlier wins" (seed: u8) {
  swell = samples.stretch(:walk, 16, seed)
  noise = samples.stretch(:noise, 60, Int(seed) + 1)
  var lookalike = copy swell
  lookalike[5] += 0.125
  series = noise[..9] + swell + noise[9..] + lookalike + noise[..20] + swell.map(x => 3.0 * x + 7.0)
  expect motifs.profile(series, 16, threads: 3).nearest(76)?.neighbour == 9
}

// Each swell's correlation with its lookalike is within a rounding error of the edge of a grade.
test "the earlier copy wins even if the last bit of a sum could change the distance" {
  (swell, scale, lookalike) = each(
    ([0, 9, 82, 26], 3, [0, 11, 83, 22]),
    ([0, 66, 65, 51], 10, [0, 63, 64, 50]),
    ([0, 104, 36, 14], 7, [0, 97, 27, 13]),
  )
  series = (swell[..] + swell.map(x => scale * x) + lookalike[..]).map(x => F64(x))
  expect profile_of(series).nearest(8)?.neighbour == 0
}

// Profiles are equal if their matches are.

test "profiles with the same matches are equal, though their readings differ" {
  readings = floats([0, 2, 9, 6, 9, 0, 8, 1, 0])
  expect profile_of(readings) == profile_of(readings.map(x => 3.0 * x + 7.0))
  expect profile_of(readings) != profile_of(readings.reversed())
}

test "profiles with no matches are equal whatever they leave out, unless their windows differ" {
  broken = profile_of([0.0, 1.0, 3.0, 2.0, 0.0, 1.0, 3.0, missing])
  flat = profile_of([5.0; 8])
  expect broken == flat and broken.left_out_count() == 1 and flat.left_out_count() == 5

  shorter = motifs.profile([5.0; 7], window: 3, threads: 2)
  expect shorter.size() == 5 and shorter.nearest(each(0..5)) is none
  expect shorter != flat
}
