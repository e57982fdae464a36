import motifs { Match, Pair }
import ./answers { matches }
import ./edges
import ./examples { missing, profile_of }
import ./model { Model }
import ./outages { Outages }
import ./samples { Kind, Sample }

fn expect_agreement(series: [F64], window: Size) {
  profile = motifs.profile(series, window, threads: 3)
  model = Model.new(series, window)
  allowed = motifs.tolerance(window).powi(2)
  expect profile.size() == series.size - window + 1
  expect profile.left_out_count() == model.left_out_count()
  for at in 0..profile.size() {
    least = model.least_squared_distance(at)
    expect (profile.nearest(at) is none) == (least is none)
    if profile.nearest(at) is some(found) and least is some(best) {
      direct = model.squared_distance(at, found.neighbour) else panic("a forbidden match")
      expect (found.distance.powi(2) - direct).abs() <= allowed
      expect (found.distance.powi(2) - best).abs() <= allowed

      // No earlier window is just as close.
      for earlier in 0..found.neighbour { expect model.squared_distance(at, earlier) != direct }
    }
  }
}

test "generated series agree with direct comparison" (sample: Sample) {
  expect_agreement(sample.series(), sample.window)
}

test "so do those with missing readings" (sample: Sample, outages: Outages) {
  expect_agreement(outages.applied_to(sample.series()), sample.window)
}

test "each kind of series agrees with direct comparison" {
  expect_agreement(samples.stretch(each(Kind.all), 120, 1), each(2, 3, 35))
}

fn bits_of(series: [F64], window: Size, threads: Int) -> List<(Size, Size, u64)> {
  profile = motifs.profile(series, window, threads)
  matches(profile).map(found => (found.position, found.neighbour, found.distance.bits()))
}

test "the number of threads doesn't change a bit" (sample: Sample) {
  series = sample.series()
  alone = bits_of(series, sample.window, 1)
  for threads in [2, 3, 4, 7, Int.max_value()] {
    expect bits_of(series, sample.window, threads) == alone
  }
}

test "nor does it when each thread has many bands, or ties to settle" {
  series = samples.stretch(each(Kind.walk, :coin_flips, :cycle, :glitches), 1100, 1)
  alone = bits_of(series, 6, 1)
  for threads in [2, 3, 5, 24, 25, 26] { expect bits_of(series, 6, threads) == alone }
}

test "a shape is found again at another level and scale" {
  profile = profile_of([0.0, 1.0, 3.0, 2.0, -9.0, 100.0, 110.0, 130.0, 120.0])
  expect profile.nearest(0) == Match { position: 0, neighbour: 5, distance: 0.0 }
  expect profile.nearest(5) == Match { position: 5, neighbour: 0, distance: 0.0 }
  expect profile.nearest(each(-1, 6)) is none
}

test "windows may touch but not overlap" {
  profile = motifs.profile([1.0, 2.0, 3.0, 3.0, 2.0, 1.0], 3, threads: 3)
  expect profile.nearest(0) == Match { position: 0, neighbour: 3, distance: 12.0.sqrt() }
  expect profile.nearest(1) is none and profile.nearest(2) is none
}

test "on a ramp, each window gets the earliest that it doesn't overlap" {
  profile = motifs.profile(samples.stretch(:ramp, 300, 0), 10, threads: 3)
  for position in 0..profile.size() {
    neighbour = if position < 10 { position + 10 } else { 0 }
    expect profile.nearest(position) == Match { position, neighbour, distance: 0.0 }
  }
}

test "of two copies that are equally far from a window, the earlier wins" (seed: u8) {
  swell = samples.stretch(:walk, 16, seed)
  noise = samples.stretch(:noise, 60, Int(seed) + 1)
  var lookalike = copy swell
  lookalike[5] += 0.125
  series = noise[..9] + swell + noise[9..] + lookalike + noise[..20] + swell.map(x => 3.0 * x + 7.0)
  expect motifs.profile(series, 16, threads: 3).nearest(76)?.neighbour == 9
}

// Each swell's correlation with its lookalike is within a rounding error of the edge of a grade.
test "it wins even if the last bit of a sum could change the distance" {
  (swell, scale, lookalike) = each(
    ([0, 9, 82, 26], 3, [0, 11, 83, 22]),
    ([0, 66, 65, 51], 10, [0, 63, 64, 50]),
    ([0, 104, 36, 14], 7, [0, 97, 27, 13]),
  )
  series = (swell[..] + swell.map(x => scale * x) + lookalike[..]).map(x => F64(x))
  expect profile_of(series).nearest(8)?.neighbour == 0
}

test "a pair exactly between two grades gets the farther one" {
  (a, b) = edges.exactly_between_grades()
  profile = motifs.profile(a + b, 14, threads: 3)
  expect profile.nearest(0)?.distance == 28.0.ldexp(-32).sqrt()
}

test "faint readings keep their matches after a glitch and a flat stretch" {
  faint = List.filled_by(60, at => F64([2, 7, 1, 8, 2, 8, 1][at % 7]) * 1e-159)
  series = [0.0, 0.0, 0.0, 1.0] + faint[..30] + List.filled(300, 0.0) + faint
  expect_agreement(series, 6)
}

test "a flat window has no match, and is nobody's match" {
  profile = motifs.profile([4.0, 4.0, 4.0, 4.0, 4.0, 5.0, 4.0, 3.0], 2, threads: 3)
  expect profile.nearest(each(0..4)) is none
  expect profile.nearest(4)?.neighbour == 6
  expect profile.nearest(5) is none
}

test "any NaN is a missing reading, which keeps its place and leaves out its windows" {
  nan = F64.from_bits(each<u64>(0x7ff8_0000_0000_0000, 0x7ff0_0000_0000_0001, u64.max_value()))
  profile = profile_of([0.0, 1.0, 3.0, 2.0, nan, 0.0, 1.0, 3.0, 2.0])
  expect profile.size() == 6
  expect profile.nearest(0) == Match { position: 0, neighbour: 5, distance: 0.0 }
  expect profile.nearest(5) == Match { position: 5, neighbour: 0, distance: 0.0 }
  expect profile.nearest(each(1..=4)) is none
  expect profile.closest_pairs(10) == [Pair { first: 0, second: 5, distance: 0.0 }]
  expect profile.loneliest(10).map(found => found.position) == [0, 5]
}

test "a series with one complete window, or none, has nothing to report" {
  series = each([missing; 8], [0.0, 1.0, 3.0, 2.0, 0.0, 1.0, 3.0, missing])
  profile = profile_of(series)
  expect profile.size() == 5 and profile.nearest(each(0..5)) is none
  expect profile.closest_pairs(10).is_empty() and profile.loneliest(10).is_empty()
  expect profile.families(10, F64.infinity(), 4).is_empty()
}

// How many windows are left out, how many have no match, and how many there are.
fn counts(series: [F64]) -> (Int, Int, Int) {
  profile = profile_of(series)
  (profile.left_out_count(), profile.size() - matches(profile).size, profile.size())
}

test "a profile counts the windows that are flat or hold a missing reading" {
  expect counts([5.0, 5.0, 5.0, 5.0, 5.0, 1.0, 4.0, 2.0, 8.0, 8.0, 8.0, 8.0]) == (3, 5, 9)
  expect counts([0.0, 1.0, 3.0, 2.0, missing, 0.0, 1.0, 3.0, 2.0]) == (4, 4, 6)
  expect counts([missing; 8]) == (5, 5, 5)
}

test "it doesn't count a window that just has nothing to be compared with" {
  expect counts([0.0, 1.0, 3.0, 2.0, 0.0, 1.0, 3.0, 2.0]) == (0, 3, 5)
  expect counts([5.0, 5.0, 5.0, 5.0, missing, 0.0, 1.0, 3.0, 2.0]) == (5, 6, 6)
}

test "readings of 0 and -0 are equal, so they make a window flat" {
  expect counts([0.0, -0.0, 0.0, -0.0, 0.0, 0.0, 0.0, 5.0]) == (4, 5, 5)
}

test "a window whose readings differ in one last bit isn't flat" {
  profile = profile_of([1.0, 1.0, 1.0, 1.0.nextafter(2.0), 0.0, 0.0, 0.0, 5.0])
  expect profile.left_out_count() == 0
  expect profile.closest_pairs(10) == [Pair { first: 0, second: 4, distance: 0.0 }]
}

test "the tolerance is what README.md says" {
  expect motifs.tolerance(168).is_near(0.000198, 0.000001)
}
