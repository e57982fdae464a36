import motifs { Match, Pair, Profile }
import ./samples { Kind, Sample }

fn matches(profile: Profile) -> List<Match> {
  List.filled_by(profile.size(), at => at).filter_map(at => profile.nearest(at))
}

fn is_clear(used: [Size], position: Size, window: Size) -> Bool {
  used.all(other => (other - position).abs() >= window)
}

// These two search all that's left for each pick, as a person would.
fn plain_pairs(profile: Profile, count: Size) -> List<Pair> {
  var pairs = List<Pair>(), used = List<Size>()
  for _ in 0..count {
    left = matches(profile)
      .filter(m => [m.position, m.neighbour].all(at => is_clear(used, at, profile.window())))
      .map(m => (m.distance, min(m.position, m.neighbour), max(m.position, m.neighbour)))

    (distance, first, second) = left.min_by(key => key) else break
    pairs.push(Pair { first, second, distance })
    used.extend([first, second])
  }

  pairs
}

fn plain_loneliest(profile: Profile, count: Size) -> List<Match> {
  var loners = List<Match>(), used = List<Size>()
  for _ in 0..count {
    left = matches(profile).filter(m => is_clear(used, m.position, profile.window()))
    loner = left.min_by(m => (-m.distance, m.position)) else break
    loners.push(loner)
    used.push(loner.position)
  }

  loners
}

test "both lists agree with a plain search" (sample: Sample, count: u8) {
  profile = motifs.profile(sample.series(), sample.window, threads: 2)
  expect profile.closest_pairs(count) == plain_pairs(profile, count)
  expect profile.loneliest(count) == plain_loneliest(profile, count)
}

test "so do the lists of a series that has many blocks of windows" {
  series = samples.stretch(each(Kind.walk, :coin_flips, :cycle), 300, 1)
  profile = motifs.profile(series, each(3, 70), threads: 2)
  expect profile.closest_pairs(300) == plain_pairs(profile, 300)
  expect profile.loneliest(300) == plain_loneliest(profile, 300)
}

test "a pattern that's planted twice in noise is the closest pair" {
  var series = samples.stretch(:noise, 300, 1)
  for k in 0..20 { series[200 + k] = 5.0 * series[30 + k] - 2.0 }
  pairs = motifs.profile(series, 20, threads: 2).closest_pairs(2)
  expect pairs[0] == Pair { first: 30, second: 200, distance: 0.0 }
  expect pairs[1].distance > 2.0
}

test "a single blip in a cycle is the loneliest, and is reported once" {
  var series = samples.stretch(:cycle, 200, 1)
  series[100] += 3.0
  loners = motifs.profile(series, 14, threads: 2).loneliest(2)
  expect 87 <= loners[0].position <= 100 and loners[0].distance > 1.0
  expect loners[1].distance == 0.0
}

test "when everything ties, the earliest windows are reported" {
  profile = motifs.profile(samples.stretch(:ramp, 40, 0), 10, threads: 2)
  expect profile.closest_pairs(9) == [Pair { first: 0, second: 10, distance: 0.0 }]
  expect profile.loneliest(9).map(found => found.position) == [0, 10, 20, 30]
}

test "a flat series has nothing to report" {
  profile = motifs.profile(List.filled(50, 3.0), 5, threads: 2)
  expect profile.closest_pairs(3).is_empty() and profile.loneliest(3).is_empty()
}
