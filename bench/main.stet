// Profiles twenty years of two axes, at three sizes of window. It prints a digest of every answer,
// so that two builds can be compared, and logs how long each profile took.

import cores
import motifs { Profile }
import ./tiltmeter

fn main() {
  for seed in [1, 2] {
    tilt = tiltmeter.axis(years: 20, seed)
    for window in [24, 72, 720] {
      start = Clock.monotonic()
      profile = motifs.profile(tilt, window, threads: cores.count())
      profiled = Clock.monotonic()
      Console.print("axis {seed}, window {window}: {digest(profile).hex(16)}")
      reading = Clock.monotonic() - profiled
      Log.line("window {window}: {(profiled - start).ms()} ms, and {reading.ms()} ms to read it")
    }
  }
}

fn digest(profile: Profile) -> u64 {
  var hash: u64 = 0
  for position in 0..profile.size() {
    found = profile.nearest(position) else continue
    mix(edit hash, position, found.neighbour, found.distance)
  }

  for pair in profile.closest_pairs(100) { mix(edit hash, pair.first, pair.second, pair.distance) }
  for lone in profile.loneliest(100) {
    mix(edit hash, lone.position, lone.neighbour, lone.distance)
  }

  hash
}

fn mix(edit hash: u64, a: Size, b: Size, distance: F64) {
  for word in [u64(a), u64(b), distance.bits()] {
    hash = (hash.rotate_left(23) ^ word) *% 0x9e37_79b9_7f4a_7c15
  }
}
