// One row to a group, and the flags of one diagonal in these groups.
fn stretches_of(lowest: Int, offset: Size, groups: [Size]) -> List<(Size, Size, Size)> {
  var flags = List.filled(words_per_group * (1 + 64), u16(0)), stretches = List<Stretch>()
  for group in groups {
    flags[words_per_group * (group + 1) + offset / flags_per_word] |= u16(1)
      << (offset % flags_per_word)
  }

  var latest = List.filled(width, no_run)
  collect(Tile { row: 1000, lowest, stride: 1, window: 8 }, flags, edit latest, edit stretches)
  stretches.map(stretch => (stretch.diagonal, stretch.start, stretch.end))
}

// The claims would allow more than this, which would be right but slow.
test "flags that are close together make one stretch, and no more is walked" {
  expect stretches_of(20, 17, [2, 3, 9, 40]) == [(37, 1034, 1042), (37, 1072, 1073)]
  expect stretches_of(20, 17, []).is_empty()
}

test "a stretch of a negative diagonal starts at its earlier window" {
  expect stretches_of(-100, 3, [0, 1]) == [(97, 951, 953)]
}

test "windows that overlap have no stretch" {
  expect stretches_of(-10, each(3..18), [5]).is_empty()
}
