// The words in which a profile makes its claims about its readings and its windows. The match that
// each window has to get is in core/definition.stet, since the sweep's claims need it too.

part of motifs

pub spec fn Profile.readings(self) -> [F64] { @series }

pub spec fn Profile.is_flat(self, at: Int) -> Bool { definition.is_flat(@series, @window(), at) }

pub spec fn Profile.is_left_out(self, at: Int) -> Bool {
  @is_flat(at) or definition.has_missing(@series, @window(), at)
}

// Whether every estimate that the sweep relied on was right.
pub spec fn Profile.estimates_held(self) -> Bool { @minima.estimates_held }

// Whether there's a window at this position, and none of its readings is missing.
pub spec fn Profile.is_complete(self, at: Int) -> Bool {
  0 <= at < @size() and every k in at..at + @window() { not @series[k].is_nan() }
}
