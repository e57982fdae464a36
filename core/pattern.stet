// Compares one window's worth of readings, from anywhere, with a window of the series.
//
// The pairs of one pattern aren't on a diagonal, so there's nothing to roll. But they're graded as
// ./walk's are: by an estimate if that leaves no doubt, and otherwise by direct comparison.

import ./definition
import ./direct
import ./grades { Grade }
import ./precise
import ./shares
import ./windows { Windows }

// It's measured as a series of just one window, so its usual scale always suits it.
pub type Pattern { measured: Windows } where measured.series.size == measured.size

// The readings must be finite.
pub fn Pattern.new(readings: [F64]) -> Pattern {
  require readings.size >= 2
  claim result.size() == readings.size

  Pattern { measured: Windows.new(readings, readings.size) }
}

pub fn Pattern.size(self) -> Size { @measured.size }

// It's none if the pattern is flat, or the window is left out.
pub inline fn Pattern.grade(self, others: Windows, at: Size) -> Grade? {
  require others.size == @size(), at < others.count()

  if @measured.is_left_out(0) or others.is_left_out(at) { return none }

  correlation = @measured.usual.correlation(0, others.suited_to(at), at)
  grades.if_sure(grades.estimate(correlation, @measured.doubt))
    else grade_at_an_edge(@measured.series, others.series[at..at + @size()])
}

fn grade_at_an_edge(a: [F64], b: [F64]) -> Grade {
  require a.size == b.size, a.size > 0

  var roll = precise.Roll.new(a, b, a.size)
  grades.if_sure(roll.next(0)[0]) else direct.grade(a, b)
}

// The grade that this module gives the readings against a window. The claims take it as it is: that
// it's always the one of ./direct rests on the error bounds, and is only tested.
pub spec fn grade_of(readings: [F64], series: [F64], at: Size) -> Grade? {
  opaque

  claim if 2 <= readings.size and series.size <= shares.most_items {
    (result is not none)
      == (at + readings.size <= series.size
        and not definition.is_left_out(readings, readings.size, 0)
        and not definition.is_left_out(series, readings.size, at))
  }

  if readings.size < 2 or not (at + readings.size <= series.size <= shares.most_items) {
    return none
  }

  Pattern.new(readings).grade(Windows.new(series, readings.size), at)
}
