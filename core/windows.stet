// The windows of a series: which are left out, and which readings each one is estimated from.
//
// A pair's grade is defined by the series as it was given, which ./direct and ./precise read. But
// ./measures can't use every reading as it is, so its estimates may be made from a copy:
// - A NaN would spoil a roll from there on, so each outage is first *bridged*. A bridge is only in
//   windows that are left out, and the bounds cover rolling over it as they do any other readings,
//   so it can't change an answer.
// - Readings near either end of the range of floats would overflow or underflow, so a series that
//   has any is *rescaled* by a power of 2. Rescaled or not, it's then at its *usual* scale.
// - No one scale suits both the largest floats and the smallest. So if some window is too faint for
//   the usual scale, the bridged series is also measured at a *magnified* one.
//
// At either scale, a window has no spread only if that scale doesn't suit it. The screen reads just
// the usual scale, and lets through every pair of such a window. All other estimates take each
// window at the scale that `suited_to` chooses.

import ./definition
import ./measures { Measures, Source }
import ./shares { Threads }

// A faint window's readings are all far under `most_magnified`, and its spread is over 2^-1075.
const most_magnified = 1.0.ldexp(-500)
const magnification = 1.0.ldexp(900)

pub type Windows {
  pub readonly size: Size,
  pub readonly series: [F64],
  pub readonly left_out: List<Bool>,
  pub readonly usual: Measures,
  magnified: Measures?,
  // A bound on how far an estimated correlation can be from the exact one, at either scale.
  pub readonly doubt: F64,
  // The most threads that any work on these windows may use.
  pub readonly threads: Threads,
}
  where 2 <= size <= series.size
    and left_out.size == series.size - size + 1
    and usual.size == size
    and usual.count() == left_out.size
    and if magnified is some(faint) { faint.size == size and faint.count() == left_out.size }
  claim 0.0 <= @doubt <= 0.25
  claim every at, is_out in @left_out { is_out == definition.is_left_out(@series, @size, at) }

pub fn Windows.new(series: [F64], size: Size, threads: Threads = 1) -> Windows {
  require 2 <= size <= series.size
  claim result.size == size and result.count() == series.size - size + 1
  claim identical(result.series, series) and result.threads == threads

  source = at_usual_scale(series)
  may_be_faint = source is :copied(_)
  left_out = find_left_out(series, size)
  usual = Measures.new(source, size, left_out, threads)
  magnified = if may_be_faint and usual.spreads.any(spread => spread.is_nan()) {
    Measures.new(at_magnified_scale(series), size, left_out, threads)
  } else {
    none
  }

  Windows { size, series, left_out, usual, magnified, doubt: measures.doubt(size), threads }
}

pub fn Windows.count(self) -> Size { @left_out.size }

// Whether the window is flat, or has a missing reading.
pub inline fn Windows.is_left_out(self, at: Size) -> Bool {
  require at < @count()

  @left_out[at]
}

// The measures at a scale that suits this window.
pub inline fn Windows.suited_to(self, at: Size) -> read Measures {
  require at < @count()
  claim result.size == @size and result.count() == @count()

  if @magnified is some(faint) and @usual.spreads[at].is_nan() { faint } else { @usual }
}

fn at_usual_scale(series: [F64]) -> Source {
  claim result.readings().size == series.size

  if bridged(series) is some(whole) { return :copied(rescaled(whole) else whole) }
  if rescaled(series) is some(scaled) { :copied(scaled) } else { :original(series) }
}

// A reading that's too loud to magnify becomes a NaN, which leaves its windows with no spread.
fn at_magnified_scale(series: [F64]) -> Source {
  claim result.readings().size == series.size

  var readings = bridged(series) else copy series
  for edit reading in readings {
    reading = if reading.abs() < most_magnified { reading * magnification } else { F64.nan() }
  }

  :copied(readings)
}

// If some reading is missing, returns a copy of the series that repeats the one before each outage.
// An outage at the start takes the one after it.
fn bridged(series: [F64]) -> List<F64>? {
  claim if result is some(whole) { whole.size == series.size }

  if not series.any(reading => reading.is_nan()) { return none }

  var whole = copy series
  var latest = series.first_where(reading => not reading.is_nan()) else 0.0
  for edit reading in whole {
    if reading.is_nan() { reading = latest } else { latest = reading }
  }

  whole
}

// If some reading is near either end of the range of floats, returns a copy of the series that's
// scaled to avoid overflow, and as far as it can be to avoid underflow.
simd fn rescaled(series: [F64]) -> List<F64>? {
  claim if result is some(scaled) { scaled.size == series.size }

  var extremes = 0
  for reading in series {
    size = reading.abs()
    extremes |= Int((size > 1.0.ldexp(900)) | ((size < 1.0.ldexp(-800)) & (size > 0.0)))
  }

  if extremes == 0 { return none }

  var peak = 0.0
  for reading in series { peak = max(peak, reading.abs()) }
  scale = 1.0.ldexp(min(900 - peak.frexp().1, 274))
  series.map(reading => reading * scale)
}

// Whether each window is left out.
pub fn find_left_out(series: [F64], size: Size) -> List<Bool> {
  require 2 <= size <= series.size
  claim result.size == series.size - size + 1
  claim every at, is_out in result { is_out == definition.is_left_out(series, size, at) }

  var left_out = List.filled(series.size - size + 1, false)

  // Where the latest run of equal readings starts, and the latest run with none missing.
  var level_from: Size = 0, complete_from: Size = 0
  for last, reading in series {
    invariant level_from <= max(last - 1, 0) and complete_from <= last
    invariant every k in level_from + 1..last { series[k] == series[level_from] }
    invariant level_from == 0 or series[level_from - 1] != series[level_from]
    invariant every k in complete_from..last { not series[k].is_nan() }
    invariant complete_from == 0 or series[complete_from - 1].is_nan()

    if reading != series[level_from] { level_from = last }
    if reading.is_nan() { complete_from = last + 1 }
    at = last - size + 1
    if at >= 0 { left_out[at] = level_from <= at or at < complete_from }
  }

  left_out
}
