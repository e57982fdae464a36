// An imaginary volcano, with a tiltmeter that's read every hour, in microradians.

import math { pi, tau }
import random

pub const hours_per_year = 8766

pub table Kind | title: Str              | hours: Size {
  swelling     | "swelling and collapse" | 72
  sigh         | "deflation and refill"  | 72
  pulses       | "gas pulses"            | 72
  dike         | "dike intrusion"        | 48
  sloshing     | "lava lake sloshing"    | 48
  landslide    | "flank slip"            | 48
}

pub data Event { kind: Kind, start: Size }
pub data History { tilt: List<F64>, events: List<Event> }

// The first three kinds of event take turns, about once a month. The others each happen once.
pub fn simulate(years: Size, seed: Int) -> History {
  require years > 0

  var rng = random.new(seed)
  var tilt = background(years * hours_per_year, edit rng), events = List<Event>()
  months = 12 * years
  for month in 0..months {
    kind = if month == months / 4 {
      Kind.dike
    } else if month == months / 2 {
      Kind.sloshing
    } else if month == months - 2 {
      Kind.landslide
    } else {
      [Kind.swelling, :sigh, :pulses][events.count(event => recurs(event.kind)) % 3]
    }

    start = month * hours_per_year / 12 + 100 + rng.below(400)
    strength = 8.0 + 12.0 * rng.float()
    for hour in start..tilt.size {
      progress = min(F64(hour - start) / F64(kind.hours), 1.0)  // What's left at the end stays.
      tilt[hour] += strength * outline(kind, progress)
    }

    events.push(Event { kind, start })
  }

  History { tilt, events }
}

pub fn recurs(kind: Kind) -> Bool { kind is :swelling | :sigh | :pulses }

// What the volcano was doing in some part of these hours, or none if it was quiet.
pub fn History.kind_during(self, start: Size, hours: Size) -> Kind? {
  event = try @events.first_where(event => {
    event.start < start + hours and start < event.start + event.kind.hours
  })

  event.kind
}

// The moon's tide, the day's warmth, the seasons, a slow wander and the instrument's noise.
fn background(hours: Size, edit rng: random.Rng) -> List<F64> {
  var tilt = List<F64>(), wander = 0.0
  for hour in 0..hours {
    turns = tau * F64(hour)
    wander += 0.02 * rng.normal()
    cycles = 0.3 * (turns / 12.42).sin() + 0.5 * (turns / 24.0).sin()
    seasons = 4.0 * (turns / F64(hours_per_year)).sin()
    tilt.push(cycles + seasons + wander + 0.08 * rng.normal())
  }

  tilt
}

// The tilt that an event has added, as `progress` goes from 0 to 1.
fn outline(kind: Kind, progress: F64) -> F64 {
  hump = (pi * progress).sin()
  match kind {
    :swelling => min(progress / 0.85, (1.0 - progress) / 0.15)
    :sigh => -(pi * progress.sqrt()).sin().powi(2)
    :pulses => (3.0 * pi * progress).sin().powi(2) * (1.0 - 0.6 * progress)
    :dike => if progress < 0.3 { -3.0 * progress } else if progress < 0.6 { 1.5 } else { 0.3 }
    :sloshing => 0.4 * hump * (7.0 * tau * progress).sin()
    :landslide => if 0.5 < progress < 0.55 { 1.5 } else if progress >= 0.55 { -0.1 } else { 0.0 }
  }
}
