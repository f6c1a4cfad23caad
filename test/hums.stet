// Aligns long hums beside other recordings. A hum has a rival start in each period, so any stage
// that does a recording's worth of work for each start would take minutes.

import lineup
import math { tau }
import random { Rng }

// Each alignment takes a second or two.
const time_limit = 30s

data TooSlow { what: Text }

fn main() {
  var rng = random.new(1)
  with_a_clip(edit rng)
  with_one_that_missed_the_hum(edit rng)
  with_a_long_gap(edit rng)
}

fn with_a_clip(edit rng: Rng) {
  hum = hum_of(100_000, 25.0)
  event = noise(edit rng, 200)
  longs = [hum + event, event + hum, hum[..hum.size / 2] + event + hum[hum.size / 2..]]
  clips = [0, 500].map(lead_in => hum[..lead_in] + event)
  for first in 0..longs.size {
    for second in first..longs.size {
      for clip in clips {
        what = "hums {first} and {second} and a clip of {clip.size}"
        align_in_time(edit rng, what, [longs[first][..], longs[second][..], clip[..]])
      }
    }
  }
}

// All three heard the event. The far one could rule out each start that the hum suggests.
fn with_one_that_missed_the_hum(edit rng: Rng) {
  hum = hum_of(400_000, 10.0)
  event = noise(edit rng, 20_000)
  (near, far) = (hum + event, noise(edit rng, hum.size) + event)
  for part in [event + hum[..hum.size / 2], hum[..hum.size / 2] + event[..2000]] {
    align_in_time(edit rng, "a hum that one missed", [near[..], far[..], part[..]])
  }
}

fn with_a_long_gap(edit rng: Rng) {
  hum = hum_of(700_000, 5.0)
  gappy = hum[..hum.size / 2] + List.filled(hum.size, F64.nan()) + hum[hum.size / 2..]
  align_in_time(edit rng, "a hum with a long gap", [gappy[..], hum[..600_000]])
}

// A NaN is a missing sample.
fn align_in_time(edit rng: Rng, what: Str, worlds: [[F64]]) {
  recordings =
    worlds.map(heard => lineup.from_floats(heard.map(value => value + 0.1 * rng.normal())))
  began = Clock.monotonic()
  _ = lineup.align(recordings)
  taken = Clock.monotonic() - began
  if taken > time_limit { fail TooSlow { what: "{what} took {taken}" } }
}

fn hum_of(size: Size, period: F64) -> List<F64> {
  List.filled_by(size, at => (tau * F64(at) / period).sin())
}

fn noise(edit rng: Rng, size: Size) -> List<F64> { List.filled_by(size, _ => rng.normal()) }
