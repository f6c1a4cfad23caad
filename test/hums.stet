// Aligns every arrangement of long hums, an event and a clip. A hum has a rival start in each
// period, so any stage that does a recording's worth of work for each start would take minutes.

import lineup
import math { tau }
import random

const size = 100_000

// Each takes under a second.
const time_limit = 30s

data TooSlow { what: Text }

fn main() {
  var rng = random.new(1)
  hum = List.filled_by(size, at => (tau * F64(at) / 25.0).sin())
  event = List.filled_by(200, _ => rng.normal())
  longs = [hum + event, event + hum, hum[..size / 2] + event + hum[size / 2..]]
  clips = [0, 500].map(lead_in => hum[..lead_in] + event)
  for first in 0..longs.size {
    for second in first..longs.size {
      for clip in clips {
        recordings = [longs[first][..], longs[second][..], clip[..]].map(
          heard => heard.map(value => some(value + 0.1 * rng.normal()))
        )
        began = Clock.monotonic()
        _ = lineup.align(recordings)
        taken = Clock.monotonic() - began
        if taken > time_limit {
          fail TooSlow { what: "hums {first} and {second} and a clip of {clip.size} took {taken}" }
        }
      }
    }
  }
}
