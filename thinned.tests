// Recordings with gaps at regular intervals, as when a logger was set to a fraction of the rate.

import random { Rng }
import ./lineup { Recording, align }
import ./scenes

// Keeps one sample in each `step`, and any other by the chance `stray`.
fn thinned(edit rng: Rng, samples: [F64?], step: Size, stray: F64 = 0.0) -> Recording {
  List.filled_by(samples.size, at => if at % step == 0 or rng.chance(stray) {
    samples[at]
  } else {
    none
  })
}

test "a smooth signal at half the rate doesn't rival itself two samples along" {
  var rng = random.new(1)
  world = scenes.rolling(edit rng, 3000, 12)
  recordings = [world[..2000], world[1000..]].map(heard => scenes.record(edit rng, heard, 0.2))
  expect align(recordings).placements == [:placed(0), :placed(1000)]
  halves = recordings.map(samples => thinned(edit rng, samples, 2))
  expect align(halves).placements == [:placed(0), :placed(1000)]
}
