// Recordings with gaps at regular intervals, as when a logger was set to a fraction of the rate.

import lineup { Recording, align }
import random { Rng }
import ../helpers/scenes

// Keeps one sample in each `step`, and any other by the chance `stray`.
fn thinned(edit rng: Rng, samples: [F64?], step: Size, stray: F64 = 0.0) -> Recording {
  List.filled_by(samples.size, at => if at % step == 0 or rng.chance(stray) {
    samples[at]
  } else {
    none
  })
}

test "a smooth signal at half the rate doesn't rival itself two samples along" {
  var rng = random.new(1)
  world = scenes.rolling(edit rng, 3000, 12)
  recordings = [world[..2000], world[1000..]].map(heard => scenes.record(edit rng, heard, 0.2))
  expect align(recordings).placements == [:placed(0), :placed(1000)]
  halves = recordings.map(samples => thinned(edit rng, samples, 2))
  expect align(halves).placements == [:placed(0), :placed(1000)]
}

test "regular gaps neither make a rival nor hide one" (seed: u32, is_repeated: Bool) {
  set_time_limit(120s)
  var rng = random.new(seed)
  (step, stray) = (rng.between(1, 4), [0.0, 0.001, 0.01][rng.below(3)])
  var world = scenes.rolling(edit rng, 4800, rng.between(8, 14))
  times: List<Int> = if is_repeated { [120, 2520] } else { [120] }
  for time in times[1..] { scenes.repeat(edit world, 120, time, 2000) }
  recordings = [world[..], world[120..2120]].map(heard => {
    thinned(edit rng, scenes.record(edit rng, heard, 0.2), step, stray)
  })

  found = align(recordings).placements
  expect found[0] == :placed(0)
  expect found[1] == if is_repeated { :ambiguous(times) } else { :placed(120) }
}
