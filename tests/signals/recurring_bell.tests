// Chains of recordings, each of which overlaps the next, while the same bell rings again and again.

import lineup { Placement, Recording, align }
import random { Rng }
import ../helpers/scenes

const step = 300
const bell_size = 100

// Each recording is two steps long, and hears the bell about once.
fn chain(edit rng: Rng, count: Size, loudness: F64, hiss: F64) -> List<Recording> {
  bell = scenes.noise(edit rng, bell_size)
  var world = scenes.noise(edit rng, step * (count + 1)), time = rng.between(200, 600)
  while time + bell_size <= world.size {
    for at, value in bell { world[time + at] = loudness * value }
    time += bell_size + rng.between(200, 600)
  }

  List.filled_by(count, index => {
    scenes.record(edit rng, world[step * index..step * (index + 2)], hiss)
  })
}

fn in_a_row(count: Size) -> List<Placement> {
  List.filled_by(count, index => Placement.placed(step * index))
}

test "a bell that every recording heard doesn't pull a chain into a heap" {
  var rng = random.new(1)
  alignment = align(chain(edit rng, 16, 2.0, 0.1))
  expect alignment.placements == in_a_row(16)

  // There are several times as many false pairings as true ones.
  expect alignment.pairings.count(pairing => pairing.verdict == :rejected) > 45
}

test "a chain is lined up, however many of its recordings heard the bell" (seed: u32) {
  set_time_limit(120s)
  var rng = random.new(seed)
  count = rng.between(3, 18)
  recordings = chain(edit rng, count, 1.0 + 0.7 * rng.float(), 0.3 * rng.float())
  expect align(recordings).placements == in_a_row(count)
}
