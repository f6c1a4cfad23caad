// Aligns recordings of a million samples, where rounding errors are largest and anything that takes
// quadratic time would run for minutes.

import lineup { Placement, Recording }
import math { tau }
import random { Rng }

const size = 1_000_000

data Wrong { what: Text }

fn main() {
  var rng = random.new(1)
  noise_with_a_padded_clip(edit rng)
  hum(edit rng)
}

fn noise_with_a_padded_clip(edit rng: Rng) {
  var world = List.filled_by(size + size / 2, _ => rng.normal())
  times = List.filled_by(12, index => 1000 + 100_000 * index)
  for time in times {
    for at in 0..300 { world[time + at] = world[1000 + at] }
  }

  alignment = lineup.align([
    record(edit rng, world[..size]),
    record(edit rng, world[size / 2..]),
    record(edit rng, world[1000..1300]) + Recording.filled(size - 300, none),
  ])

  expected: List<Placement> = [:placed(0), :placed(size / 2), :ambiguous(times)]
  if alignment.placements != expected { fail Wrong { what: "placed as {alignment.placements}" } }
  fine = alignment.fine_offset(0, 1) else panic("both are placed")
  if not fine.is_near(F64(size / 2), 0.01) { fail Wrong { what: "the fine offset is {fine}" } }
}

fn hum(edit rng: Rng) {
  world = List.filled_by(size, at => (tau * F64(at) / 25.0).sin())
  (a, b) = (record(edit rng, world), record(edit rng, world))
  alignment = lineup.align([a, b])
  matches = alignment.pairings[0].matches
  if matches.size < 10_000 or alignment.ambiguous().size != 1 {
    fail Wrong { what: "a hum has just {matches.size} matches, or isn't ambiguous" }
  }

  // No proof covers the overlaps of so many.
  for rank in 0..matches.size by 500 {
    found = matches[rank]
    var count = 0
    for at, sample in b {
      if sample is not none and a.get(at + found.offset) is some(some(_)) { count += 1 }
    }

    if found.overlap != count { fail Wrong { what: "{found} overlaps by {count}" } }
  }
}

// A tenth of the samples are lost.
fn record(edit rng: Rng, world: [F64]) -> Recording {
  world.map(value => if rng.chance(0.1) { none } else { some(value + 0.2 * rng.normal()) })
}
