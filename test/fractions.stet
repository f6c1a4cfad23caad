// Finds the fine offsets of hundreds of recordings, where small errors have far to build up and
// tens of thousands of pairings have a say.

import lineup { Window }
import random { Rng }

const count = 300

data Wrong { what: Text }

fn main() {
  var rng = random.new(1)
  check("a chain", edit rng, 6004, 0.5)
  check("a crowd", edit rng, 13, 0.03)

  // Its whole offsets would fall 120 samples behind.
  check("a chain with a window at each end", edit rng, 6004, 0.5, windowed: [0, count - 1])
}

// Each recording starts `tenths` of a sample after the one before. The `windowed` ones have the
// narrowest windows that hold their starts.
fn check(what: Str, edit rng: Rng, tenths: Size, tolerance: F64, windowed: [Int] = []) {
  var world = List.filled_by(count * tenths + 10_100, _ => rng.normal())
  for _ in 0..3 {
    world = List.filled_by(world.size - 20, at => world[at..at + 20].sum() / 20.0)
  }

  recordings = List.filled_by(count, index => {
    List.filled_by(1000, at => some(world[index * tenths + 10 * at] + 0.01 * rng.normal()))
  })

  windows = Map.of(
    windowed,
    index => (
      index,
      Window { earliest: index * tenths / 10, latest: (index * tenths).ceil_div(10) },
    ),
  )
  alignment = lineup.align_within(recordings, windows)
  for index in 0..count {
    fine = alignment.fine_offset(0, index) else fail Wrong { what: "{what} lacks {index}" }
    if not fine.is_near(F64(index * tenths) / 10.0, tolerance) {
      fail Wrong { what: "{what} has {index} at {fine}" }
    }
  }
}
