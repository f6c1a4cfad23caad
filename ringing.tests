// Signals that ring, as a vibration or a sound does. One is much like itself a period later.

import random { Rng }
import ./lineup { Recording, align }
import ./scenes

fn hear_ringing(edit rng: Rng, size: Size, period: F64, kept: F64) -> Recording {
  scenes.record(edit rng, scenes.ringing(edit rng, size, period, kept))
}

test "two unrelated vibrations match nothing" {
  var rng = random.new(4)
  recordings = List.filled_by(2, _ => hear_ringing(edit rng, 400, 20.0, 0.98))
  expect align(recordings).placements == [:unmatched, :unmatched]
}
