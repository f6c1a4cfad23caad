// Instruments that don't tick together, so that a peak's top lies between two whole offsets.

import math { tau }
import ./lineup { Placement, Recording, align, align_within }
import ./scenes { exactly, windows_of }

// 60 Hz, at 250 samples a second.
fn mains() -> List<Recording> {
  [0.0, 737.4].map(from => exactly(scenes.hum(250.0 / 60.0, from, 3000)))
}

test "a hum has a start in each period of its window, wherever their tops fall" {
  (earliest, latest, placement) =
    each((733, 744, Placement.ambiguous([733, 737, 742])), (736, 739, Placement.placed(737)))
  expect align_within(mains(), windows_of([(0, 0, 0), (1, earliest, latest)])).placements
    == [:placed(0), placement]
}

test "without windows, a hum's starts include the true one" {
  expect align(mains()).placements[1] is :ambiguous(starts) and starts.has(737)
}

test "a signal that rings isn't placed a period out, where its top falls on a whole offset" {
  var world = scenes.lehmer(1, 40_000), last = 0.0, earlier = 0.0
  for edit value in world {
    value += 2.0 * 0.995 * (tau / 27.0).cos() * last - 0.995 * 0.995 * earlier
    (earlier, last) = (last, value)
  }

  expect world[..3].map(value => value.to_fixed(3)) == ["-0.500", "-1.383", "-2.082"]
  found = align([0, 7373].map(from => exactly(scenes.every_tenth(world, from, 3000)))).placements
  expect found[1] == :placed(737) or (found[1] is :ambiguous(starts) and starts.has(737))
}
