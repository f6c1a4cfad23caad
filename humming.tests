// A hum on top of what happened. Any two recordings share it, whether they overlap or not.

import ./lineup { Placement, Recording, align }
import ./scenes { exactly }

// Each of these overlaps the next by 300 samples.
fn humming_chain(count: Size) -> List<Recording> {
  var world = scenes.lehmer(1, 2700 * count + 300)
  for at, value in scenes.hum(20.0, 0.0, world.size) { world[at] += 0.3 * value }
  List.filled_by(count, index => exactly(world[2700 * index..2700 * index + 3000]))
}

test "a quiet hum doesn't make a chain of clear matches ambiguous" {
  set_time_limit(120s)
  count = each(3, 20)
  alignment = align(humming_chain(count))
  expect alignment.placements == List.filled_by(count, index => Placement.placed(2700 * index))
  expect alignment.curve.size == 2700 * count + 300
}

test "of two recordings that share nothing but a hum, one is ambiguous" {
  chain = humming_chain(3)
  expect align([chain[0], chain[2]]).ambiguous().size == 1
}
