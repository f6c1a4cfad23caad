// A hum on top of what happened. Any two recordings share it, whether they overlap or not.

import lineup { Placement, Recording, align }
import random
import ../helpers/scenes { exactly }

// Each of these overlaps the next by 300 samples.
fn humming_chain(count: Size) -> List<Recording> {
  var world = scenes.lehmer(1, 2700 * count + 300)
  for at, value in scenes.hum(20.0, 0.0, world.size) { world[at] += 0.3 * value }
  List.filled_by(count, index => exactly(world[2700 * index..2700 * index + 3000]))
}

test "a quiet hum doesn't make a chain of clear matches ambiguous" {
  set_time_limit(120s)
  count = each(3, 20)
  alignment = align(humming_chain(count))
  expect alignment.placements == List.filled_by(count, index => Placement.placed(2700 * index))
  expect alignment.curve.size == 2700 * count + 300
}

test "a hum's peaks don't rival a clear match by being taken for sharp ones" {
  var rng = random.new(1), world = scenes.lehmer(1, 5700)
  (period, loudness, hiss, lag) =
    each((20.0, 0.3, 0.1, 2700), (250.0 / 60.0, 0.3, 0.1, 2700), (6.5, 0.6, 0.1, 1500))
  for at, value in scenes.hum(period, 0.0, world.size) { world[at] += loudness * value }
  expect align(
    [0, lag].map(from => scenes.record(edit rng, world[from..from + 3000], hiss))
  ).placements == [:placed(0), :placed(lag)]
}

test "of two recordings that share nothing but a hum, one is ambiguous" {
  chain = humming_chain(3)
  expect align([chain[0], chain[2]]).ambiguous().size == 1
}

// They have any lengths, so that a shorter one may fit the hum all along a longer one. The last one
// overlaps none of the others.
test "under any hum, a chain is placed if each of its pairs is, and a stranger isn't" (seed: u32) {
  set_time_limit(120s)
  var rng = random.new(seed), spans: List<(Int, Int)> = [(0, rng.between(700, 3000))]
  count = rng.between(3, 5)
  for index in 1..=count {
    from = spans[index - 1].1 + if index == count { 100 } else { -rng.between(150, 300) }
    spans.push((from, from + rng.between(700, 3000)))
  }

  var world = scenes.noise(edit rng, spans[count].1)
  loudness = 0.3 + rng.float()
  for at, value in scenes.hum(3.0 + 30.0 * rng.float(), 0.0, world.size) {
    world[at] += loudness * value
  }

  hiss = 0.1 * F64(rng.below(3))
  recordings = spans.map(((from, to)) => scenes.record(edit rng, world[from..to], hiss))
  for index in 1..count {
    if align(recordings[index - 1..index + 1]).offset(0, 1) is none { return }
  }

  found = align(recordings).placements
  expect found[..count] == spans[..count].map(span => Placement.placed(span.0))
  expect found[count].start() is none
}
