// Clips that are the same at two places, though what happened around those places isn't.

import ./lineup { Recording, align }
import ./scenes

// A walk of 3,000 steps, in which some from 300 on are taken again from 1800.
fn walk(seed: Int, repeated: Size) -> List<F64> {
  var steps = scenes.lehmer(seed, 3000)
  scenes.repeat(edit steps, 300, 1800, repeated)
  scenes.summed(steps)
}

// The whole of a world, and 300..600 of it.
fn whole_and_clip(world: [F64], hiss: F64) -> (Recording, Recording) {
  (scenes.record_lehmer(world, hiss, 2000003), scenes.record_lehmer(world[300..600], hiss, 4000037))
}

expect walk(4, 300)[..3].map(value => value.to_fixed(5)) == ["-0.49991", "-0.65978", "-0.75437"]

test "an exact copy of two parts of a walk is ambiguous" {
  (a, c) = whole_and_clip(walk(4, 300), 0.0)
  alignment = align([a, c])
  expect alignment.placements == [:placed(0), :ambiguous([300, 1800])]
  expect alignment.pairings[0].verdict == :rival_matches
  expect alignment.curve == align([a]).curve
}

test "a copy of two parts of a walk is ambiguous through hiss" {
  (a, c) = whole_and_clip(walk(26, 300), 0.2)
  expect align([c, a]).placements == [:ambiguous([300, 1800]), :placed(0)]
}

test "a copy of two parts of a walk is ambiguous, though different recordings saw them" {
  (whole, c) = whole_and_clip(walk(53, 300), 0.0)
  alignment = align([whole[..1600], whole[900..], c])
  expect alignment.placements == [:placed(0), :placed(900), :ambiguous([300, 1800])]
  expect alignment.curve == align([whole[..1600], whole[900..]]).curve
}

test "a copy of one part of a walk is placed, even if half of it happened again" {
  (a, c) = whole_and_clip(walk(4, each(0, 150)), 0.0)
  expect align([a, c]).placements == [:placed(0), :placed(300)]
}

// Noise in which 300..600 happened again at 1800, and that's 5 higher for ten samples.
fn noise_with_a_bang(from: Size) -> List<F64> {
  var world = scenes.lehmer(1, 3000)
  scenes.repeat(edit world, 300, 1800, 300)
  for edit value in world[from..from + 10] { value += 5.0 }
  world
}

test "a bang just before a clip began doesn't choose its place" {
  (a, c) = whole_and_clip(noise_with_a_bang(290), 0.1)
  expect align([a, c]).placements == [:placed(0), :ambiguous([300, 1800])]
}

test "a bang in a clip's gap doesn't choose its place" {
  var (a, c) = whole_and_clip(noise_with_a_bang(445), 0.1)
  c[140..160].fill(none)
  expect align([a, c]).placements == [:placed(0), :ambiguous([300, 1800])]
}
