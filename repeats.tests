// Clips of something that happened twice, where different instruments saw each time.

import ./lineup { Recording, align }
import ./scenes

// Two long recordings: one up to `end`, and the other from `start`.
fn early_and_late(world: [F64], end: Size, start: Size) -> (Recording, Recording) {
  early = scenes.record_lehmer(world[..end], 0.3, 2000003)
  (early, scenes.record_lehmer(world[start..], 0.3, 3000017))
}

test "a faint clip is ambiguous, though only one of its two places is convincing" {
  var world = scenes.lehmer(1, 1500)
  scenes.repeat(edit world, 100, 1200, 100)
  (a, b) = early_and_late(world, 900, 600)
  clip = scenes.record_lehmer(world[1200..1300], 1.5, 5152)
  alignment = align([a, b, clip])
  expect alignment.placements == [:placed(0), :placed(600), :ambiguous([100, 1200])]
  expect alignment.curve == align([a, b]).curve
  expect alignment.pairings[2].verdict == :no_match
  expect align([clip, b, a]).placements == [:ambiguous([100, 1200]), :placed(600), :placed(0)]
}

test "a faint clip that fits in one place is placed" {
  world = scenes.lehmer(1, 1500)
  (a, b) = early_and_late(world, 900, 600)
  clip = scenes.record_lehmer(world[100..200], 1.5, 5152)
  expect align([a, b, clip]).placements == [:placed(0), :placed(600), :placed(100)]
}

test "a clip that's too faint to convince anywhere is unmatched" {
  var world = scenes.lehmer(1, 1500)
  scenes.repeat(edit world, 100, 1200, 100)
  (a, b) = early_and_late(world, 900, 600)
  clip = scenes.record_lehmer(world[1200..1300], 3.0, 5152)
  expect align([a, b, clip]).placements == [:placed(0), :placed(600), :unmatched]
}
