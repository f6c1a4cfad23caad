// Instruments that don't tick together, so that a peak's top lies between two whole offsets.

import lineup { Placement, Recording, align, align_within }
import math { tau }
import random
import ../helpers/scenes { exactly, windows_of }

// The nearest whole offset, or either of two if the time is nearly midway.
fn is_nearest(start: Int, time: F64) -> Bool { (F64(start) - time).abs() < 0.6 }

// 60 Hz, at 250 samples a second.
fn mains() -> List<Recording> {
  [0.0, 737.4].map(from => exactly(scenes.hum(250.0 / 60.0, from, 3000)))
}

test "a hum has a start in each period of its window, wherever their tops fall" {
  (earliest, latest, placement) =
    each((733, 744, Placement.ambiguous([733, 737, 742])), (736, 739, Placement.placed(737)))
  expect align_within(mains(), windows_of([(0, 0, 0), (1, earliest, latest)])).placements
    == [:placed(0), placement]
}

test "without windows, a hum's starts include the true one" {
  expect align(mains()).placements[1] is :ambiguous(starts) and starts.has(737)
}

test "a hum's starts include the true one, though it has an overtone that's too fast for the samples" {
  lag = 737.0 + 0.1 * F64(each(0..10))
  recordings = [0.0, lag].map(from => {
    (tone, overtone) = (scenes.hum(250.0 / 60.0, from, 2000), scenes.hum(250.0 / 180.0, from, 2000))
    List.filled_by(2000, at => some(tone[at] + overtone[at] / 3.0))
  })

  found = align_within(recordings, windows_of([(0, 0, 0), (1, 733, 744)])).placements
  expect found[1] is :ambiguous(starts) and starts.any(start => is_nearest(start, lag))
}

test "a signal that rings isn't placed a period out, where its top falls on a whole offset" {
  var world = scenes.lehmer(1, 40_000), last = 0.0, earlier = 0.0
  for edit value in world {
    value += 2.0 * 0.995 * (tau / 27.0).cos() * last - 0.995 * 0.995 * earlier
    (earlier, last) = (last, value)
  }

  expect world[..3].map(value => value.to_fixed(3)) == ["-0.500", "-1.383", "-2.082"]
  found = align([0, 7373].map(from => exactly(scenes.every_tenth(world, from, 3000)))).placements
  expect found[1] == :placed(737) or (found[1] is :ambiguous(starts) and starts.has(737))
}

test "whatever a hum's period and phase, each peak in its window is a start, and nothing else is" (
  seed: u32,
) {
  set_time_limit(120s)
  var rng = random.new(seed)
  (period, lag) = (2.3 + 20.0 * rng.float().powi(2), 200.0 + 100.0 * rng.float())
  (hiss, loss) = ([0.0, 0.05, 0.3][rng.below(3)], [0.0, 0.2][rng.below(2)])
  recordings = [0.0, lag].map(from => {
    scenes.with_losses(
      edit rng,
      scenes.record(edit rng, scenes.hum(period, from, 1500), hiss),
      loss,
    )
  })

  before = rng.below(3)
  tops = List.filled_by(rng.between(before + 2, 5), at => lag + F64(at - before) * period)
  earliest = tops[0].floor().to_int() else panic("it's small")
  latest = tops[tops.size - 1].ceil().to_int() else panic("it's small")
  found = align_within(recordings, windows_of([(0, 0, 0), (1, earliest, latest)])).pairings[0]
  starts = found.matches.map(each => each.offset)
  expect starts.size == tops.size

  // Hiss can move the top of a slow hum's peak a little.
  slack = hiss * period / 20.0
  expect tops.all(top => starts.any(start => (F64(start) - top).abs() < 0.6 + slack))
}

test "whatever a signal's ringing and phase, its start is the true one or among its rivals" (
  seed: u32,
) {
  set_time_limit(120s)
  var rng = random.new(seed)
  (period, kept) = (23.0 + 80.0 * rng.float().powi(2), 1.0 - (10.0).pow(-2.0 - 0.7 * rng.float()))
  world = scenes.ringing(edit rng, 38_000, period, kept)
  (tenths, hiss) = (rng.between(7000, 7999), 0.1 * F64(rng.below(3)))
  alignment = align([0, tenths].map(from => {
    scenes.record(edit rng, scenes.every_tenth(world, from, 3000), hiss)
  }))

  expect alignment.pairings[0].matches.any(found => is_nearest(found.offset, F64(tenths) / 10.0))
}

test "a clip of a repeat gets both times, though it ticked together with just one of them" (
  seed: u32,
  is_ringing: Bool,
  has_two_hosts: Bool,
) {
  set_time_limit(120s)
  var rng = random.new(seed)
  var world = if is_ringing {
    scenes.ringing(edit rng, 30_000, 40.0 + 40.0 * rng.float(), 0.97)
  } else {
    scenes.ground(1 + seed % 1_000_000, 30_100)
  }

  away = 22_000 + rng.below(10)
  scenes.repeat(edit world, 3000, away, 4000)
  whole = exactly(scenes.every_tenth(world, 0, 3000))
  var hosts: List<Recording> = [whole]
  if has_two_hosts {
    hosts = [whole[..2100], Recording.filled(800, none) + whole[800..]]
  }

  found = align(hosts + [exactly(scenes.every_tenth(world, away, 400))]).placements
  expect found[..hosts.size].all(each => each == :placed(0))
  expect found[hosts.size] is :ambiguous([first, second])
    and is_nearest(first, 300.0)
    and is_nearest(second, F64(away) / 10.0)
}
