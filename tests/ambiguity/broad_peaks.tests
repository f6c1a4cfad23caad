// Smooth, hissy recordings, whose peaks are so broad that each pair's best offset is a little out.

import lineup { Options, Placement, Recording, align }
import random { Rng }
import ../helpers/scenes

test "a third recording doesn't make two others ambiguous between starts on one peak" {
  world = scenes.ground(2, 5640)
  expect world[..2].map(value => value.to_fixed(5)) == ["26.99811", "29.55054"]
  recordings = [(0, 2000003), (700, 4000037), (1500, 3000017)].map(((start, seed)) => {
    scenes.record_lehmer(world[start..start + 4000], 50.0, seed)
  })

  expect align(recordings).placements is [:placed(0), :placed(697..=703), :placed(1497..=1503)]
}

test "starts on separate peaks are rivals, though they're three samples apart" {
  (x, y, z) = (scenes.lehmer(1, 2203), scenes.lehmer(2000003, 2203), scenes.lehmer(4000037, 2203))
  a = List.filled_by(2000, at => some(x[at] + z[at]))
  b = List.filled_by(2000, at => some(x[at + 100] + y[at + 100]))
  c = List.filled_by(2000, at => some(y[at + 200] + z[at + 203]))
  expect align([a, b, c]).placements == [:placed(0), :ambiguous([100, 103]), :ambiguous([200, 203])]
}

// The world rises and falls over about this many samples, and a peak is about as broad.
const smoothness = 12

fn record_from(
  edit rng: Rng,
  world: [F64],
  starts: [Int],
  size: Size,
  hiss: F64,
) -> List<Recording> {
  starts.map(start => scenes.record(edit rng, world[start..start + size], hiss))
}

fn is_near(start: Int, truth: Int) -> Bool { (start - truth).abs() <= smoothness }

fn are_placed_near(placements: [Placement], truth: [Int]) -> Bool {
  placements.size == truth.size
    and List
      .filled_by(
        truth.size,
        index => placements[index] is :placed(start) and is_near(start, truth[index]),
      )
      .all(is_so => is_so)
}

test "recordings on one broad peak are placed by the best pairings, whatever the tolerance" (
  seed: u32,
) {
  set_time_limit(120s)
  var rng = random.new(seed)
  starts = List.filled_by(rng.between(2, 5), index => 200 * index)
  world = scenes.rolling(edit rng, 3000, smoothness)
  recordings = record_from(edit rng, world, starts, 2000, 0.5 + 0.6 * rng.float())
  alignment = align(recordings, Options { loop_tolerance: rng.below(4) })
  expect are_placed_near(alignment.placements, starts)

  // A pairing gives way only to a chain of better ones.
  var groups = List.filled_by(starts.size, index => index)
  for pairing in alignment.pairings.sorted_by(each => -each.matches[0].score) {
    (first, second) = (groups[pairing.first], groups[pairing.second])
    if first != second { expect pairing.verdict == :agrees }
    groups = groups.map(group => if group == second { first } else { group })
  }
}

test "hiss that roughens the top of a broad peak doesn't split it" {
  set_time_limit(120s)
  var rng = random.new(each(0..10))
  starts = List.filled_by(each(2, 3), index => 500 * index)
  world = scenes.rolling(edit rng, 9000, smoothness)
  expect are_placed_near(align(record_from(edit rng, world, starts, 8000, 2.5)).placements, starts)
}

test "a recording that fits on two broad peaks has just one start on each" (seed: u32) {
  set_time_limit(120s)
  var rng = random.new(seed)
  var world = scenes.rolling(edit rng, 6000, smoothness)
  scenes.repeat(edit world, 500, 3500, 2000)

  // It's judged in another way if it has more samples than each of its hosts.
  loss = if rng.chance(0.5) { 0.0 } else { 0.7 }
  hosts = record_from(edit rng, world, [0, 0, 0], 6000, 0.3)
    .map(host => scenes.with_losses(edit rng, host, loss))
  found = align(hosts + [scenes.record(edit rng, world[500..2500], 1.0)]).placements
  expect found[..3].all(each => each is :placed(start) and is_near(start, 0))
  expect found[3] is :ambiguous([first, second]) and is_near(first, 500) and is_near(second, 3500)
}

// Each starts 100 samples after the last. The first two also share some loud crosstalk, which puts
// them at the same start.
fn with_crosstalk(seed: u32, count: Size) -> List<Placement> {
  var rng = random.new(seed)
  world = scenes.rolling(edit rng, 5900 + 100 * count, smoothness)
  crosstalk = scenes.rolling(edit rng, 6000, smoothness)
  recordings = List.filled_by(count, index => {
    leak = if index < 2 { 1.5 } else { 0.0 }
    scenes.record(
      edit rng,
      List.filled_by(6000, at => world[100 * index + at] + leak * crosstalk[at]),
      1.3,
    )
  })

  align(recordings, Options { loop_tolerance: 0 }).placements
}

test "pairings on one broad peak vote together against a false one" (seed: u32) {
  set_time_limit(120s)
  expect are_placed_near(with_crosstalk(seed, 6), [0, 100, 200, 300, 400, 500])
}

// The second recording's fit to all the others is 13.0 at its true start, and 11.4 at the false
// one.
test "three faint pairings can leave a recording in doubt against one with loud crosstalk" {
  expect with_crosstalk(299, 5)
    == [:placed(0), :ambiguous([-1, 100]), :placed(200), :placed(300), :placed(400)]
}

test "a loop that's out by more than its peaks are broad leaves rivals" (
  seed: u32,
  is_smooth: Bool,
) {
  set_time_limit(120s)
  var rng = random.new(seed)
  miss = rng.below(10) + if is_smooth { 3 * smoothness } else { 2 }
  [x, y, z] = List.filled_by(3, _ => {
    if is_smooth {
      scenes.rolling(edit rng, 6300, smoothness)
    } else {
      scenes.noise(edit rng, 6300)
    }
  }) else panic("there are three")

  sums: List<List<F64>> = [
    List.filled_by(6000, at => x[at] + z[at]),
    List.filled_by(6000, at => x[at + 100] + y[at + 100]),
    List.filled_by(6000, at => y[at + 200] + z[at + 200 + miss]),
  ]

  // The margin makes sure that the three pairings are nearly equal.
  found =
    align(sums.map(heard => scenes.record(edit rng, heard)), Options { ambiguity_margin: 0.3 })
  expect found.ambiguous().size > 0
}
