// Chains whose whole offsets all round one way, and windows that know better.

import lineup { Alignment, Options, Placement, Recording, Window, align_within }
import random { Rng }
import ../helpers/answers { offsets_of }
import ../helpers/scenes { exactly, windows_of }

// A window for each recording, which holds its start and this many more samples on either side.
fn around(index: Size, tenths: Int, spare: Size) -> (Int, Int, Int) {
  (index, tenths.floor_div(10) - spare, tenths.ceil_div(10) + spare)
}

test "true windows leave a chain whole, and its fine offsets true" {
  (count, rows): (Size, List<(Int, Int, Int)>) = each(
    (20, List.filled_by(20, index => around(index, 6004 * index, 1))),
    (20, [(0, -2, 2), (19, 11_405, 11_410)]),
    (6, [(0, 0, 0), (5, 3002, 3002)]),
  )

  alignment =
    align_within(scenes.chain(count), windows_of(rows), Options { loop_tolerance: each(1, 0) })
  for index in 1..count { expect alignment.offset(index - 1, index) is some(600 | 601) }
  zero = alignment.moment_zero else panic("the first has a window")
  for (index, earliest, latest) in rows {
    expect alignment.placements[index] is :placed(start)
      and earliest <= zero.earliest + start <= latest
  }

  expect alignment.fine_offset(0, count - 1) is some(fine)
    and fine.is_near(600.4 * F64(count - 1), 0.3)
}

test "a pairing that's rounded the other way is adjusted, and its match isn't ruled out" {
  alignment = align_within(scenes.chain(6), windows_of([(0, 0, 0), (5, 3002, 3002)]))
  neighbors = alignment.pairings.filter(each => each.second == each.first + 1)
  expect alignment.placements
    == [0, 600, 1201, 1801, 2402, 3002].map(start => Placement.placed(start))
  expect neighbors.all(each => offsets_of(each.matches) == [600])
  expect neighbors.map(each => each.verdict) == [:agrees, :adjusted, :agrees, :adjusted, :agrees]
  expect alignment.pairings.all(each => each.ruled_out.is_empty())
  expect alignment.moment_zero == Window { earliest: 0, latest: 0 }
}

test "a window that's about 100 samples out parts the ends of a chain" {
  windows = windows_of([(0, -2, 2), (19, 11_500, 11_510)])
  expect align_within(scenes.chain(20), windows).offset(0, 19) is none
}

// Recordings of 500 samples, each of which overlaps the next one or more, and their starts in
// tenths of a sample. The signal is anything from sharp to very smooth.
fn drawn_chain(edit rng: Rng) -> (List<Recording>, List<Int>) {
  (count, step, unevenness) = (rng.between(3, 16), rng.between(1500, 2500), [0, 0, 9][rng.below(3)])
  starts = List.filled_by(count, index => step * index + rng.between(0, unevenness))
  white = scenes.noise(edit rng, step * count + 5100)
  world = if rng.chance(0.3) {
    List.filled_by(white.size - 10, at => white[at..at + 10].sum() / 3.0)
  } else {
    scenes.rolling(edit rng, white.size, rng.between(10, 30))
  }

  hiss = 0.1 * F64(rng.below(2))
  (
    starts.map(start => scenes.record(edit rng, scenes.every_tenth(world, start, 500), hiss)),
    starts,
  )
}

test "whatever a chain's fractions, true windows on any of it cost it no recording" (seed: u32) {
  set_time_limit(120s)
  var rng = random.new(seed)
  (recordings, starts) = drawn_chain(edit rng)
  (last, share, spare) = (starts.size - 1, [0.0, 0.3, 1.0][rng.below(3)], rng.below(3))
  rows = List
    .filled_by(starts.size, index => around(index, starts[index], spare))
    .filter(row => row.0 == 0 or row.0 == last or rng.chance(share))
  alignment = align_within(recordings, windows_of(rows))
  for index in 1..=last {
    truth = F64(starts[index] - starts[index - 1]) / 10.0
    expect alignment.offset(index - 1, index) is some(lag) and (F64(lag) - truth).abs() < 2.0
    expect alignment.fine_offset(index - 1, index) is some(fine) and fine.is_near(truth, 0.2)
  }
}

test "a window that's further out than rounding could explain parts a chain's ends" (seed: u32) {
  set_time_limit(120s)
  var rng = random.new(seed)
  (recordings, starts) = drawn_chain(edit rng)
  last = starts.size - 1

  // Each pairing may round by a sample, and one may have a stand-in.
  error = (last + 5 + rng.below(20)) * if rng.chance(0.5) { 10 } else { -10 }
  rows = [around(0, starts[0], 0), around(last, starts[last] + error, 0)]
  expect align_within(recordings, windows_of(rows)).offset(0, last) is none
}

test "rounding along a chain doesn't rule out the true time of a clip at its far end" {
  var ground = scenes.ground(1, 125_000)
  scenes.repeat(edit ground, 119_076, 122_076, 1500)
  recordings = List.filled_by(20, index => exactly(scenes.every_tenth(ground, 6004 * index, 1000)))
  clip = exactly(scenes.every_tenth(ground, 122_076, 150))
  windows = windows_of([around(0, 0, 0), around(20, 122_076, 0)])
  expect align_within(recordings + [clip], windows).offset(0, 20) is some(12_207 | 12_208)
}
