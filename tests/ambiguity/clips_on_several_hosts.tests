// Clips of something that happened twice, where different instruments saw each time.

import lineup { Options, Placement, Recording, align }
import math { tau }
import random { Rng }
import ../helpers/scenes { Texture }

// Two long recordings: one up to `end`, and the other from `start`.
fn early_and_late(world: [F64], end: Size, start: Size) -> (Recording, Recording) {
  early = scenes.record_lehmer(world[..end], 0.3, 2000003)
  (early, scenes.record_lehmer(world[start..], 0.3, 3000017))
}

test "a faint clip is ambiguous, though only one of its two places is convincing" {
  var world = scenes.lehmer(1, 1500)
  scenes.repeat(edit world, 100, 1200, 100)
  (a, b) = early_and_late(world, 900, 600)
  clip = scenes.record_lehmer(world[1200..1300], 1.5, 5152)
  alignment = align([a, b, clip])
  expect alignment.placements == [:placed(0), :placed(600), :ambiguous([100, 1200])]
  expect alignment.curve == align([a, b]).curve
  expect alignment.pairings[2].verdict == :no_match
  expect align([clip, b, a]).placements == [:ambiguous([100, 1200]), :placed(600), :placed(0)]
}

test "a faint clip that fits in one place is placed" {
  world = scenes.lehmer(1, 1500)
  (a, b) = early_and_late(world, 900, 600)
  clip = scenes.record_lehmer(world[100..200], 1.5, 5152)
  expect align([a, b, clip]).placements == [:placed(0), :placed(600), :placed(100)]
}

test "a clip that's too faint to convince anywhere is unmatched" {
  var world = scenes.lehmer(1, 1500)
  scenes.repeat(edit world, 100, 1200, 100)
  (a, b) = early_and_late(world, 900, 600)
  clip = scenes.record_lehmer(world[1200..1300], 3.0, 5152)
  expect align([a, b, clip]).placements == [:placed(0), :placed(600), :unmatched]
}

// Aligns the recordings in a random order, and returns their placements in the order given.
fn placed_in_any_order(
  edit rng: Rng,
  recordings: [Recording],
  options: Options,
) -> List<Placement> {
  var order = List.filled_by(recordings.size, index => index)
  rng.shuffle(edit order)
  found = align(order.map(index => recordings[index]), options).placements
  List.filled_by(order.size, index => found[order.find(index) else panic("it's a permutation")])
}

// Noise can move a smooth signal's best fit by a sample.
fn is_about(starts: [Int], truth: [Int]) -> Bool {
  starts.size == truth.size and truth.all(time => starts.any(start => (start - time).abs() <= 1))
}

// Scores are seldom either side of 6 by luck, so this puts the least score just under the best one.
test "a clip that's barely convincing gets every time that it could be, and no other" (seed: u32) {
  set_time_limit(120s)
  var rng = random.new(seed)
  texture = each(Texture.all)
  var world = texture.world(edit rng, 1500)
  times: List<Int> = each([50], [650], [50, 1000], [50, 650], [50, 350, 1000])
  for time in times[1..] { scenes.repeat(edit world, times[0], time, 200) }
  a = scenes.record(edit rng, world[..900])
  b = scenes.record(edit rng, world[600..])
  hiss = if texture == :rough { 1.2 } else { 0.5 }
  recordings = [a, b, scenes.record(edit rng, world[times[0]..times[0] + 200], hiss)]

  matches = align(recordings).pairings[1..].flat_map(pairing => pairing.matches)
  best = matches.max_by(found => found.score) else panic("the clip is clear enough to match")
  found = placed_in_any_order(edit rng, recordings, Options { min_score: best.score - 1.0e-6 })
  expect found[..2] == [:placed(0), :placed(600)]
  if times.size == 1 {
    expect found[2] is :placed(start) and is_about([start], times)
  } else {
    expect found[2] is :ambiguous(starts) and is_about(starts, times)
  }
}

test "a faint rival counts for a recording that was only partly seen" {
  var world = scenes.lehmer(1, 1500)
  scenes.repeat(edit world, 100, 1200, 100)
  var (a, b) = early_and_late(world, 900, 600)
  a[200..300].fill(none)
  b[700..800].fill(none)
  partly_seen = scenes.record_lehmer(world[1200..1400], 1.5, 5152)
  alignment = align([a, b, partly_seen])
  expect alignment.pairings[1..].count(pairing => pairing.verdict == :no_match) == 1
  expect alignment.placements == [:placed(0), :placed(600), :ambiguous([100, 1200])]
}

test "a repeat that was only partly seen is ambiguous, though more instruments saw one time" {
  var world = scenes.lehmer(1, 1900)
  scenes.repeat(edit world, 200, 1400, 300)
  var (a, b) = early_and_late(world, 1000, 700)
  seen = each(140, 180)
  a[200 + seen..500].fill(none)
  b[700 + seen..1000].fill(none)
  var longs: List<Recording> = [a, b]
  for seed in 0..each(0, 2) {
    var another = scenes.record_lehmer(world[..1000], 0.3, 5152 + 1000 * seed)
    another[200 + seen..500].fill(none)
    longs.push(another)
  }

  partly_seen = scenes.record_lehmer(world[1400..1700], 0.3, 4000037)
  expect align(longs + [partly_seen]).placements
    == align(longs).placements + [Placement.ambiguous([200, 1400])]
}

test "a recording with rival matches gets a start that's only faint, as well as theirs" {
  var world = scenes.lehmer(1, 1500)
  for time in [400, 1200] { scenes.repeat(edit world, 100, time, 100) }
  var (a, b) = early_and_late(world, 900, 600)
  for time in [200, 500] { a[time..time + 100].fill(none) }
  b[700..800].fill(none)
  alignment = align([a, b, scenes.record_lehmer(world[1200..1400], 1.5, 5152)])
  expect alignment.pairings[1..].map(pairing => pairing.verdict) == [:rival_matches, :no_match]
  expect alignment.placements == [:placed(0), :placed(600), :ambiguous([100, 400, 1200])]
}

test "a clear clip leaves the long recordings as they were, however little they share" {
  var world = scenes.lehmer(1, 1900)
  scenes.repeat(edit world, 200, 1400, 300)
  start = each(900, 850, 800, 700)
  (a, b) = early_and_late(world, 1000, start)
  clip = scenes.record_lehmer(world[1400..1700], 0.3, 4000037)
  alignment = align([a, b, clip])
  expect alignment.placements == [:placed(0), :placed(start), :ambiguous([200, 1400])]
  expect alignment.pairings[0].verdict == :agrees
  expect alignment.curve.size == 1900 and alignment.curve == align([a, b]).curve
  expect align([clip, b, a]).placements == [:ambiguous([200, 1400]), :placed(start), :placed(0)]
}

test "a clear clip that fits in one place is placed" {
  world = scenes.lehmer(1, 1900)
  (a, b) = early_and_late(world, 1000, 900)
  clip = scenes.record_lehmer(world[1400..1700], 0.3, 4000037)
  expect align([a, b, clip]).placements == [:placed(0), :placed(900), :placed(1400)]
}

// Who saw a world of 2,600 samples, in which 200..500 happened again at 1400.
type Cast = one | two | gappy | across_a_seam | with_a_noisy_third | tied_by_a_short_one

fn Cast.spans(self) -> List<(Size, Size)> {
  match self {
    :one => [(0, 1900)]
    :two | :gappy => [(0, 1000), (780, 1900)]
    :across_a_seam => [(0, 1650), (1450, 2600)]
    :with_a_noisy_third => [(0, 1000), (780, 1900), (0, 1100)]
    :tied_by_a_short_one => [(0, 1000), (860, 1140), (1000, 2600)]
  }
}

fn Cast.record(self, edit rng: Rng, world: [F64]) -> List<Recording> {
  var recordings = @spans().map(((from, to)) => scenes.record(edit rng, world[from..to], 0.2))
  if self == :with_a_noisy_third { recordings[2] = scenes.record(edit rng, world[..1100], 0.8) }
  if self == :gappy {
    recordings[0][260..300].fill(none)
    for edit sample in recordings[1] {
      if rng.chance(0.15) { sample = none }
    }
  }

  recordings
}

// Draws worlds until the long recordings line up by themselves, and also returns how many that
// took.
//
// The repeat may rival their true overlap. A clip could then be the only tie between them, and
// nothing would show that it's a repeat.
fn Cast.lined_up(self, edit rng: Rng, texture: Texture) -> (List<F64>, List<Recording>, Int) {
  truth = @spans().map(span => span.0)
  for draws in 1..=30 {
    var world = texture.world(edit rng, 2600)
    scenes.repeat(edit world, 200, 1400, 300)
    longs = @record(edit rng, world)
    found = align(longs).placements
    if found == truth.map(start => Placement.placed(start)) { return (world, longs, draws) }

    // A world is only passed over because some are left out, and never for a wrong start.
    errors =
      List.filled_by(found.size, index => found[index].start().map(start => start - truth[index]))
    expect Set.of(errors.filter_map(error => error)).size == 1
  }

  panic("the long recordings never line up")
}

test "the long recordings in the drawn scenes of a repeat usually line up at the first draw" {
  set_time_limit(120s)
  var rng = random.new(1), draws = 0
  (texture, cast) = (each(Texture.all), each(Cast.all))
  for _ in 0..20 { draws += cast.lined_up(edit rng, texture).2 }

  // The repeat rivals the short one's tie about a third of the time, and the others' in 1 to 2%.
  expect draws <= if cast == :tied_by_a_short_one { 40 } else { 22 }
}

test "clips of a repeat get both times, and change nothing else" (
  seed: u32,
  texture: Texture,
  cast: Cast,
) {
  set_time_limit(120s)
  var rng = random.new(seed)
  (world, longs, _) = cast.lined_up(edit rng, texture)
  times = List.filled_by(1 + rng.below(3), _ => 200 + 20 * rng.below(3))
  clips = times.map(time => scenes.record(edit rng, world[time..500], 0.3 * rng.float()))

  before = align(longs)
  expect align(longs + clips).curve == before.curve
  after = placed_in_any_order(edit rng, longs + clips, Options {})
  expect after[..longs.size] == before.placements
  for index, time in times {
    expect after[longs.size + index] is :ambiguous(starts) and is_about(starts, [time, time + 1200])
  }
}

test "a clip can't settle a doubt that its own repeat caused" {
  var world = scenes.lehmer(1, 1900)
  scenes.repeat(edit world, 200, 1400, 300)
  (a, b) = early_and_late(world, 1000, 950)
  clip = scenes.record_lehmer(world[1400..1700], 0.3, 4000037)
  expect align([a, b]).placements == [:placed(0), :ambiguous([-250, 950])]
  expect align([a, b, clip]).placements
    == [:placed(0), :ambiguous([-250, 950]), :ambiguous([200, 1400])]
}

test "clips on a smaller group don't make it the timeline" {
  var world = scenes.lehmer(1, 3000)
  scenes.repeat(edit world, 200, 1400, 300)
  (a, b) = early_and_late(world[..1900], 1000, 900)
  clips = [4000037, 5152, 6000011, 7000003].map(
    seed => scenes.record_lehmer(world[1400..1700], 0.3, seed)
  )
  trio = [0, 100, 200].map(at => scenes.record_lehmer(world[2000 + at..2700 + at], 0.3, 77 + at))
  found = align(trio + [a, b] + clips).placements
  expect found[..3] == [:placed(0), :placed(100), :placed(200)]
  expect found[3..].all(each => each == :detached)
}

test "a recording that caught a repeat and more is placed" {
  var rng = random.new(each(0..3))
  var world = scenes.noise(edit rng, 1900)
  scenes.repeat(edit world, 200, 1400, 300)

  // The third sees only the repeat in the last one, and so matches it closely at the wrong time.
  spans = [(0, 1200), (600, 1900), (900, 1700), (200, 680)]
  found = align(spans.map(((from, to)) => scenes.record(edit rng, world[from..to], 0.3))).placements
  expect found == [:placed(0), :placed(600), :placed(900), :placed(200)]
}

test "a short recording that bridges two long ones outvotes their false pairing" {
  var rng = random.new(each(0..3))
  var world = scenes.noise(edit rng, 1900)
  scenes.repeat(edit world, 0, 1780, 120)
  spans = [(0, 960), (940, 1900), (650, 1250)]
  alignment = align(spans.map(((from, to)) => scenes.record(edit rng, world[from..to], 0.3)))
  expect alignment.placements == [:placed(0), :placed(940), :placed(650)]
  expect alignment.pairings[0].verdict == :rejected
}

test "short recordings that lie within two long ones outvote their crosstalk" {
  var rng = random.new(each(0..3))
  world = scenes.noise(edit rng, 740)
  crosstalk = scenes.noise(edit rng, 700)
  longs = [0, 40].map(start => {
    scenes.record(edit rng, List.filled_by(700, at => world[start + at] + 1.3 * crosstalk[at]))
  })

  shorts = [60, 70, 80].map(start => scenes.record(edit rng, world[start..690], 0.6))
  alignment = align(longs + shorts)
  expect alignment.placements == [:placed(0), :placed(40), :placed(60), :placed(70), :placed(80)]
  expect alignment.pairings[0].verdict == :rejected
}

test "a clip that lies on two long hums takes seconds, not minutes" {
  set_time_limit(60s)
  var rng = random.new(1)
  hum = List.filled_by(60_000, at => (tau * F64(at) / 10.0).sin())
  event = scenes.noise(edit rng, 200)
  recordings = [hum + event, event + hum, event].map(heard => scenes.record(edit rng, heard))
  found = align(recordings).placements
  expect found[0] == :placed(0) and found[1] is :ambiguous(starts) and starts.size > 1000
  expect found[2] is :ambiguous(rivals) and rivals.has(hum.size)
}
