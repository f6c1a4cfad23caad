// Clips that are the same at two places, though what happened around those places isn't.

import lineup { Options, Placement, Recording, align }
import random { Rng }
import ../helpers/plain
import ../helpers/scenes

// A walk of 3,000 steps, in which some from 300 on are taken again from 1800.
fn walk(seed: Int, repeated: Size) -> List<F64> {
  var steps = scenes.lehmer(seed, 3000)
  scenes.repeat(edit steps, 300, 1800, repeated)
  scenes.summed(steps)
}

// The whole of a world, and 300..600 of it.
fn whole_and_clip(world: [F64], hiss: F64) -> (Recording, Recording) {
  (scenes.record_lehmer(world, hiss, 2000003), scenes.record_lehmer(world[300..600], hiss, 4000037))
}

expect walk(4, 300)[..3].map(value => value.to_fixed(5)) == ["-0.49991", "-0.65978", "-0.75437"]

test "an exact copy of two parts of a walk is ambiguous" {
  (a, c) = whole_and_clip(walk(4, 300), 0.0)
  alignment = align([a, c])
  expect alignment.placements == [:placed(0), :ambiguous([300, 1800])]
  expect alignment.pairings[0].verdict == :rival_matches
  expect alignment.curve == align([a]).curve
}

test "a copy of two parts of a walk is ambiguous through hiss" {
  (a, c) = whole_and_clip(walk(26, 300), 0.2)
  expect align([c, a]).placements == [:ambiguous([300, 1800]), :placed(0)]
}

test "a copy of two parts of a walk is ambiguous, though different recordings saw them" {
  (whole, c) = whole_and_clip(walk(53, 300), 0.0)
  alignment = align([whole[..1600], whole[900..], c])
  expect alignment.placements == [:placed(0), :placed(900), :ambiguous([300, 1800])]
  expect alignment.curve == align([whole[..1600], whole[900..]]).curve
}

test "a copy of one part of a walk is placed, even if half of it happened again" {
  (a, c) = whole_and_clip(walk(4, each(0, 150)), 0.0)
  expect align([a, c]).placements == [:placed(0), :placed(300)]
}

// A walk that jumps back to where it was, and is straightened on account of the jumps.
fn walk_with_a_copy(seed: Int) -> List<F64> {
  var world = walk(seed, 0)
  scenes.repeat(edit world, 300, 1800, 300)
  world
}

test "straightening doesn't choose between two copies of a walk" {
  (a, c) = whole_and_clip(each(walk_with_a_copy(7), walk(988, 300)), 0.0)
  expect align([a, c]).placements == [:placed(0), :ambiguous([300, 1800])]
}

test "a copy that straightening hid is a rival, though another recording saw it" {
  (whole, c) = whole_and_clip(walk_with_a_copy(27), 0.0)
  expect align([whole[..1600], whole[700..], c]).placements
    == [:placed(0), :placed(700), :ambiguous([300, 1800])]
}

// Without a look at the samples as they were recorded, about one in twenty of these is placed.
test "a clip of a walk that's the same at two places is never placed, whatever is beside them" {
  set_time_limit(120s)
  var rng = random.new(1), ambiguous = 0
  (hiss, loss) = each((0.0, 0.0), (0.0, 0.2), (0.1, 0.0))
  for seed in 1..=150 {
    var world = walk_with_a_copy(seed)
    if hiss == 0.0 and rng.chance(0.5) {
      gain = (10.0).pow(2.0 * rng.float() - 1.0)
      for edit value in world[1800..2100] { value *= gain }
    }

    for from in [290, 600, 1790, 2100] {
      height = if rng.chance(0.4) { (10.0).pow(4.0 * rng.float()) } else { 0.0 }
      for edit value in world[from..from + 10] { value += height }
    }

    (a, c) = whole_and_clip(world, hiss)
    found = align([a, scenes.with_losses(edit rng, c, loss)]).placements[1]
    expect found == :ambiguous([300, 1800]) or found == :unmatched
    if found != :unmatched { ambiguous += 1 }
  }

  expect ambiguous >= 130
}

// A level that steps wherever some even noise is over `rarity`. Some steps from 300 on are taken
// again from 1800.
fn stairs(seed: Int, rarity: F64, repeated: Size) -> List<F64> {
  draws = scenes.lehmer(seed, 6000)
  var steps = List.filled_by(3000, at => if draws[at] > rarity { draws[3000 + at] } else { 0.0 })
  scenes.repeat(edit steps, 300, 1800, repeated)
  scenes.summed(steps)
}

test "a clip of steps that's the same at two places isn't put at one of them" {
  (a, c) = whole_and_clip(stairs(542, 0.45, 300), 0.0)
  expect align([a, c]).placements == [:placed(0), :ambiguous([300, 1800])]
}

// It goes wrong for only a few in a hundred, so each run tries many.
test "a clip of steps that's the same at two places is never placed, however few steps it has" {
  set_time_limit(120s)
  var rng = random.new(1), ambiguous = 0
  (rarity, size, drift) = (each(0.45, 0.48), each(100, 200, 300), each(0.0, 0.01))
  for seed in 1..=150 {
    world = stairs(seed, rarity, size)
    (baseline, gain) = (rng.normal(), 0.5 + rng.float())
    clip = List.filled_by(size, at => some(gain * world[300 + at] + baseline + drift * F64(at)))
    found = align([scenes.exactly(world), clip]).placements[1]
    expect found == :unmatched
      or (found is :ambiguous(starts) and starts.has(300) and starts.has(1800))
    if found != :unmatched { ambiguous += 1 }
  }

  // A short clip with just a step or two convinces nowhere.
  expect ambiguous >= if size == 100 { 10 } else { 60 }
}

test "a clip of steps that's the same on two different hosts isn't placed beside both" {
  set_time_limit(120s)
  rarity = each(0.45, 0.48)
  for seed in 1..=150 {
    (whole, clip) = whole_and_clip(stairs(seed, rarity, 300), 0.0)
    found = align([whole[..1700], whole[700..], clip]).placements
    expect found[2].start() is none or found[..2].any(each => each.start() is none)
  }
}

// Noise in which 300..600 happened again at 1800, and that's 5 higher for ten samples.
fn noise_with_a_bang(from: Size) -> List<F64> {
  var world = scenes.lehmer(1, 3000)
  scenes.repeat(edit world, 300, 1800, 300)
  for edit value in world[from..from + 10] { value += 5.0 }
  world
}

test "a bang just before a clip began doesn't choose its place" {
  (a, c) = whole_and_clip(noise_with_a_bang(290), 0.1)
  expect align([a, c]).placements == [:placed(0), :ambiguous([300, 1800])]
}

test "a bang in a clip's gap doesn't choose its place" {
  var (a, c) = whole_and_clip(noise_with_a_bang(445), 0.1)
  c[140..160].fill(none)
  expect align([a, c]).placements == [:placed(0), :ambiguous([300, 1800])]
}

test "a pair that a bang upset reports the correlations of just the shared moments" {
  (whole, c) = whole_and_clip(noise_with_a_bang(290), 0.1)
  a = whole[..2200]
  matches = align([a, c]).pairings[0].matches
  expect matches.map(found => (found.offset, found.overlap)).sorted() == [(300, 300), (1800, 300)]
  for found in matches {
    rests = plain.shared_rests(a, c, found.offset, 50)
    expect (found.correlation - plain.correlation(rests)).abs() < 1.0e-9
  }
}

// Columns of one table are padded like this, since they all have to be the same length.
test "a clip that's padded with missing samples still gets every one of its starts" {
  times: List<Int> = [100, 600, 1100, 1600, 2100, 2600]
  var world = scenes.lehmer(1, 3000)
  for time in times[1..] { scenes.repeat(edit world, times[0], time, 200) }
  for time in times[3..] {
    for edit value in world[time - 10..time] { value += 100.0 }
  }

  before = each(0, 1400, 2800)
  clip = Recording.filled(before, none)
    + scenes.record_lehmer(world[100..300], 0.1, 4000037)
    + Recording.filled(2800 - before, none)
  expect align([scenes.record_lehmer(world, 0.1, 2000003), clip]).placements
    == [:placed(0), :ambiguous(times.map(time => time - before))]
}

test "a stricter least score drops a pair's matches, or leaves them just as they were" {
  // The peaks of both are scored again, on just the shared moments.
  (a, c) = whole_and_clip(each(walk(26, 300), noise_with_a_bang(290)), 0.2)
  usual = align([a, c]).pairings[0].matches
  best = usual[0].score
  for least in [6.5, 0.6 * best, usual[1].score + 1.0e-9, best] {
    expect align([a, c], Options { min_score: least }).pairings[0].matches == usual
  }

  expect align([a, c], Options { min_score: best + 1.0e-9 }).placements == [:unmatched, :unmatched]
}

// The drawn tests have a world of 2,000 samples. Clips are of the 500 from `home`, and some or all
// of those happened again from `away`.
const home = 100
const away = 1400
const clip_size = 500

type WorldKind = rough | smooth | wandering

// The second time has its own baseline, drift and gain.
fn WorldKind.world(self, edit rng: Rng, repeated: Size) -> List<F64> {
  var world = match self {
    :rough => scenes.noise(edit rng, 2000)
    :smooth => scenes.swell(edit rng, 2000)
    :wandering => scenes.summed(scenes.noise(edit rng, 2000))
  }

  baseline = world[away] + 3.0 * rng.normal()
  drift = 0.02 * rng.normal()
  gain = 0.5 + rng.float()
  for at in 0..repeated {
    world[away + at] = baseline + drift * F64(at) + gain * (world[home + at] - world[home])
  }

  world
}

// Something that a clip misses, because of when it happens.
type Bang = nothing | just_before | just_after | in_a_gap

// It happens at either time, and its height is a power of ten up to `most_zeros`.
fn Bang.add_to(self, edit rng: Rng, edit world: [F64], most_zeros: Size) {
  start = if rng.chance(0.5) { home } else { away }
  from = match self {
    :nothing => return
    :just_before => start - 10
    :just_after => start + clip_size
    :in_a_gap => start + 105
  }

  height = (10.0).powi(1 + rng.below(most_zeros))
  for edit value in world[from..from + 10] { value += height }
}

fn Bang.clip(self, edit rng: Rng, world: [F64], hiss: F64) -> Recording {
  var clip = scenes.record(edit rng, world[home..home + clip_size], hiss)
  if self == :in_a_gap { clip[100..120].fill(none) }
  clip
}

// Who saw the second time. They all start at 0, and the first saw the first time.
type Cast = the_same | another | two_halves | three_thirds

fn Cast.record(self, edit rng: Rng, world: [F64], hiss: F64) -> List<Recording> {
  count = match self {
    :the_same => 1
    :another | :two_halves => 2
    :three_thirds => 3
  }

  var longs = List.filled_by(count, _ => scenes.record(edit rng, world, hiss))
  if self == :another {
    longs[0].truncate(away - 50)
    longs[1][..home + clip_size + 50].fill(none)
    return longs
  }

  for index, edit long in longs {
    long[away..away + index * clip_size / count].fill(none)
    long[away + (index + 1) * clip_size / count..away + clip_size].fill(none)
  }

  longs
}

test "a clip that's the same at two places gets both, whatever it didn't record" (
  seed: u32,
  kind: WorldKind,
  bang: Bang,
  cast: Cast,
) {
  set_time_limit(120s)
  var rng = random.new(seed)
  var world = kind.world(edit rng, clip_size)

  // Long recordings that share a far louder bang have only that lone event to line up by.
  bang.add_to(edit rng, edit world, if cast is :two_halves | :three_thirds { 1 } else { 9 })
  hiss = 0.02 * F64(rng.below(2))
  longs = cast.record(edit rng, world, hiss)
  clips = List.filled_by(1 + rng.below(2), _ => bang.clip(edit rng, world, hiss))

  alignment = align(clips + longs)
  expect alignment.placements
    == clips.map(_ => Placement.ambiguous([home, away])) + longs.map(_ => Placement.placed(0))
  expect alignment.curve == align(longs).curve
}

test "a clip that fits in one place is put there, whatever it didn't record" (
  seed: u32,
  kind: WorldKind,
  bang: Bang,
) {
  set_time_limit(120s)
  var rng = random.new(seed)
  var world = kind.world(edit rng, clip_size / 2 * rng.below(2))
  bang.add_to(edit rng, edit world, 9)
  hiss = 0.02 * F64(rng.below(2))
  cast = if rng.chance(0.5) { Cast.the_same } else { Cast.another }
  longs = cast.record(edit rng, world, hiss)

  expect align(longs + [bang.clip(edit rng, world, hiss)]).placements
    == longs.map(_ => Placement.placed(0)) + [Placement.placed(home)]
}
