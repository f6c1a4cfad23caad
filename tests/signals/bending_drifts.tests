// Drifts that bend, such as a sensor's warm-up or a daily swing.

import lineup { Options, Recording, align }
import math { tau }
import random { Rng }
import ../helpers/plain
import ../helpers/scenes { Texture, in_bursts }

fn drifting(world: [F64], drift: fn(F64) -> F64) -> Recording {
  List.filled_by(world.size, at => some(world[at] + drift(F64(at))))
}

fn on_parabolas(a: [F64], b: [F64], curvature: F64) -> (Recording, Recording) {
  (
    drifting(a, time => curvature * (time - 1500.0).powi(2)),
    drifting(b, time => curvature * (time - 1000.0).powi(2)),
  )
}

test "a parabola doesn't hide a match" {
  world = scenes.lehmer(1, 4000)
  (a, b) = on_parabolas(world[..3000], world[737..3737], 0.0003)
  expect align([a, b]).placements == [:placed(0), :placed(737)]
}

test "a warm-up doesn't hide a match" {
  world = scenes.lehmer(1, 4000)
  recordings = [world[..3000], world[737..3737]].map(heard => {
    drifting(heard, time => 300.0 * (1.0 - (-time / 300.0).exp()))
  })

  expect align(recordings).placements == [:placed(0), :placed(737)]
}

test "a daily swing doesn't hide a match" {
  world = scenes.lehmer(1, 4000)
  a = drifting(world[..3000], time => 30.0 * (tau * time / 1440.0).sin())
  b = drifting(world[737..3737], time => 30.0 * (tau * time / 1440.0 + 1.0).sin())
  expect align([a, b]).placements == [:placed(0), :placed(737)]
}

test "a parabola with regular gaps makes no rivals" {
  world = scenes.lehmer(1, 4000)
  (a, b) = on_parabolas(world[..3000], world[737..3737], 0.001)
  expect align([in_bursts(a, 100, 100, 0), in_bursts(b, 100, 100, 130)]).placements
    == [:placed(0), :placed(737)]
}

test "a parabola with regular gaps doesn't make unrelated recordings match" {
  (a, b) =
    on_parabolas(scenes.lehmer(2000003, 3000), scenes.lehmer(4000037, 3000), each(0.001, 10.0))
  expect align([in_bursts(a, 100, 100, 0), in_bursts(b, 100, 100, 30)]).placements
    == [:unmatched, :unmatched]
}

type Drift = parabola | warm_up | swing

// It's anything from the signal's size to 10,000 times that, and as sharp as README.md allows.
fn Drift.add_to(self, edit rng: Rng, samples: [F64?]) -> Recording {
  height = (10.0).pow(4.0 * rng.float()) * if rng.chance(0.5) { 1.0 } else { -1.0 }
  (slowness, phase) = (1.0 + 4.0 * rng.float(), rng.float())
  List.filled_by(samples.size, at => {
    time = F64(at) / slowness
    shape = match self {
      :parabola => (time / 300.0 - phase).powi(2)
      :warm_up => (-time / 100.0).exp()
      :swing => (tau * (time / 750.0 + phase)).sin()
    }

    some((try samples[at]) + height * shape)
  })
}

type Gaps = gapless | scattered | regular

// Regular gaps come at the same intervals in every recording.
fn Gaps.cut(self, edit rng: Rng, recordings: [Recording]) -> List<Recording> {
  off = rng.between(5, 250)
  on = off + off * rng.between(1, 3)
  recordings.map(samples => match self {
    :gapless => samples
    :scattered => scenes.with_losses(edit rng, samples, 0.3)
    :regular => in_bursts(samples, on, off, rng.below(on + off))
  })
}

test "whatever their drifts and gaps, just the recordings that overlap match" (
  seed: u32,
  texture: Texture,
  drifts: [Drift; 3],
  gaps: Gaps,
) {
  set_time_limit(120s)
  var rng = random.new(seed)
  world = texture.world(edit rng, 7000)
  lag = rng.below(1000)
  recordings = List.filled_by(3, index => {
    start = [0, lag, 4000][index]
    drifts[index].add_to(edit rng, scenes.record(edit rng, world[start..start + 3000]))
  })

  expect align(gaps.cut(edit rng, recordings)).placements == [:placed(0), :placed(lag), :unmatched]
}

test "a bend that's lost in the hiss doesn't add up to a match over very many gaps" {
  var rng = random.new(1)
  curvature = each(1.0e-4, 2.0e-4, 4.0e-4)
  recordings = [0, 30].map(shift => {
    samples = drifting(scenes.noise(edit rng, 100_000), time => curvature * time * time)
    in_bursts(samples, 100, 100, shift)
  })

  expect align(recordings).placements == [:unmatched, :unmatched]
}

test "a sensor that warms up afresh after each gap matches just what it overlaps" (seed: u32) {
  set_time_limit(120s)
  var rng = random.new(seed)
  world = scenes.noise(edit rng, 7000)
  (off, height) = (rng.between(50, 150), (10.0).pow(4.0 * rng.float()))
  recordings = [0, 737, 4000].map(start => {
    samples = drifting(world[start..start + 3000], time => {
      height * (-(time - 300.0 * (time / 300.0).floor()) / 300.0).exp()
    })

    in_bursts(samples, 300 - off, off, 0)
  })

  expect align(recordings).placements == [:placed(0), :placed(737), :unmatched]
}

test "no drift chooses between a clip's two times, even if a bang hides one" (
  seed: u32,
  texture: Texture,
  drifts: [Drift; 2],
  has_bang: Bool,
) {
  set_time_limit(120s)
  var rng = random.new(seed)
  var world = texture.world(edit rng, 2000)
  scenes.repeat(edit world, 100, 1400, 500)
  if has_bang {
    (from, height) = (if rng.chance(0.5) { 90 } else { 1390 }, (10.0).powi(rng.between(1, 9)))
    for edit value in world[from..from + 10] { value += height }
  }

  host = drifts[0].add_to(edit rng, scenes.record(edit rng, world))
  clip = drifts[1].add_to(edit rng, scenes.record(edit rng, world[100..600]))
  expect align([host, clip]).placements == [:placed(0), :ambiguous([100, 1400])]
}

test "where no drift bends, the curve and the correlation go by straight lines alone" {
  var rng = random.new(each(0..3))
  world = each(Texture.all).world(edit rng, 1500)
  recordings = each(Gaps.all).cut(edit rng, [world[..1000], world[500..]].map(heard => {
    scenes.record(edit rng, List.filled_by(heard.size, at => heard[at] + 0.3 * F64(at)))
  }))

  [a, b] = recordings.map(samples => plain.without_trend(samples, 50)) else panic("there are two")
  alignment = align(recordings)
  correlation = plain.correlation(plain.side_by_side(a, b, 500))
  expect (alignment.pairings[0].matches[0].correlation - correlation).abs() < 1.0e-9
  for at in 0..500 {
    expect ((alignment.curve[at].value else 0.0) - (a[at] else 0.0)).abs() < 1.0e-9
  }
}

// A trend that always curved would take much of what these have to line up by.
type Slight = short | smooth | very_smooth | spiky

fn Slight.host_and_clip(self, edit rng: Rng) -> List<Recording> {
  (world, size, hiss) = match self {
    :short => (scenes.swell(edit rng, 1000), 60, 0.1)
    :smooth => (scenes.rolling(edit rng, 1000, 12), 200, 0.1)
    :very_smooth => (scenes.rolling(edit rng, 1500, 25), 800, 0.4)
    :spiky => (scenes.pulses(edit rng, 1000), 250, 0.1)
  }

  [world[..], world[400..400 + size]].map(heard => scenes.record(edit rng, heard, hiss))
}

test "short, smooth and spiky clips are placed about as often as straight lines would place them" {
  set_time_limit(120s)
  var rng = random.new(1), placed = 0
  (slight, by_lines) =
    each((Slight.short, 76), (Slight.smooth, 52), (Slight.very_smooth, 66), (Slight.spiky, 54))
  for _ in 0..100 {
    if align(slight.host_and_clip(edit rng)).offset(0, 1) is some(397..=403) { placed += 1 }
  }

  expect placed >= by_lines - 3
}

test "a short, smooth pair isn't straightened out of its match by a very small or large radius" {
  var rng = random.new(1), placed = 0
  (trend_radius, by_lines) = each((2, 95), (5, 85), (200, 76))
  for _ in 0..100 {
    world = scenes.swell(edit rng, 133)
    recordings = [world[..100], world[33..]].map(heard => scenes.record(edit rng, heard, 0.2))
    if align(recordings, Options { trend_radius }).offset(0, 1) == 33 { placed += 1 }
  }

  expect placed >= by_lines - 3
}
