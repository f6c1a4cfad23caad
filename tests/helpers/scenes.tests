// Made-up happenings, and recordings of them, that the tests share.

import math { tau }
import random { Rng }
import ../../windows { Window }

pub fn noise(edit rng: Rng, size: Size) -> List<F64> { List.filled_by(size, _ => rng.normal()) }

// Noise whose neighboring samples are alike.
pub fn swell(edit rng: Rng, size: Size) -> List<F64> {
  white = noise(edit rng, size + 6)
  List.filled_by(size, at => white[at..at + 6].sum() / 2.5)
}

pub type Texture = rough | smooth

pub fn Texture.world(self, edit rng: Rng, size: Size) -> List<F64> {
  match self {
    :rough => noise(edit rng, size)
    :smooth => swell(edit rng, size)
  }
}

// Noise that rises and falls smoothly, over about `width` samples. Its mean square is about 1.
pub fn rolling(edit rng: Rng, size: Size, width: Size) -> List<F64> {
  var world = noise(edit rng, size + 3 * width)
  for _ in 0..3 {
    world = List.filled_by(world.size - width, at => world[at..at + width].sum() / F64(width))
  }

  world.map(value => value * (F64(width) / 0.55).sqrt())
}

// Noise through something that resonates, whose swing keeps this share of its size at each sample.
// Its mean square is about 1.
pub fn ringing(edit rng: Rng, size: Size, period: F64, kept: F64) -> List<F64> {
  (cosine, sine) = (kept * (tau / period).cos(), kept * (tau / period).sin())
  push = (1.0 - kept * kept).sqrt()
  var x = rng.normal(), y = rng.normal()
  List.filled_by(size, _ => {
    (x, y) =
      (x * cosine - y * sine + push * rng.normal(), x * sine + y * cosine + push * rng.normal())
    x
  })
}

// Where a walk is after each of its steps.
pub fn summed(steps: [F64]) -> List<F64> {
  var walk = copy steps
  for at in 1..walk.size { walk[at] += walk[at - 1] }
  walk
}

// Silence, with a short pulse in every hundred samples.
pub fn pulses(edit rng: Rng, size: Size) -> List<F64> {
  var world = List.filled(size, 0.0)
  for block in 0..size / 100 {
    add_pulse(edit world, 100 * block + rng.below(100), 4.0 + 4.0 * rng.float())
  }

  world
}

pub fn add_pulse(edit world: [F64], middle: Int, height: F64) {
  for at in max(middle - 10, 0)..min(middle + 11, world.size) {
    world[at] += height * (-F64((at - middle).pow(2)) / 8.0).exp()
  }
}

pub fn record(edit rng: Rng, world: [F64], hiss: F64 = 0.1) -> List<F64?> {
  world.map(value => some(value + hiss * rng.normal()))
}

pub fn exactly(world: [F64]) -> List<F64?> { world.map(value => some(value)) }

// Each row has a recording, and the earliest and latest time of its start.
pub fn windows_of(rows: [(Int, Int, Int)]) -> Map<Int, Window> {
  var windows = Map<Int, Window>()
  for (recording, earliest, latest) in rows { windows[recording] = Window { earliest, latest } }
  windows
}

// Each sample has this chance of going missing.
pub fn with_losses(edit rng: Rng, samples: [F64?], loss: F64) -> List<F64?> {
  samples.map(sample => if rng.chance(loss) { none } else { sample })
}

// Two to five recordings of a small world, with repeats, hiss and gaps. They may not line up.
pub fn jumble(edit rng: Rng) -> List<List<F64?>> {
  size = 300
  var world = match rng.below(3) {
    0 => noise(edit rng, size)
    1 => swell(edit rng, size)
    else => summed(noise(edit rng, size))
  }

  for _ in 0..rng.below(3) { repeat(edit world, rng.below(70), rng.between(150, 220), 80) }
  List.filled_by(rng.between(2, 5), _ => {
    length = rng.between(60, 220)
    start = rng.below(size - length)
    heard = record(edit rng, world[start..start + length], 0.02 + 0.2 * rng.float())
    var samples = with_losses(edit rng, heard, 0.1 * F64(rng.below(3)))
    gap = rng.below(length - 20)
    samples[gap..gap + rng.below(20)].fill(none)
    samples
  })
}

// Even noise from Lehmer's generator, which a bug report can reproduce in any language.
pub fn lehmer(seed: Int, size: Size) -> List<F64> {
  var state = seed, samples = List<F64>()
  for _ in 0..size {
    state = state * 48271 % 2147483647
    samples.push(F64(state) / 2147483647.0 - 0.5)
  }

  samples
}

pub fn record_lehmer(world: [F64], hiss: F64, seed: Int) -> List<F64?> {
  hisses = lehmer(seed, world.size)
  List.filled_by(world.size, at => some(world[at] + hiss * hisses[at]))
}

// Makes `size` samples from `first` happen again at `second`.
pub fn repeat(edit world: [F64], first: Size, second: Size, size: Size) {
  for at in 0..size { world[second + at] = world[first + at] }
}

// Takes every tenth value of a world, so that a recording can start at any tenth of a sample.
pub fn every_tenth(world: [F64], from: Size, size: Size) -> List<F64> {
  List.filled_by(size, at => world[from + 10 * at])
}

// Lehmer's noise, smoothed over a few samples, with ten values to each.
pub fn ground(seed: Int, size: Size) -> List<F64> {
  var world = lehmer(seed, size)
  for _ in 0..2 {
    world = List.filled_by(world.size - 19, at => world[at..at + 20].sum())
  }

  world
}

// Recordings of 1,000 samples of the ground. Each starts 600.4 samples after the one before.
pub fn chain(count: Size) -> List<List<F64?>> {
  world = ground(1, 6004 * count + 4100)
  List.filled_by(count, index => exactly(every_tenth(world, 6004 * index, 1000)))
}

// A recording of a pure tone that begins at the moment `from`, which may be between two samples.
pub fn hum(period: F64, from: F64, size: Size) -> List<F64> {
  List.filled_by(size, at => (tau * (from + F64(at)) / period).sin())
}

// Keeps `on` samples and then loses `off`, over and over. It begins `shift` samples into that.
pub fn in_bursts(samples: [F64?], on: Size, off: Size, shift: Size) -> List<F64?> {
  List.filled_by(samples.size, at => if (at + shift) % (on + off) < on {
    samples[at]
  } else {
    none
  })
}
