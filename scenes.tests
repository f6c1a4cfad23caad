// Made-up happenings, and recordings of them, that the tests share.

import random { Rng }

pub fn noise(edit rng: Rng, size: Size) -> List<F64> { List.filled_by(size, _ => rng.normal()) }

// Noise whose neighboring samples are alike.
pub fn swell(edit rng: Rng, size: Size) -> List<F64> {
  white = noise(edit rng, size + 6)
  List.filled_by(size, at => white[at..at + 6].sum() / 2.5)
}

// Silence, with a short pulse in every hundred samples.
pub fn pulses(edit rng: Rng, size: Size) -> List<F64> {
  var world = List.filled(size, 0.0)
  for block in 0..size / 100 {
    add_pulse(edit world, 100 * block + rng.below(100), 4.0 + 4.0 * rng.float())
  }

  world
}

pub fn add_pulse(edit world: [F64], middle: Int, height: F64) {
  for at in max(middle - 10, 0)..min(middle + 11, world.size) {
    world[at] += height * (-F64((at - middle).pow(2)) / 8.0).exp()
  }
}

pub fn record(edit rng: Rng, world: [F64], hiss: F64 = 0.1) -> List<F64?> {
  world.map(value => some(value + hiss * rng.normal()))
}
