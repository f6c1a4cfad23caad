// Offsets to a fraction of a sample.

import ./lineup { Alignment, Placement, Recording, align, align_within }
import ./scenes { exactly, windows_of }

// Noise that's smooth over a few samples, with ten values to each.
fn ground() -> List<F64> {
  var world = scenes.lehmer(1, 100_000)
  for _ in 0..2 {
    world = List.filled_by(world.size - 19, at => world[at..at + 20].sum())
  }

  world
}

// Recordings of the ground, which start at these tenths of a sample.
fn from_tenths(starts: [Size], size: Size) -> List<List<F64>> {
  world = ground()
  starts.map(start => scenes.every_tenth(world, start, size))
}

fn Alignment.fine(self, first: Size, second: Size) -> F64 {
  @fine_offset(first, second) else panic("both are placed")
}

test "the ground is the one that was asked for" {
  heard = from_tenths([0, 7373], 2)
  expect [heard[0][0], heard[1][0], heard[1][1]].map(value => value.to_fixed(3))
    == ["54.999", "-4.046", "27.624"]
}

test "a fine offset has the fraction, and the starts stay whole" {
  tenths = each(7373, 7366)
  alignment = align(from_tenths([0, tenths], 3000).map(heard => exactly(heard)))
  expect alignment.placements == [:placed(0), :placed(737)] and alignment.curve.size == 3737
  expect alignment.fine(0, 1).is_near(F64(tenths) / 10.0, 0.1)
  expect alignment.fine(1, 0) == -alignment.fine(0, 1) and alignment.fine(1, 1) == 0.0
}

test "a top can be midway between two whole offsets" {
  expect align(from_tenths([0, 7375], 3000).map(heard => exactly(heard)))
    .fine(0, 1)
    .is_near(737.5, 0.1)
}

test "a fraction is found through hiss" {
  heard = from_tenths([0, 7373], 3000)
  a = scenes.record_lehmer(heard[0], 20.0, 2000003)
  b = scenes.record_lehmer(heard[1], 20.0, 4000037)
  expect align([a, b]).fine(0, 1).is_near(737.3, 0.1)
}

test "a baseline, a drift and a gain don't change a fraction" {
  heard = from_tenths([0, 7373], 3000)
  (a, b) = (exactly(heard[0]), exactly(heard[1]))
  warped = List.filled_by(3000, at => some(1000.0 * heard[1][at] + 5000.0 + 2.0 * F64(at)))
  expect align([a, warped]).fine(0, 1).is_near(align([a, b]).fine(0, 1), 1.0e-6)
}

test "sharp recordings that tick together have no fraction" {
  world = exactly(scenes.lehmer(1, 3737))
  expect align([world[..3000], world[737..]]).fine(0, 1).is_near(737.0, 0.001)
}

test "fractions add up along a chain, and its whole offsets fall behind" {
  count = each(6, 15)
  chain = from_tenths(List.filled_by(count, index => 6004 * index), 1000)
  alignment = align(chain.map(heard => exactly(heard)))
  expect alignment.placements == List.filled_by(count, index => Placement.placed(600 * index))
  for index in 1..count { expect alignment.fine(index - 1, index).is_near(600.4, 0.1) }
  expect alignment.fine(0, count - 1).is_near(600.4 * F64(count - 1), 0.1)
}

test "unmatched recordings have no fine offset" {
  alignment = align([exactly(from_tenths([0], 3000)[0]), exactly(scenes.lehmer(4000037, 3000))])
  expect alignment.placements == [:unmatched, :unmatched]
  expect alignment.fine_offset(0, 1) is none and alignment.fine_offset(0, 0) is none
}

test "a clip of a repeat has no fine offset, until windows settle it" {
  var world = scenes.lehmer(1, 3000)
  scenes.repeat(edit world, 300, 1800, 300)
  recordings = [exactly(world), exactly(world[300..600])]
  expect align(recordings).ambiguous() == [1] and align(recordings).fine_offset(0, 1) is none
  expect align_within(recordings, windows_of([(0, 1000, 1020), (1, 2805, 2900)]))
    .fine(0, 1)
    .is_near(1800.0, 0.1)
}

expect align([Recording()]).fine_offset(0, 0) == 0.0

expect Alignment { placements: [:placed(7), :placed(0)], pairings: [], curve: [] }.fine_offset(0, 1)
  == -7.0
