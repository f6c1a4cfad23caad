// Offsets to a fraction of a sample.

import lineup { Alignment, Options, Placement, Recording, Verdict, align, align_within }
import random
import ./helpers/scenes { exactly, windows_of }

fn ground() -> List<F64> { scenes.ground(1, 100_000) }

// Recordings of the ground, which start at these tenths of a sample.
fn from_tenths(starts: [Size], size: Size) -> List<List<F64>> {
  world = ground()
  starts.map(start => scenes.every_tenth(world, start, size))
}

fn Alignment.fine(self, first: Size, second: Size) -> F64 {
  @fine_offset(first, second) else panic("both are placed")
}

test "the smooth ground has known values at 0, 737.3 and 738.3" {
  heard = from_tenths([0, 7373], 2)
  expect [heard[0][0], heard[1][0], heard[1][1]].map(value => value.to_fixed(3))
    == ["54.999", "-4.046", "27.624"]
}

test "a fine offset has the fraction, and the starts stay whole" {
  tenths = each(7373, 7366)
  alignment = align(from_tenths([0, tenths], 3000).map(heard => exactly(heard)))
  expect alignment.placements == [:placed(0), :placed(737)] and alignment.curve.size == 3737
  expect alignment.fine(0, 1).is_near(F64(tenths) / 10.0, 0.1)
  expect alignment.fine(1, 0) == -alignment.fine(0, 1) and alignment.fine(1, 1) == 0.0
}

test "a top can be midway between two whole offsets" {
  expect align(from_tenths([0, 7375], 3000).map(heard => exactly(heard)))
    .fine(0, 1)
    .is_near(737.5, 0.1)
}

test "a fraction is found through hiss" {
  heard = from_tenths([0, 7373], 3000)
  a = scenes.record_lehmer(heard[0], 20.0, 2000003)
  b = scenes.record_lehmer(heard[1], 20.0, 4000037)
  expect align([a, b]).fine(0, 1).is_near(737.3, 0.1)
}

test "a baseline, a drift and a gain don't change a fraction" {
  heard = from_tenths([0, 7373], 3000)
  (a, b) = (exactly(heard[0]), exactly(heard[1]))
  warped = List.filled_by(3000, at => some(1000.0 * heard[1][at] + 5000.0 + 2.0 * F64(at)))
  expect align([a, warped]).fine(0, 1).is_near(align([a, b]).fine(0, 1), 1.0e-6)
}

test "sharp recordings that tick together have no fraction" {
  world = exactly(scenes.lehmer(1, 3737))
  expect align([world[..3000], world[737..]]).fine(0, 1).is_near(737.0, 0.001)
}

test "fractions add up along a chain, and its whole offsets fall behind" {
  count = each(6, 15)
  chain = from_tenths(List.filled_by(count, index => 6004 * index), 1000)
  alignment = align(chain.map(heard => exactly(heard)))
  expect alignment.placements == List.filled_by(count, index => Placement.placed(600 * index))
  for index in 1..count { expect alignment.fine(index - 1, index).is_near(600.4, 0.1) }
  expect alignment.fine(0, count - 1).is_near(600.4 * F64(count - 1), 0.1)
}

test "a wide tolerance lets a long loop close, though its whole offsets fall behind" {
  var ends = exactly(scenes.every_tenth(scenes.ground(1, 124_200), 0, 12_408))
  ends[250..12_408 - 249].fill(none)
  alignment = align(scenes.chain(20) + [ends], Options { loop_tolerance: 8 })
  expect alignment.placements[..20] == List.filled_by(20, index => Placement.placed(600 * index))
  expect alignment.placements[20] == :placed(0) and alignment.curve.size == 12_408
  expect alignment.pairings.first_where(each => each.first == 19)?.verdict == Verdict.adjusted
  expect alignment.fine(0, 19).is_near(11_407.6, 0.1)
}

test "a small trend radius gives a very smooth, wandering signal its true start and fine offset" {
  world = exactly(scenes.summed(scenes.summed(scenes.lehmer(4, 4200))))
  alignment = align([world[..3000], world[1200..]], Options { trend_radius: 20 })
  expect alignment.placements == [:placed(0), :placed(1200)]
  expect alignment.fine(0, 1).is_near(1200.0, 0.1)
}

test "unmatched recordings have no fine offset" {
  alignment = align([exactly(from_tenths([0], 3000)[0]), exactly(scenes.lehmer(4000037, 3000))])
  expect alignment.placements == [:unmatched, :unmatched]
  expect alignment.fine_offset(0, 1) is none and alignment.fine_offset(0, 0) is none
}

test "a clip of a repeat has no fine offset, until windows settle it" {
  var world = scenes.lehmer(1, 3000)
  scenes.repeat(edit world, 300, 1800, 300)
  recordings = [exactly(world), exactly(world[300..600])]
  expect align(recordings).ambiguous() == [1] and align(recordings).fine_offset(0, 1) is none
  expect align_within(recordings, windows_of([(0, 1000, 1020), (1, 2805, 2900)]))
    .fine(0, 1)
    .is_near(1800.0, 0.1)
}

expect align([Recording()]).fine_offset(0, 0) == 0.0

expect Alignment { placements: [:placed(7), :placed(0)], pairings: [], curve: [] }.fine_offset(0, 1)
  == -7.0

test "any two of several recordings are within 0.1, whatever their order, gaps and bends" (
  seed: u32,
) {
  set_time_limit(120s)
  var rng = random.new(seed)
  world = scenes.rolling(edit rng, 22_000, rng.between(15, 30))
  var starts = List.filled_by(rng.between(2, 4), index => 4000 * index + rng.below(10))
  rng.shuffle(edit starts)
  alignment = align(starts.map(start => {
    var heard = scenes.every_tenth(world, start, 990)
    bend = [0.0, 100.0][rng.below(2)]
    for at, edit value in heard { value += bend * (F64(at) / 300.0).sin() }
    samples = scenes.record(edit rng, heard, 0.05)
    scenes.with_losses(edit rng, samples, 0.1 * F64(rng.below(3)))
  }))

  for first, from in starts {
    for second, to in starts {
      expect alignment.fine(first, second).is_near(F64(to - from) / 10.0, 0.1)
    }
  }
}

// A peak that comes to a point is misjudged by about 0.07 at each step, and always the same way.
test "small errors don't build up between two recordings that match clearly" {
  var rng = random.new(1)
  white = scenes.noise(edit rng, 11_000)
  world = List.filled_by(10_900, at => white[at..at + 40].sum())
  alignment = align(
    List.filled_by(12, index => exactly(scenes.every_tenth(world, 103 * index, 900))),
    Options { loop_tolerance: 4 },
  )

  for index in 1..12 {
    expect alignment.fine(0, index).is_near(10.3 * F64(index), 0.1)
  }
}

test "a hissy or sparse third recording doesn't spoil a clear pair" {
  var rng = random.new(each(0..5))
  world = scenes.rolling(edit rng, 32_000, 40)
  var recordings = [0, 503, 1007].map(start => exactly(scenes.every_tenth(world, start, 3000)))
  clear = align(recordings[..2]).fine(0, 1)
  (hiss, loss) = each((1.5, 0.0), (0.3, 0.9))
  heard = scenes.record(edit rng, scenes.every_tenth(world, 1007, 3000), hiss)
  recordings[2] = scenes.with_losses(edit rng, heard, loss)
  alignment = align(recordings)
  expect alignment.placements[2] is :placed(_) and alignment.fine(0, 1).is_near(clear, 0.005)
}

test "a false pairing moves no fine offset, even if a wide tolerance lets it in" {
  var world = ground()

  // The end of the last recording is like the start of the first.
  scenes.repeat(edit world, 0, 14_007, 2000)
  chain = [0, 4003, 8006].map(start => exactly(scenes.every_tenth(world, start, 800)))
  (loop_tolerance, verdict) = each((1, Verdict.rejected), (2000, Verdict.adjusted))
  alignment = align(chain, Options { loop_tolerance })
  expect alignment.pairings[1].verdict == verdict
  by_steps = align(chain[..2]).fine(0, 1) + align(chain[1..]).fine(0, 1)
  expect alignment.fine(0, 2).is_near(by_steps, 1.0e-5)
}

test "true windows on whole samples don't cost a pair its fraction" {
  var rng = random.new(1)
  world = scenes.rolling(edit rng, 25_000, 40)

  // These start at 0.4 and 600.8, so their nearest whole times are further apart than their top.
  recordings = [4, 6008].map(start => exactly(scenes.every_tenth(world, start, 1500)))
  alignment = align_within(recordings, windows_of([(0, 0, 0), (1, 601, 601)]))
  expect alignment.offset(0, 1) == 601 and alignment.pairings[0].ruled_out[0].offset == 600
  expect alignment.fine(0, 1).is_near(600.4, 0.1)
}

test "a stand-in that's more than a sample from its top has no fraction" {
  var rng = random.new(1)
  world = scenes.rolling(edit rng, 25_000, 100)
  recordings = [0, 6004].map(start => exactly(scenes.every_tenth(world, start, 1500)))
  expect align_within(recordings, windows_of([(0, 0, 0), (1, 602, 700)])).fine_offset(0, 1) == 602.0
}

test "a step of a chain that has no sound fraction is whole, and the others keep theirs" {
  var chain = from_tenths([0, 6003, 12_006], 1000).map(heard => exactly(heard))
  for at in 0..400 by 2 { (chain[1][600 + at], chain[2][at]) = (none, none) }
  alignment = align(chain)
  expect alignment.fine(0, 1).is_near(600.3, 0.1) and alignment.fine(1, 2).is_near(600.0, 1.0e-9)
}
