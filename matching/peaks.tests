import math { tau }
import random
import ../tests/helpers/scenes
import ../tests/helpers/tracks { track_of }

fn offsets(a: [F64?], b: [F64?], options: Options = Options {}) -> List<Int> {
  pair_of(0, 1, [track_of(a), track_of(b)], options).matches.map(peak => peak.offset)
}

fn offsets_within(
  a: [F64?],
  b: [F64?],
  earliest: Int,
  latest: Int,
  options: Options = Options {},
) -> List<Int> {
  tracks = [track_of(a), track_of(b)]
  pair = match_pairs(tracks, options)[0].within(Window { earliest, latest }, tracks, options)
  pair.matches.map(peak => peak.offset).sorted()
}

test "a shift is found from either side, in rough, smooth and spiky signals" {
  var rng = random.new(each(0..3))
  hiss = each(0.0, 0.1)
  worlds = [
    scenes.noise(edit rng, 1200),
    scenes.swell(edit rng, 1200),
    scenes.pulses(edit rng, 1200),
  ]
  for world in worlds {
    a = scenes.record(edit rng, world[..900], hiss)
    b = scenes.record(edit rng, world[317..], hiss)
    expect offsets(a, b) == [317] and offsets(b, a) == [-317]
  }
}

test "an overlap of just the minimum wins, and one with a sample missing doesn't" {
  var rng = random.new(1)
  world = scenes.record(edit rng, scenes.noise(edit rng, 360))
  var late = copy world[160..]
  expect offsets(world[..200], late, Options { min_overlap: 40 }) == [160]
  late[7] = none
  expect offsets(world[..200], late, Options { min_overlap: 40 }) == []
}

test "an overlap that's one sample short isn't stretched to fit" {
  var rng = random.new(1)
  world = scenes.record(edit rng, scenes.swell(edit rng, 900))
  expect offsets(world[..600], world[300..], Options { min_overlap: 300 }) == [300]
  expect offsets(world[..600], world[300..], Options { min_overlap: 301 }) == []
}

test "an exact copy that's too short loses to a noisy overlap that's long enough" {
  var rng = random.new(1)
  world = scenes.noise(edit rng, 500)
  a = scenes.record(edit rng, world[..300], 0.6)
  b = scenes.record(edit rng, world[200..], 0.6) + a[..49]
  expect offsets(a, b, Options { min_overlap: 49 }) == [-300]
  expect offsets(a, b, Options { min_overlap: 50 }) == [200]
}

test "gaps that line up aren't a match" {
  var rng = random.new(1)
  is_lost = List.filled_by(30, _ => rng.chance(0.5))
  a = List.filled_by(600, at => if is_lost[at / 20] { none } else { some(100.0 + rng.normal()) })
  b = List.filled_by(600, at => if is_lost[at / 20] { none } else { some(100.0 + rng.normal()) })
  expect offsets(a, b) == []
}

test "something that happened twice has two placements" {
  var rng = random.new(each(0..5))
  motif = scenes.swell(edit rng, 150)
  world = scenes.swell(edit rng, 100) + motif + scenes.swell(edit rng, 200) + motif
  found = offsets(scenes.record(edit rng, world), scenes.record(edit rng, motif))
  expect found.sorted() == [100, 450]
}

test "two placements are told apart with only a gap between them" {
  var rng = random.new(1)
  motif = scenes.record(edit rng, scenes.noise(edit rng, 60))
  twice = motif + List<F64?>.filled(200, none) + motif
  expect offsets(twice, motif, Options { min_overlap: 60 }).sorted() == [0, 260]
}

test "a hum has rival placements, however few periods were recorded" {
  var rng = random.new(1)
  hum = List.filled_by(each(75, 100, 1000), at => (tau * F64(at) / 25.0).sin())
  found = offsets(scenes.record(edit rng, hum), scenes.record(edit rng, hum))
  expect found.has(0) and found.has(25) and found.has(-25)
}

test "a pulse doesn't match an unrelated one, just because it's scored on their shared moments" {
  var rng = random.new(each(0..10))
  long = scenes.record(edit rng, scenes.pulses(edit rng, 1000), 0.0)
  var short = List.filled(each(32, 40, 60), 0.0)
  scenes.add_pulse(edit short, each(8, 16), 6.0)
  expect offsets(long, scenes.record(edit rng, short, 0.0)) == []
}

test "every overlap of a long hum is true, even those that aren't counted again" {
  var rng = random.new(1)
  hum = List.filled_by(1000, at => (tau * F64(at) / 12.0).sin())

  // A few gaps are dealt with in another way than many.
  loss = each(0.003, 0.2)
  a = scenes.with_losses(edit rng, scenes.record(edit rng, hum), loss)
  b = scenes.with_losses(edit rng, scenes.record(edit rng, hum[100..]), loss)
  matches = pair_of(0, 1, [track_of(a), track_of(b)], Options {}).matches
  expect matches.size > 2 * most_recounted
  for found in matches {
    expect found.overlap == track_of(a).overlap_with(track_of(b), found.offset)
  }
}

test "a peak whose overlap was overstated is corrected, or dropped if it's too short" {
  full = List<F64?>.filled(50, 1.0)
  found = [10, 30].map(offset => Match { offset, overlap: 45, correlation: 0.9, score: 9.0 })
  kept = long_enough(found, track_of(full), track_of(full), 30)
  expect kept.map(peak => (peak.offset, peak.overlap)) == [(10, 40)]
}

test "a peak that's ruled out hides no weaker one, even one that a bang has hidden too" {
  var rng = random.new(1)
  motif = scenes.noise(edit rng, 300)
  clip = scenes.record(edit rng, motif, 0.0)
  bang = List<F64?>.filled(10, each(0.0, 1000.0))
  host = clip
    + scenes.record(edit rng, scenes.noise(edit rng, 390))
    + bang
    + scenes.record(edit rng, motif, 0.7)
  expect offsets(host, clip) == [0]
  expect offsets_within(host, clip, 1, 700) == [700] and offsets_within(host, clip, 0, 700) == [0]
  expect offsets_within(host, clip, 1, 699) == [] and offsets_within(host, clip, 700, 699) == []
}

test "a peak that's too short hides no neighbor once it's ruled out" {
  var rng = random.new(1)
  world = scenes.noise(edit rng, 920)
  a = scenes.record(edit rng, world[..600])
  b = scenes.record(edit rng, List.filled_by(600, at => world[300 + at] + 0.6 * world[280 + at]))
  options = Options { min_overlap: 310 }
  expect offsets(a, b, options) == [] and offsets_within(a, b, 0, 290, options) == [280]
}
