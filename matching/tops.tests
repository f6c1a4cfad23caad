import math { tau }
import random { Rng }
import ../options { Options }
import ../tests/helpers/scenes
import ../tests/helpers/tracks { track_of }
import ./peaks

fn top_at(offset: Int, first: [F64?], second: [F64?]) -> Top? {
  (a, b) = (track_of(first), track_of(second))
  found = scoring.score_offsets(a.signal, b.signal, Options {})
      .first_where(each => each.offset == offset)
    else panic("they overlap")
  top_near(found, a, b, Options {}.trend_radius)
}

fn has_top(fraction: F64, top: Top?, tolerance: F64) -> Bool {
  top is some(found) and found.fraction.is_near(fraction, tolerance)
}

// Two recordings of 1,500 samples, of which the second starts `tenths` after 300.
fn shifted(edit rng: Rng, world: [F64], tenths: Int, hiss: F64) -> (List<F64?>, List<F64?>) {
  (
    scenes.record(edit rng, scenes.every_tenth(world, 0, 1500), hiss),
    scenes.record(edit rng, scenes.every_tenth(world, 3000 + tenths, 1500), hiss),
  )
}

test "a smooth signal's top is found at any tenth, with gaps or without" (seed: u32) {
  set_time_limit(120s)
  var rng = random.new(seed)
  world = scenes.rolling(edit rng, 18_100, rng.between(15, 40))
  (tenths, loss) = (rng.between(-5, 5), 0.1 * F64(rng.below(4)))
  (a, b) = shifted(edit rng, world, tenths, 0.1)
  (first, second) = (scenes.with_losses(edit rng, a, loss), scenes.with_losses(edit rng, b, loss))
  expect has_top(F64(tenths) / 10.0, top_at(300, first, second), 0.1)
  expect has_top(-F64(tenths) / 10.0, top_at(-300, second, first), 0.1)
}

// A plain parabola is out by 0.04, always toward the whole offset.
test "without hiss, a top isn't pulled toward the whole offset" {
  var rng = random.new(1)
  tenths = each(-5..6)
  (a, b) = shifted(edit rng, scenes.rolling(edit rng, 18_100, 20), tenths, 0.0)
  expect has_top(F64(tenths) / 10.0, top_at(300, a, b), 0.01)
}

test "a top is found from the further of its two whole offsets too" {
  var rng = random.new(1)
  tenths = each(-9, -6, 6, 9)
  (a, b) = shifted(edit rng, scenes.rolling(edit rng, 18_100, 20), tenths, 0.0)
  expect has_top(F64(tenths) / 10.0, top_at(300, a, b), 0.05)
}

test "the top of a ringing signal is found, though its sides are below 0" {
  var rng = random.new(1)
  (a, b) = shifted(edit rng, scenes.ringing(edit rng, 18_100, 40.0, 0.99), 3, 0.1)
  expect has_top(0.3, top_at(300, a, b), 0.1)
}

test "an exact copy has no fraction, whatever its gaps" (seed: u32) {
  var rng = random.new(seed)
  a = scenes.with_losses(edit rng, scenes.exactly(scenes.swell(edit rng, 200)), 0.2)
  expect has_top(0.0, top_at(0, a, a), 1.0e-9)
}

test "no top is found on a flank, in a valley, or where hiss hides it" {
  var rng = random.new(1)
  (a, b) = shifted(edit rng, scenes.rolling(edit rng, 18_100, 40), 3, 0.0)
  expect top_at(302, a, b) is none and top_at(299, a, b) is none
  hum = scenes.exactly(List.filled_by(300, at => (tau * F64(at) / 10.0).sin()))
  expect top_at(5, hum, hum) is none
  expect Top.of(Crest { before: 0.499, middle: 0.5, after: 0.498, overlap: 1000.0 }) is none
}

test "a top's standard error is about what hiss gives" {
  var rng = random.new(1), squares = 0.0
  hiss = each(0.3, 0.6)
  for _ in 0..40 {
    (a, b) = shifted(edit rng, scenes.rolling(edit rng, 18_100, 30), 3, hiss)
    top = top_at(300, a, b) else panic("the match is clear")
    squares += ((top.fraction - 0.3) / top.error).powi(2)
  }

  expect 0.6 < (squares / 40.0).sqrt() < 1.5
}

// Where the pair's one match has its top.
fn matched_top(first: [F64?], second: [F64?]) -> F64? {
  tracks = [track_of(first), track_of(second)]
  [found] = peaks.match_pairs(tracks, Options {})[0].matches else panic("they have one match")
  top = try top_near(found, tracks[0], tracks[1], Options {}.trend_radius)
  F64(found.offset) + top.fraction
}

test "a bang just before a clip, after it or in its gap doesn't move the top" {
  var rng = random.new(1)
  world = scenes.rolling(edit rng, 15_000, each(20, 40))
  var host = scenes.record(edit rng, scenes.every_tenth(world, 0, 1500), 0.05)
  var clip = scenes.record(edit rng, scenes.every_tenth(world, 5003, 400), 0.05)
  clip[200..210].fill(none)
  from = each(490, 700, 900)
  host[from..from + 10].fill(each(3.0, 10.0, 30.0, 1000.0, 1.0e9))
  expect matched_top(host, clip) is some(offset) and offset.is_near(500.3, 0.05)
}

fn thinned(samples: [F64?], step: Size) -> List<F64?> {
  List.filled_by(samples.size, at => if at % step == 0 { samples[at] } else { none })
}

test "a top is found though a recording has no two samples in a row" {
  var rng = random.new(1)
  (a, b) = shifted(edit rng, scenes.rolling(edit rng, 18_100, 20), 3, 0.05)
  steps = each((1, 2), (2, 1), (1, 3), (2, 3))
  var host = thinned(a, steps.0)
  host[280..290].fill(each(0.0, 1000.0))
  expect matched_top(host, thinned(b, steps.1)) is some(offset) and offset.is_near(300.3, 0.1)
}

test "no top is found if the offsets on either side share few moments, or none" {
  var rng = random.new(1)
  (a, b) = shifted(edit rng, scenes.rolling(edit rng, 18_100, 20), 3, 0.05)
  var second = thinned(b, 2)
  for stray in 0..each(0, 3, 30) { second[20 * stray + 1] = b[20 * stray + 1] }
  expect matched_top(thinned(a, 2), second) is none
}
