import random
import ../tests/helpers/plain
import ../tests/helpers/scenes
import ../signal/trend
import ../tests/helpers/tracks { plain_shared_rests, track_of }

test "just the offsets with varied samples get a correlation" (a: List<i8?>, b: List<i8?>) {
  first = a.map(reading => reading.map(value => F64(value)))
  second = b.map(reading => reading.map(value => F64(value)))
  matches = score_offsets(Signal(first), Signal(second), Options {})
  for offset in -b.size..=a.size {
    var pairs = List<(F64, F64)>()
    for j, sample in second {
      if 0 <= j + offset < a.size and first[j + offset] is some(x) and sample is some(y) {
        pairs.push((x, y))
      }
    }

    is_varied = pairs.any(((x, _)) => x != pairs[0].0) and pairs.any(((_, y)) => y != pairs[0].1)
    scored = matches.first_where(each => each.offset == offset)
    expect (scored is not none) == is_varied
    if scored is some(found) {
      expect found.overlap == pairs.size and found.score.is_finite()
      expect (found.correlation - plain.correlation(pairs)).abs() < 1.0e-7
    }
  }
}

test "an overlap has a correlation even if a gap hides its only step" {
  [found] = score_offsets(Signal([0.0, none, 1.0]), Signal([0.0, 1.0, 1.0]), Options {})
    else panic("one match")
  expect found.correlation > 0.999 and found.score == 0.0
}

test "a rescored match has the overlap and correlation of just the shared moments" (seed: u32) {
  var rng = random.new(seed)
  world = scenes.summed(scenes.noise(edit rng, 120))
  loss = 0.2 * F64(rng.below(3))
  a = scenes.with_losses(edit rng, scenes.record(edit rng, world[..80]), loss)
  b = scenes.with_losses(edit rng, scenes.record(edit rng, world[30..]), loss)
  radius = rng.between(8, 100)

  // The true offset, any other, and one at which they don't meet.
  for offset in [30, rng.between(-90, 80), 200] {
    rests = plain_shared_rests(a, b, offset, radius)
    scored = score_shared(track_of(a, radius), track_of(b, radius), offset, Options {
      trend_radius: radius,
    })

    // A line goes through any two samples, and leaves nothing to compare.
    is_varied = rests.any(((x, _)) => x.abs() > 1.0e-9)
    expect (scored is not none) == is_varied
    if scored is some(found) {
      expect found.offset == offset and found.overlap == rests.size
      expect (found.correlation - plain.correlation(rests)).abs() < 1.0e-7
    }
  }
}

fn top_score(a: [F64?], b: [F64?], options: Options = Options {}) -> F64 {
  matches =
    score_offsets(Signal(trend.remove(a, 50).rests), Signal(trend.remove(b, 50).rests), options)
  matches.max_by(each => each.score)?.score else 0.0
}

test "unrelated signals score low, whether they're rough, smooth or spiky" {
  var rng = random.new(each(0..4))
  rough = scenes.record(edit rng, scenes.noise(edit rng, 2000))
  smooth = scenes.record(edit rng, scenes.swell(edit rng, 2000))
  spiky = scenes.record(edit rng, scenes.pulses(edit rng, 2000), each(0.0, 0.1))
  for samples in [rough, smooth, spiky] { expect top_score(samples[..1000], samples[1000..]) < 6.0 }
}

test "two spikes that each fall in the other's gap leave nothing to match" {
  var a = List<F64?>.filled(300, 0.0), b = List<F64?>.filled(300, 0.0)
  (a[150], a[151]) = (9.0, none)
  (b[150], b[151]) = (none, 9.0)
  matches =
    score_offsets(Signal(trend.remove(a, 50).rests), Signal(trend.remove(b, 50).rests), Options {})
  expect matches.first_where(each => each.offset == 0) is some(found) and found.score < 6.0
}

test "one clap is only convincing to a caller who trusts it" {
  var rng = random.new(1), world = List.filled(400, 0.0)
  scenes.add_pulse(edit world, 200, 10.0)
  a = scenes.record(edit rng, world[..300])
  b = scenes.record(edit rng, world[100..])
  expect top_score(a, b) < 6.0
  expect top_score(a, b, Options { trust_lone_event: true }) > 10.0
}

test "a glitch in each recording doesn't outscore what they share" {
  var rng = random.new(1)
  world = scenes.noise(edit rng, 900)
  var a = scenes.record(edit rng, world[..600]), b = scenes.record(edit rng, world[300..])
  height = each(30.0, 10_000.0)
  (a[100], b[500]) = (height, height)
  matches =
    score_offsets(Signal(trend.remove(a, 50).rests), Signal(trend.remove(b, 50).rests), Options {})
  expect matches.filter(each => each.score >= 6.0).map(each => each.offset) == [300]
}

test "a handful of clicks is convincing through noise" {
  var rng = random.new(1), world = List.filled(600, 0.0)
  for at in [40, 170, 215, 330, 480, 555] { world[at] = 10.0 }
  expect top_score(scenes.record(edit rng, world, 0.5), scenes.record(edit rng, world, 0.5)) > 8.0
}

test "scoring just the best offsets leaves out none that scores enough" (
  a: List<i8?>,
  b: List<i8?>,
) {
  first = Signal(a.map(reading => reading.map(value => F64(value))))
  second = Signal((b + a).map(reading => reading.map(value => F64(value))))
  least = each(0.5, 4.0)
  quick = score_best_offsets(first, second, least, Options {})
  all = score_offsets(first, second, Options {})
  expect quick.filter(each => each.score >= least) == all.filter(each => each.score >= least)
}
