import random { Rng }
import ../tests/helpers/plain
import ../tests/helpers/scenes
import ../tests/helpers/tracks { layout_of, track_of }

// The last recording is the one that's fitted, to all the rest.
fn fits_of(tracks: [Track], starts: [Int]) -> Fits {
  from tracks

  others = List.filled_by(tracks.size, index => index < tracks.size - 1)
  Fits(tracks[tracks.size - 1], tracks, layout_of(starts + [0]), others)
}

fn plain_rough_fit(own: [F64?], hosts: [Track], starts: [Int], start: Int) -> F64? {
  var products = 0.0, their_squares = 0.0, own_squares = 0.0, count = 0
  for at, sample in own {
    value = sample else continue
    var theirs = List<F64>()
    for index, host in hosts {
      if host.signal.samples.get(start + at - starts[index]) is some(some(x)) { theirs.push(x) }
    }

    if theirs.is_empty() { continue }
    products += value * theirs.sum() / F64(theirs.size)
    their_squares += theirs.sum(x => x * x) / F64(theirs.size)
    own_squares += value * value
    count += 1
  }

  // Rounding errors would swamp a smaller sum.
  if min(their_squares, own_squares) < 1.0e-3 { return none }
  products / (their_squares * own_squares).sqrt() * F64(count).sqrt()
}

fn gappy(edit rng: Rng, world: [F64]) -> List<F64?> {
  scenes.with_losses(edit rng, scenes.record(edit rng, world, 0.5), 0.2)
}

test "the rough fits are those of adding up each start by itself" (seed: u32) {
  var rng = random.new(seed)
  starts = List.filled_by(rng.between(1, 3), _ => rng.between(-40, 40))
  recordings = List.filled_by(starts.size + 1, _ => gappy(edit rng, scenes.noise(edit rng, 30)))
  tracks = recordings.map(samples => track_of(samples))
  fits = fits_of(tracks, starts)
  for start in -80..80 {
    expected = plain_rough_fit(
      tracks[starts.size].signal.samples,
      tracks[..starts.size],
      starts,
      start,
    ) else continue
    expect (fits.roughly_at(start) - expected).abs() < 1.0e-7
  }
}

test "a fit is the shared moments' correlation times the root of their number" (seed: u32) {
  var rng = random.new(seed)
  world = scenes.noise(edit rng, 150)
  host = gappy(edit rng, world[..120])
  own = List<F64?>.filled(5, none) + gappy(edit rng, world[60..])
  offset = each(55, -20)
  rests = plain.shared_rests(host, own, offset, 50)

  // It's no higher for having more hosts that saw the same.
  hosts = each(1, 3)
  tracks = List.filled_by(hosts + 1, index => track_of(if index < hosts { host } else { own }))
  fit = fits_of(tracks, List.filled(hosts, 700)).at(700 + offset, 50)
  expect (fit - plain.correlation(rests) * F64(rests.size).sqrt()).abs() < 1.0e-9
}

test "a few starts are fitted one by one, and very many roughly, however the recording is padded" {
  var rng = random.new(1)
  world = scenes.record(edit rng, scenes.noise(edit rng, 400))
  own = world[100..200] + List<F64?>.filled(each(0, 5000), none)
  tracks = [track_of(world), track_of(own)]
  fits = fits_of(tracks, [0])
  expect fits.at(100, 50) != fits.roughly_at(100)
  expect fits.at_each(List.filled_by(30, at => 10 * at), 50)[100] == fits.at(100, 50)
  expect fits.at_each(List.filled_by(60, at => 5 * at), 50)[100] == fits.roughly_at(100)
}

test "starts beside one peak are one hill, and those of a repeat are two" {
  var rng = random.new(1)
  var world = scenes.swell(edit rng, 900)
  scenes.repeat(edit world, 100, 600, 200)
  recordings = [scenes.record(edit rng, world), scenes.record(edit rng, world[100..300])]
  tracks = recordings.map(samples => track_of(samples))
  fits = fits_of(tracks, [0])
  expect fits.is_one_hill(98, 102) and not fits.is_one_hill(100, 600)
}

test "a hill goes on past starts at which no moment is shared, but not for long" {
  var rng = random.new(1)
  var world = scenes.record(edit rng, scenes.rolling(edit rng, 900, 12))
  for at in 0..200 { world[600 + at] = world[100 + at] }
  for at, edit sample in world {
    if at % 2 == 1 or 300 <= at < 600 { sample = none }
  }

  tracks = [track_of(world), track_of(world[100..300])]
  fits = fits_of(tracks, [0])
  expect fits.is_one_hill(100, 102) and not fits.is_one_hill(100, 600)
}

test "where the rough fit shows no hill, starts are one if they're within the signal's memory" {
  var rng = random.new(1)
  world = scenes.swell(edit rng, 400)
  upside_down = world[100..300].map(value => -value)
  recordings = [scenes.record(edit rng, world), scenes.record(edit rng, upside_down)]
  tracks = recordings.map(samples => track_of(samples))
  fits = fits_of(tracks, [0])
  memory = tracks[1].signal.memory
  expect fits.is_one_hill(100, 100 + memory) and not fits.is_one_hill(100, 101 + memory)
}
