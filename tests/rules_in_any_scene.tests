// Rules that hold however a jumble of recordings turns out.

import lineup { Alignment, Match, Options, Recording, align }
import random
import ./helpers/plain
import ./helpers/scenes
import ./helpers/tracks { plain_rests, plain_shared_rests }

test "every match, and the curve, is what the plain versions give" (seed: u32) {
  set_time_limit(120s)
  var rng = random.new(seed)
  recordings = scenes.jumble(edit rng)
  radius = rng.between(10, 60)
  alignment = align(recordings, Options { trend_radius: radius })
  rests = recordings.map(samples => plain_rests(samples, radius))

  for pairing in alignment.pairings {
    (a, b) = (pairing.first, pairing.second)
    expect pairing.matches.map(found => -found.score).is_sorted()

    // They all go by the recordings' own trends, or all by the trends of the shared moments.
    by_own = pairing.matches.all(found => {
      is_match_of(found, plain.side_by_side(rests[a], rests[b], found.offset))
    })

    expect by_own or pairing.matches.all(found => {
      is_match_of(found, plain_shared_rests(recordings[a], recordings[b], found.offset, radius))
    })
  }

  for moment, point in alignment.curve {
    var values = List<F64>()
    for index, placement in alignment.placements {
      if placement is :placed(start) and rests[index].get(moment - start) is some(some(value)) {
        values.push(value)
      }
    }

    expect ((point.value else 0.0) * F64(values.size) - values.sum()).abs() < 1.0e-9
  }
}

// A jumble's alignment, and what it is once each recording has another baseline, drift and gain.
fn before_and_after_warping(seed: u32) -> (Alignment, Alignment) {
  var rng = random.new(seed)
  recordings = scenes.jumble(edit rng)
  warped = recordings.map(samples => {
    gain = (10.0).powi(rng.between(-100, 100))
    (baseline, drift) = (1000.0 * rng.normal(), 10.0 * rng.normal())
    List.filled_by(
      samples.size,
      at => some(gain * ((try samples[at]) + baseline + drift * F64(at))),
    )
  })

  (align(recordings), align(warped))
}

test "no baseline, drift or gain changes a placement or a fine offset" (seed: u32) {
  set_time_limit(120s)
  (before, after) = before_and_after_warping(seed)
  expect after.placements == before.placements
  expect have_same_fine_offsets(before, after)
}

test "a steep drift doesn't make a lead of a peak that falls just short" {
  (before, after) = before_and_after_warping(4135453464)
  expect before.placements == [:placed(0), :placed(67)] and after.placements == before.placements
}

test "missing samples after a recording's end change no placement" (seed: u32) {
  set_time_limit(120s)
  var rng = random.new(seed)
  recordings = scenes.jumble(edit rng)
  padded = recordings.map(samples => samples + Recording.filled(rng.below(1000), none))
  expect align(padded).placements == align(recordings).placements
}

fn have_same_fine_offsets(a: Alignment, b: Alignment) -> Bool {
  for first in 0..a.placements.size {
    for second in 0..a.placements.size {
      is_same = match (a.fine_offset(first, second), b.fine_offset(first, second)) {
        (some(x), some(y)) => x.is_near(y, 1.0e-6)
        (none, none) => true
        else => false
      }

      if not is_same { return false }
    }
  }

  true
}

fn is_match_of(found: Match, pairs: [(F64, F64)]) -> Bool {
  found.overlap == pairs.size and (found.correlation - plain.correlation(pairs)).abs() < 1.0e-9
}
