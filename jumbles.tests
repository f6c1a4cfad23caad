// Rules that hold however a jumble of recordings turns out.

import random
import ./lineup { Match, Options, Recording, align }
import ./plain
import ./scenes

test "every match, and the curve, is what the plain versions give" (seed: u32) {
  set_time_limit(120s)
  var rng = random.new(seed)
  recordings = scenes.jumble(edit rng)
  radius = rng.between(10, 60)
  alignment = align(recordings, Options { trend_radius: radius })
  rests = recordings.map(samples => plain.without_trend(samples, radius))

  for pairing in alignment.pairings {
    (a, b) = (pairing.first, pairing.second)
    expect pairing.matches.map(found => -found.score).is_sorted()

    // They all go by the recordings' own trends, or all by the trends of the shared moments.
    by_own = pairing.matches.all(found => {
      is_match_of(found, plain.side_by_side(rests[a], rests[b], found.offset))
    })

    expect by_own or pairing.matches.all(found => {
      is_match_of(found, plain.shared_rests(recordings[a], recordings[b], found.offset, radius))
    })
  }

  for moment, point in alignment.curve {
    var values = List<F64>()
    for index, placement in alignment.placements {
      if placement is :placed(start) and rests[index].get(moment - start) is some(some(value)) {
        values.push(value)
      }
    }

    expect ((point.value else 0.0) * F64(values.size) - values.sum()).abs() < 1.0e-9
  }
}

test "missing samples after a recording's end change no placement" (seed: u32) {
  set_time_limit(120s)
  var rng = random.new(seed)
  recordings = scenes.jumble(edit rng)
  padded = recordings.map(samples => samples + Recording.filled(rng.below(1000), none))
  expect align(padded).placements == align(recordings).placements
}

fn is_match_of(found: Match, pairs: [(F64, F64)]) -> Bool {
  found.overlap == pairs.size and (found.correlation - plain.correlation(pairs)).abs() < 1.0e-9
}
