// Signals that ring, as a vibration or a sound does. One is much like itself a period later.

import lineup { Options, Recording, align }
import random { Rng }
import ../helpers/scenes

fn hear_ringing(edit rng: Rng, size: Size, period: F64, kept: F64) -> Recording {
  scenes.record(edit rng, scenes.ringing(edit rng, size, period, kept))
}

test "two unrelated vibrations match nothing" {
  var rng = random.new(4)
  recordings = List.filled_by(2, _ => hear_ringing(edit rng, 400, 20.0, 0.98))
  expect align(recordings).placements == [:unmatched, :unmatched]
}

test "whatever a signal's pitch and ringing, just the recordings that overlap match" (seed: u32) {
  set_time_limit(120s)
  var rng = random.new(seed)
  (period, kept) = (2.0 + 28.0 * rng.float(), 0.98 - 0.3 * rng.float().powi(2))
  heard = scenes.ringing(edit rng, 3000, period, kept)
  stranger = hear_ringing(edit rng, 2000, period, kept)
  recordings = [scenes.record(edit rng, heard[..2000]), scenes.record(edit rng, heard[1000..])]
  found = align(recordings + [stranger]).placements
  expect found[0] == :placed(0) and found[2] == :unmatched

  // If a swing lasts that well, the offsets a period away fit within the margin, and are rivals.
  expect found[1] == :placed(1000)
    or (kept.pow(period) > 0.9 and found[1] is :ambiguous(starts) and starts.has(1000))
}

test "an overlap that's just too short isn't placed a period away" {
  var rng = random.new(1)
  world = scenes.ringing(edit rng, 5010, 8.0, 0.93)
  recordings = [world[..3000], world[2010..]].map(heard => scenes.record(edit rng, heard))
  expect align(recordings, Options { min_overlap: 990 }).placements == [:placed(0), :placed(2010)]
  expect align(recordings, Options { min_overlap: 991 }).placements == [:unmatched, :unmatched]
}

// What makes a signal like itself a short while later.
type Likeness = smoothness | ringing | echo

fn Likeness.world(self, edit rng: Rng, size: Size) -> List<F64> {
  match self {
    :smoothness => scenes.swell(edit rng, size)
    :ringing => scenes.ringing(edit rng, size, 4.0 + 8.0 * rng.float(), 0.95)
    :echo => {
      delay = rng.between(2, 300)
      sound = scenes.noise(edit rng, size + delay)
      List.filled_by(size, at => sound[at + delay] + 0.7 * sound[at])
    }
  }
}

test "a least overlap either leaves a recording's start as it is, or leaves it unmatched" (
  seed: u32,
  likeness: Likeness,
) {
  set_time_limit(120s)
  var rng = random.new(seed)
  world = likeness.world(edit rng, 3000)
  recordings = [world[..2000], world[1000..]].map(heard => scenes.record(edit rng, heard))
  min_overlap = 1000 + rng.between(-2, each(10, 300))
  expect align(recordings, Options { min_overlap }).placements
    == if min_overlap <= 1000 { [:placed(0), :placed(1000)] } else { [:unmatched, :unmatched] }
}
