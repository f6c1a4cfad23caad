// Loggers that record in bursts, with gaps so long that each burst has a trend of its own.

import lineup { Placement, Recording, align }
import random { Rng }
import ../helpers/scenes { exactly, in_bursts }

test "two loggers in short bursts are placed by their samples, and not by their gaps" {
  set_time_limit(120s)
  ground = scenes.ground(1, 290_100)
  lag = each(723, 720, 20_000)
  recordings = [0, lag].map(from => {
    in_bursts(exactly(scenes.every_tenth(ground, 10 * from, 9000)), 10, 50, 0)
  })

  expect align(recordings).placements
    == if lag < 9000 { [:placed(0), :placed(lag)] } else { [:unmatched, :unmatched] }
}

test "a logger in short bursts is placed on one that has no gaps" {
  ground = scenes.ground(1, 97_500)
  (steady, late) = (scenes.every_tenth(ground, 0, 9000), scenes.every_tenth(ground, 7370, 9000))
  alignment = align([exactly(steady), in_bursts(exactly(late), 10, 90, 0)])
  pairing = alignment.pairings[0]
  expect alignment.placements == [:placed(0), :placed(737)] and alignment.curve.size == 9737
  expect pairing.verdict == :agrees and pairing.matches[0].overlap == 830
}

// Two loggers keep `on` samples and then lose `off`, sixty times over. The second starts `late`
// samples after the first one's sixth burst did.
type Schedule { on: Size, off: Size, late: Int }

fn Schedule.lag(self) -> Int { 5 * (@on + @off) + @late }

fn Schedule.record(self, edit rng: Rng, smoothness: Size, hiss: F64) -> List<Recording> {
  size = 60 * (@on + @off)
  world = scenes.rolling(edit rng, size + @lag(), smoothness)
  [0, @lag()].map(
    from => in_bursts(scenes.record(edit rng, world[from..from + size], hiss), @on, @off, 0)
  )
}

// They may share many moments, a few or none.
test "however short the bursts and smooth the signal, a match is never where just the gaps line up" (
  seed: u32,
) {
  set_time_limit(120s)
  var rng = random.new(seed)
  on = rng.between(3, 30)
  schedule = Schedule { on, off: rng.between(50, 220), late: rng.between(-on - 3, on + 3) }
  (smoothness, hiss) = (rng.between(1, 12), [0.0, 0.0, 0.02, 0.1][rng.below(4)])
  matches = align(schedule.record(edit rng, smoothness, hiss)).pairings[0].matches

  // Hiss can move a smooth signal's best fit a little.
  slack = if hiss > 0.0 { smoothness / 4 } else { 0 }
  expect matches.is_empty() or matches.any(found => (found.offset - schedule.lag()).abs() <= slack)
}

test "loggers that share most of each burst of ten or more are placed" (seed: u32) {
  set_time_limit(120s)
  var rng = random.new(seed)
  on = rng.between(10, 30)
  schedule = Schedule { on, off: rng.between(50, 220), late: rng.between(-on / 3, on / 3) }
  expect align(schedule.record(edit rng, rng.between(1, 4), 0.0)).placements
    == [:placed(0), :placed(schedule.lag())]
}

test "unrelated loggers don't match because their bursts line up" (seed: u32) {
  set_time_limit(120s)
  var rng = random.new(seed)
  schedule = Schedule { on: rng.between(3, 30), off: rng.between(50, 220), late: 0 }
  smoothness = rng.between(1, 12)
  expect align(List.filled_by(2, _ => schedule.record(edit rng, smoothness, 0.0)[0])).placements
    == [:unmatched, :unmatched]
}
