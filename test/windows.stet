// Aligns large inputs that have windows, where anything that's done for each rival, or for each
// pair in each pass, would take minutes.

import lineup { Placement, Recording, Window }
import math { tau }
import random { Rng }

// Each alignment takes a few seconds at most.
const time_limit = 60s

data Wrong { what: Text }

fn main() {
  var rng = random.new(1)
  long_hum(edit rng)
  chain_with_a_loud_bell(edit rng)
  crowd_with_a_wrong_clock(edit rng)
}

fn long_hum(edit rng: Rng) {
  hum = List.filled_by(1_000_707, at => (tau * F64(at) / 25.0).sin())
  recordings = [record(edit rng, hum[..1_000_000]), record(edit rng, hum[707..])]
  windows = Map.of_pairs([(0, around(0, 0)), (1, around(707, 10))])
  check("a long hum", recordings, windows, [:placed(0), :placed(707)])
}

// Without windows, so many false pairings take minutes and misplace some.
fn chain_with_a_loud_bell(edit rng: Rng) {
  count = 300
  bell = List.filled_by(100, _ => 3.0 * rng.normal())
  var world = List.filled_by(300 * (count + 1), _ => rng.normal()), time = 0
  while time + bell.size <= world.size {
    for at, value in bell { world[time + at] = value }
    time += rng.between(400, 700)
  }

  recordings =
    List.filled_by(count, index => record(edit rng, world[300 * index..300 * index + 600]))
  var windows = Map<Int, Window>()
  for index in 0..count { windows[index] = around(300 * index, 50) }
  check(
    "a loud bell",
    recordings,
    windows,
    List.filled_by(count, index => Placement.placed(300 * index)),
  )
}

// They all overlap, and every other one has no window.
fn crowd_with_a_wrong_clock(edit rng: Rng) {
  count = 150
  world = List.filled_by(1000 + count, _ => rng.normal())
  recordings = List.filled_by(count, index => record(edit rng, world[index..index + 1000]))
  var windows = Map<Int, Window>()
  for index in 0..count by 2 {
    windows[index] = around(if index == 10 { 5000 } else { index }, 50)
  }

  expected = List.filled_by(count, index => if index == 10 {
    Placement.unmatched
  } else {
    Placement.placed(index)
  })

  check("a wrong clock", recordings, windows, expected)
}

fn check(what: Str, recordings: [Recording], windows: Map<Int, Window>, expected: [Placement]) {
  began = Clock.monotonic()
  placements = lineup.align_within(recordings, windows).placements
  taken = Clock.monotonic() - began
  if placements != expected { fail Wrong { what: "{what} was placed as {placements}" } }
  if taken > time_limit { fail Wrong { what: "{what} took {taken}" } }
}

// The clock counts from a long time ago.
fn around(start: Int, slack: Int) -> Window {
  time = 1_000_000_000_000_000 + start
  Window { earliest: time - slack, latest: time + slack }
}

fn record(edit rng: Rng, world: [F64]) -> Recording {
  world.map(value => some(value + 0.2 * rng.normal()))
}
