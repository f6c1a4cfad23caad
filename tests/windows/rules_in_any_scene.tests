// What has to hold of windows in any scene, even if the clock that gave them is wrong.

import lineup { Alignment, Options, Placement, Recording, Window, align, align_within }
import random { Rng }
import ../helpers/scenes

// A chain of recordings with known starts, and then some clips of 200 samples. What the clips
// caught happened at each of `times`.
type Scene { recordings: List<Recording>, starts: List<Int>, times: List<Int>, chain_size: Size }

fn Scene.new(edit rng: Rng) -> Scene {
  chain_size = rng.between(1, 4)
  size = 600 * chain_size + 500
  var world = if rng.chance(0.5) {
    scenes.noise(edit rng, size)
  } else {
    scenes.swell(edit rng, size)
  }

  // No time is right at the end of a recording, where it would make the chain itself ambiguous.
  var times = List.filled_by(size / 300, at => 300 * at + rng.between(40, 90))
  rng.shuffle(edit times)
  times.truncate(rng.between(2, 3))
  for time in times[1..] { scenes.repeat(edit world, times[0], time, 200) }

  var spans = List.filled_by(chain_size, index => (600 * index, min(size, 600 * index + 1100)))
  for _ in 0..rng.between(1, 2) {
    time = times[rng.below(times.size)]
    spans.push((time, time + 200))
  }

  Scene {
    recordings: spans.map(((from, to)) => scenes.record(edit rng, world[from..to])),
    starts: spans.map(((from, _)) => from),
    times: times.sorted(),
    chain_size,
  }
}

// Some recordings get none, and each of the others has this chance of a wrong one.
fn windows_around(edit rng: Rng, starts: [Int], wrong: F64) -> Map<Int, Window> {
  var windows = Map<Int, Window>()
  zero = rng.between(-1_000_000_000_000, 1_000_000_000_000)
  for index, start in starts {
    if rng.chance(0.3) { continue }
    slack = [0, 3, 100, 1500][rng.below(4)]
    time = zero + start + if rng.chance(wrong) { rng.between(-900, 900) } else { 0 }
    windows[index] = Window {
      earliest: time - rng.between(0, slack),
      latest: time + rng.between(0, slack),
    }
  }

  windows
}

fn placed_in(alignment: Alignment) -> Map<Size, Int> {
  var placed = Map<Size, Int>()
  for index, each in alignment.placements {
    if each is :placed(start) { placed[index] = start }
  }

  placed
}

fn fit_at(zero: Int, starts: Map<Size, Int>, windows: Map<Int, Window>) -> Bool {
  starts.all(
    (index, start) => windows.get(index)
        .map(window => window.earliest <= zero + start <= window.latest)
      else true
  )
}

// If any time for moment 0 will do, then so will one that puts a recording at its earliest.
fn are_allowed(starts: Map<Size, Int>, windows: Map<Int, Window>) -> Bool {
  zeros =
    starts.filter_map((index, start) => windows.get(index).map(window => window.earliest - start))
  zeros.is_empty() or zeros.any(zero => fit_at(zero, starts, windows))
}

fn is_allowed_at(
  start: Int,
  recording: Size,
  take placed: Map<Size, Int>,
  windows: Map<Int, Window>,
) -> Bool {
  placed[recording] = start
  are_allowed(placed, windows)
}

fn expect_sound(recordings: [Recording], windows: Map<Int, Window>) {
  alignment = align_within(recordings, windows)
  placed = placed_in(alignment)
  expect (alignment.moment_zero is none) == placed.all((index, _) => not windows.has(index))
  if alignment.moment_zero is some(zero) {
    expect fit_at(zero.earliest, placed, windows) and fit_at(zero.latest, placed, windows)
    expect not fit_at(zero.earliest - 1, placed, windows)
      and not fit_at(zero.latest + 1, placed, windows)
  }

  for index, each in alignment.placements {
    if each is :ambiguous(starts) {
      expect starts.all(start => is_allowed_at(start, index, placed, windows))
    }
  }

  for at, free in align(recordings).pairings {
    pairing = alignment.pairings[at]
    pair = Map<Size, Int>.of_pairs([(free.first, 0)])
    expect pairing.matches.all(found => is_allowed_at(found.offset, free.second, pair, windows))
    expect pairing.ruled_out.all(found => free.matches.has(found))
    for found in free.matches {
      is_kept = pairing.matches.any(each => (each.offset - found.offset).abs() <= 3)
      if not is_allowed_at(found.offset, free.second, pair, windows) {
        expect pairing.ruled_out.has(found)
      }

      // A rival under the least score is no match by itself.
      expect is_kept or pairing.ruled_out.has(found) or found.score < Options {}.min_score
    }
  }
}

test "whatever the windows, what's placed or listed fits them, and no match is lost unseen" (
  seed: u32,
) {
  set_time_limit(120s)
  var rng = random.new(seed)
  scene = Scene(edit rng)
  expect_sound(scene.recordings, windows_around(edit rng, scene.starts, 0.3))
}

test "windows that allow everything change nothing but moment 0" (seed: u32) {
  set_time_limit(120s)
  var rng = random.new(seed), windows = Map<Int, Window>()
  recordings = scenes.jumble(edit rng)
  for index in 0..recordings.size {
    if rng.chance(0.8) {
      windows[index] = Window { earliest: -2000 - rng.below(99), latest: 2000 }
    }
  }

  expect Alignment { ..align_within(recordings, windows), moment_zero: none } == align(recordings)
}

test "with true windows, a clip is placed if they allow one of its times, and else gets those they do" (
  seed: u32,
) {
  set_time_limit(120s)
  var rng = random.new(seed)
  scene = Scene(edit rng)
  windows = windows_around(edit rng, scene.starts, 0.0)
  alignment = align_within(scene.recordings, windows)
  count = scene.chain_size
  expect alignment.placements[..count]
    == scene.starts[..count].map(start => Placement.placed(start))
  for clip in count..scene.recordings.size {
    allowed = scene.times.filter(time => is_allowed_at(time, clip, placed_in(alignment), windows))
    expect alignment.placements[clip]
      == if allowed is [only] { :placed(only) } else { :ambiguous(allowed) }
  }
}
