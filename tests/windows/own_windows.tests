// Recordings whose starts are roughly known.

import math { tau }
import lineup {
  BadWindow, Options, Placement, Recording, Window, align, align_within, furthest_time,
}
import ../helpers/answers { offsets_of }
import ../helpers/scenes { exactly, windows_of }

fn between(earliest: Int, latest: Int) -> Window { Window { earliest, latest } }

// A world in which 300..600 happened again at 1800, and a clip of that.
fn whole_and_clip() -> List<Recording> {
  var world = scenes.lehmer(1, 3000)
  scenes.repeat(edit world, 300, 1800, 300)
  [exactly(world), exactly(world[300..600])]
}

test "windows choose between a clip's two times, and put the timeline on the caller's clock" {
  zero = each(0, 100_000_000_000_000, -1_000_000_000_000_000)
  windows = windows_of([(0, zero + 1000, zero + 1020), (1, zero + 2805, zero + 2900)])
  alignment = align_within(whole_and_clip(), windows)
  pairing = alignment.pairings[0]
  expect alignment.placements == [:placed(0), :placed(1800)]
  expect pairing.verdict == :agrees and offsets_of(pairing.ruled_out) == [300]
  expect alignment.moment_zero == between(zero + 1005, zero + 1020)
}

test "a clip whose window allows both its times is ambiguous, and has no say in moment 0" {
  alignment = align_within(whole_and_clip(), windows_of([(0, 1000, 1020), (1, 1000, 3000)]))
  expect alignment.placements == [:placed(0), :ambiguous([300, 1800])]
  expect alignment.moment_zero == between(1000, 1020)
}

test "a single window restricts nothing" {
  alignment = align_within(whole_and_clip(), windows_of([(1, 2805, 2900)]))
  expect alignment.placements == [:placed(0), :ambiguous([300, 1800])]
  expect alignment.moment_zero is none and alignment.pairings[0].ruled_out == []
}

test "a recording that's given alone puts moment 0 in its own window" {
  expect align_within(whole_and_clip()[..1], windows_of([(0, -5, 9)])).moment_zero == between(-5, 9)
}

// Trends hide the second time, which scores too little to be a match if it were the only one.
test "a hidden match is kept when the one that it was found beside is ruled out" {
  var world = scenes.summed(scenes.lehmer(23, 3000))
  scenes.repeat(edit world, 300, 1800, 300)
  recordings = [
    scenes.record_lehmer(world, 0.2, 2000003),
    scenes.record_lehmer(world[300..600], 0.2, 4000037),
  ]
  expect align(recordings).placements[1] == :ambiguous([300, 1800])
  expect align_within(recordings, windows_of([(0, 0, 0), (1, 1000, 2000)])).placements[1]
    == :placed(1800)
}

fn shifted_by_737() -> List<Recording> {
  world = scenes.lehmer(1, 3737)
  [exactly(world[..3000]), exactly(world[737..])]
}

test "exact starts place recordings that match, but aren't evidence" {
  var recordings = shifted_by_737()
  windows = windows_of([(0, -37, -37), (1, 700, 700)])
  alignment = align_within(recordings, windows)
  expect alignment.placements == [:placed(0), :placed(737)]
  expect alignment.moment_zero == between(-37, -37)
  expect align_within(recordings, windows, Options { min_overlap: 2264 }).placements
    == [:unmatched, :unmatched]

  recordings[1] = exactly(scenes.lehmer(4000037, 3000))
  expect align_within(recordings, windows).placements == [:unmatched, :unmatched]
}

test "the loop tolerance doesn't stretch a window" {
  windows = windows_of([(0, -37, -37), (1, 701, 900)])
  alignment = align_within(shifted_by_737(), windows, Options { loop_tolerance: each(1, 5) })
  expect alignment.placements == [:unmatched, :unmatched] and alignment.moment_zero is none
  expect alignment.pairings[0].verdict == :no_match
  expect offsets_of(alignment.pairings[0].ruled_out) == [737]
}

test "a bad window is refused, with its recording's index" {
  (recordings, furthest) = (shifted_by_737(), furthest_time)
  expect align_within(recordings, windows_of([(0, -37, -37), (1, 701, 700)])) fails BadWindow {
    recording: 1,
    fault: :ends_before_it_begins,
  }

  absent = each(-1, 2)
  expect align_within(recordings, windows_of([(absent, 0, 0)])) fails BadWindow {
    recording: absent,
    fault: :no_such_recording,
  }

  expect align_within(recordings, windows_of([(0, 0, furthest + 1)])) fails BadWindow {
    recording: 0,
    fault: :past_furthest_time,
  }

  widest = windows_of([(0, -furthest, furthest), (1, -furthest, furthest)])
  expect align_within(recordings, widest).moment_zero == between(-furthest, furthest - 737)
}

// Their correlation is 0.567 at its top, 701.
fn broad_pair() -> List<Recording> {
  world = scenes.ground(2, 5640)
  [
    scenes.record_lehmer(world[..4000], 50.0, 2000003),
    scenes.record_lehmer(world[700..4700], 50.0, 4000037),
  ]
}

test "a peak's best allowed offset stands in for its top" {
  alignment = align_within(broad_pair(), windows_of([(0, 0, 0), (1, 690, 699)]))
  pairing = alignment.pairings[0]
  expect alignment.placements == [:placed(0), :placed(699)]
  expect pairing.matches.map(found => found.correlation.to_fixed(3)) == ["0.561"]
  expect offsets_of(pairing.ruled_out) == [701]
}

test "a peak's lower flank is no match, though a window allows nothing higher" {
  (earliest, latest) = each((708, 730), (708, 708), (600, 693), (712, 5000))
  alignment = align_within(broad_pair(), windows_of([(0, 0, 0), (1, earliest, latest)]))
  expect alignment.placements == [:unmatched, :unmatched]
  expect offsets_of(alignment.pairings[0].ruled_out) == [701]
}

// The second started at 707, which is as good as any start that's a multiple of 20 from it.
fn hums() -> List<Recording> {
  hum = List.filled_by(3000, at => (tau * F64(at) / 20.0).sin())
  [scenes.record_lehmer(hum, 0.3, 2000003), scenes.record_lehmer(hum[707..2707], 0.3, 4000037)]
}

test "a hum has just the starts that its window allows" {
  recordings = hums()
  (latest, placement) = each((720, Placement.placed(707)), (735, Placement.ambiguous([707, 727])))
  alignment = align_within(recordings, windows_of([(0, 0, 0), (1, 700, latest)]))
  expect alignment.placements == [:placed(0), placement]
  pairing = alignment.pairings[0]
  expect offsets_of(pairing.matches + pairing.ruled_out)
    == offsets_of(align(recordings).pairings[0].matches)
}

// One sample from its top, a peak has 95% of its correlation, and two samples away 81%.
test "wherever a window's edges cut a hum's peaks, just those that it nearly reaches are kept" {
  set_time_limit(120s)
  (earliest, latest) = (each(704..713), each(706, 712, 722, 725, 726, 728))
  if latest < earliest { return }
  expected = [707, 727]
    .filter(top => earliest - 1 <= top <= latest + 1)
    .map(top => top.clamp(earliest, latest))
  pairing = align_within(hums(), windows_of([(0, 0, 0), (1, earliest, latest)])).pairings[0]
  expect offsets_of(pairing.matches) == expected
}

test "a clip of a walk is ambiguous between two allowed times, and placed if one is ruled out" {
  set_time_limit(120s)
  for seed in 1..=40 {
    var world = scenes.summed(scenes.lehmer(seed, 3000))
    for time in [1100, 1800] { scenes.repeat(edit world, 300, time, 300) }
    recordings = [exactly(world), exactly(world[300..600])]
    if align(recordings).placements[1] == :unmatched { continue }
    for (earliest, latest, placement) in [
      (0, 1500, Placement.ambiguous([300, 1100])),
      (700, 2500, Placement.ambiguous([1100, 1800])),
      (1500, 2500, Placement.placed(1800)),
    ] {
      windows = windows_of([(0, 0, 0), (1, earliest, latest)])
      expect align_within(recordings, windows).placements[1] == placement
    }
  }
}

test "windows keep a loud bell from misplacing a chain" {
  var world = scenes.lehmer(1, 2100)
  for time in [0, 500, 900, 1450] {
    for at, value in scenes.lehmer(2000003, 100) { world[time + at] = 10.0 * value }
  }

  recordings = List.filled_by(6, k => exactly(world[300 * k..300 * k + 600]))
  windows = windows_of(List.filled_by(6, k => (k, 300 * k - 30, 300 * k + 50)))
  alignment = align_within(recordings, windows)
  expect alignment.placements == List.filled_by(6, k => Placement.placed(300 * k))
  expect alignment.curve.size == 2100 and alignment.moment_zero == between(-30, 50)
}
