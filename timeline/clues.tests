import random
import ../matching/peaks { Pair }
import ../tests/helpers/scenes
import ../tests/helpers/tracks { layout_of, track_of }
import ./sides { sides_of }

// In these tests, recording 0 is a clip and the others are its hosts. Each row says that the clip
// was sighted on one host.
data Row {
  host: Size,
  offset: Int,
  score: F64 = 30.0,
  correlation: F64 = 0.95,
  is_faint: Bool = false,
}

fn clues_of(tracks: [Track], rows: [Row]) -> Clues {
  from tracks

  var pairs = List.filled_by(tracks.size, host => Pair { first: host, second: 0, matches: [] })
  for row in rows {
    overlap = tracks[row.host].overlap_with(tracks[0], row.offset)
    found = Match { offset: row.offset, overlap, correlation: row.correlation, score: row.score }
    edit pair = pairs[row.host]
    if row.is_faint { pair.faint.push(found) } else { pair.matches.push(found) }
  }

  Clues(0, List.filled(tracks.size, true), tracks, sides_of(0, pairs[1..]), Options {})
}

// A clip of 100..300, which happened again at 600, and a host that saw all 1,000 moments.
fn clip_and_host(second_hiss: F64 = 0.0) -> (List<F64?>, List<F64?>) {
  var rng = random.new(1)
  var world = scenes.swell(edit rng, 1000)
  scenes.repeat(edit world, 100, 600, 200)
  for edit value in world[600..800] { value += second_hiss * rng.normal() }
  (scenes.record(edit rng, world[100..300]), scenes.record(edit rng, world))
}

fn only(samples: [F64?], from: Size, to: Size) -> List<F64?> {
  List.filled_by(samples.size, at => if from <= at < to { samples[at] } else { none })
}

fn repeat_starts_of(recordings: [List<F64?>], rows: [Row]) -> List<Int> {
  tracks = recordings.map(samples => track_of(samples))
  clues_of(tracks, rows).repeat_starts(layout_of(tracks.map(_ => 0))).sorted()
}

test "a recording's spans share out its samples evenly, in order" (flags: List<Bool>, times: u8) {
  samples = flags.flat_map(flag => List<F64?>.filled(1 + times % 4, if flag { 1.0 } else { none }))
  signal = Signal(samples)
  spans = even_spans(signal)
  counts = spans.map(each => samples[each.from..each.to].count(sample => sample is not none))
  expect spans.size == min(20, signal.present) and counts.sum() == signal.present
  expect (counts.max() else 0) - (counts.min() else 0) <= 1
  for at in 1..spans.size { expect spans[at - 1].to <= spans[at].from }
}

test "a faint peak counts only beside a match, and only if it comes close to that" {
  (clip, host) = clip_and_host()
  tracks = [track_of(clip), track_of(host), track_of(host)]
  starts = layout_of([0, 0, 0])
  faint = Row { host: 2, offset: 600, score: 5.9, is_faint: true }
  expect clues_of(tracks, [faint]).best_host() is none

  found = Row { host: 1, offset: 100, score: 6.1 }
  expect clues_of(tracks, [faint, found]).best_host() == 1
  expect clues_of(tracks, [faint, found]).faint_starts(starts) == [600]
  poor = Row { ..faint, score: 3.0, correlation: 0.5 }
  expect clues_of(tracks, [poor, found]).faint_starts(starts) == []
}

test "a clip is a repeat only if more than two thirds of it was seen twice" {
  (clip, host) = clip_and_host()
  seen = each(130, 140)
  tracks = [clip, only(host, 0, 500), only(host, 500, 600 + seen)].map(samples => track_of(samples))
  clues = clues_of(tracks, [Row { host: 1, offset: 100 }, Row { host: 2, offset: 600 }])
  expect clues.may_be_a_repeat() == (seen == 140)
  expect clues.repeat_starts(layout_of([0, 0, 0])).sorted()
    == if seen == 140 { [100, 600] } else { [] }
}

test "sightings a few samples apart on a smooth signal are one place" {
  (clip, host) = clip_and_host()
  rows = [Row { host: 1, offset: 100 }, Row { host: 2, offset: 102, score: 29.0 }]
  expect repeat_starts_of([clip, host, host], rows) == []
}

test "a place that fits less well is a rival if its match scores as high" {
  (clip, host) = clip_and_host(second_hiss: 2.0)
  recordings = [clip, only(host, 0, 500), only(host, 500, 750)]
  for (score, starts) in [(29.0, [100, 600].map(at => at)), (25.0, [])] {
    rows = [Row { host: 1, offset: 100 }, Row { host: 2, offset: 600, score, correlation: 0.5 }]
    expect repeat_starts_of(recordings, rows) == starts
  }
}

test "a place that two hosts each saw half of is judged as if one had seen it all" {
  (clip, host) = clip_and_host(second_hiss: 2.0)
  recordings = [clip, only(host, 0, 200), only(host, 200, 500), only(host, 500, 1000)]
  halves = [Row { host: 1, offset: 100 }, Row { host: 2, offset: 100 }]

  // Two halves that score 30 are worth 42.
  for (score, starts) in [(41.0, [100, 600].map(at => at)), (30.0, [])] {
    other = Row { host: 3, offset: 600, score, correlation: 0.5 }
    expect repeat_starts_of(recordings, halves + [other]) == starts
  }
}

test "a repeat gets every start that rivals its best match in their own pair" {
  (clip, host) = clip_and_host()
  rows = [
    Row { host: 1, offset: 100 },
    Row { host: 1, offset: 600 },
    Row { host: 1, offset: 900, score: 21.0 },
  ]

  expect repeat_starts_of([clip, host], rows) == [100, 600, 900]
}

test "a host contradicts a place only if it saw enough there, and something else" {
  (clip, host) = clip_and_host()
  (own, other) = (track_of(clip), track_of(host))
  known = Match { offset: 100, overlap: 200, correlation: 0.95, score: 30.0 }
  expect contradicts(other, own, 350, known, Options {})
  expect not contradicts(other, own, 600, known, Options {})

  // It saw just 60 moments of this place.
  expect contradicts(other, own, 940, known, Options { min_overlap: 60 })
  expect not contradicts(other, own, 940, known, Options { min_overlap: 61 })
  expect not contradicts(other, own, 940, Match { ..known, score: 8.0 }, Options {})
}

test "very many offsets at once contradict the same places as one at a time" {
  (clip, host) = clip_and_host()
  (own, other) = (track_of(clip), track_of(host))
  known = Match { offset: 100, overlap: 200, correlation: 0.95, score: 30.0 }
  every_offset = List.filled_by(1400, at => at - 300)
  at_once = contradicted_offsets(other, own, every_offset, known, Options {})
  for offset in [-250, -180, 100, 350, 600, 940, 980, 1050] {
    expect at_once.has(offset) == contradicts(other, own, offset, known, Options {})
  }

  expect contradicted_offsets(other, own, every_offset[..600], known, Options {})
    .all(offset => offset < 300)
}
