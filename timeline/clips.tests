import random { Rng }
import ../lineup { Options, Placement, Recording }
import ../matching/peaks
import ../tests/helpers/scenes
import ../tests/helpers/tracks { track_of }
import ./evidence { link_of }

// The recordings that are judged to be clips, with their starts from the first recording's.
fn clips_in(recordings: [Recording]) -> List<(Size, List<Int>)> {
  tracks = recordings.map(samples => track_of(samples))
  pairs = peaks.match_pairs(tracks, Options {})
  links = pairs.filter_map(link_of).sorted_by(link => -link.score)
  (timeline, clips) = without_clips(Evidence { tracks, pairs, links, options: Options {} })
  origin = timeline.starts[0][0]
  clips.map((index, starts) => (index, starts.map(start => start - origin).sorted())).sorted()
}

// Noise in which `size` samples from 200 happened again at `again`.
fn world_of(edit rng: Rng, again: Size, size: Size) -> List<F64> {
  var world = scenes.noise(edit rng, 1900)
  scenes.repeat(edit world, 200, again, size)
  world
}

fn record_all(edit rng: Rng, world: [F64], spans: [(Int, Int)]) -> List<Recording> {
  spans.map(((from, to)) => scenes.record(edit rng, world[from..to]))
}

test "a recording that two hosts saw at the same moment is let back in, and a clip of a repeat isn't" {
  var rng = random.new(1)
  world = world_of(edit rng, 1400, 100)
  recordings = record_all(edit rng, world, [(0, 1000), (600, 1900), (700, 900), (200, 300)])
  expect clips_in(recordings) == [(3, [200, 1400])]
}

test "a clip is found though its second time lies on a recording that was set aside at first" {
  var rng = random.new(1)
  world = world_of(edit rng, 1080, 60)

  // Most of the third was seen twice, by the first two.
  recordings = record_all(edit rng, world, [(0, 1000), (100, 1000), (400, 1200), (200, 260)])
  expect clips_in(recordings) == [(3, [200, 1080])]
}

test "a recording that has as many samples as its hosts isn't a clip" {
  var rng = random.new(1)
  world = world_of(edit rng, 900, 300)
  var recordings = record_all(edit rng, world, [(0, 1200), (200, 500)])
  expect clips_in(recordings) == [(1, [200, 900])]

  // The host keeps 150 samples of each time.
  for at, edit sample in recordings[0] {
    if not (200 <= at < 500 or at >= 900) or at % 2 == 1 { sample = none }
  }

  expect clips_in(recordings) == []
}

// A clip of a repeat and two riders, after the hosts. The first rider saw a part of the clip that
// the hosts missed, and later something that only the second rider saw too.
fn clip_with_riders(hosts: Size) -> List<Recording> {
  var rng = random.new(1)
  world = world_of(edit rng, 1400, 300)
  var recordings = List.filled_by(hosts, _ => scenes.record(edit rng, world))
  for edit host in recordings {
    for time in [300, 1500] { host[time..time + 80].fill(none) }
  }

  later = scenes.noise(edit rng, 70)
  rider = scenes.record(edit rng, world[300..380])
    + Recording.filled(170, none)
    + scenes.record(edit rng, later)
  recordings + [scenes.record(edit rng, world[200..500]), rider, scenes.record(edit rng, later)]
}

test "recordings that only a clip ties to the timeline get a start for each of the clip's" {
  recordings = clip_with_riders(hosts: 2)
  expected = List.filled(2, Placement.placed(0))
    + [200, 300, 550].map(start => Placement.ambiguous([start, start + 1200]))
  expect lineup.align(recordings).placements == expected
  expect lineup.align(recordings.reversed()).placements == expected.reversed()
}

test "a recording that fits once on the timeline is placed, though it fits twice on a smaller group" {
  expect lineup.align(clip_with_riders(hosts: 1)).placements
    == [:ambiguous([-1400, -200]), :placed(0), :placed(100), :placed(350)]
}

test "up to 16 starts are tried, with the earliest and the latest, and none is lost" (count: u8) {
  starts = List.filled_by(count, at => 1000 - 7 * at)
  (tried, untried) = spread_out(starts)
  expect tried.size == min(starts.size, 16) and (tried + untried).sorted() == starts.sorted()
  expect tried.min() == starts.min() and tried.max() == starts.max()
}

test "a recording that caught more than the repeat is placed, though it lies on a longer clip" {
  var rng = random.new(1)
  world = world_of(edit rng, 1400, 300)
  recordings = record_all(edit rng, world, [(0, 1900), (190, 490), (190, 250)])
  expect lineup.align(recordings).placements == [:placed(0), :ambiguous([190, 1390]), :placed(190)]
}
