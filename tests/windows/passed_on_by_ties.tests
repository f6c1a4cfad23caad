// Windows that reach through recordings which have none.

import lineup { Alignment, Options, Placement, Recording, align, align_within }
import random
import ../helpers/answers { offsets_of }
import ../helpers/scenes { exactly, windows_of }

// Noise in which 1300..1600 happened again at 2800.
fn world_with_a_repeat() -> List<F64> {
  var world = scenes.lehmer(1, 4000)
  scenes.repeat(edit world, 1300, 2800, 300)
  world
}

test "a recording with no window passes on the limits of one that it's tied to" {
  world = exactly(world_with_a_repeat())
  recordings: List<Recording> = [world[..1200], world[800..], world[1300..1600]]
  alignment = align_within(recordings, windows_of([(0, 0, 0), (2, 2700, 2900)]))
  pairing = alignment.pairings[2]
  expect alignment.placements == [:placed(0), :placed(800), :placed(2800)]
  expect pairing.verdict == :agrees and offsets_of(pairing.matches) == [2000]
  expect offsets_of(pairing.ruled_out) == [500]
}

test "a clip is ambiguous between just the times that a tied recording's window allows" {
  var world = world_with_a_repeat()
  scenes.repeat(edit world, 1300, 3500, 300)
  recordings = [world[..1200], world[800..], world[1300..1600]].map(heard => exactly(heard))
  alignment = align_within(recordings, windows_of([(0, 0, 0), (2, 2700, 3500)]))
  expect alignment.placements == [:placed(0), :placed(800), :ambiguous([2800, 3500])]
}

test "a window's limits reach along a chain, and past a time that another recording saw" {
  world = exactly(world_with_a_repeat())
  recordings: List<Recording> = [world[..1000], world[600..2400], world[1900..], world[1300..1600]]
  alignment = align_within(recordings, windows_of([(0, 0, 0), (3, 2700, 2900)]))
  expect alignment.placements == [:placed(0), :placed(600), :placed(1900), :placed(2800)]
  expect alignment.pairings[4].verdict == :no_match
  expect offsets_of(alignment.pairings[4].ruled_out) == [700]
}

test "a match that a tied recording's window rules out hides no weaker one" {
  var world = world_with_a_repeat()
  for at, hiss in scenes.lehmer(2000003, 300) { world[2800 + at] += hiss }
  recordings = [world[..1280], world[600..], world[1300..1600]].map(heard => exactly(heard))
  expect align(recordings).placements[2] == :placed(1300)
  expect align_within(recordings, windows_of([(0, 0, 0), (2, 2700, 2900)])).placements
    == [:placed(0), :placed(600), :placed(2800)]
}

test "a false pairing within the timeline is ruled out if it would break two windows" {
  var world = scenes.lehmer(1, 4000)
  scenes.repeat(edit world, 2300, 3000, 100)
  recordings =
    [world[..1000], world[600..2400], world[1900..3400], world[3000..]].map(heard => exactly(heard))
  expect align(recordings).pairings[4].verdict == :rejected
  alignment = align_within(recordings, windows_of([(0, 0, 0), (3, 2900, 3100)]))
  expect alignment.placements == [:placed(0), :placed(600), :placed(1900), :placed(3000)]
  expect alignment.pairings[4].verdict == :no_match
  expect offsets_of(alignment.pairings[4].ruled_out) == [1700]
}

test "a clip's window doesn't settle a clip with none, or a longer recording that it lies on" {
  var world = exactly(world_with_a_repeat())
  for time in [1600, 3100] { world[time..time + 400].fill(none) }
  other = world[1300..1600] + exactly(scenes.lehmer(2000003, each(0, 300)))
  alignment =
    align_within([world, other, world[1300..1600]], windows_of([(0, 0, 0), (2, 2700, 2900)]))
  expect alignment.placements == [:placed(0), :ambiguous([1300, 2800]), :placed(2800)]
}

test "windows place two clips that match each other at their own times" {
  world = exactly(world_with_a_repeat())
  recordings: List<Recording> = [
    world[..2000],
    world[1000..3300],
    world[2500..],
    world[1300..1600],
    world[2800..3100],
  ]

  // The clips' windows allow them to have started together, and each has just one of the times.
  windows = windows_of([(0, 0, 0), (2, 2500, 2500), (3, 0, 2500), (4, 1500, 4000)])
  expect align_within(recordings, windows).placements
    == [0, 1000, 2500, 1300, 2800].map(start => Placement.placed(start))
}

// Three recordings of one world, each of which overlaps the next.
fn chain_of(spans: [(Int, Int)]) -> List<Recording> {
  world = scenes.lehmer(1, 2500)
  List.filled_by(3, index => {
    (from, to) = spans[index]
    scenes.record_lehmer(world[from..to], 0.3, [2000003, 4000037, 3000017][index])
  })
}

test "of pairings that together would break two windows, the least convincing is ruled out" {
  recordings = chain_of([(0, 1000), (400, 1600), (1500, 2500)])
  alignment = align_within(recordings, windows_of([(0, 0, 0), (2, 5000, 5100)]))
  expect alignment.placements == [:placed(0), :placed(400), :unmatched]
  expect offsets_of(alignment.pairings[2].ruled_out) == [1100]
  expect align_within(recordings.reversed(), windows_of([(2, 0, 0), (0, 5000, 5100)])).placements
    == alignment.placements.reversed()
}

test "of two nearly equal pairings that together would break two windows, neither places anything" {
  recordings = chain_of([(0, 1000), (400, 1600), (1000, 2000)])
  alignment = align_within(recordings, windows_of([(0, 0, 0), (2, 5000, 5100)]))
  expect alignment.pairings.flat_map(each => each.matches.map(found => found.score.to_fixed(1)))
    == ["37.5", "39.2"]
  expect alignment.placements == [:detached, :placed(0), :detached]
  expect alignment.pairings.map(each => each.verdict) == [:unused, :no_match, :unused]
}

test "a clip that's the same on two recordings that windows keep apart is placed on neither" {
  var rng = random.new(1)
  world = world_with_a_repeat().map(value => 3.5 * value)
  times = each(1, 2)
  var second = scenes.record(edit rng, world[2400..2400 + 300 * times + 400])
  if times == 2 { second = second[..700] + second[400..700] }

  // These gaps lower its score by more than the margin.
  second = scenes.with_losses(edit rng, second, each(0.0, 0.25))
  recordings = [
    scenes.record(edit rng, world[..2000]),
    second,
    scenes.record(edit rng, world[1300..1600]),
  ]
  found = align_within(recordings, windows_of([(0, 0, 0), (1, 2300, 2500)])).placements
  expect found[2] is not :placed(_) and found.count(each => each is :placed(_)) == 1
}

test "a recording with a wrong window is outvoted, unless it's tied by a clip that fits either side" {
  var rng = random.new(1)
  world = scenes.noise(edit rng, 1100)
  (size, placement) = each((1000, Placement.placed(30)), (300, Placement.detached))
  recordings = [(0, 1000), (10, 1000), (20, 1000), (30, size)].map(
    ((from, length)) => scenes.record(edit rng, world[from..from + length])
  )
  found = align_within(recordings, windows_of([(0, 0, 0), (1, 10, 10), (2, 5000, 5000)])).placements
  expect found[..2] == [:placed(0), :placed(10)] and found[3] == placement
  expect found[2] == if size == 1000 { Placement.unmatched } else { Placement.detached }
}

test "a broad peak has a stand-in where a chain's windows just miss its top, and a narrow one hasn't" {
  var rng = random.new(1)
  is_smooth = each(true, false)
  world = if is_smooth { scenes.rolling(edit rng, 6000, 12) } else { scenes.noise(edit rng, 6000) }
  recordings = [0, 1500, 3000].map(start => scenes.record(edit rng, world[start..start + 3000]))
  last = each(2998, 2999, 3001, 3002)
  alignment = align_within(recordings, windows_of([(0, 0, 0), (2, last, last)]))
  if is_smooth {
    expect alignment.offset(0, 2) == last and alignment.offset(0, 1) is some(1498..=1502)
    expect alignment.pairings.map(each => each.verdict) == [:agrees, :no_match, :agrees]
    expect alignment.pairings.sum(each => each.ruled_out.size) == 1
  } else {
    expect alignment.placements.count(each => each is :placed(_)) == 1
  }
}

// Through the weak pairing, the first recording's window settles both clips. But their own windows
// disagree, which would rule that pairing out and leave the second clip placed for no reason.
test "a clip isn't placed by limits that came through a pairing which then gives way" {
  var world = scenes.lehmer(1, 6000)
  scenes.repeat(edit world, 1100, 1700, 300)
  scenes.repeat(edit world, 2600, 5000, 300)
  recordings = [(0, 1000), (500, 2200), (2100, 6000), (1100, 1400), (2600, 2900)].map(
    ((from, to)) => exactly(world[from..to])
  )
  windows = windows_of([(0, -50, 50), (3, 1130, 1130), (4, 2570, 2570)])
  expect align_within(recordings, windows).placements
    == [:placed(0), :placed(500), :placed(2100), :placed(1100), :detached]
}
