// Recordings that fall into several groups, of which just one can be the timeline.

import lineup { Placement, Recording, align, from_floats }
import random
import ./helpers/scenes

// Two recordings of `size` samples and then `padding` missing ones, and three of 300 of another
// world.
fn pair_and_trio(size: Size, padding: Size) -> List<Recording> {
  (world, other) = (from_floats(scenes.lehmer(1, 660)), from_floats(scenes.lehmer(2000003, 500)))
  [0, 200].map(start => world[start..start + size] + Recording.filled(padding, none))
    + [0, 100, 200].map(start => copy other[start..start + 300])
}

test "two recordings are the timeline if they have more samples than three" {
  alignment = align(pair_and_trio(460, 0))
  expect alignment.placements == [:placed(0), :placed(200), :detached, :detached, :detached]
  expect alignment.curve.size == 660
}

test "three recordings are the timeline if two have as many samples, or just more missing ones" {
  (size, padding) = each((450, 0), (400, 1000))
  expect align(pair_and_trio(size, padding)).placements
    == [:detached, :detached, :placed(0), :placed(100), :placed(200)]
}

test "three short clips don't take the timeline from two long recordings" {
  world = scenes.summed(scenes.lehmer(8, 6000))
  a = scenes.record_lehmer(world[..4000], 0.3, 2000003)
  b = scenes.record_lehmer(world[2000..], 0.3, 4000037)
  times: List<Size> = [1000, 1010, 1020]
  alignment = align([a, b] + times.map(time => from_floats(world[time..time + 150])))
  expect alignment.placements[..2] == [:placed(0), :placed(2000)] and alignment.curve.size == 6000
  for index, time in times {
    expect (alignment.placements[2 + index].start() else time) == time
  }
}

// Each group is of its own world, so aligning it alone shows what it would have placed.
test "no group that's left out would have placed more samples than the timeline does" (seed: u32) {
  set_time_limit(120s)
  var rng = random.new(seed)
  groups = List.filled_by(rng.between(2, 3), _ => {
    var world = scenes.noise(edit rng, 700)
    scenes.repeat(edit world, 100, 250, 80)
    size = rng.between(400, 600)
    longs = List.filled_by(rng.between(2, 3), index => {
      heard = scenes.record(edit rng, world[20 * index..20 * index + size])
      scenes.with_losses(edit rng, heard, 0.05) + Recording.filled(rng.below(500), none)
    })

    shorts = List.filled_by(rng.below(3), _ => scenes.record(edit rng, world[330..400]))
    clips = List.filled_by(rng.below(3), _ => scenes.record(edit rng, world[100..180]))
    longs + shorts + clips
  })

  most = groups.map(group => align(group).curve.sum(point => point.count)).max() else 0
  var recordings = groups.join([])
  rng.shuffle(edit recordings)
  expect align(recordings).curve.sum(point => point.count) == most
}

test "one recording is never the timeline while two others line up, however long it is" {
  var world = scenes.lehmer(1, 3000)
  scenes.repeat(edit world, 200, 1400, 300)
  pair = pair_and_trio(0, 0)[2..4]
  longs = [from_floats(world), from_floats(world[200..500])]
  expect align(longs + pair).placements == [:detached, :detached, :placed(0), :placed(100)]
}

// The long recordings share so little that the repeat rivals their true offset.
test "a clip of a repeat can't win the timeline for two recordings that are in doubt" {
  var world = scenes.lehmer(1, 1900)
  scenes.repeat(edit world, 200, 1400, 300)
  doubtful = [
    scenes.record_lehmer(world[..1000], 0.3, 2000003),
    scenes.record_lehmer(world[950..], 0.3, 3000017),
    scenes.record_lehmer(world[1400..1700], 0.3, 4000037),
  ]

  other = from_floats(scenes.lehmer(5152, 400))
  starts = List<Size>.filled_by(each(2, 4), index => 20 * index)
  expect align(doubtful + starts.map(start => copy other[start..start + 200])).placements
    == List.filled(3, Placement.detached) + starts.map(start => Placement.placed(start))
}
