// Recordings that fall into several groups, of which just one can be the timeline.

import ./lineup { Placement, Recording, align, from_floats }
import ./scenes

// Two recordings of `size` samples and then `padding` missing ones, and three of 300 of another
// world.
fn pair_and_trio(size: Size, padding: Size) -> List<Recording> {
  (world, other) = (from_floats(scenes.lehmer(1, 660)), from_floats(scenes.lehmer(2000003, 500)))
  [0, 200].map(start => world[start..start + size] + Recording.filled(padding, none))
    + [0, 100, 200].map(start => copy other[start..start + 300])
}

test "two recordings are the timeline if they have more samples than three" {
  alignment = align(pair_and_trio(460, 0))
  expect alignment.placements == [:placed(0), :placed(200), :detached, :detached, :detached]
  expect alignment.curve.size == 660
}

test "three recordings are the timeline if two have as many samples, or just more missing ones" {
  (size, padding) = each((450, 0), (400, 1000))
  expect align(pair_and_trio(size, padding)).placements
    == [:detached, :detached, :placed(0), :placed(100), :placed(200)]
}

test "three short clips don't take the timeline from two long recordings" {
  world = scenes.summed(scenes.lehmer(8, 6000))
  a = scenes.record_lehmer(world[..4000], 0.3, 2000003)
  b = scenes.record_lehmer(world[2000..], 0.3, 4000037)
  times: List<Size> = [1000, 1010, 1020]
  alignment = align([a, b] + times.map(time => from_floats(world[time..time + 150])))
  expect alignment.placements[..2] == [:placed(0), :placed(2000)] and alignment.curve.size == 6000
  for index, time in times {
    expect (alignment.placements[2 + index].start() else time) == time
  }
}
