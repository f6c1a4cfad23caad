// Chains whose whole offsets all round one way, and windows that know better.

import ./lineup { Alignment, Recording, Window, align_within }
import ./scenes { exactly, windows_of }

// Each starts 600.4 samples after the one before.
fn chain(count: Size) -> List<Recording> {
  ground = scenes.ground(1, 6004 * count + 4100)
  List.filled_by(count, index => exactly(scenes.every_tenth(ground, 6004 * index, 1000)))
}

// A window for each recording, which holds its start and this many more samples on either side.
fn around(index: Size, tenths: Int, spare: Size) -> (Int, Int, Int) {
  (index, tenths.floor_div(10) - spare, tenths.ceil_div(10) + spare)
}

test "true windows leave a chain whole, and its fine offsets true" {
  (count, rows): (Size, List<(Int, Int, Int)>) = each(
    (20, List.filled_by(20, index => around(index, 6004 * index, 1))),
    (20, [(0, -2, 2), (19, 11_405, 11_410)]),
    (6, [(0, 0, 0), (5, 3002, 3002)]),
  )

  alignment = align_within(chain(count), windows_of(rows))
  for index in 1..count { expect alignment.offset(index - 1, index) is some(600 | 601) }
  zero = alignment.moment_zero else panic("the first has a window")
  for (index, earliest, latest) in rows {
    expect alignment.placements[index] is :placed(start)
      and earliest <= zero.earliest + start <= latest
  }

  expect alignment.fine_offset(0, count - 1) is some(fine)
    and fine.is_near(600.4 * F64(count - 1), 0.3)
}

test "a wrong window still parts the ends of a chain" {
  windows = windows_of([(0, -2, 2), (19, 11_500, 11_510)])
  expect align_within(chain(20), windows).offset(0, 19) is none
}
