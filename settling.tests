// A recording that fits at two times, and others that overlap it but may not tell those apart.

import ./lineup { Placement, Recording, align }
import ./scenes { exactly }

// Noise in which 300..600 happened again at 1800. The first of these saw both times, and the second
// saw the later one. The third began with the earlier one, and the last saw `from..to`.
fn with_a_fourth(from: Size, to: Size) -> List<Recording> {
  var heard = scenes.lehmer(1, 2100)
  scenes.repeat(edit heard, 300, 1800, 300)
  world = exactly(heard)
  var both = copy world
  both[600..1200].fill(none)
  [both, world[1300..], world[300..1000], world[from..to]]
}

test "a recording that overlaps just an ambiguous one doesn't settle it, in any order" {
  recordings = with_a_fourth(700, 1150)
  order = [each(0..4), each(0..4), each(0..4), each(0..4)]
  if Set.of(order).size < 4 { return }
  alignment = align(order.map(index => recordings[index]))
  expected: List<Placement> = [:placed(0), :placed(1300), :ambiguous([300, 1800]), :detached]
  expect alignment.placements == order.map(index => expected[index])
  expect alignment.curve.size == 2100
}

test "an ambiguous recording isn't settled by being given twice" {
  expect align(with_a_fourth(300, 1000)).placements
    == [:placed(0), :placed(1300), :ambiguous([300, 1800]), :ambiguous([300, 1800])]
}

test "a faint tie to the true time doesn't leave two recordings at the false one" {
  found = align(with_a_fourth(700, 1300)).placements
  expect found[..2] == [:placed(0), :placed(1300)]
  expect found[2..] == [:placed(300), :placed(700)] or found[2..].all(each => each.start() is none)
}

test "a recording that can tell two starts apart settles them" {
  expect align(with_a_fourth(600, 1700)).placements
    == [:placed(0), :placed(1300), :placed(300), :placed(600)]
}

test "two copies aren't placed at the start that has less evidence" {
  var world = scenes.lehmer(1, 3000)
  scenes.repeat(edit world, 300, 2400, 600)
  spans = [(300, 2400), (500, 1400), (1700, 2800), (1700, 2800)]
  expect align(spans.map(((from, to)) => exactly(world[from..to]))).placements
    == [:placed(0), :placed(200), :ambiguous([-700, 1400]), :ambiguous([-700, 1400])]
}
