// A recording that fits at two times, and others that overlap it but may not tell those apart.

import lineup { Placement, Recording, align }
import random { Rng }
import ../helpers/scenes { exactly }

// Noise in which 300..600 happened again at 1800. The first of these saw both times, and the second
// saw the later one. The third began with the earlier one, and the last saw `from..to`.
fn with_a_fourth(from: Size, to: Size) -> List<Recording> {
  var heard = scenes.lehmer(1, 2100)
  scenes.repeat(edit heard, 300, 1800, 300)
  world = exactly(heard)
  var both = copy world
  both[600..1200].fill(none)
  [both, world[1300..], world[300..1000], world[from..to]]
}

test "a recording that overlaps just an ambiguous one doesn't settle it, in any order" {
  recordings = with_a_fourth(700, 1150)
  order = [each(0..4), each(0..4), each(0..4), each(0..4)]
  if Set.of(order).size < 4 { return }
  alignment = align(order.map(index => recordings[index]))
  expected: List<Placement> = [:placed(0), :placed(1300), :ambiguous([300, 1800]), :detached]
  expect alignment.placements == order.map(index => expected[index])
  expect alignment.curve.size == 2100
}

test "an ambiguous recording isn't settled by being given twice" {
  expect align(with_a_fourth(300, 1000)).placements
    == [:placed(0), :placed(1300), :ambiguous([300, 1800]), :ambiguous([300, 1800])]
}

test "a faint tie to the true time doesn't leave two recordings at the false one" {
  found = align(with_a_fourth(700, 1300)).placements
  expect found[..2] == [:placed(0), :placed(1300)]
  expect found[2..] == [:placed(300), :placed(700)] or found[2..].all(each => each.start() is none)
}

test "a recording that can tell an ambiguous one's two starts apart settles it" {
  expect align(with_a_fourth(600, 1700)).placements
    == [:placed(0), :placed(1300), :placed(300), :placed(600)]
}

test "two copies of an ambiguous recording aren't placed at the start that has less evidence" {
  var world = scenes.lehmer(1, 3000)
  scenes.repeat(edit world, 300, 2400, 600)
  spans = [(300, 2400), (500, 1400), (1700, 2800), (1700, 2800)]
  expect align(spans.map(((from, to)) => exactly(world[from..to]))).placements
    == [:placed(0), :placed(200), :ambiguous([-700, 1400]), :ambiguous([-700, 1400])]
}

// In the drawn scenes, 300 samples happened at both these times, and no host saw the 700 after
// either.
const home = 200
const away = 1900

// Which of the times a host saw. They all saw 1200..1800.
type Host = both | first | second

fn Host.record(self, edit rng: Rng, world: [F64], hiss: F64) -> Recording {
  var samples = scenes.record(edit rng, world[..away + 300], hiss)
  samples[home + 300..1200].fill(none)
  if self == :first { samples[1800..].fill(none) }
  if self == :second { samples[..1200].fill(none) }
  samples
}

// Some hosts, which start at 0, and then some guests that start at `starts`. The first guest began
// with the repeat, and each of the others overlaps an earlier one.
type Scene { world: List<F64>, hosts: List<Recording>, guests: List<Recording>, starts: List<Int> }

fn Scene.new(edit rng: Rng, time: Int) -> Scene {
  var world = if rng.chance(0.5) {
    scenes.noise(edit rng, 2900)
  } else {
    scenes.swell(edit rng, 2900)
  }

  scenes.repeat(edit world, home, away, 300)
  casts: List<List<Host>> = [
    [:both, :second],
    [:both, :first],
    [:both, :both, :second],
    [:first, :second],
    [:first, :first, :second],
    [:both, :first, :second, :second],
  ]

  hiss = 0.05 + 0.2 * rng.float()
  cast = casts[rng.below(casts.size)]
  hosts = cast.map(host => host.record(edit rng, world, hiss))

  // Several guests that each match one host at each time would outvote the hosts' own pairing.
  // README.md warns of that.
  earliest = time + if cast.has(:first) and cast.has(:second) { 300 } else { 0 }
  var spans: List<(Int, Int)> = [(time, time + rng.between(500, 700))]
  for _ in 0..rng.between(1, 4) {
    (from, to) = spans[rng.below(spans.size)]
    start = max(earliest, if rng.chance(0.4) { from } else { rng.between(from, to - 200) })
    spans.push((start, min(start + rng.between(400, 700), time + 1000)))
  }

  noisiest = 0.4 * rng.float()
  guests = spans.map(((from, to)) => scenes.record(edit rng, world[from..to], noisiest))
  Scene { world, hosts, guests, starts: spans.map(span => span.0) }
}

// Either side may have more samples, and so be the timeline.
test "recordings that all fit at two times aren't placed beside their hosts, however many they are" (
  seed: u32,
) {
  set_time_limit(120s)
  var rng = random.new(seed)
  scene = Scene(edit rng, if rng.chance(0.5) { home } else { away })
  found = align(scene.hosts + scene.guests).placements
  (hosts, guests) = (found[..scene.hosts.size], found[scene.hosts.size..])
  expect hosts.all(each => each.start() is none) or guests.all(each => each.start() is none)
}

test "a recording that reaches what happened just once can settle others, and only at the true time" (
  seed: u32,
) {
  set_time_limit(120s)
  var rng = random.new(seed)
  scene = Scene(edit rng, home)
  bridge = scenes.record(edit rng, scene.world[home + 300..1800])
  found = align(scene.hosts + scene.guests + [bridge]).placements
  truth = scene.hosts.map(_ => 0) + scene.starts + [home + 300]
  errors =
    List.filled_by(found.size, index => found[index].start().map(start => start - truth[index]))
  expect Set.of(errors.filter_map(error => error)).size == 1
  if scene.starts[1..].all(start => start >= home + 300) { expect errors.all(error => error == 0) }
}
