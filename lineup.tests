import random
import ./tests/helpers/scenes

fn Alignment.verdicts(self) -> List<Verdict> { @pairings.map(pairing => pairing.verdict) }

test "a chain is lined up, whatever its order, baselines, drifts, gains and gaps" (seed: u32) {
  var rng = random.new(seed)
  world = scenes.noise(edit rng, 500)
  var starts: List<Size> = [0, rng.between(80, 120), rng.between(200, 240)]
  rng.shuffle(edit starts)
  recordings = starts.map(start => {
    gain = (10.0).powi(rng.between(-200, 200))
    baseline = 1.0e6 * rng.normal()
    drift = rng.normal()
    List.filled_by(250, at => {
      value = world[start + at] + 0.1 * rng.normal() + baseline + drift * F64(at)
      if rng.chance(0.1) { none } else { some(gain * value) }
    })
  })

  expect align(recordings).placements == starts.map(start => Placement.placed(start))
}

test "the curve follows what happened, and has a gap only where every recording does" {
  var rng = random.new(1)
  world = scenes.noise(edit rng, 600)
  var a = scenes.record(edit rng, world[..400]), b = scenes.record(edit rng, world[200..])
  a[250..270].fill(none)
  b[60..80].fill(none)
  points = align([a, b], Options { trend_radius: 200 }).curve
  expect points.size == 600
  expect [0, 200, 250, 260, 270, 280, 400].map(at => points[at].count) == [1, 2, 1, 0, 1, 2, 1]
  for at, point in points {
    expect (point.value is none) == (260 <= at < 270)
    if point.value is some(value) { expect (value - world[at]).abs() < 0.5 }
  }
}

// Many meters write this number for a reading that's out of range.
test "one overloaded reading doesn't flatten the rest of the curve" {
  var rng = random.new(1)
  world = scenes.noise(edit rng, 1200)
  var a = scenes.record(edit rng, world[..900])
  a[100] = 9.9e37
  alignment = align([a, scenes.record(edit rng, world[600..])])
  expect alignment.placements == [:placed(0), :placed(600)]
  for at in 201..world.size {
    expect alignment.curve[at].value is some(value) and (value - world[at]).abs() < 1.0
  }
}

test "padding with missing samples moves a start, and adds no evidence" (before: u8, after: u8) {
  var rng = random.new(1)
  world = scenes.swell(edit rng, 400)
  a = scenes.record(edit rng, world[..300])
  b = scenes.record(edit rng, world[100..])
  padded = Recording.filled(before, none) + a + Recording.filled(after, none)
  plain = align([a, b]).pairings[0].matches[0]
  found = align([padded, b]).pairings[0].matches[0]
  expect found.offset == 100 + Int(before) and found.overlap == 200
  expect (found.score - plain.score).abs() < 1.0e-6
}

test "moment 0 is the earliest recording's first sample, even if that's missing" {
  var rng = random.new(1)
  world = scenes.record(edit rng, scenes.noise(edit rng, 300))
  alignment = align([world[..200], Recording.filled(150, none) + world[100..]])
  expect alignment.placements == [:placed(50), :placed(0)]
  expect alignment.curve.find_where(point => point.count > 0) == 50
}

test "an instrument that's wired backward matches nothing" {
  var rng = random.new(1)
  world = scenes.noise(edit rng, 300)
  recordings = [world, world.map(value => -value)].map(heard => scenes.record(edit rng, heard))
  expect align(recordings).placements == [:unmatched, :unmatched]
}

test "a trusted clap places a recording, unless it could be either of two" {
  var rng = random.new(1), world = List.filled(900, 0.0)
  for middle in [200, 700] { scenes.add_pulse(edit world, middle, 10.0) }
  hiss = each(0.0, 0.1)
  long = scenes.record(edit rng, world, hiss)
  short = scenes.record(edit rng, world[100..350], hiss)
  options = Options { trust_lone_event: true }
  expect align([long[..300], short], options).placements == [:placed(0), :placed(100)]
  expect align([long, short], options).placements == [:placed(0), :ambiguous([100, 600])]
}

test "a loud event that both heard doesn't hide their match from a caller who trusts it" {
  ground = scenes.ground(1, 37_500)
  recordings = [0, 737].map(start => List.filled_by(3000, at => {
    bang = 3000.0 * (-(F64(start + at - 1500) / 3.0).powi(2) / 2.0).exp()
    some(ground[10 * (start + at)] + bang)
  }))

  alignment = align(recordings, Options { trust_lone_event: true })
  expect alignment.placements == [:placed(0), :placed(737)]
  expect alignment.pairings[0].matches[0].overlap == 2263
}

test "the margin decides whether a rougher repeat is a rival" {
  var rng = random.new(1)
  motif = scenes.noise(edit rng, 300)

  // The second copy's noise costs it about 35% of its score.
  long = scenes.record(edit rng, motif, 0.4) + scenes.record(edit rng, motif, 0.8)
  recordings = [long, scenes.record(edit rng, motif)]
  expect align(recordings).placements[1] == :placed(0)
  expect align(recordings, Options { ambiguity_margin: 0.45 }).placements[1] == :ambiguous([0, 300])
}

test "a false pairing between the ends of a chain is rejected" {
  var rng = random.new(1)
  echo = scenes.noise(edit rng, each(60, 120))
  world = echo + scenes.noise(edit rng, 800 - 2 * echo.size) + echo
  alignment = align([0, 200, 400].map(start => scenes.record(edit rng, world[start..start + 400])))
  expect alignment.placements == [:placed(0), :placed(200), :placed(400)]
  expect alignment.verdicts() == [:agrees, :rejected, :agrees]
  expect alignment.offset(2, 0) == -400
}

test "offsets that round different ways are adjusted to add up" {
  var rng = random.new(1)
  fine = scenes.noise(edit rng, 3020)

  // These start at 0, 0.4 and 0.8 of a sample.
  alignment = align([0, 2, 4].map(lag => {
    List.filled_by(600, at => some(fine[5 * at + lag..5 * at + lag + 10].sum()))
  }))

  expect alignment.pairings.map(pairing => pairing.matches[0].offset) == [0, 1, 0]
  expect alignment.verdicts().count(verdict => verdict == :agrees) == 2
  expect alignment.verdicts().has(:adjusted)
}

test "ambiguous and unmatched recordings leave the curve as it was" {
  var rng = random.new(1)
  motif = scenes.noise(edit rng, 100)
  world = motif + scenes.noise(edit rng, 100) + motif + scenes.noise(edit rng, 200)
  whole = scenes.record(edit rng, world)
  tail = scenes.record(edit rng, world[300..])
  stranger = scenes.record(edit rng, scenes.noise(edit rng, 600))
  alignment = align([scenes.record(edit rng, motif), whole, stranger, tail])
  expect alignment.placements == [:ambiguous([0, 200]), :placed(0), :unmatched, :placed(300)]
  expect alignment.ambiguous() == [0] and alignment.offset(0, 1) is none
  expect alignment.verdicts()[..2] == [:rival_matches, :no_match]
  expect alignment.curve == align([whole, tail]).curve
}

test "a repeat is ambiguous, however many more instruments saw it the first time" {
  var rng = random.new(each(0..3))
  hiss = each(0.1, 0.6)
  motif = scenes.noise(edit rng, 150)
  world = motif + scenes.noise(edit rng, 400) + motif
  var recordings: List<Recording> = [scenes.record(edit rng, motif, hiss)]
  for _ in 0..3 { recordings.push(scenes.record(edit rng, world[..550], hiss)) }

  // The last instrument saw both times, or just the second.
  from = each(0, 150)
  recordings.push(scenes.record(edit rng, world[from..], hiss))
  found = align(recordings).placements
  expect found == [:ambiguous([0, 550]), :placed(0), :placed(0), :placed(0), :placed(from)]
}

test "an ambiguous recording can't help a false pairing to outvote a true one" {
  var rng = random.new(each(0..3))
  echo = scenes.noise(edit rng, 100)
  world = echo + scenes.noise(edit rng, 600) + echo
  chain = [0, 200, 400].map(start => scenes.record(edit rng, world[start..start + 400]))
  found = align(chain + [scenes.record(edit rng, echo)]).placements
  expect found == [:placed(0), :placed(200), :placed(400), :ambiguous([0, 700])]
}

test "crosstalk between two instruments is outvoted, though it's the best match of all" {
  var rng = random.new(1)
  world = scenes.noise(edit rng, 700)
  crosstalk = scenes.noise(edit rng, 600)
  alignment = align([0, 20, 40, 60, 80].map(start => {
    mixed = List.filled_by(
      600,
      at => world[start + at] + 1.2 * if start <= 20 { crosstalk[at] } else { rng.normal() },
    )
    scenes.record(edit rng, mixed)
  }))

  expect alignment.placements == [:placed(0), :placed(20), :placed(40), :placed(60), :placed(80)]
  expect alignment.pairings.find_max_by(each => each.matches.first()?.score else 0.0) == 0
  expect alignment.pairings[0].verdict == :rejected
}

test "another instrument can settle which of two times a recording caught" {
  var rng = random.new(1)
  motif = scenes.noise(edit rng, 100)
  world = scenes.noise(edit rng, 300) + motif + scenes.noise(edit rng, 200) + motif
  var gappy = scenes.record(edit rng, world)
  gappy[400..600].fill(none)
  short = scenes.record(edit rng, world[300..600])
  alignment = align([gappy, short, scenes.record(edit rng, world[..600])])
  expect alignment.placements == [:placed(0), :placed(300), :placed(0)]
  expect alignment.verdicts() == [:rival_matches, :agrees, :agrees]
}

test "a smaller group of its own is detached, and keeps its match" {
  var rng = random.new(1)
  world = scenes.noise(edit rng, 800)
  alignment = align([500, 530, 0, 10, 20].map(at => scenes.record(edit rng, world[at..at + 200])))
  expect alignment.placements == [:detached, :detached, :placed(0), :placed(10), :placed(20)]
  expect alignment.pairings[0].verdict == :unused and alignment.pairings[0].matches[0].offset == 30
}

test "recordings with nothing in them match nothing, not even themselves" {
  ramp = List.filled_by(300, at => some(0.1 * F64(at)))
  bowl = List.filled_by(900, at => some(0.1 * F64((at - 400).pow(2))))
  for blank in [Recording(), Recording.filled(300, none), Recording.filled(300, 7.3), ramp, bowl] {
    alignment = align([blank, blank])
    expect alignment.placements == [:unmatched, :unmatched] and alignment.curve == []
  }
}

test "no recordings give an empty alignment" {
  alignment = align([])
  expect alignment.placements == [] and alignment.pairings == [] and alignment.curve == []
  expect alignment.moment_zero is none
}

test "as text, a placement says where a recording starts, or why it's left out" {
  world = scenes.exactly(scenes.lehmer(1, 2300))
  spans = [(0, 600), (200, 800), (1000, 1300), (1100, 1400), (2000, 2300)]
  expect align(spans.map(((from, to)) => copy world[from..to])).placements.map(each => "{each}")
    == [
      "starts at 0",
      "starts at 200",
      "left out: nothing ties it to the timeline",
      "left out: nothing ties it to the timeline",
      "left out: it matches nothing",
    ]
}

// The failure of a call whose first recording is [1], as text.
fn failure_with(second: Recording, rows: [(Int, Int, Int)]) -> Text {
  _ = align_within([[1.0], second], scenes.windows_of(rows)) catch failure { return "{failure}" }
  "none"
}

test "as text, a failure names the recording and what's wrong with it" {
  expect failure_with([1.0, none, F64.infinity()], [])
    == "sample 2 of recording 1 is NaN, infinite or too large"
  expect failure_with([1.0], [(1, 5, 4)]) == "the window for recording 1 ends before it begins"
  expect failure_with([1.0], [(2, 0, 0)]) == "the window for recording 2 has no recording"
  expect failure_with([1.0], [(0, 0, 1_000_000_000_000_000_001)])
    == "the window for recording 0 reaches further than 1000000000000000000 from 0"
}

test "a sample that isn't a usable number is refused" {
  bad = each(F64.nan(), F64.infinity())
  huge = F64.max_value()
  expect align([[1.0], [1.0, none, bad]]) fails BadSample { recording: 1, sample: 2 }
  expect align([[-huge, huge, -huge]]) fails BadSample { recording: 0, sample: 1 }
}

expect from_floats([1.0, F64.nan()]) == [1.0, none]

test "any input gives a finite curve, unless a sample is to blame" (
  recordings: List<Recording>,
  options: Options,
) {
  alignment = align(recordings, options) catch bad {
    expect recordings[bad.recording].any(
      each => each is some(value) and not (value.abs() < 1.0e300)
    )
    return
  }

  expect alignment.curve.all(point => (point.value else 0.0).is_finite())
}
