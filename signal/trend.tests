import random
import ../tests/helpers/plain

test "a sliding trend agrees with fitting each window from scratch" (
  readings: List<i8?>,
  radius: Size,
) {
  samples = readings.map(reading => reading.map(value => F64(value)))
  trend = plain.smooth(plain.smooth(samples, radius), radius)
  rests = remove_lines(samples, radius)
  expect rests.size == samples.size
  for at, rest in rests {
    if samples[at] is some(value) and trend[at] is some(level) {
      expect rest is some(found) and (found - (value - level)).abs() < 1.0e-9
    } else {
      expect rest is none
    }
  }
}

test "samples of any size change nothing that's over twice the radius away" (
  readings: List<i8?>,
  radius: u8,
  zeros: u8,
  count: u8,
) {
  reach = 1 + radius % 4
  quiet = readings.map(reading => reading.map(value => F64(value)))
  wild = List<F64?>.filled(count, (10.0).powi(zeros))
  tame = List<F64?>.filled(count, 0.0)
  (found, expected) = (remove_lines(quiet + wild, reach), remove_lines(quiet + tame, reach))
  for at in 0..quiet.size - 2 * Int(reach) {
    expect ((found[at] else 0.0) - (expected[at] else 0.0)).abs() < 1.0e-8
  }
}

test "nothing is left of a straight line, at any scale, even beside a gap" {
  scale = each(0.0, 1.0e-300, 0.1, 1.0e300)
  var line = List<F64?>()
  for at in 0..2000 {
    line.push(if 90 <= at < 130 { none } else { (F64(at) - 70.3) * scale })
  }

  expect remove(line, each(1, 20, 5000)).rests.all(rest => rest is none or rest == 0.0)
}

test "nothing is left of a long line where it passes zero, though it's rounded as at its ends" {
  line = List<F64?>.filled_by(100_000, at => 0.1 * F64(at) - 7000.03)
  expect remove(line, each(1, 50)).rests.all(rest => rest == 0.0)
}

test "a spike outlasts the slow wave that it rides on" {
  var samples = List<F64?>()
  for at in 0..400 {
    samples.push(50.0 * (F64(at) / 200.0).sin() + F64(Int(at == 200)))
  }

  for at, rest in remove(samples, 10).rests {
    expect rest is some(value) and (value - F64(Int(at == 200))).abs() < 0.1
  }
}

fn hiss_with(size: Size, added: fn(Size) -> F64) -> List<F64?> {
  var rng = random.new(1)
  List.filled_by(size, at => some(rng.normal() + added(at)))
}

test "a slope, a glitch or a step is no bend, wherever it is" {
  (time, height) = (each(0, 5, 290, 700, 1499), each(10.0, 1.0e6))
  slope = hiss_with(1500, at => height * F64(at))
  glitch = hiss_with(1500, at => if at == time { height } else { 0.0 })
  step = hiss_with(1500, at => if at > time { height } else { 0.0 })
  for samples in [slope, glitch, step] { expect remove(samples, 50).bend == Bend {} }
}

test "a few samples between long gaps are no bend, though a polynomial goes through them" {
  burst = each(3, 4, 6)
  var samples = hiss_with(6000, _ => 0.0)
  for at, edit sample in samples {
    if at % 300 >= burst { sample = none }
  }

  expect remove(samples, 50).bend == Bend {}
}

test "a drift restarts only if it jumps at its gaps" {
  jump = each(0.0, 100.0)
  var samples = hiss_with(3000, at => 0.01 * F64(at * at) + jump * F64(at / 200 % 2))
  for at, edit sample in samples {
    if at % 200 >= 100 { sample = none }
  }

  bend = remove(samples, 50).bend
  expect bend.order > 0 and bend.restarts == (jump > 0.0)
}

test "a glitch of any size hides no bend, and changes little that's over twice the radius away" {
  (time, height) = (each(0, 90, 700), each(100.0, 1.0e9, 9.9e37))
  hiss = remove_lines(hiss_with(900, _ => 0.0), 50)
  var samples = hiss_with(900, at => 1000.0 * (-F64(at) / 200.0).exp())
  samples[time] = height
  for at, rest in remove(samples, 50).rests {
    if (at - time).abs() > 100 { expect ((rest else 0.0) - (hiss[at] else 0.0)).abs() < 0.5 }
  }
}
