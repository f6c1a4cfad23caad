import ../plain

test "it agrees with fitting each window from scratch" (readings: List<i8?>, radius: Size) {
  samples = readings.map(reading => reading.map(value => F64(value)))
  trend = plain.smooth(plain.smooth(samples, radius), radius)
  rests = remove(samples, radius)
  expect rests.size == samples.size
  for at, rest in rests {
    if samples[at] is some(value) and trend[at] is some(level) {
      expect rest is some(found) and (found - (value - level)).abs() < 1.0e-9
    } else {
      expect rest is none
    }
  }
}

test "samples of any size change nothing that's over twice the radius away" (
  readings: List<i8?>,
  radius: u8,
  zeros: u8,
  count: u8,
) {
  reach = 1 + radius % 4
  quiet = readings.map(reading => reading.map(value => F64(value)))
  wild = List<F64?>.filled(count, (10.0).powi(zeros))
  tame = List<F64?>.filled(count, 0.0)
  (found, expected) = (remove(quiet + wild, reach), remove(quiet + tame, reach))
  for at in 0..quiet.size - 2 * Int(reach) {
    expect ((found[at] else 0.0) - (expected[at] else 0.0)).abs() < 1.0e-8
  }
}

test "nothing is left of a straight line, at any scale, even beside a gap" {
  scale = each(0.0, 1.0e-300, 0.1, 1.0e300)
  var line = List<F64?>()
  for at in 0..2000 {
    line.push(if 90 <= at < 130 { none } else { (F64(at) - 70.3) * scale })
  }

  expect remove(line, each(1, 20, 5000)).all(rest => rest is none or rest == 0.0)
}

test "nothing is left of a long line where it passes zero, though it's rounded as at its ends" {
  line = List<F64?>.filled_by(100_000, at => 0.1 * F64(at) - 7000.03)
  expect remove(line, each(1, 50)).all(rest => rest == 0.0)
}

test "a spike outlasts the slow wave that it rides on" {
  var samples = List<F64?>()
  for at in 0..400 {
    samples.push(50.0 * (F64(at) / 200.0).sin() + F64(Int(at == 200)))
  }

  for at, rest in remove(samples, 10) {
    expect rest is some(value) and (value - F64(Int(at == 200))).abs() < 0.1
  }
}
