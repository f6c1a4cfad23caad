import math { tau }
import random
import ../tests/helpers/scenes

fn Sums.add(edit self, samples: [F64?], at: Int) {
  value = samples[at] else panic("only recorded samples are added")
  before = samples[..at].filter_map(sample => sample).last() else value
  after = samples[at + 1..].filter_map(sample => sample).first() else value
  @values += value
  @squares += value.powi(2)
  if value.abs() >= before.abs() { @squared_steps += (value - before).powi(2) }
  if value.abs() > after.abs() { @squared_steps += (value - after).powi(2) }
}

fn plain_overlap(first: [F64?], second: [F64?], offset: Int) -> Overlap {
  var overlap = Overlap {}
  for j, sample in second {
    if 0 <= j + offset < first.size and first[j + offset] is some(x) and sample is some(y) {
      overlap.count += 1
      overlap.first.add(first, j + offset)
      overlap.second.add(second, j)
      overlap.products += x * y
      overlap.squared_products += (x * y).powi(2)
    }
  }

  overlap
}

fn Overlap.numbers(self) -> List<F64> {
  var numbers: List<F64> = [F64(@count), @products, @squared_products]
  for sums in [@first, @second] {
    numbers.extend([sums.values, sums.squares, sums.squared_steps])
  }

  numbers
}

fn signal_of(readings: [i8?]) -> Signal {
  Signal(readings.map(reading => reading.map(value => F64(value))))
}

test "each sliding sum is over just the moments that both recorded" (a: List<i8?>, b: List<i8?>) {
  // Many gaps are dealt with in another way than a few.
  gappy_tail = List<i8?>.filled_by(each(0, 20), at => if at % 2 == 0 { 1 } else { none })
  first = signal_of(a + gappy_tail)
  second = signal_of(b)
  var pairs = 0
  slide(first, second, (offset, overlap) => {
    expected = plain_overlap(first.samples, second.samples, offset).numbers()
    for at, number in overlap.numbers() { expect (number - expected[at]).abs() < 1.0e-9 }
    pairs += overlap.count
  })

  // Every sample of one has met every sample of the other, so no offset was skipped.
  expect pairs == first.present * second.present
}

test "a signal that holds each value is blurred, and gaps thin the blur out" {
  var rng = random.new(1)
  noise = List.filled_by(30_000, _ => some(rng.normal()))
  held = List.filled_by(30_000, at => noise[at / 12])
  thinned = List.filled_by(30_000, at => if at % 2 == 0 { held[at] } else { none })
  expect 1.0 <= Signal(noise).blur < 1.05
  expect 7.0 < Signal(held).blur < 9.0
  expect 3.5 < Signal(thinned).blur < 4.5
  expect 6 <= Signal(held).memory <= 8 and 6 <= Signal(thinned).memory <= 8
}

test "ringing adds to the blur, and a cycle that never dies away doesn't" {
  var rng = random.new(1)
  (period, kept) = (each(4.0, 20.0), each(0.9, 0.98))
  ringing = scenes.ringing(edit rng, 30_000, period, kept).map(value => some(value))
  var bartlett = 1.0
  for lag in 1..1000 {
    bartlett += 2.0 * (kept.powi(lag) * (tau * F64(lag) / period).cos()).powi(2)
  }

  expect 0.85 < Signal(ringing).blur / bartlett < 1.25

  hum = List.filled_by(30_000, at => some((tau * F64(at) / period).sin()))
  expect Signal(hum).blur < 0.3 * period
}

test "a part of a recording is no sharper than the whole, and its events are no narrower" {
  var rng = random.new(1)
  noise = List.filled_by(3000, _ => some(rng.normal()))
  whole = Signal(List.filled_by(3000, at => noise[at / 12]))
  sharp = Signal(noise[..50])
  expect sharp.blur < whole.blur and sharp.event_width < whole.event_width

  piece = Signal.of_part(noise[..50], whole, whole)
  expect piece.blur == whole.blur and piece.event_width == whole.event_width

  // The other recording shows that this part can be sharp.
  expect Signal.of_part(noise[..50], whole, sharp).blur == sharp.blur
}
