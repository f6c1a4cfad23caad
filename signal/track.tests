fn track_of(recorded: [F64?]) -> Track { Track(recorded, Signal(recorded)) }

// Each row is one moment: what the first recorded, what it might have instead, and the second's.
test "what's shared doesn't depend on a sample that the other recording lacks" (
  before: List<(i8, i8)>,
  rows: List<(i8?, i8, i8?)>,
  radius: u8,
) {
  clip = rows.map(row => row.2.map(value => F64(value)))
  host = before.map(row => some(F64(row.0))) + rows.map(row => row.0.map(value => F64(value)))
  other_host = before.map(row => some(F64(row.1)))
    + rows.map(row => if row.2 is none { some(F64(row.1)) } else { row.0.map(value => F64(value)) })

  shared = Shared(track_of(host), track_of(clip), before.size, 1 + Int(radius))
  expect shared == Shared(track_of(other_host), track_of(clip), before.size, 1 + Int(radius))
  both = rows.map(row => row.0 is not none and row.2 is not none)
  from = both.find(true) else 0
  to = (both.find_last_where(is_shared => is_shared) else -1) + 1
  expect shared.from == from and shared.second.map(rest => rest is not none) == both[from..to]

  swapped = Shared(track_of(clip), track_of(host), -before.size, 1 + Int(radius))
  expect swapped == Shared { from: before.size + from, first: shared.second, second: shared.first }
}

test "a change needs both of its samples, and an enormous one is cut down" {
  var samples = List<F64?>.filled_by(8, at => 2.0 * F64(at))
  samples[3] = none
  samples[7] = F64.max_value()
  expect track_of(samples).changes(2, 50) == [2.0, none, 2.0, none, 2.0, 2000.0]
}

test "a turn needs all three of its samples, and says only which way they curve" {
  samples: List<F64?> = [0.0, 1.0, 2.0, F64.max_value(), 0.0, none, 1.0]
  expect track_of(samples).turns(1) == [0.0, 1.0, -1.0, none, none]
}

test "the lag for changes suits gaps that come at regular intervals" {
  full = List<F64?>.filled(90, 1.0)
  sparse = List<F64?>.filled_by(90, at => if at % 3 == 0 { 1.0 } else { none })
  expect track_of(full).lag_with(track_of(full), 4) == 4
  expect track_of(full).lag_with(track_of(sparse), 4) == 6
}

test "a correlation is sustained unless it fails in two sixths of the moments that both recorded" {
  wave = List<F64?>.filled_by(120, at => F64(at % 3))
  var other = copy wave[30..]
  other[..30].fill(none)
  from = 30 + 10 * each(0..5)
  failing = each(0, 10, 20)
  for edit sample in other[from..from + failing] { sample = sample.map(value => -value) }
  sustained = track_of(wave).sustained_correlation(track_of(other), 30)
  expect (sustained - if failing == 20 { -1.0 } else { 1.0 }).abs() < 1.0e-9
}
