fn track_of(recorded: [F64?]) -> Track { Track { recorded, signal: Signal(recorded) } }

// Each row is one moment: what the first recorded, what it might have instead, and the second's.
test "what's shared doesn't depend on a sample that the other recording lacks" (
  before: List<(i8, i8)>,
  rows: List<(i8?, i8, i8?)>,
  radius: u8,
) {
  clip = rows.map(row => row.2.map(value => F64(value)))
  host = before.map(row => some(F64(row.0))) + rows.map(row => row.0.map(value => F64(value)))
  other_host = before.map(row => some(F64(row.1)))
    + rows.map(row => if row.2 is none { some(F64(row.1)) } else { row.0.map(value => F64(value)) })

  shared = Shared(track_of(host), track_of(clip), before.size, 1 + Int(radius))
  expect shared == Shared(track_of(other_host), track_of(clip), before.size, 1 + Int(radius))
  expect shared.second.map(rest => rest is none) == rows.map(row => row.0 is none or row.2 is none)

  swapped = Shared(track_of(clip), track_of(host), -before.size, 1 + Int(radius))
  expect swapped == Shared { from: before.size, first: shared.second, second: shared.first }
}
