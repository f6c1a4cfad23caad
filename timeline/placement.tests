import ../matching/scoring { Match }
import ../signal/sliding { Signal }

// Each row has two recordings, their offsets, and a score. Earlier recordings are longer, and all
// are long enough to overlap at those offsets.
fn placed_by(count: Size, rows: [(Int, Int, List<Int>, F64)]) -> List<Placement> {
  zeros = List<F64?>.filled(150, 0.0)
  tracks = List.filled_by(count, index => Track(zeros[index..], Signal(zeros[index..])))
  pairs = rows.map(((first, second, offsets, score)) => {
    matches = offsets.map(offset => Match { offset, overlap: 100, correlation: 0.9, score })
    Pair { first, second, matches }
  })

  place(tracks, pairs, Options {}).placements
}

test "the timeline begins with the earliest recording of the group with the most samples" {
  found = placed_by(6, [(0, 1, [7], 99.0), (2, 3, [-10], 20.0), (3, 4, [4], 20.0)])
  expect found == [:detached, :detached, :placed(10), :placed(0), :placed(4), :unmatched]
}

test "without a match, only a lone recording is placed" {
  expect placed_by(0, []) == []
  expect placed_by(1, []) == [:placed(0)]
  expect placed_by(2, [(0, 1, [], 0.0)]) == [:unmatched, :unmatched]
}

test "of a pair with rival offsets, the shorter is ambiguous" {
  expect placed_by(3, [(1, 2, [50, -5], 20.0)]) == [:unmatched, :placed(0), :ambiguous([-5, 50])]
}

test "a tied loop makes a recording ambiguous, and the one that hangs from it" {
  found = placed_by(5, [
    (0, 1, [1], 90.0),
    (1, 2, [1], 90.0),
    (2, 3, [8], 20.0),
    (0, 3, [50], 19.0),
    (3, 4, [5], 30.0),
  ])
  expect found == [:placed(0), :placed(1), :placed(2), :ambiguous([10, 50]), :ambiguous([15, 55])]
}

test "if any link of a loop could be the false one, just one recording is placed" {
  found = placed_by(3, [(0, 1, [10], 20.0), (1, 2, [10], 20.0), (0, 2, [50], 20.0)])
  expect found == [:ambiguous([-40, -10]), :placed(0), :ambiguous([10, 40])]
}

test "of two groups that are as large, the one with the fullest recording is the timeline" {
  found = placed_by(4, [(1, 2, [5], 99.0), (0, 3, [7], 20.0)])
  expect found == [:placed(0), :detached, :detached, :placed(7)]
}

test "a tied loop of three is the timeline, rather than a longer pair with rival offsets" {
  found = placed_by(5, [
    (0, 1, [-90, 90], 99.0),
    (2, 3, [10], 20.0),
    (3, 4, [10], 20.0),
    (2, 4, [50], 20.0),
  ])
  expect found[..2] == [:detached, :detached] and found[2..].has(:placed(0))
}

type Index = Int where 0 <= it < 5

test "however the pairs conflict, accepted links connect all that's placed" (
  rows: List<(Index, Index, i8, u8)>,
) {
  edges = rows.filter(row => row.0 != row.1)
  found = placed_by(
    5,
    edges.map(row => (Int(row.0), Int(row.1), List.filled(1, Int(row.2)), 6.0 + F64(row.3))),
  )
  var reached = Set<Int>()
  if found.find(:placed(0)) is some(earliest) { reached.add(earliest) }
  for _ in 0..5 {
    for (first, second, offset, _) in edges {
      :placed(from) = found[first] else continue
      :placed(to) = found[second] else continue
      if (to - from - offset).abs() <= 1 and (reached.has(first) or reached.has(second)) {
        reached.extend([first, second])
      }
    }
  }

  expect reached.size == found.count(each => each is :placed(_))
  expect reached.is_empty() == edges.is_empty()
}
