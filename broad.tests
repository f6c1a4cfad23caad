// Smooth, hissy recordings, whose peaks are so broad that each pair's best offset is a little out.

import ./lineup { align }
import ./scenes

fn sums_of_twenty(values: [F64]) -> List<F64> {
  List.filled_by(values.size - 19, at => values[at..at + 20].sum())
}

test "a third recording doesn't make two others ambiguous between starts on one peak" {
  world = sums_of_twenty(sums_of_twenty(scenes.lehmer(2, 5640)))
  expect world[..2].map(value => value.to_fixed(5)) == ["26.99811", "29.55054"]
  recordings = [(0, 2000003), (700, 4000037), (1500, 3000017)].map(((start, seed)) => {
    scenes.record_lehmer(world[start..start + 4000], 50.0, seed)
  })

  expect align(recordings).placements is [:placed(0), :placed(697..=703), :placed(1497..=1503)]
}

test "starts on separate peaks are rivals, though they're three samples apart" {
  (x, y, z) = (scenes.lehmer(1, 2203), scenes.lehmer(2000003, 2203), scenes.lehmer(4000037, 2203))
  a = List.filled_by(2000, at => some(x[at] + z[at]))
  b = List.filled_by(2000, at => some(x[at + 100] + y[at + 100]))
  c = List.filled_by(2000, at => some(y[at + 200] + z[at + 203]))
  expect align([a, b, c]).placements == [:placed(0), :ambiguous([100, 103]), :ambiguous([200, 203])]
}
