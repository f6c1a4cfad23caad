import math { tau }
import random
import ../tests/helpers/scenes

fn largest_of(samples: [F64?]) -> F64 {
  samples.map(sample => (sample else 0.0).abs()).max() else 0.0
}

test "nothing is left of a parabola, whatever its gaps" (seed: u32, restarts: Bool) {
  var rng = random.new(seed)
  (size, vertex) = (rng.between(1, 1500), rng.float())
  parabola = List.filled_by(size, at => some((F64(at) / F64(size) - vertex).powi(2)))
  var samples = scenes.with_losses(edit rng, parabola, 0.3 * F64(rng.below(4)))
  gap = rng.below(size)
  samples[gap..min(gap + rng.below(300), size)].fill(none)
  bend = Bend { order: rng.between(1, 7), restarts }
  expect largest_of(bend.straighten(samples, rng.between(1, 100))) == 0.0
}

test "each order of straightening follows a swing more closely" {
  swing = List.filled_by(3000, at => some((tau * F64(at) / 1440.0).sin()))
  left = List.filled_by(6, order => largest_of(Bend { order }.straighten(swing, 50)))
  for order in 1..left.size { expect left[order] < left[order - 1] / 5.0 }
}

test "straightened pieces leave no steps where they meet" {
  swing = List.filled_by(3000, at => some((tau * F64(at) / 500.0).sin()))
  left = Bend { order: 1 }.straighten(swing, 50)
  steps = List.filled_by(left.size - 1, at => some((try left[at + 1]) - (try left[at])))
  expect largest_of(steps) < 0.1 * largest_of(left)
}

test "a drift is followed across a gap of under four radii, or under one if it restarts" {
  (restarts, least) = each((false, 120), (true, 30))
  gap = least - each(0, 1)
  samples = List<F64?>.filled_by(gap + 9, at => if at == 2 or at == gap + 3 { 1.0 } else { none })
  runs = Bend { order: 1, restarts }.runs_of(samples, 30).map(run => (run.from, run.to))
  expect runs == if gap < least { [(2, gap + 4)] } else { [(2, 3), (gap + 3, gap + 4)] }
}
