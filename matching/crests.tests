import math { tau }

fn crest_of(height_at: fn(F64) -> F64, fraction: F64) -> Crest {
  Crest {
    before: height_at(-1.0 - fraction),
    middle: height_at(-fraction),
    after: height_at(1.0 - fraction),
    overlap: 1000.0,
  }
}

test "a wave's top is found exactly, wherever it and the model's fall" {
  period = each(2.1, 2.7, 4.0, 30.0)
  model = crest_of(at => 0.9 * (tau * at / period).cos(), each(0.0, 0.3))
  crest = crest_of(at => 0.6 * (tau * at / period).cos(), each(-0.49, -0.2, 0.0, 0.4))
  expect crest.round_top(model).is_near(0.6, 1.0e-9) and crest.pointed_top(model) > 0.6 - 1.0e-9
}

test "a pointed top is found exactly, but isn't put above the model's" {
  slope = each(0.1, 1.0)
  model = crest_of(at => 0.8 * (1.0 - slope * at.abs()), 0.0)
  height = each(0.6, 0.81)
  crest = crest_of(at => height * max(1.0 - slope * at.abs(), 0.0), each(-0.5, 0.3))
  expect crest.pointed_top(model).is_near(min(height, 0.8), 1.0e-9)
}

test "a flank doesn't rise to its peak's top" {
  model = Crest { before: 0.5, middle: 1.0, after: 0.5, overlap: 1000.0 }
  flank = Crest { before: 0.0, middle: 0.5, after: 1.0, overlap: 1000.0 }
  expect flank.round_top(model) == 0.5 and flank.pointed_top(model) == 0.5
}

test "there's no crest if either side has under a quarter of the middle's moments" {
  (middle, side) =
    (Height { correlation: 0.9, overlap: 100.0 }, Height { correlation: 0.5, overlap: 25.0 })
  thin = Height { ..side, overlap: 24.0 }
  expect Crest.of(side, middle, middle)
    == Crest { before: 0.5, middle: 0.9, after: 0.9, overlap: 25.0 }
  expect Crest.of(thin, middle, side) is none and Crest.of(side, middle, thin) is none
}
