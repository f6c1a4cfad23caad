test "a valley has to be deeper than hiss could make it, but never more than three quarters" {
  (correlation, overlap, floor) =
    each((0.9, 100.0, 0.72), (0.2, 2500.0, 0.12), (0.1, 2500.0, 0.025))
  expect (floor_under(correlation, overlap) - floor).abs() < 1.0e-9
}

test "a peak's width is taken at two thirds of its height, and passes over offsets that share few moments" {
  peak = Match { offset: 0, overlap: 1000, correlation: 0.9, score: 30.0 }
  (slope, width) = each((0.9, 1), (0.09, 7))
  hill = List.filled_by(21, at => Match {
    ..peak,
    offset: at - 10,
    correlation: 0.9 - slope * F64((at - 10).abs()),
  })

  expect width_of(peak, hill, 5) == width

  thinned = hill.map(found => if found.offset % 2 == 0 {
    found
  } else {
    Match { ..found, overlap: 2, correlation: -1.0 }
  })

  expect width_of(peak, thinned, 5) == max(width, 3)
}
