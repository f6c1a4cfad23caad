type Start = Size where it < 8

test "each point is the mean of the placed samples at its moment" (
  rows: List<(Start?, List<i8?>)>,
) {
  recordings = rows.map(row => row.1.map(reading => reading.map(value => F64(value))))
  points = combine(recordings, rows.map(row => row.0.map(start => Size(start))))
  ends = rows.filter_map(row => row.0.map(start => start + row.1.size))
  expect points.size == (ends.max() else 0)
  for moment, point in points {
    values = rows.filter_map(
      ((start, readings)) => some(Int(try (try readings.get(moment - (try start)))))
    )
    expect point.count == values.size
    if values.is_empty() {
      expect point.value is none
    } else {
      expect point.value is some(mean)
        and (mean * F64(values.size) - F64(values.sum())).abs() < 1.0e-9
    }
  }
}

test "the largest numbers can be averaged" {
  huge = F64.max_value()
  expect combine([[huge, huge], [huge, -huge]], [0, 0]).map(point => point.value) == [huge, 0.0]
}
