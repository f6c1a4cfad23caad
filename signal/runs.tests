test "a convolution by runs agrees with adding up every product" (
  flags: List<Bool>,
  readings: List<i8>,
) {
  runs = Runs.of(flags.map(flag => F64(Int(flag)))) else {
    expect flags.chunks_by(flag => flag).count(run => run[0]) > most_runs
    return
  }

  var expected = List.filled(flags.size + readings.size, 0.0)
  for i, flag in flags {
    for j, reading in readings { expected[i + j] += F64(Int(flag) * reading) }
  }

  expect runs.convolve(readings.map(reading => F64(reading))) == expected
}
