fn convolved(a: [F64], b: [F64]) -> List<F64> {
  plan = Plan(max(a.size, 1) + max(b.size, 1) - 1)
  plan.convolve_lists(a, b)
}

test "a convolution by transforms agrees with long multiplication" (a: List<i8>, b: List<i8>) {
  terms = convolved(a.map(value => F64(value)), b.map(value => F64(value)))
  var expected = List.filled(terms.size, 0)
  for i, x in a {
    for j, y in b { expected[i + j] += Int(x) * Int(y) }
  }

  for at, term in terms { expect (term - F64(expected[at])).abs() < 1.0e-8 }
}

test "convolved counts come out whole, on both sides of a power of two" {
  size = each(8191, 8192, 8193)
  ones = List.filled(size, 1.0)
  terms = convolved(ones, ones)
  for at in 0..2 * size - 1 {
    expect (terms[at] - F64(size - (at + 1 - size).abs())).abs() < 1.0e-9
  }
}
