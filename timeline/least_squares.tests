import random

fn measure(first: Size, second: Size, difference: F64, weight: F64 = 1.0) -> Measure {
  Measure { first, second, difference, weight }
}

fn are_near(found: [F64], expected: [F64]) -> Bool {
  for at, number in found {
    if not number.is_near(expected[at], 1.0e-8) { return false }
  }

  found.size == expected.size
}

expect fit(0, []) == [] and fit(2, []) == [0.0, 0.0]

test "differences add up along a chain, however slight one's weight is" {
  chain = [measure(0, 1, 0.4, 2500.0), measure(2, 1, 0.1, 0.001), measure(2, 3, 0.3, 2500.0)]
  expect are_near(fit(4, chain), [-0.6, -0.2, -0.3, 0.0])
}

test "what a loop misses by is shared out, and a heavier measure gives way less" {
  triangle = [measure(0, 1, 0.0), measure(1, 2, 0.0), measure(0, 2, 0.5, 2.0)]
  expect are_near(fit(3, triangle), [-0.4, -0.2, 0.0])
}

test "groups that nothing connects are fitted apart" {
  expect are_near(fit(5, [measure(0, 3, 0.2), measure(1, 4, -0.3)]), [-0.2, 0.3, 0.0, 0.0, 0.0])
}

test "no fitted number can be moved to make the squared misses less" (seed: u32) {
  var rng = random.new(seed)
  count = rng.between(2, 12)
  measures = List.filled_by(rng.below(30), _ => {
    first = rng.below(count)
    second = (first + rng.between(1, count - 1)) % count
    measure(first, second, rng.normal(), (10.0).powi(rng.between(-3, 3)))
  })

  numbers = fit(count, measures)
  var slopes = List.filled(count, 0.0)
  for each in measures {
    miss = numbers[each.second] - numbers[each.first] - each.difference
    slopes[each.first] -= each.weight * miss
    slopes[each.second] += each.weight * miss
  }

  expect are_near(slopes, List.filled(count, 0.0))
}
