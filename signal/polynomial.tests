import random
import ../tests/helpers/scenes

// Least squares leaves nothing that one of the powers could take out.
test "a fit's misses are what's left by the closest polynomial" (seed: u32) {
  var rng = random.new(seed)
  (size, degree) = (rng.between(1, 300), rng.below(11))
  loss = 0.3 * F64(rng.below(3))
  samples = scenes.with_losses(edit rng, List.filled_by(size, _ => some(rng.float())), loss)
  times = List.filled_by(size, at => F64(at) / F64(size))
  found = misses(samples, degree)
  for power in 0..=degree {
    var total = 0.0
    for at, sample in samples {
      if sample is not none { total += found[at] * times[at].powi(power) }
    }

    expect total.abs() < 1.0e-9
  }

  // Adding a polynomial of that degree changes none of them.
  raised = List.filled_by(size, at => some((try samples[at]) + 9.0 * times[at].powi(degree)))
  for at, miss in misses(raised, degree) {
    expect samples[at] is none or (miss - found[at]).abs() < 1.0e-7
  }
}

test "a polynomial fit leaves a shape of a higher degree" {
  expect misses([1.0, -3.0, 3.0, -1.0], 2).map(miss => miss.to_fixed(6))
    == ["1.000000", "-3.000000", "3.000000", "-1.000000"]
}

test "bangs of very different sizes leave the other samples as if they'd been missing" {
  var rng = random.new(1)
  var loud = scenes.record(edit rng, scenes.noise(edit rng, 600)), gappy = copy loud
  for (from, height) in [(each(0, 290), 1.0e30), (400, 1.0e9), (500, 100.0)] {
    loud[from..from + 10].fill(height)
    gappy[from..from + 10].fill(none)
  }

  (found, expected) = (misses(loud, 4), misses(gappy, 4))
  for at, sample in gappy {
    expect sample is none or (found[at] - expected[at]).abs() < 1.0e-9
  }

  expect found[505] > 99.0
}
