// Slow, obvious versions that the tests compare with. They call none of the package's code.

// Solves each window's normal equations from scratch, with time counted from its middle.
pub fn smooth(samples: [F64?], radius: Int) -> List<F64?> {
  List.filled_by(samples.size, middle => samples[middle].map(own => {
    var n = 0.0, t = 0.0, tt = 0.0, x = 0.0, tx = 0.0
    for at, sample in samples {
      if (at - middle).abs() <= radius and sample is some(value) {
        time = F64(at - middle)
        n += 1.0
        t += time
        tt += time * time
        x += value
        tx += time * value
      }
    }

    if n == 1.0 { own } else { (x * tt - t * tx) / (n * tt - t * t) }
  }))
}

pub fn without_trend(samples: [F64?], radius: Int) -> List<F64?> {
  trend = smooth(smooth(samples, radius), radius)
  List.filled_by(samples.size, at => some((try samples[at]) - (try trend[at])))
}

pub fn correlation(pairs: [(F64, F64)]) -> F64 {
  mean_x = pairs.sum(((x, _)) => x) / F64(pairs.size)
  mean_y = pairs.sum(((_, y)) => y) / F64(pairs.size)
  squares =
    pairs.sum(((x, _)) => (x - mean_x).powi(2)) * pairs.sum(((_, y)) => (y - mean_y).powi(2))
  pairs.sum(((x, y)) => (x - mean_x) * (y - mean_y)) / squares.sqrt()
}

// What each has at the moments that both recorded, if the second started `offset` samples later.
pub fn side_by_side(first: [F64?], second: [F64?], offset: Int) -> List<(F64, F64)> {
  var pairs = List<(F64, F64)>()
  for at, sample in second {
    if first.get(at + offset) is some(some(x)) and sample is some(y) { pairs.push((x, y)) }
  }

  pairs
}

// The same, each without the trend that it has over just those moments.
pub fn shared_rests(first: [F64?], second: [F64?], offset: Int, radius: Int) -> List<(F64, F64)> {
  a = without_trend(beside(first, second, offset), radius)
  b = without_trend(beside(second, first, -offset), radius)
  side_by_side(a, b, offset)
}

// Just the samples that lie beside one of `other`, if that started `offset` samples later.
pub fn beside(own: [F64?], other: [F64?], offset: Int) -> List<F64?> {
  List.filled_by(own.size, at => if other.get(at - offset) is some(some(_)) {
    own[at]
  } else {
    none
  })
}
