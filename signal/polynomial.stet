// Fits a polynomial to samples that may have gaps and glitches.

import ./sliding { terms }

// A sample that misses by this many times the usual amount is left out, and the rest fitted again.
// Otherwise one bang would bend the whole polynomial.
const outlying = 5.0

// A loud bang can hide a quieter one, so that's done more than once.
const most_refits = 3

// Returns how far each sample lies from the polynomial. That means nothing for a missing one. They
// should be small enough to square.
pub fn misses(samples: [F64?], degree: Size) -> List<F64> {
  values = terms(samples, value => value)
  var weights = terms(samples, _ => 1.0), rests = least_squares_rests(values, weights, degree)
  for _ in 0..most_refits {
    var squares = 0.0
    for at, weight in weights { squares += weight * rests[at] * rests[at] }
    limit = outlying * (squares / weights.sum()).sqrt()
    kept =
      List.filled_by(values.size, at => if rests[at].abs() > limit { 0.0 } else { weights[at] })
    if kept == weights { break }
    weights = kept
    rests = least_squares_rests(values, weights, degree)
  }

  rests
}

// Takes out one polynomial of each degree in turn. Forsythe's recurrence makes each from the two
// before, so that they're orthogonal over the values that have weight. Solving for the powers'
// coefficients would lose most of their digits.
fn least_squares_rests(values: [F64], weights: [F64], degree: Size) -> List<F64> {
  times = List.filled_by(values.size, at => 2.0 * F64(at) / F64(values.size) - 1.0)
  var rests = copy values, shape = List.filled(values.size, 1.0)
  var earlier = List.filled(values.size, 0.0), earlier_squares = 1.0
  for _ in 0..min(degree + 1, weights.count(weight => weight > 0.0)) {
    var squares = 0.0, products = 0.0, moment = 0.0
    for at, weight in weights {
      weighted = weight * shape[at]
      squares += weighted * shape[at]
      products += weighted * rests[at]
      moment += weighted * shape[at] * times[at]
    }

    (amount, center, carried) = (products / squares, moment / squares, squares / earlier_squares)
    for at, time in times {
      rests[at] -= amount * shape[at]
      earlier[at] = (time - center) * shape[at] - carried * earlier[at]
    }

    swap(edit shape, edit earlier)
    earlier_squares = squares
  }

  rests
}
