// Fits a number to each recording, so that their differences best suit some measured ones.

// Says that the number for `second` is `difference` more than that for `first`.
pub data Measure { first: Size, second: Size, difference: F64, weight: F64 }

// Returns the numbers whose weighted squared misses add up to the least. Measures only fix the
// differences in each group that they connect, so the last of a group gets 0.
pub fn fit(count: Size, measures: [Measure]) -> List<F64> {
  claim terminates
  claim result.size == count

  // A weight is kept in the row of the earlier recording.
  var weights = List.filled(count, List.filled(count, 0.0)), pulls = List.filled(count, 0.0)
  for Measure { first, second, difference, weight } in measures {
    weights[min(first, second)][max(first, second)] += weight
    pulls[first] -= weight * difference
    pulls[second] += weight * difference
  }

  // This is Gaussian elimination. Each recording in turn is replaced by ties between its later
  // neighbors. Weights are only ever added, so a slight one isn't lost in a strong one's rounding.
  for index in 0..count {
    ties = copy weights[index]
    total = ties.sum()
    for near, weight in ties {
      if weight == 0.0 { continue }
      share = weight / total
      pulls[near] += share * pulls[index]
      for far in near + 1..count { weights[near][far] += share * ties[far] }
    }
  }

  var numbers = List.filled(count, 0.0)
  for index in reverse 0..count {
    total = weights[index].sum()
    if total == 0.0 { continue }
    var pull = pulls[index]
    for near, weight in weights[index] { pull += weight * numbers[near] }
    numbers[index] = pull / total
  }

  numbers
}
