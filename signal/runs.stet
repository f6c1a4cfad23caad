// Convolves with a list of ones and zeros by running totals, if its ones are in a few runs.

// With more runs than this, Fourier transforms are quicker.
const most_runs = 8

// Each span goes from the first of some ones to just after the last.
pub type Runs { size: Size, spans: List<(Size, Size)> }

pub fn Runs.of(flags: [F64]) -> Runs? {
  var spans = List<(Size, Size)>()
  for at, flag in flags {
    if flag == 0.0 { continue }
    if at == 0 or flags[at - 1] == 0.0 { spans.push((at, at)) }
    if spans.size > most_runs { return none }
    spans[spans.size - 1].1 = at + 1
  }

  Runs { size: flags.size, spans }
}

// Item k of the result is the sum of flags[i] * values[k - i].
pub fn Runs.convolve(self, values: [F64]) -> List<F64> {
  var totals = List.filled(values.size + 1, 0.0), total = 0.0
  for at, value in values {
    total += value
    totals[at + 1] = total
  }

  var sums = List.filled(values.size + @size, 0.0)
  for (from, to) in @spans {
    for k in from..to + values.size - 1 {
      sums[k] += totals[min(k + 1 - from, values.size)] - totals[max(k + 1 - to, 0)]
    }
  }

  sums
}
