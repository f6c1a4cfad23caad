// Takes a second look at a recording, against all the others at once.
//
// Suppose that something happened twice, and a short recording caught just that. It matches an
// instrument that saw only the first time in just one way, yet it belongs at the second as well.
// Counting links can't show that, since it favors whichever time more instruments saw.

import ../matching/peaks
import ../signal/fourier { Plan }
import ../signal/sliding { Signal, terms }
import ./curve

// Returns the candidate starts at which `own` fits the others nearly as well as it does at `start`.
// The others are the signals that have a start.
pub fn rivals(
  own: Signal,
  start: Int,
  candidates: [Int],
  signals: [Signal],
  starts: [Size?],
  margin: F64,
) -> List<Int> {
  if candidates.is_empty() { return [] }
  fits = fits_along(own, signals, starts)
  lead = own.samples.size - 1
  candidates.filter(
    other => peaks.is_nearly_as_high(fits[lead + other], fits[lead + start], margin)
  )
}

// Returns the correlation at each start, times the root of the overlap. The first is where the last
// sample of `own` lies at moment 0.
//
// The others are squared before they're averaged. Averaging first would cancel their noise, and
// make a moment seem a better fit just because more of them recorded it.
fn fits_along(own: Signal, signals: [Signal], starts: [Size?]) -> List<F64> {
  means = mean_of(signals, starts, value => value)
  mean_squares = mean_of(signals, starts, value => value * value)
  backward = own.samples.reversed()
  plan = Plan(means.size + backward.size)
  counts = plan.convolve_lists(terms(means, _ => 1.0), terms(backward, _ => 1.0))
  products = plan.convolve_lists(terms(means, x => x), terms(backward, y => y))
  their_squares = plan.convolve_lists(terms(mean_squares, x => x), terms(backward, _ => 1.0))
  own_squares = plan.convolve_lists(terms(means, _ => 1.0), terms(backward, y => y * y))
  List.filled_by(counts.size, at => {
    products[at] * (counts[at] / (their_squares[at] * own_squares[at])).sqrt()
  })
}

fn mean_of(signals: [Signal], starts: [Size?], term: fn(F64) -> F64) -> List<F64?> {
  recordings = signals.map(signal => signal.samples.map(sample => sample.map(value => term(value))))
  curve.combine(recordings, starts).map(point => point.value)
}
