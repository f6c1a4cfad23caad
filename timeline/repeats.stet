// Takes a second look at a recording, against all the others at once.
//
// Suppose that something happened twice, and a short recording caught just that. It matches an
// instrument that saw only the first time in just one way, yet it belongs at the second as well.
// Counting links can't show that, since it favors whichever time more instruments saw.

import ../matching/peaks
import ../signal/fourier { Plan }
import ../signal/sliding { Signal, terms }
import ./curve
import ./layout { Layout, Members }

// How well a signal fits some others, at each start at which it would overlap them.
pub type Fits { first_start: Int, values: List<F64> }

pub fn Fits.new(own: Signal, signals: [Signal], joined: Layout, others: Members) -> Fits {
  origin = joined.earliest_start(others)
  starts = List<Size?>.filled_by(signals.size, index => {
    if others[index] { joined.spots[index].start - origin } else { none }
  })

  Fits { first_start: origin + 1 - own.samples.size, values: fits_along(own, signals, starts) }
}

pub fn Fits.at(self, start: Int) -> F64 { @values[start - @first_start] }

// Whether the fit stays high all the way from one start to a later one.
pub fn Fits.is_one_hill(self, from: Int, to: Int) -> Bool {
  floor = peaks.valley_depth * min(@at(from), @at(to))
  @values[from - @first_start..to - @first_start].all(fit => fit >= floor)
}

// Returns the correlation at each start, times the root of the overlap. The first is where the last
// sample of `own` lies at moment 0.
//
// The others are squared before they're averaged. Averaging first would cancel their noise, and
// make a moment seem a better fit just because more of them recorded it.
fn fits_along(own: Signal, signals: [Signal], starts: [Size?]) -> List<F64> {
  means = mean_of(signals, starts, value => value)
  mean_squares = mean_of(signals, starts, value => value * value)
  backward = own.samples.reversed()
  plan = Plan(means.size + backward.size)
  counts = plan.convolve_lists(terms(means, _ => 1.0), terms(backward, _ => 1.0))
  products = plan.convolve_lists(terms(means, x => x), terms(backward, y => y))
  their_squares = plan.convolve_lists(terms(mean_squares, x => x), terms(backward, _ => 1.0))
  own_squares = plan.convolve_lists(terms(means, _ => 1.0), terms(backward, y => y * y))
  List.filled_by(counts.size, at => {
    products[at] * (counts[at] / (their_squares[at] * own_squares[at])).sqrt()
  })
}

fn mean_of(signals: [Signal], starts: [Size?], term: fn(F64) -> F64) -> List<F64?> {
  recordings = signals.map(signal => signal.samples.map(sample => sample.map(value => term(value))))
  curve.combine(recordings, starts).map(point => point.value)
}
