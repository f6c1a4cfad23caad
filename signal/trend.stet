// Removes slow trends from a recording that may have gaps.

part choosing

import ../options { TrendRadius }
import ./bend { Bend, scale_of }
import ./sliding

// Straightens the drift if it bends, and then removes the lines.
pub fn remove(samples: [F64?], radius: TrendRadius) -> Detrended {
  claim terminates

  // No gap is filled, and no sample is lost.
  claim has_same_gaps(result.rests, samples)

  unit = unit_of(samples)
  scaled = divided(samples, unit)
  found = if without_bangs(scaled, radius) is some(calm) {
    Detrended(scaled, radius, choose(divided(calm, unit_of(calm)), radius).bend)
  } else {
    choose(scaled, radius)
  }

  Detrended { rests: found.rests.map(rest => rest.map(value => value * unit)), bend: found.bend }
}

// Returns how far each sample lies from the straight trend of the samples within `radius` of it.
pub fn remove_lines(samples: [F64?], radius: Size) -> List<F64?> {
  claim has_same_gaps(result, samples)

  unit = unit_of(samples)
  scaled = divided(samples, unit)

  // One pass leaves a step where a spike enters its window, and such steps match one another.
  smoothed = fit_each(scaled, radius, (at, line) => line.value_at(F64(at)))
  rounding = 32.0 * F64.epsilon() * F64(min(radius, samples.size) + 1).sqrt()
  fit_each(smoothed, radius, (at, line) => {
    sample = scaled[at] else panic("smoothing fills no gap")
    trend = line.value_at(F64(at))
    rest = sample - trend

    // Rounding errors have patterns, so two straight lines would seem to match if they were kept.
    // They go by how large this line gets, since a huge sample elsewhere has no part in them.
    largest = min(trend.abs() + line.slope().abs() * F64(samples.size), 1.0)
    if rest.abs() < rounding * largest { 0.0 } else { rest * unit }
  })
}

pub spec fn has_same_gaps(a: [F64?], b: [F64?]) -> Bool {
  a.size == b.size and every at in 0..a.size { (a[at] is none) == (b[at] is none) }
}

// Returns a divisor that brings the largest sample to 1, so that squares can't overflow.
pub fn unit_of(samples: [F64?]) -> F64 {
  var largest = F64.smallest_normal()
  for sample in samples {
    if sample is some(value) { largest = max(largest, value.abs()) }
  }

  largest
}

pub fn divided(samples: [F64?], unit: F64) -> List<F64?> {
  samples.map(sample => sample.map(value => value / unit))
}

// Replaces each sample with a value from its position and the straight line that best fits its
// window. Unlike a mean, a line follows a slope right up to a gap or an end.
//
// Each window is the tail of one block and the head of the next. So nothing is ever subtracted from
// a running sum, where a huge sample would leave its rounding error behind.
fn fit_each(samples: [F64?], radius: Size, value_of: fn(Size, Line) -> F64) -> List<F64?> {
  claim has_same_gaps(result, samples)

  reach = min(radius, samples.size)
  width = 2 * reach + 1
  var values = List<F64?>(), tails = List.filled(width, Line {}), head = Line {}
  for at, sample in samples {
    if at % width == 0 {
      fit_tails(edit tails, samples, at - reach)
      head = Line {}
    } else {
      head = head.merged(Line.through(samples, at + reach))
    }

    values.push(sample.map(_ => value_of(at, tails[at % width].merged(head))))
  }

  values
}

// Fits a line to each tail of the block that begins at `start`.
fn fit_tails(edit tails: [Line], samples: [F64?], start: Int) {
  var tail = Line {}
  for at in reverse 0..tails.size {
    tail = tail.merged(Line.through(samples, start + at))
    tails[at] = tail
  }
}

// A least-squares line. Its sums are taken about the means, which keeps them accurate.
type Line {
  count: F64 = 0.0,
  mean_time: F64 = 0.0,
  mean_value: F64 = 0.0,
  time_squares: F64 = 0.0,
  products: F64 = 0.0,
}

// The fit of one sample, which is empty in a gap or beyond the ends.
fn Line.through(samples: [F64?], at: Int) -> Line {
  if 0 <= at < samples.size and samples[at] is some(value) {
    Line { count: 1.0, mean_time: F64(at), mean_value: value }
  } else {
    Line {}
  }
}

fn Line.merged(self, other: Line) -> Line {
  if other.count == 0.0 { return self }
  count = @count + other.count
  share = other.count / count
  time_step = other.mean_time - @mean_time
  value_step = other.mean_value - @mean_value
  Line {
    count,
    mean_time: @mean_time + time_step * share,
    mean_value: @mean_value + value_step * share,
    time_squares: @time_squares + other.time_squares + time_step * time_step * @count * share,
    products: @products + other.products + time_step * value_step * @count * share,
  }
}

fn Line.slope(self) -> F64 {
  if @count < 2.0 { 0.0 } else { @products / @time_squares }
}

fn Line.value_at(self, time: F64) -> F64 { @mean_value + (time - @mean_time) * @slope() }
