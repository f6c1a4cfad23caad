// Slides one recording past another, and adds up their overlap at every offset.
//
// At offset k, sample j of the second lies beside sample j + k of the first.

import ./fourier { Plan, Spectrum }
import ./runs { Runs }
import ./trend

// Ringing is followed for each of these multiples of the lag at which a signal is first unlike
// itself. Too short a reach misses some of it, and too long a one can lose it in noise.
const ringing_reaches: List<Int> = [8, 16, 32, 64]

// A signal rings if that raises its blur this many times over.
const least_ringing = 1.4

// A recording that's ready to slide. Its mean square is 1, or else it's all zeros.
pub type Signal {
  pub readonly samples: List<F64?>,
  pub readonly present: Size,
  pub readonly span: Span,
  // How many samples it takes to say as much as one independent sample would. It's 1 for white
  // noise.
  pub readonly blur: F64,
  // How far apart its samples are when they're only half as alike as neighbors.
  pub readonly memory: Size,
  // How many samples its loudest events last.
  pub readonly event_width: F64,
}

// The positions from a recording's first sample to just after its last. Limits on work go by this,
// so that missing samples at either end can't make a search less thorough.
pub data Span { from: Size, to: Size }

pub fn Span.of(samples: [F64?]) -> Span {
  from = samples.find_where(sample => sample is not none) else 0
  last = samples.find_last_where(sample => sample is not none) else -1
  Span { from, to: last + 1 }
}

pub fn Span.size(self) -> Size { @to - @from }

// Sums over the moments at which both signals have a sample.
pub data Overlap {
  count: Int = 0,
  first: Sums = Sums {},
  second: Sums = Sums {},
  products: F64 = 0.0,
  squared_products: F64 = 0.0,
}

// Pearson's correlation, or 0 if either is flat.
pub fn Overlap.correlation(self) -> F64 {
  count = F64(@count)
  a = @first.squares - @first.values * @first.values / count
  b = @second.squares - @second.values * @second.values / count
  if not (a > 0.0 and b > 0.0) { return 0.0 }
  ((@products - @first.values * @second.values / count) / (a * b).sqrt()).clamp(-1.0, 1.0)
}

// A step is the difference between two successive recorded samples. It belongs to the larger one,
// so that a gap which hides a spike hides its steps too.
pub data Sums { values: F64 = 0.0, squares: F64 = 0.0, squared_steps: F64 = 0.0 }

// The samples should be free of trends.
pub fn Signal.new(samples: [F64?]) -> Signal {
  claim terminates
  claim trend.has_same_gaps(result.samples, samples)

  (scaled, present) = normalized(samples)
  (blur, memory) = blur_and_memory_of(scaled)
  span = Span.of(samples)
  Signal { blur, memory, event_width: event_width_of(scaled), samples: scaled, present, span }
}

// A signal of part of a recording that's beside `other`. A short part would seem sharper than it
// is, and its one event would seem to be several narrow ones.
pub fn Signal.of_part(samples: [F64?], whole: Signal, other: Signal) -> Signal {
  signal = Signal(samples)
  Signal {
    ..signal,
    blur: max(signal.blur, min(whole.blur, other.blur)),
    event_width: max(signal.event_width, whole.event_width),
  }
}

// A signal of a recording's changes, which are taken to have the texture of `model`. Each sample is
// in two changes, and that adds a half to the blur.
pub fn Signal.of_changes(changes: [F64?], model: Signal) -> Signal {
  // A steady drift adds to every change, and would make spiky ones seem steady.
  drift = rough_median(changes.filter_map(change => change))
  (samples, present) =
    normalized(changes.map(change => change.map(value => value / 2.0 - drift / 2.0)))
  blur = min(model.blur, F64(model.memory)) + 0.5
  span = Span.of(changes)
  Signal { samples, present, span, blur, memory: model.memory, event_width: model.event_width }
}

// The median of a few dozen of the values, or 0 if there are none.
pub fn rough_median(values: [F64]) -> F64 {
  picked = values.chunks(values.size / 32 + 1).map(chunk => chunk[0]).sorted_by(value => value)
  picked.get(picked.size / 2) else 0.0
}

// Returns the samples with a mean square of 1, and how many there are.
fn normalized(samples: [F64?]) -> (List<F64?>, Size) {
  claim trend.has_same_gaps(result.0, samples)

  present = samples.count(sample => sample is not none)
  unit = trend.unit_of(samples)
  squares = terms(samples, value => (value / unit).powi(2)).sum()
  gain = if squares > 0.0 { (F64(present) / squares).sqrt() } else { 1.0 }
  (samples.map(sample => sample.map(value => value / unit * gain)), present)
}

// The mean fourth power, which is high if a few samples have most of the variation.
pub fn Signal.spikiness(self) -> F64 {
  @samples.sum(sample => (sample else 0.0).powi(4)) / F64(@present)
}

// Adds up the squares of the samples that lie beside one of `other`, which begins at sample `from`.
pub fn Signal.squares_beside(self, other: [F64?], from: Size) -> F64 {
  var squares = 0.0
  for at, sample in other {
    if sample is not none and @samples[from + at] is some(value) { squares += value * value }
  }

  squares
}

// Visits, in order, every offset at which the two have a moment in common, recorded or not.
pub fn slide(first: Signal, second: Signal, visit: fn(Int, Overlap)) {
  if first.samples.is_empty() or second.samples.is_empty() { return }
  offsets = first.samples.size + second.samples.size - 1
  plan = Plan(offsets)
  a = Terms(first.samples, values => values)
  b = Terms(second.samples, values => values.reversed())
  sums = by_runs(a, b, plan) else by_spectra(a, b, plan)
  for at in 0..offsets {
    overlap = Overlap {
      count: sums.counts[at].round().to_int() else panic("a count of samples is a finite number"),
      first: sums.first.at(at),
      second: sums.second.at(at),
      products: sums.products[at],
      squared_products: sums.squared_products[at],
    }

    visit(at + 1 - second.samples.size, overlap)
  }
}

// Like slide, but several times quicker, since it gives just each overlap's count and products.
pub fn slide_products(first: [F64?], second: [F64?], visit: fn(Int, Int, F64)) {
  if first.is_empty() or second.is_empty() { return }
  offsets = first.size + second.size - 1
  plan = Plan(offsets)
  backward = second.reversed()
  (a, b) = (terms(first, _ => 1.0), terms(backward, _ => 1.0))
  counts = Runs.of(b).map(runs => runs.convolve(a)) else plan.convolve_lists(a, b)
  products = plan.convolve_lists(terms(first, x => x), terms(backward, y => y))
  for at in 0..offsets {
    count = counts[at].round().to_int() else panic("a count of samples is a finite number")
    visit(at + 1 - second.size, count, products[at])
  }
}

// The overlap of two lists that have the same gaps, with neither shifted.
pub fn side_by_side(first: [F64?], second: [F64?]) -> Overlap {
  var overlap = Overlap { first: Sums.of(first), second: Sums.of(second) }
  for at, sample in first {
    if sample is some(x) and second[at] is some(y) {
      overlap.count += 1
      overlap.products += x * y
      overlap.squared_products += (x * y).powi(2)
    }
  }

  overlap
}

fn Sums.of(samples: [F64?]) -> Sums {
  Sums {
    values: terms(samples, value => value).sum(),
    squares: terms(samples, value => value * value).sum(),
    squared_steps: squared_steps_of(samples).sum(),
  }
}

// What each of a signal's samples adds to each sum.
type Terms { presence: List<F64>, values: List<F64>, squares: List<F64>, squared_steps: List<F64> }

fn Terms.new(samples: [F64?], arrange: fn([F64]) -> List<F64>) -> Terms {
  Terms {
    presence: arrange(terms(samples, _ => 1.0)),
    values: arrange(terms(samples, value => value)),
    squares: arrange(terms(samples, value => value * value)),
    squared_steps: arrange(squared_steps_of(samples)),
  }
}

// An Overlap's numbers at every offset.
type Overlaps {
  counts: List<F64>,
  first: SlidingSums,
  second: SlidingSums,
  products: List<F64>,
  squared_products: List<F64>,
}

type SlidingSums { values: List<F64>, squares: List<F64>, squared_steps: List<F64> }

fn by_spectra(first: Terms, second: Terms, plan: Plan) -> Overlaps {
  a = Spectra(first, plan)
  b = Spectra(second, plan)
  Overlaps {
    counts: plan.convolve(a.presence, b.presence),
    first: a.sums_beside(b, plan),
    second: b.sums_beside(a, plan),
    products: plan.convolve(a.values, b.values),
    squared_products: plan.convolve(a.squares, b.squares),
  }
}

type Spectra { presence: Spectrum, values: Spectrum, squares: Spectrum, squared_steps: Spectrum }

fn Spectra.new(of: Terms, plan: Plan) -> Spectra {
  Spectra {
    presence: plan.spectrum(of.presence),
    values: plan.spectrum(of.values),
    squares: plan.spectrum(of.squares),
    squared_steps: plan.spectrum(of.squared_steps),
  }
}

fn Spectra.sums_beside(self, other: Spectra, plan: Plan) -> SlidingSums {
  SlidingSums {
    values: plan.convolve(@values, other.presence),
    squares: plan.convolve(@squares, other.presence),
    squared_steps: plan.convolve(@squared_steps, other.presence),
  }
}

// Gives what by_spectra would, with a third of its transforms, if both have few gaps.
fn by_runs(first: Terms, second: Terms, plan: Plan) -> Overlaps? {
  a = try Runs.of(first.presence)
  b = try Runs.of(second.presence)
  Overlaps {
    counts: b.convolve(first.presence),
    first: first.sums_beside(b),
    second: second.sums_beside(a),
    products: plan.convolve_lists(first.values, second.values),
    squared_products: plan.convolve_lists(first.squares, second.squares),
  }
}

fn Terms.sums_beside(self, other: Runs) -> SlidingSums {
  SlidingSums {
    values: other.convolve(@values),
    squares: other.convolve(@squares),
    squared_steps: other.convolve(@squared_steps),
  }
}

fn SlidingSums.at(self, at: Size) -> Sums {
  Sums { values: @values[at], squares: @squares[at], squared_steps: @squared_steps[at] }
}

// A missing sample's term is 0, so it adds nothing to a sum, and nor does the sample beside it.
pub fn terms(samples: [F64?], term: fn(F64) -> F64) -> List<F64> {
  samples.map(sample => if sample is some(value) { term(value) } else { 0.0 })
}

fn squared_steps_of(samples: [F64?]) -> List<F64> {
  var squares = List.filled(samples.size, 0.0), previous: (Int, F64)? = none
  for at, sample in samples {
    value = sample else continue
    if previous is some((last_at, last)) {
      squares[if last.abs() > value.abs() { last_at } else { at }] += (value - last).powi(2)
    }

    previous = (at, value)
  }

  squares
}

// The blur is by Bartlett's formula, which adds up the squared autocorrelations. Unless the signal
// rings, it stops where they first reach zero, since the rest would add only noise.
fn blur_and_memory_of(samples: [F64?]) -> (F64, Size) {
  plan = Plan(2 * samples.size)
  counts = lagged_products(terms(samples, _ => 1.0), plan)
  products = lagged_products(terms(samples, value => value), plan)
  var blur = 1.0, closest = 0.0, memory: Size? = none
  for lag in 1..samples.size {
    // Gaps can leave a lag with too few pairs to judge by.
    if counts[lag] <= counts[0] / 16.0 { continue }
    likeness = products[lag] / counts[lag]
    closest = max(closest, likeness)
    if memory is none and likeness <= 0.5 * closest { memory = lag }
    if products[lag] <= 0.0 {
      reaches = ringing_reaches.map(times => min(times * lag, Span.of(samples).size() / 4))
      ringing = reaches.map(reach => ringing_blur(products, counts, reach)).max() else 1.0
      if ringing > least_ringing * blur { blur = ringing }
      break
    }

    blur += 2.0 * (products[lag] / products[0]).powi(2) * counts[0] / counts[lag]
  }

  (blur, memory else 1)
}

// Bartlett's formula over the lags up to `reach`, less what's still there over as many again. That
// part never dies away, and is left out so that a cycle is ambiguous, and not empty of evidence.
fn ringing_blur(products: [F64], counts: [F64], reach: Size) -> F64 {
  (near, near_pairs) = squared_likeness(products, counts, 1, reach + 1)
  var (far, far_pairs) = squared_likeness(products, counts, reach + 1, 2 * reach + 1)

  // Between short bursts, those lags may all fall in a gap.
  if far_pairs == 0.0 {
    (far, far_pairs) = squared_likeness(products, counts, reach + 1, counts.size)
  }

  if far_pairs == 0.0 { return 1.0 }
  1.0 + 2.0 * (near - far * near_pairs / far_pairs)
}

// Adds up some lags' squared autocorrelations, each weighted by its pairs, and those weights.
fn squared_likeness(products: [F64], counts: [F64], from: Size, to: Size) -> (F64, F64) {
  var total = 0.0, weights = 0.0
  for lag in from..to {
    if counts[lag] <= counts[0] / 16.0 { continue }
    total += (products[lag] / products[0]).powi(2) * counts[0] / counts[lag]
    weights += counts[lag] / counts[0]
  }

  (total, weights)
}

// Adds up the autocorrelations of the power, as far as their first zero. For a lone pulse, that
// gives its width.
fn event_width_of(samples: [F64?]) -> F64 {
  products = lagged_products(terms(samples, value => value * value - 1.0), Plan(2 * samples.size))
  var width = 1.0
  for lag in 1..samples.size {
    if products[lag] <= 0.0 { break }
    width += 2.0 * products[lag] / products[0]
  }

  width
}

// Item k is the sum of values[i] * values[i + k].
fn lagged_products(values: [F64], plan: Plan) -> List<F64> {
  if values.is_empty() { return [] }
  var sums = plan.convolve_lists(values, values.reversed())
  sums.split_off(values.size - 1)
}
