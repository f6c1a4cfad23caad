// Scores how convincing two signals' overlap is at each offset.

import ../options { Options }
import ../signal/sliding { Overlap, Signal, Sums }
import ../signal/track { Shared, Track }

// Correlations beyond this count as equally good. An exact copy would otherwise score infinity,
// however little was copied.
const perfect_correlation = 0.999

// An overlap with under this share of its signal's variation is flat, as far as the sums can tell.
const flat_share = 1.0e-10

// Among all their offsets, unrelated recordings can usually line up this many events.
const chance_events = 2.0

// One way to lay a second recording beside a first.
pub data Match {
  // How many samples after the first the second one started. It's negative if it started earlier.
  offset: Int,
  // The number of moments at which both have a sample.
  overlap: Int,
  // Pearson's correlation over those moments, with trends removed.
  correlation: F64,
  // Roughly how many standard deviations the correlation is above what chance would give.
  score: F64,
}

// Returns a match for each offset that can be judged, in order.
pub fn score_offsets(first: Signal, second: Signal, options: Options) -> List<Match> {
  var matches = List<Match>()
  sliding.slide(first, second, (offset, overlap) => {
    if judge(offset, overlap, first, second, options) is some(found) { matches.push(found) }
  })

  matches
}

// Like score_offsets, but quicker, since it may leave out an offset that can't score `least`.
pub fn score_best_offsets(
  first: Signal,
  second: Signal,
  least: F64,
  options: Options,
) -> List<Match> {
  var matches = List<Match>()
  blur = (first.blur * second.blur).sqrt()
  sliding.slide(first, second, (offset, overlap) => {
    // atanh(r) is at most r / sqrt(1 - r^2).
    r = overlap.correlation()
    if r * r * F64(overlap.count) < least * least * blur * (1.0 - r * r) or r <= 0.0 { return }
    if judge(offset, overlap, first, second, options) is some(found) { matches.push(found) }
  })

  matches
}

// Scores one offset on just the moments that both recorded there.
pub fn score_shared(first: Track, second: Track, offset: Int, options: Options) -> Match? {
  claim if result is some(found) { found.offset == offset }

  shared = Shared(first, second, offset, options.trend_radius)
  a = Signal.of_part(shared.first, first.signal, second.signal)
  b = Signal.of_part(shared.second, second.signal, first.signal)
  share = max(
    first.signal.squares_beside(shared.first, shared.from + offset) / F64(first.signal.present),
    second.signal.squares_beside(shared.second, shared.from) / F64(second.signal.present),
  )

  judge(offset, sliding.side_by_side(a.samples, b.samples), a, b, options, share)
}

// The score is Fisher's z statistic. There's none if either signal is flat in the overlap. If the
// signals are only parts, `share` is the most that either has of its recording's variation.
inline fn judge(
  offset: Int,
  overlap: Overlap,
  first: Signal,
  second: Signal,
  options: Options,
  share: F64? = none,
) -> Match? {
  if overlap.count < 2 { return none }
  count = F64(overlap.count)
  a = try Stretch.of(overlap.first, count, first)
  b = try Stretch.of(overlap.second, count, second)
  correlation = overlap.correlation()

  var telling = telling_samples(overlap, correlation, max(first.event_width, second.event_width))
  if options.trust_lone_event {
    // An event that's most of what a recording saw wasn't picked from many, so it counts in full.
    telling += (count - telling) * max(2.0 * (share else max(a.share, b.share)) - 1.0, 0.0).powi(2)
  }

  blur = max((first.blur * second.blur).sqrt(), max(a.blur, b.blur))
  independent = telling / blur
  score = closeness(correlation) * max(independent - 3.0, 0.0).sqrt()
  Match { offset, overlap: overlap.count, correlation, score }
}

// What a correlation adds to a score, apart from the evidence that it rests on.
pub fn closeness(correlation: F64) -> F64 {
  // This is atanh, whose own function takes longer.
  r = correlation.clamp(-perfect_correlation, perfect_correlation)
  0.5 * ((1.0 + r) / (1.0 - r)).ln()
}

// The part of one signal that's in an overlap.
type Stretch {
  // How much it has of the whole signal's variation, which is the sum of squares about the mean.
  share: F64,
  // A quiet stretch may hold only what's left of the trend, which is far smoother than the signal.
  blur: F64,
}

fn Stretch.of(sums: Sums, count: F64, whole: Signal) -> Stretch? {
  variation = sums.squares - sums.values * sums.values / count
  share = variation / F64(whole.present)
  if not (share > flat_share) { return none }

  // The other signal's gaps can hide every step. The blur is then infinite, and the score 0.
  Stretch { share, blur: (2.0 * variation / sums.squared_steps.abs()).sqrt() }
}

// Returns how many samples the correlation rests on. For steady noise that's all of them. If one
// spike meets one spike it's about 3, which scores 0, since any spike matches any other.
//
// That discount fades as more events coincide than chance would line up.
fn telling_samples(overlap: Overlap, correlation: F64, event_width: F64) -> F64 {
  count = F64(overlap.count)

  // This is what the squared products would add up to if both signals were steady noise.
  steady =
    overlap.first.squares * overlap.second.squares * (1.0 + 2.0 * correlation.powi(2)) / count
  if overlap.squared_products <= steady { return count }
  discount = steady / overlap.squared_products
  events = overlap.products.powi(2) / overlap.squared_products / event_width
  count * if events > chance_events { discount.pow(chance_events / events) } else { discount }
}
