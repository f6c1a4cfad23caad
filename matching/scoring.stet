// Scores how convincing two signals' overlap is at each offset.

import ../options { Options }
import ../signal/sliding { Overlap, Signal, Sums }

// Correlations beyond this count as equally good. An exact copy would otherwise score infinity,
// however little was copied.
const perfect_correlation = 0.999

// An overlap with under this share of its signal's variation is flat, as far as the sums can tell.
const flat_share = 1.0e-10

// Among all their offsets, unrelated recordings can usually line up this many events.
const chance_events = 2.0

// One way to lay a second recording beside a first.
pub data Match {
  // How many samples after the first the second one started. It's negative if it started earlier.
  offset: Int,
  // The number of moments at which both have a sample.
  overlap: Int,
  // Pearson's correlation over those moments, with trends removed.
  correlation: F64,
  // Roughly how many standard deviations the correlation is above what chance would give.
  score: F64,
}

// Returns a match for each offset that can be judged, in order.
pub fn score_offsets(first: Signal, second: Signal, options: Options) -> List<Match> {
  var matches = List<Match>()
  sliding.slide(first, second, (offset, overlap) => {
    if judge(offset, overlap, first, second, options) is some(found) { matches.push(found) }
  })

  matches
}

// The score is Fisher's z statistic. There's none if either signal is flat in the overlap.
fn judge(offset: Int, overlap: Overlap, first: Signal, second: Signal, options: Options) -> Match? {
  if overlap.count < 2 { return none }
  count = F64(overlap.count)
  a = try Stretch.of(overlap.first, count, first)
  b = try Stretch.of(overlap.second, count, second)
  covariation = overlap.products - overlap.first.values * overlap.second.values / count
  correlation = (covariation / (a.variation * b.variation).sqrt()).clamp(-1.0, 1.0)

  var telling = telling_samples(overlap, correlation, max(first.event_width, second.event_width))
  if options.trust_lone_event {
    // An event that's most of what a recording saw wasn't picked from many, so it counts in full.
    telling += (count - telling) * max(2.0 * max(a.share, b.share) - 1.0, 0.0).powi(2)
  }

  blur = max((first.blur * second.blur).sqrt(), max(a.blur, b.blur))
  independent = telling / blur
  closeness = correlation.clamp(-perfect_correlation, perfect_correlation).atanh()
  score = closeness * max(independent - 3.0, 0.0).sqrt()
  Match { offset, overlap: overlap.count, correlation, score }
}

// The part of one signal that's in an overlap.
type Stretch {
  // The sum of squares about its mean.
  variation: F64,
  // How much of the whole signal's variation that is.
  share: F64,
  // A quiet stretch may hold only what's left of the trend, which is far smoother than the signal.
  blur: F64,
}

fn Stretch.of(sums: Sums, count: F64, whole: Signal) -> Stretch? {
  variation = sums.squares - sums.values * sums.values / count
  share = variation / F64(whole.present)
  if not (share > flat_share) { return none }

  // The other signal's gaps can hide every step. The blur is then infinite, and the score 0.
  Stretch { variation, share, blur: (2.0 * variation / sums.squared_steps.abs()).sqrt() }
}

// Returns how many samples the correlation rests on. For steady noise that's all of them. If one
// spike meets one spike it's about 3, which scores 0, since any spike matches any other.
//
// That discount fades as more events coincide than chance would line up.
fn telling_samples(overlap: Overlap, correlation: F64, event_width: F64) -> F64 {
  count = F64(overlap.count)

  // This is what the squared products would add up to if both signals were steady noise.
  steady =
    overlap.first.squares * overlap.second.squares * (1.0 + 2.0 * correlation.powi(2)) / count
  if overlap.squared_products <= steady { return count }
  discount = steady / overlap.squared_products
  events = overlap.products.powi(2) / overlap.squared_products / event_width
  count * if events > chance_events { discount.pow(chance_events / events) } else { discount }
}
