// Scores how convincing two signals' overlap is at each offset.

import ../signal/sliding { Overlap, Signal, Sums }

// Correlations beyond this count as equally good. An exact copy would otherwise score infinity,
// however little was copied.
const perfect_correlation = 0.999

// An overlap with under this share of its signal's variation is flat, as far as the sums can tell.
const flat_share = 1.0e-10

// One way to lay a second recording beside a first.
pub data Match {
  // How many samples after the first the second one started. It's negative if it started earlier.
  offset: Int,
  // The number of moments at which both have a sample.
  overlap: Int,
  // Pearson's correlation over those moments, with trends removed.
  correlation: F64,
  // Roughly how many standard deviations the correlation is above what chance would give.
  score: F64,
}

// Returns a match for each offset that can be judged, in order.
pub fn score_offsets(first: Signal, second: Signal) -> List<Match> {
  var matches = List<Match>()
  sliding.slide(first, second, (offset, overlap) => {
    if judge(offset, overlap, first, second) is some(found) { matches.push(found) }
  })

  matches
}

// The score is Fisher's z statistic. There's none if either signal is flat in the overlap.
fn judge(offset: Int, overlap: Overlap, first: Signal, second: Signal) -> Match? {
  if overlap.count < 2 { return none }
  count = F64(overlap.count)
  a = try Stretch.of(overlap.first, count, first)
  b = try Stretch.of(overlap.second, count, second)
  covariation = overlap.products - overlap.first.values * overlap.second.values / count
  correlation = (covariation / (a.variation * b.variation).sqrt()).clamp(-1.0, 1.0)

  blur = max((first.blur * second.blur).sqrt(), max(a.blur, b.blur))
  independent = telling_samples(overlap, correlation, max(a.share, b.share)) / blur
  closeness = correlation.clamp(-perfect_correlation, perfect_correlation).atanh()
  score = closeness * max(independent - 3.0, 0.0).sqrt()
  Match { offset, overlap: overlap.count, correlation, score }
}

// The part of one signal that's in an overlap.
type Stretch {
  // The sum of squares about its mean.
  variation: F64,
  // How much of the whole signal's variation that is.
  share: F64,
  // A quiet stretch may hold only what's left of the trend, which is far smoother than the signal.
  blur: F64,
}

fn Stretch.of(sums: Sums, count: F64, whole: Signal) -> Stretch? {
  variation = sums.squares - sums.values * sums.values / count
  share = variation / F64(whole.present)
  if not (share > flat_share) { return none }

  // The other signal's gaps can hide every step. The blur is then infinite, and the score 0.
  Stretch { variation, share, blur: (2.0 * variation / sums.squared_steps.abs()).sqrt() }
}

// Returns how many samples the correlation rests on. For steady noise that's all of them. If one
// spike meets one spike it's about 3, which scores 0, since any spike matches any other.
//
// That discount fades once the overlap holds most of what one recording saw. Its spike then wasn't
// picked from many, as with the single clap that starts a take.
fn telling_samples(overlap: Overlap, correlation: F64, share: F64) -> F64 {
  count = F64(overlap.count)
  steady =
    overlap.first.squares * overlap.second.squares * (1.0 + 2.0 * correlation.powi(2)) / count
  if overlap.squared_products <= steady { return count }
  discounted = count * steady / overlap.squared_products
  discounted + (count - discounted) * max(2.0 * share - 1.0, 0.0).powi(2)
}
