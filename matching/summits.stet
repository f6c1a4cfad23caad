// Lets a peak contend by the height of its top, where its nearest whole offset falls short.

part of peaks

// A pair that has this many peaks of about one height shares a hum, and not just some ringing.
const least_hum_peaks = 8

// Which peaks may come to a point. Ringing has round ones, but a sharp signal's repeat hasn't, and
// nor has a hum with overtones.
type Pointed = no_peak | repeats | every_peak

// The best of a pair's peaks, with the correlation and score that it has at its top.
type Summit { top: Match, shape: Crest, greatest_rise: F64 }

fn Summit.new(best: Match, shape: Crest) -> Summit {
  Summit { top: raised(best, shape.round_top(shape)), shape, greatest_rise: shape.greatest_rise() }
}

// Whether a peak contends with this one, once both are taken at their tops.
fn Summit.is_rivaled_by(
  self,
  found: Match,
  which: Pointed,
  options: Options,
  crest_at: fn(Match) -> Crest?,
) -> Bool {
  // One that's far from convincing would only gain from the noise on either side of it.
  if found.score * @greatest_rise < options.min_score { return false }
  crest = crest_at(found) else return false
  (round, pointed) =
    (raised(found, crest.round_top(@shape)), raised(found, crest.pointed_top(@shape)))
  is_pointed = match which {
    :no_peak => false
    :repeats => found.score >= options.min_score
      and not rivalry.are_a_cycle(found.offset - @top.offset, F64(@top.overlap))
    :every_peak => true
  }

  // A correlation near 1 sways a score so much that any peak gets the benefit of the doubt there.
  margin = options.ambiguity_margin
  pointed.score >= rivalry.least_contending(@top.score, margin)
    and (rivalry.is_close_behind(round, @top, margin)
      or (is_pointed and pointed.correlation >= (1.0 - margin) * @top.correlation))
}

// Returns the best of the `allowed` matches, and those on other hills that contend with it.
fn plain_peaks(allowed: [Match], scored: [Match], memory: Size, options: Options) -> List<Match> {
  top = best_of(allowed, options) else return []

  // Usually no peak gains by its top, even if that's pointed, and one pass is enough.
  most = contenders(top, :every_peak, allowed, scored, memory, options)
  if most.all(peak => is_contender(peak, top, options.ambiguity_margin)) { return most }
  alike =
    hills.peaks_among(scored, memory, each => is_contender(each, top, options.ambiguity_margin))
  if alike.size >= least_hum_peaks { return most }
  peaks = contenders(top, :repeats, allowed, scored, memory, options)

  // One that rose from among many others is no repeat of the best, but a hum beneath it.
  lowest = peaks
      .filter(peak => not is_contender(peak, top, options.ambiguity_margin))
      .min_by(peak => peak.correlation)
    else return peaks
  crowd =
    hills.peaks_among(scored, memory, each => is_contender(each, lowest, options.ambiguity_margin))
  if crowd.size < least_hum_peaks {
    peaks
  } else {
    contenders(top, :no_peak, allowed, scored, memory, options)
  }
}

fn contenders(
  top: Match,
  which: Pointed,
  allowed: [Match],
  scored: [Match],
  memory: Size,
  options: Options,
) -> List<Match> {
  summit = crest_among(scored, top).map(shape => Summit(top, shape))
  hills.peaks_among(allowed, memory, each => {
    is_contender(each, top, options.ambiguity_margin)
      or (summit is some(best)
        and best.is_rivaled_by(each, which, options, found => crest_among(scored, found)))
  })
}

// `match_at` scores another offset in the way that `found` was scored.
fn crest_of(found: Match, match_at: fn(Int) -> Match?) -> Crest? {
  (before, after) = (try match_at(found.offset - 1), try match_at(found.offset + 1))
  Crest.of(height_of(before), height_of(found), height_of(after))
}

fn height_of(found: Match) -> Height {
  Height { correlation: found.correlation, overlap: F64(found.overlap) }
}

fn crest_among(scored: [Match], found: Match) -> Crest? {
  crest_of(found, offset => match_among(scored, offset))
}

// The match with a higher correlation, and the score that goes with that.
fn raised(found: Match, correlation: F64) -> Match {
  if not (correlation > found.correlation) { return found }
  gain = scoring.closeness(correlation) / scoring.closeness(found.correlation)
  Match { ..found, correlation, score: gain * found.score }
}

// The matches should be in order.
fn match_among(matches: [Match], offset: Int) -> Match? {
  found = try matches.get(matches.partition_point(each => each.offset < offset))
  if found.offset == offset { found } else { none }
}
