// Lets a peak contend by the height of its top, where its nearest whole offset falls short.

part of peaks

// A pair that fits nearly equally on this many hills shares a hum, and not just some ringing.
const least_hum_hills = 8

// The best of a pair's peaks, with the correlation and score that it has at its top.
type Summit { top: Match, shape: Crest, is_of_a_hum: Bool }

fn Summit.new(best: Match, shape: Crest, is_of_a_hum: Bool = false) -> Summit {
  Summit { top: raised(best, shape.round_top(shape)), shape, is_of_a_hum }
}

// Whether a peak contends with this one, once both are taken at their tops.
fn Summit.is_rivaled_by(
  self,
  found: Match,
  options: Options,
  crest_at: fn(Match) -> Crest?,
) -> Bool {
  // One that's far from convincing would only gain from the noise on either side of it.
  if found.score * @shape.greatest_rise() < options.min_score { return false }
  crest = crest_at(found) else return false
  (round, pointed) =
    (raised(found, crest.round_top(@shape)), raised(found, crest.pointed_top(@shape)))

  // Ringing has round peaks. A hum's overtones can point them, and so can a sharp repeat.
  is_a_repeat = found.score >= options.min_score
    and not crests.are_a_cycle(found.offset - @top.offset, F64(@top.overlap))
  likely = if is_a_repeat or @is_of_a_hum { pointed } else { round }

  // A correlation near 1 sways a score so much that any peak gets the benefit of the doubt there.
  pointed.score >= least_contending(@top.score, options.ambiguity_margin)
    and is_close_behind(likely, @top, options.ambiguity_margin)
}

// `match_at` scores another offset in the way that `found` was scored. There's no crest if gaps
// leave an offset on either side with few moments.
fn crest_of(found: Match, match_at: fn(Int) -> Match?) -> Crest? {
  (before, after) = (try match_at(found.offset - 1), try match_at(found.offset + 1))
  if F64(min(before.overlap, after.overlap)) < thin_share * F64(found.overlap) { return none }
  Crest { before: before.correlation, middle: found.correlation, after: after.correlation }
}

fn crest_among(scored: [Match], found: Match) -> Crest? {
  crest_of(found, offset => match_among(scored, offset))
}

// The match with a higher correlation, and the score that goes with that.
fn raised(found: Match, correlation: F64) -> Match {
  if not (correlation > found.correlation) { return found }
  gain = scoring.closeness(correlation) / scoring.closeness(found.correlation)
  Match { ..found, correlation, score: gain * found.score }
}

// The matches should be in order.
fn match_among(matches: [Match], offset: Int) -> Match? {
  found = try matches.get(matches.partition_point(each => each.offset < offset))
  if found.offset == offset { found } else { none }
}

// Returns the best of the `allowed` matches, and those on other hills that contend with it.
fn plain_peaks(allowed: [Match], scored: [Match], memory: Size, options: Options) -> List<Match> {
  top = top_of(allowed, options) else return []
  hills = hilltops(scored, memory, each => is_contender(each, top, options.ambiguity_margin))
  summit = crest_among(scored, top).map(shape => Summit(top, shape, hills.size >= least_hum_hills))
  hilltops(allowed, memory, each => {
    is_contender(each, top, options.ambiguity_margin)
      or (summit is some(best)
        and best.is_rivaled_by(each, options, found => crest_among(scored, found)))
  })
}
