// Picks the peaks that contend with a pair's best one, as they are or by the height of their tops.
//
// A top is higher if its peak comes to a point than if it's round, and a crest can't show which it
// is. So each match is given the grounds on which it would contend, and what the pair shares
// decides which grounds are good enough.

part of peaks

// A pair that has this many peaks of about one height shares a hum, and not just some ringing.
const least_hum_peaks = 8

// Why a match contends with the best one. Each supposes more than those before it.
type Grounds =
  | as_it_is
  // Its top does, even if that's round, as it is where a signal rings.
  | round_top
  // Its top does if that's pointed, and it looks like a repeat: it's convincing, and far away.
  | pointed_repeat
  // Its top does if that's pointed.
  | pointed_top

fn Grounds.are_within(self, weakest: Grounds) -> Bool { Int(self) <= Int(weakest) }

// The best of a pair's peaks. It's raised to the correlation and score that it has at its top.
type BestPeak { raised: Match, crest: Crest, greatest_rise: F64 }

fn BestPeak.new(best: Match, crest: Crest) -> BestPeak {
  BestPeak {
    raised: raised_to(crest.round_top(crest), best),
    crest,
    greatest_rise: crest.greatest_rise(),
  }
}

// The grounds on which a match contends with this one, once both are taken at their tops.
fn BestPeak.grounds_for(
  self,
  found: Match,
  options: Options,
  crest_at: fn(Match) -> Crest?,
) -> Grounds? {
  // One that's far from convincing would only gain from the noise on either side of it.
  if found.score * @greatest_rise < options.min_score { return none }
  crest = try crest_at(found)
  round = raised_to(crest.round_top(@crest), found)
  pointed = raised_to(crest.pointed_top(@crest), found)

  // A correlation near 1 sways a score so much that any peak gets the benefit of the doubt there.
  margin = options.ambiguity_margin
  if not (pointed.score >= rivalry.least_contending(@raised.score, margin)) { return none }
  if rivalry.is_close_behind(round, @raised, margin) { return :round_top }
  if not (pointed.correlation >= (1.0 - margin) * @raised.correlation) { return none }
  is_repeat = found.score >= options.min_score
    and not rivalry.are_a_cycle(found.offset - @raised.offset, F64(@raised.overlap))
  if is_repeat { :pointed_repeat } else { :pointed_top }
}

// Returns the best of the `allowed` matches, and those on other hills that contend with it.
fn plain_peaks(allowed: [Match], scored: [Match], memory: Size, options: Options) -> List<Match> {
  best = best_of(allowed, options) else return []
  margin = options.ambiguity_margin
  best_peak = crest_among(scored, best).map(crest => BestPeak(best, crest))
  grounds = allowed.map(each => {
    if is_contender(each, best, margin) { return some(Grounds.as_it_is) }
    (try best_peak).grounds_for(each, options, found => crest_among(scored, found))
  })

  contest = Contest { best, allowed, grounds, scored, memory, margin }
  contest.peaks_on(contest.weakest_grounds())
}

type Contest {
  best: Match,
  // The matches that may win, and the grounds that each has, if any.
  allowed: [Match],
  grounds: [Grounds?],
  // Those that are ruled out are here too, since they can show that there's a hum.
  scored: [Match],
  memory: Size,
  margin: F64,
}

// The weakest grounds that are good enough in this pair.
fn Contest.weakest_grounds(self) -> Grounds {
  // Usually there's nothing to decide, since no match has such grounds or none of those is a peak.
  if not @grounds.any(each => each is some(:pointed_repeat | :pointed_top)) { return :round_top }
  if @lowest_raised(:pointed_top) is none { return :pointed_top }

  // A hum with overtones comes to a point in every period.
  if @is_one_of_a_hum(@best) { return :pointed_top }

  // So does a sharp signal's repeat. But a peak that rose from among many others is no repeat of
  // the best. It's a hum beneath it.
  if @lowest_raised(:pointed_repeat) is some(peak) and @is_one_of_a_hum(peak) {
    :round_top
  } else {
    :pointed_repeat
  }
}

fn Contest.peaks_on(self, weakest: Grounds) -> List<Match> {
  hills.peaks_among(@allowed, @memory, (at, _) => {
    @grounds[at] is some(grounds) and grounds.are_within(weakest)
  })
}

// The lowest of the peaks that would contend on these grounds, but only by their tops.
fn Contest.lowest_raised(self, weakest: Grounds) -> Match? {
  @peaks_on(weakest)
    .filter(peak => not is_contender(peak, @best, @margin))
    .min_by(peak => peak.correlation)
}

fn Contest.is_one_of_a_hum(self, peak: Match) -> Bool {
  hills.peaks_among(@scored, @memory, (_, each) => is_contender(each, peak, @margin)).size
    >= least_hum_peaks
}

// `match_at` scores another offset in the way that `found` was scored.
fn crest_of(found: Match, match_at: fn(Int) -> Match?) -> Crest? {
  (before, after) = (try match_at(found.offset - 1), try match_at(found.offset + 1))
  Crest.of(height_of(before), height_of(found), height_of(after))
}

fn height_of(found: Match) -> Height {
  Height { correlation: found.correlation, overlap: F64(found.overlap) }
}

fn crest_among(scored: [Match], found: Match) -> Crest? {
  crest_of(found, offset => match_among(scored, offset))
}

// The match with a higher correlation, and the score that goes with that.
fn raised_to(correlation: F64, found: Match) -> Match {
  if not (correlation > found.correlation) { return found }
  gain = scoring.closeness(correlation) / scoring.closeness(found.correlation)
  Match { ..found, correlation, score: gain * found.score }
}
