// Finds the peaks that a pair's trends have lowered or hidden.
//
// Each recording's trend takes in what happened while the other wasn't recording. That can lower
// one of two equal peaks, or wipe it out. So the offsets that might hold such a peak, which are
// called leads, are scored again on just the moments that both recorded.

part of peaks

// Every lead is one more chance for unrelated spikes to match. So where no plain peak convinces, it
// takes this many times the least score for a lead to.
const lone_lead_factor = 2.0

// Changes that match this closely are a lead, whatever they score.
const copy_correlation = 0.98

type Search {
  first: read Track,
  second: read Track,
  // Whichever has fewer samples.
  short: read Track,
  // Changes are taken over this many samples, and offsets that are no further apart are one peak.
  lag: Size,
  // The plain peaks in order, or none if they don't convince.
  settled: [Match],
  options: Options,
}

// Returns the pair's peaks, and its faint ones. `plain` has the peaks among `matches`, in order,
// and they stand unless a lead shows them to be wrong.
fn follow_leads(
  first: Track,
  second: Track,
  matches: [Match],
  plain: [Match],
  options: Options,
) -> (List<Match>, List<Match>) {
  // It never mixes the two kinds of score in one pair's peaks.
  claim identical(result.0, plain) or are_rescored(result.0, first, second, options)

  is_matched =
    plain.any(peak => peak.overlap >= options.min_overlap and peak.score >= options.min_score)
  short = if second.signal.present <= first.signal.present { second } else { first }

  // Over a shorter lag, a smooth signal's changes would be mostly hiss.
  lag = first.lag_with(second, short.signal.memory)
  search = Search {
    first,
    second,
    short,
    lag,
    settled: if is_matched { plain } else { [] },
    options,
  }

  (whole, partial) = search.rescored(matches)
  top = top_of(whole, options) else return (plain, [])
  peaks = whole.filter(each => is_contender(each, top, options.ambiguity_margin))
  pieces = (
    whole.filter(each => not is_contender(each, top, options.ambiguity_margin)) + partial
  ).filter(each => is_a_piece(each, top))

  needed = if is_matched { options.min_score } else { lone_lead_factor * options.min_score }
  if top.score < needed { return (plain, peaks + pieces) }
  if peaks.all(peak => search.is_accounted_for(peak)) { (plain, pieces) } else { (peaks, pieces) }
}

// Scores the leads and the settled peaks on their shared moments. The second list has the leads
// that overlap too little to contend with a settled peak. Both are empty if there are no leads.
fn Search.rescored(self, matches: [Match]) -> (List<Match>, List<Match>) {
  claim are_rescored(result.0, @first, @second, @options)

  // A cycle can have a peak in every period, and scoring them all would take quadratic time.
  sizes = (@first.signal.span.size(), @second.signal.span.size())
  if min(sizes.0, sizes.1) == 0 { return ([], []) }
  limit = 4 + 8 * (sizes.0 - sizes.1).abs() / min(sizes.0, sizes.1)
  if @settled.size > limit { return ([], []) }

  leads = (@change_leads() + @lesser_leads(matches)).filter(lead => not @is_accounted_for(lead))
  if leads.is_empty() { return ([], []) }
  offsets = Set.of(leads.sorted_by(lead => -lead.score).map(lead => lead.offset)).keys()

  var whole = @settled.filter_map(peak => @score(peak.offset)), partial = List<Match>()
  fullest = @settled.map(peak => peak.overlap).max() else 0
  for offset in offsets.first_items(limit) {
    invariant are_rescored(whole, @first, @second, @options)

    found = @score(offset) else continue

    // Two thirds of a score takes about four ninths of its overlap, unless that's one lucky spike.
    if 5 * found.overlap < 2 * fullest {
      partial.push(found)
    } else if edit whole.first_where(each => (each.offset - offset).abs() <= @lag) is some(peak) {
      if found.correlation > peak.correlation { peak = found }
    } else {
      whole.push(found)
    }
  }

  (whole, partial)
}

spec fn are_rescored(peaks: [Match], first: Track, second: Track, options: Options) -> Bool {
  every peak in peaks {
    identical(some(peak), scoring.score_shared(first, second, peak.offset, options))
  }
}

fn Search.score(self, offset: Int) -> Match? {
  scoring.score_shared(@first, @second, offset, @options)
}

// Whether this is only a settled peak again, with no sign that the trends have lowered it.
fn Search.is_accounted_for(self, found: Match) -> Bool {
  @settled.get(@settled.partition_point(each => each.offset < found.offset - @lag)) is some(peak)
    and peak.offset <= found.offset + @lag
    and is_nearly_as_high(peak.score, found.score, @options.ambiguity_margin)
}

// The peaks that the trends may have lowered.
fn Search.lesser_leads(self, matches: [Match]) -> List<Match> {
  top = top_of(matches, @options) else return []
  hilltops(matches, @short.signal.memory, each => is_lead(each, top, @options))
}

// The peaks in how well the recordings' changes match, which no trend can hide.
fn Search.change_leads(self) -> List<Match> {
  a = Signal.of_changes(@first.changes(@lag, @options.trend_radius), @short.signal)
  b = Signal.of_changes(@second.changes(@lag, @options.trend_radius), @short.signal)
  least = least_contending(@options.min_score, @options.ambiguity_margin)
  matches = scoring.score_best_offsets(a, b, least, @options)
  top = matches.max_by(each => each.score) else return []
  var leads = List<Match>()
  for each in matches {
    // A piece of a smooth signal scores low, even if it's an exact copy. It may also have only half
    // as many changes as samples.
    is_copy = each.correlation >= copy_correlation
      and 2 * most_pieces * each.overlap >= min(a.present, b.present)
    if not (is_copy or is_lead(each, top, @options)) { continue }

    if leads.last() is some(last) and each.offset - last.offset <= @lag {
      if each.correlation <= last.correlation { continue }
      _ = leads.pop()
    }

    leads.push(each)
  }

  leads
}

// Scoring a lead takes time in proportion to its overlap. So the longer that is, the less often
// chance may give its score.
fn is_lead(candidate: Match, top: Match, options: Options) -> Bool {
  candidate.score >= least_contending(options.min_score, options.ambiguity_margin)
    and candidate.correlation >= 0.5 * top.correlation
    and candidate.score.powi(2) >= 2.5 * F64(candidate.overlap).ln()
}
