// Finds the peaks that a pair's trends have lowered or hidden.
//
// Each recording's trend takes in what happened while the other wasn't recording. That can lower
// one of two equal peaks, or wipe it out. So the offsets that might hold such a peak, which are
// called leads, are scored again on just the moments that both recorded.

part of peaks

// Every lead is one more chance for unrelated spikes to match. So where no plain peak convinces, it
// takes this many times the least score for a lead to.
const lone_lead_factor = 2.0

// Changes that match this closely are a lead, whatever they score.
const copy_correlation = 0.98

// Turns are taken over about this many times fewer samples than changes are. A bend has less say in
// a shorter one, and hiss has more.
const turns_per_lag = 5

// Turns are a lead if the share of them that agree, less the share that don't, is this much.
const least_turn_agreement = 0.4

// Changes are those of steps if they're this spiky. Steady noise has 3.
const least_spikiness = 5.0

type Search {
  first: read Track,
  second: read Track,
  // Whichever has fewer samples.
  short: read Track,
  // Changes are taken over this many samples.
  lag: Size,
  // The peaks that are known so far, or none if they don't convince. Plain ones are in order.
  settled: [Match],
  options: Options,
  allowed: Window = anywhere,
  // The allowed matches that a wider search found.
  known: [Match] = [],
  // Every offset's plain match, in order.
  scored: [Match] = [],
}

// Offsets that are no further apart than this are one peak. Gaps can make the lag longer than a
// whole period.
fn Search.reach(self) -> Size { @short.signal.memory }

// Returns the pair's peaks, and its faint ones. `plain` has the peaks among `scored`, in order,
// and they stand unless a lead shows them to be wrong.
fn follow_leads(
  first: Track,
  second: Track,
  scored: [Match],
  plain: [Match],
  options: Options,
  scope: Scope,
) -> (List<Match>, List<Match>) {
  // It never mixes the two kinds of score in one pair's peaks.
  claim identical(result.0, plain) or are_rescored(result.0, first, second, options)

  short = if second.signal.present <= first.signal.present { second } else { first }

  // Over a shorter lag, a smooth signal's changes would be mostly hiss.
  lag = first.lag_with(second, short.signal.memory)
  search = Search {
    first,
    second,
    short,
    lag,
    settled: if_convincing(plain, options),
    options,
    allowed: scope.allowed,
    scored,
  }

  known = search.allowed_leads(scope.known)
  var (peaks, faint) = Search { ..search, known }.follow(inside(scope.allowed, scored), plain)
  if first.is_straightened() or second.is_straightened() {
    (peaks, faint) =
      Search { ..search, settled: if_convincing(peaks, options) }.with_copies(peaks, faint)
  }

  if if_convincing(peaks, options).is_empty() {
    (peaks, faint)
  } else {
    (search.undisplaced(peaks), faint)
  }
}

fn if_convincing(peaks: [Match], options: Options) -> [Match] {
  is_matched =
    peaks.any(peak => peak.overlap >= options.min_overlap and peak.score >= options.min_score)
  if is_matched { peaks } else { [] }
}

fn Search.follow(self, matches: [Match], plain: [Match]) -> (List<Match>, List<Match>) {
  claim identical(result.0, plain) or are_rescored(result.0, @first, @second, @options)

  (whole, partial) = @rescored(matches)
  (peaks, pieces) = @contenders_and_pieces(whole, partial)
  best = best_of(whole, @options) else return (plain, [])
  needed = @options.min_score
    * if @settled.is_empty() and @known.is_empty() { lone_lead_factor } else { 1.0 }
  if best.score < needed { return (plain, peaks + pieces) }
  if peaks.all(peak => @is_accounted_for(peak)) { (plain, pieces) } else { (peaks, pieces) }
}

// Straightening takes something different from each of two places that are the same, and can hide
// one even from the changes. So this looks at the samples as they were recorded. It only adds
// rivals: what it finds is faint, unless the pair has a match already.
fn Search.with_copies(self, known: [Match], faint: [Match]) -> (List<Match>, List<Match>) {
  claim identical(result.0, known) or are_rescored(result.0, @first, @second, @options)

  if @settled.size > @limit() { return (known, faint) }
  leads = @turn_leads() + @step_leads()
  if leads.all(lead => @is_settled(lead)) { return (known, faint) }
  (whole, partial) = @scored_again(leads)
  (peaks, pieces) = @contenders_and_pieces(whole, partial)
  if not (@settled.is_empty() or peaks.all(peak => @is_settled(peak))) {
    return (peaks, faint + pieces)
  }

  (known, faint + (peaks + pieces).filter(each => not (@is_settled(each) or faint.has(each))))
}

fn Search.contenders_and_pieces(
  self,
  whole: [Match],
  partial: [Match],
) -> (List<Match>, List<Match>) {
  claim if are_rescored(whole, @first, @second, @options) {
    are_rescored(result.0, @first, @second, @options)
  }

  best = best_of(whole, @options) else return ([], [])
  best_peak = if whole.size > 1 {
    @crest_at(best).map(crest => BestPeak(best, crest))
  } else {
    none
  }

  peaks = whole.filter(each => {
    is_contender(each, best, @options.ambiguity_margin)
      or (best_peak is some(peak) and @rises_to(peak, each))
  })

  others = whole.filter(each => not peaks.has(each)) + partial
  (peaks, others.filter(each => rivalry.is_a_piece(each, best)))
}

// A lead that the trends haven't lowered has been judged at its top already, among the plain peaks.
fn Search.rises_to(self, best: BestPeak, peak: Match) -> Bool {
  if not (@is_settled(peak) or @is_lowered(peak)) { return false }
  weakest: Grounds = if @is_settled(peak) { :pointed_top } else { :pointed_repeat }
  best.grounds_for(peak, @options, found => @crest_at(found)) is some(grounds)
    and grounds.are_within(weakest)
}

fn Search.crest_at(self, peak: Match) -> Crest? {
  if @is_lowered(peak) {
    crest_of(peak, offset => @score(offset))
  } else {
    crest_among(@scored, peak)
  }
}

fn Search.is_lowered(self, peak: Match) -> Bool {
  not (match_among(@scored, peak.offset) is some(plain) and can_stand_in(plain, peak, @options))
}

// How many peaks are scored again. A cycle can have one in every period, and scoring them all would
// take quadratic time.
fn Search.limit(self) -> Size {
  sizes = (@first.signal.span.size(), @second.signal.span.size())
  if min(sizes.0, sizes.1) == 0 { return 0 }
  4 + 8 * (sizes.0 - sizes.1).abs() / min(sizes.0, sizes.1)
}

// Scores the leads and the settled peaks on their shared moments. The second list has the leads
// that overlap too little to contend with a settled peak. Both are empty if there are no leads.
fn Search.rescored(self, matches: [Match]) -> (List<Match>, List<Match>) {
  claim are_rescored(result.0, @first, @second, @options)

  if @limit() == 0 or @settled.size > @limit() { return ([], []) }
  @scored_again(
    (@known + @change_leads() + @lesser_leads(matches)).filter(lead => not @is_accounted_for(lead))
  )
}

fn Search.scored_again(self, leads: [Match]) -> (List<Match>, List<Match>) {
  claim are_rescored(result.0, @first, @second, @options)

  if leads.is_empty() { return ([], []) }
  offsets = Set.of(leads.sorted_by(lead => -lead.score).map(lead => lead.offset)).keys()

  var whole = @settled.filter_map(peak => @score(peak.offset)), partial = List<Match>()
  fullest = @settled.map(peak => peak.overlap).max() else 0
  for offset in offsets.first_items(@limit()) {
    invariant are_rescored(whole, @first, @second, @options)

    found = @score(offset) else continue

    // Two thirds of a score takes about four ninths of its overlap, unless that's one lucky spike.
    if 5 * found.overlap < 2 * fullest {
      partial.push(found)
    } else if edit whole.first_where(each => (each.offset - offset).abs() <= @reach())
        is some(peak) {
      if found.correlation > peak.correlation { peak = found }
    } else {
      whole.push(found)
    }
  }

  (whole, partial)
}

spec fn are_rescored(peaks: [Match], first: Track, second: Track, options: Options) -> Bool {
  every peak in peaks {
    identical(some(peak), scoring.score_shared(first, second, peak.offset, options))
  }
}

fn Search.score(self, offset: Int) -> Match? {
  scoring.score_shared(@first, @second, offset, @options)
}

// Whether this is only a settled peak again, with no sign that the trends have lowered it.
fn Search.is_accounted_for(self, found: Match) -> Bool {
  @settled.get(@settled.partition_point(each => each.offset < found.offset - @reach()))
      is some(peak)
    and peak.offset <= found.offset + @reach()
    and rivalry.is_nearly_as_high(peak.score, found.score, @options.ambiguity_margin)
}

fn Search.is_settled(self, found: Match) -> Bool {
  @settled.any(peak => (peak.offset - found.offset).abs() <= @reach())
}

// The peaks that the trends may have lowered.
fn Search.lesser_leads(self, matches: [Match]) -> List<Match> {
  best = best_of(matches, @options) else return []
  hills.peaks_among(matches, @short.signal.memory, (_, each) => is_lead(each, best, @options))
}

// The peaks in how well the recordings' changes match, which no trend can hide.
fn Search.change_leads(self) -> List<Match> {
  @leads_between(@changes_of(@first), @changes_of(@second))
}

fn Search.leads_between(self, a: Signal, b: Signal) -> List<Match> {
  least = rivalry.least_faint_score(@options)
  matches = scoring.score_best_offsets(a, b, least, @options)
  best = inside(@allowed, matches).max_by(each => each.score) else return []
  closest = if are_steps(a) and are_steps(b) {
    @as_close_as_settled(matches)
  } else {
    copy_correlation
  }

  var leads = List<Match>()
  for each in matches {
    // A piece of a smooth signal scores low, even if it's an exact copy. It may also have only half
    // as many changes as samples.
    is_copy = each.correlation >= closest
      and 2 * rivalry.most_pieces * each.overlap >= min(a.present, b.present)
    if is_copy or is_lead(each, best, @options) { @add_lead(edit leads, each) }
  }

  @allowed_leads(leads)
}

// A few steps score low however well they match, and hiss keeps them from being exact copies. So
// their changes are a lead if they match nearly as closely as at a settled peak.
fn Search.as_close_as_settled(self, changes: [Match]) -> F64 {
  settled = changes.filter(each => @is_settled(each)).map(each => each.correlation).max() else 1.0
  max(0.9 * settled, 0.5)
}

fn are_steps(changes: Signal) -> Bool { changes.spikiness() >= least_spikiness }

// Straightening would tie the changes of a short burst to its ends.
fn Search.changes_of(self, track: Track) -> Signal {
  if @burst_size() is not none { return @recorded_changes_of(track, @lag) }
  Signal.of_changes(track.changes(@lag, @options.trend_radius), @short.signal)
}

// The peaks in how often the recordings turn the same way.
fn Search.turn_leads(self) -> List<Match> {
  step = @first.lag_with(@second, @short.signal.memory.ceil_div(turns_per_lag))
  (a, b) = (@first.turns(step), @second.turns(step))
  fewest = min(a.count(turn => turn is not none), b.count(turn => turn is not none))
  least = rivalry.least_faint_score(@options)
  var leads = List<Match>()
  sliding.slide_products(a, b, (offset, overlap, products) => {
    if 2 * rivalry.most_pieces * overlap < fewest
        or products < least_turn_agreement * F64(overlap) {
      return
    }

    score = products / F64(overlap).sqrt()
    lead = Match { offset, overlap, correlation: products / F64(overlap), score }
    if overlap > 0 and score >= least { @add_lead(edit leads, lead) }
  })

  @allowed_leads(leads)
}

// A recording that's level between its steps seldom turns, or only by its rounding and hiss. So its
// copies are found by its changes, as they were recorded.
fn Search.step_leads(self) -> List<Match> {
  lag = @first.lag_with(@second, 1)
  if not are_steps(@recorded_changes_of(@short, lag)) { return [] }
  @leads_between(@recorded_changes_of(@first, lag), @recorded_changes_of(@second, lag))
}

fn Search.recorded_changes_of(self, track: Track, lag: Size) -> Signal {
  Signal.of_changes(track.recorded_changes(lag), @short.signal)
}

// They come in order, and just the closest fit on each peak is kept.
fn Search.add_lead(self, edit leads: List<Match>, lead: Match) {
  if leads.last() is some(last) and lead.offset - last.offset <= @reach() {
    if lead.correlation <= last.correlation { return }
    _ = leads.pop()
  }

  leads.push(lead)
}

// Scoring a lead takes time in proportion to its overlap. So the longer that is, the less often
// chance may give its score.
fn is_lead(candidate: Match, best: Match, options: Options) -> Bool {
  candidate.score >= rivalry.least_faint_score(options)
    and candidate.correlation >= 0.5 * best.correlation
    and candidate.score.powi(2) >= 2.5 * F64(candidate.overlap).ln()
}
