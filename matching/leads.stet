// The stage that finds the peaks which a pair's trends have lowered or hidden.
//
// Each recording's trend takes in what happened while the other wasn't recording. That can lower
// one of two equal peaks, or wipe it out. So the offsets that might hold such a peak, which are
// called leads, are scored again on just the moments that both recorded.

part of peaks

// Every lead is one more chance for unrelated spikes to match. So where no plain peak convinces, it
// takes this many times the least score for a lead to.
const lone_lead_factor = 2.0

// Changes that match this closely are a lead, whatever they score.
const copy_correlation = 0.98

// Changes are those of steps if they're this spiky. Steady noise has 3.
const least_spikiness = 5.0

// Returns the plain peaks, unless a lead shows them to be wrong.
fn Search.with_lowered_peaks(self) -> Peaks {
  claim identical(result.contending, @plain)
    or are_rescored(result.contending, @first, @second, @options)

  (settled, known) = (@settled(@plain), @allowed_leads(@scope.known))
  rescored = @rescore(@lowered_leads(known, settled), settled)
  best = best_of(rescored.whole, @options) else return Peaks { contending: @plain }
  judged = @judge(rescored, settled)
  needed = @options.min_score
    * if settled.is_empty() and known.is_empty() { lone_lead_factor } else { 1.0 }
  if best.score < needed {
    return Peaks { contending: @plain, faint: judged.contending + judged.faint }
  }

  margin = @options.ambiguity_margin
  is_nothing_new = judged.contending.all(peak => settled.has_peak_as_high_as(peak, margin))
  if is_nothing_new { Peaks { ..judged, contending: @plain } } else { judged }
}

// The offsets at which the trends may have lowered a peak, starting with the `known` ones.
fn Search.lowered_leads(self, known: [Match], settled: Settled) -> List<Match> {
  if not @can_rescore(settled) { return [] }
  (known + @change_leads(settled) + @lesser_leads()).filter(
    lead => not settled.has_peak_as_high_as(lead, @options.ambiguity_margin)
  )
}

// The peaks among the plain matches, even those that fall well short of the best.
fn Search.lesser_leads(self) -> List<Match> {
  matches = inside(@scope.allowed, @scored)
  best = best_of(matches, @options) else return []
  hills.peaks_among(matches, @short.signal.memory, (_, each) => is_lead(each, best, @options))
}

// The peaks in how well the recordings' changes match, which no trend can hide.
fn Search.change_leads(self, settled: Settled) -> List<Match> {
  @leads_between(@changes_of(@first), @changes_of(@second), settled)
}

fn Search.leads_between(self, a: Signal, b: Signal, settled: Settled) -> List<Match> {
  least = rivalry.least_faint_score(@options)
  matches = scoring.score_best_offsets(a, b, least, @options)
  best = inside(@scope.allowed, matches).max_by(each => each.score) else return []
  closest = if are_steps(a) and are_steps(b) {
    as_close_as(settled, matches)
  } else {
    copy_correlation
  }

  var leads = List<Match>()
  for each in matches {
    // A piece of a smooth signal scores low, even if it's an exact copy. It may also have only half
    // as many changes as samples.
    is_copy = each.correlation >= closest
      and 2 * rivalry.most_pieces * each.overlap >= min(a.present, b.present)
    if is_copy or is_lead(each, best, @options) { @add_lead(edit leads, each) }
  }

  @allowed_leads(leads)
}

// A few steps score low however well they match, and hiss keeps them from being exact copies. So
// their changes are a lead if they match nearly as closely as at a settled peak.
fn as_close_as(settled: Settled, changes: [Match]) -> F64 {
  closest =
    changes.filter(each => settled.has_peak_near(each)).map(each => each.correlation).max() else 1.0
  max(0.9 * closest, 0.5)
}

fn are_steps(changes: Signal) -> Bool { changes.spikiness() >= least_spikiness }

// Straightening would tie the changes of a short burst to its ends.
fn Search.changes_of(self, track: Track) -> Signal {
  if @burst_size() is not none { return @recorded_changes_of(track, @lag) }
  Signal.of_changes(track.changes(@lag, @options.trend_radius), @short.signal)
}

fn Search.recorded_changes_of(self, track: Track, lag: Size) -> Signal {
  Signal.of_changes(track.recorded_changes(lag), @short.signal)
}

// They come in order, and just the closest fit on each peak is kept.
fn Search.add_lead(self, edit leads: List<Match>, lead: Match) {
  if leads.last() is some(last) and lead.offset - last.offset <= @peak_radius() {
    if lead.correlation <= last.correlation { return }
    _ = leads.pop()
  }

  leads.push(lead)
}

// Scoring a lead takes time in proportion to its overlap. So the longer that is, the less often
// chance may give its score.
fn is_lead(candidate: Match, best: Match, options: Options) -> Bool {
  candidate.score >= rivalry.least_faint_score(options)
    and candidate.correlation >= 0.5 * best.correlation
    and candidate.score.powi(2) >= 2.5 * F64(candidate.overlap).ln()
}
