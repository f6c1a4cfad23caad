// Scores leads again, on just the moments that both recorded, and judges them by those scores.
//
// A lead is an offset that might hold a peak which the plain matches don't show at its full height.

part of peaks

// Some leads and the settled peaks, with their new scores.
type Rescored {
  // These overlap enough to contend with a settled peak.
  whole: List<Match> = [],
  // These don't, and can only be pieces.
  partial: List<Match> = [],
}

spec fn are_rescored(peaks: [Match], first: Track, second: Track, options: Options) -> Bool {
  every peak in peaks {
    identical(some(peak), scoring.score_shared(first, second, peak.offset, options))
  }
}

fn Search.score_shared(self, offset: Int) -> Match? {
  scoring.score_shared(@first, @second, offset, @options)
}

// A cycle can have a peak in every period, and scoring them all again would take quadratic time.
fn Search.most_rescored(self) -> Size {
  sizes = (@first.signal.span.size(), @second.signal.span.size())
  if min(sizes.0, sizes.1) == 0 { return 0 }
  4 + 8 * (sizes.0 - sizes.1).abs() / min(sizes.0, sizes.1)
}

fn Search.can_rescore(self, settled: Settled) -> Bool {
  @most_rescored() > 0 and settled.peaks.size <= @most_rescored()
}

// The result is empty if there are no leads.
fn Search.rescore(self, leads: [Match], settled: Settled) -> Rescored {
  claim are_rescored(result.whole, @first, @second, @options)

  if leads.is_empty() { return Rescored {} }
  offsets = Set.of(leads.sorted_by(lead => -lead.score).map(lead => lead.offset)).keys()

  var whole = settled.peaks.filter_map(peak => @score_shared(peak.offset)), partial = List<Match>()
  fullest = settled.peaks.map(peak => peak.overlap).max() else 0
  for offset in offsets.first_items(@most_rescored()) {
    invariant are_rescored(whole, @first, @second, @options)

    found = @score_shared(offset) else continue

    // Two thirds of a score takes about four ninths of its overlap, unless that's one lucky spike.
    if 5 * found.overlap < 2 * fullest {
      partial.push(found)
    } else if edit whole.first_where(each => (each.offset - offset).abs() <= @peak_radius())
        is some(peak) {
      if found.correlation > peak.correlation { peak = found }
    } else {
      whole.push(found)
    }
  }

  Rescored { whole, partial }
}

// Picks those that contend with the best. Of the rest, the pieces of a rival are kept as faint.
fn Search.judge(self, rescored: Rescored, settled: Settled) -> Peaks {
  claim if are_rescored(rescored.whole, @first, @second, @options) {
    are_rescored(result.contending, @first, @second, @options)
  }

  whole = rescored.whole
  best = best_of(whole, @options) else return Peaks {}
  best_peak = if whole.size > 1 {
    @crest_at(best).map(crest => BestPeak(best, crest))
  } else {
    none
  }

  contending = whole.filter(each => {
    is_contender(each, best, @options.ambiguity_margin)
      or (best_peak is some(peak) and @contends_by_its_top(each, peak, settled))
  })

  others = whole.filter(each => not contending.has(each)) + rescored.partial
  Peaks { contending, faint: others.filter(each => rivalry.is_a_piece(each, best)) }
}

// A lead that the trends haven't lowered has been judged at its top already, among the plain peaks.
fn Search.contends_by_its_top(self, peak: Match, best: BestPeak, settled: Settled) -> Bool {
  is_settled = settled.has_peak_near(peak)
  if not (is_settled or @is_lowered(peak)) { return false }
  best.grounds_for(peak, @options, found => @crest_at(found)) is some(grounds)
    and grounds.are_within(if is_settled { :pointed_top } else { :pointed_repeat })
}

fn Search.crest_at(self, peak: Match) -> Crest? {
  if @is_lowered(peak) {
    crest_of(peak, offset => @score_shared(offset))
  } else {
    crest_among(@scored, peak)
  }
}

fn Search.is_lowered(self, peak: Match) -> Bool {
  not (match_among(@scored, peak.offset) is some(plain) and can_stand_in(plain, peak, @options))
}
