// The stage that finds a copy which straightening hid.
//
// Straightening takes something different from each of two places that are the same, and can hide
// one even from the changes. So this looks at the samples as they were recorded.

part of peaks

// Turns are taken over about this many times fewer samples than changes are. A bend has less say in
// a shorter one, and hiss has more.
const turns_per_lag = 5

// Turns are a lead if the share of them that agree, less the share that don't, is this much.
const least_turn_agreement = 0.4

// It only adds rivals: what it finds is faint, unless the pair has a match already.
fn Search.with_hidden_copies(self, take found: Peaks) -> Peaks {
  claim identical(result.contending, old found.contending)
    or are_rescored(result.contending, @first, @second, @options)

  if not (@first.is_straightened() or @second.is_straightened()) { return found }
  settled = @settled(found.contending)
  if not @can_rescore(settled) { return found }
  leads = @turn_leads() + @step_leads(settled)
  if leads.all(lead => settled.has_peak_near(lead)) { return found }

  judged = @judge(@rescore(leads, settled), settled)
  if not settled.is_empty() and judged.contending.any(peak => not settled.has_peak_near(peak)) {
    return Peaks { ..judged, faint: found.faint + judged.faint }
  }

  copies = (judged.contending + judged.faint).filter(
    each => not (settled.has_peak_near(each) or found.faint.has(each))
  )
  found.faint.append(copies)
  found
}

// The peaks in how often the recordings turn the same way.
fn Search.turn_leads(self) -> List<Match> {
  step = @first.lag_with(@second, @short.signal.memory.ceil_div(turns_per_lag))
  (a, b) = (@first.turns(step), @second.turns(step))
  fewest = min(a.count(turn => turn is not none), b.count(turn => turn is not none))
  least = rivalry.least_faint_score(@options)
  var leads = List<Match>()
  sliding.slide_products(a, b, (offset, overlap, products) => {
    if 2 * rivalry.most_pieces * overlap < fewest
        or products < least_turn_agreement * F64(overlap) {
      return
    }

    score = products / F64(overlap).sqrt()
    lead = Match { offset, overlap, correlation: products / F64(overlap), score }
    if overlap > 0 and score >= least { @add_lead(edit leads, lead) }
  })

  @allowed_leads(leads)
}

// A recording that's level between its steps seldom turns, or only by its rounding and hiss. So its
// copies are found by its changes, as they were recorded.
fn Search.step_leads(self, settled: Settled) -> List<Match> {
  lag = @first.lag_with(@second, 1)
  if not are_steps(@recorded_changes_of(@short, lag)) { return [] }
  @leads_between(@recorded_changes_of(@first, lag), @recorded_changes_of(@second, lag), settled)
}
