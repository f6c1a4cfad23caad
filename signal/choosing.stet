// Chooses how closely a recording's drift is followed.
//
// A closer fit always leaves less, since it takes in some of the signal too. So it's only chosen if
// it takes far more than a signal that's this smooth would give up by chance.

part of trend

const gentlest = Bend { order: 1 }
const highest_order = 6

// A bang is this many times as far from the drift as a typical sample.
const least_bang = 15.0

// With fewer spare samples than this, a polynomial may take out nearly everything by chance.
const ample_samples = 20

// The evidence is roughly a chi-square. It has to pass this, and more in a recording of many
// stretches, where each is another chance.
const least_evidence = 15.0
const evidence_per_chance = 6.0

// A recording without its trend, and the bend that was taken out as a part of that.
pub data Detrended { rests: List<F64?>, bend: Bend }

// The largest sample should have a size of 1.
pub fn Detrended.new(samples: [F64?], radius: TrendRadius, bend: Bend) -> Detrended {
  claim has_same_gaps(result.rests, samples)

  Detrended { rests: remove_lines(bend.straighten(samples, radius), radius), bend }
}

fn choose(samples: [F64?], radius: TrendRadius) -> Detrended {
  claim has_same_gaps(result.rests, samples)

  var best = Detrended(samples, radius, Bend {})
  straight_squares = squares_of(best.rests)
  best.consider(samples, radius, gentlest)
  restarting = Bend { ..gentlest, restarts: true }
  if restarting.runs_of(samples, radius) != gentlest.runs_of(samples, radius) {
    best.consider(samples, radius, restarting)
  }

  // One order can add nothing where the next does, as a parabola does to an S.
  for order in 2..=highest_order {
    if order <= best.bend.order + 2 { best.consider(samples, radius, Bend { ..best.bend, order }) }
  }

  // A huge drift has surely left a trace, even if a smooth signal hides that.
  if not is_huge(straight_squares, squares_of(best.rests)) { return best }
  Detrended(samples, radius, Bend { ..best.bend, order: best.bend.order + 1 })
}

// Returns the samples with their bangs missing, if they have any. A bang would drown the evidence
// of a bend that's near it.
fn without_bangs(samples: [F64?], radius: TrendRadius) -> List<F64?>? {
  closest = Bend { order: highest_order }
  sizes = closest.straighten(samples, radius).map(miss => miss.map(value => value.abs()))
  var calm = copy samples
  for stretch in closest.stretches_of(samples, radius) {
    limit =
      least_bang * sliding.rough_median(sizes[stretch.from..stretch.to].filter_map(size => size))
    for at in stretch.from..stretch.to {
      if sizes[at] is some(size) and size > limit { calm[at] = none }
    }
  }

  if calm == samples { none } else { calm }
}

fn Detrended.consider(edit self, samples: [F64?], radius: TrendRadius, bend: Bend) {
  claim identical(self, old self) or has_same_gaps(@rests, samples)

  closer = Detrended(samples, radius, bend)
  if closer.improves_on(self, radius) { self = closer }
}

// The evidence is added up over successive stretches. A warm-up shows in just one, and a bend
// that's lost in the hiss only in very many. That one matters too, since its marks add up likewise.
fn Detrended.improves_on(self, looser: Detrended, radius: TrendRadius) -> Bool {
  gains = @bend.stretches_of(@rests, radius).filter_map(stretch => {
    Gain.of(looser.rests[stretch.from..stretch.to], @rests[stretch.from..stretch.to], @bend, radius)
  })

  // What's left of a huge drift can still be far smoother than the signal, and so seem no evidence.
  ample = gains.filter(gain => gain.spare_samples >= ample_samples)
  if is_huge(ample.sum(gain => gain.before), ample.sum(gain => gain.after)) { return true }

  // A polynomial that follows a step in one stretch makes ripples in the next, and loses in all.
  if not (gains.sum(gain => gain.evidence) > 0.0) { return false }

  var streak = 0.0
  for gain in gains {
    streak = max(0.0, streak + gain.evidence - allowance(@bend, looser.bend, gain.blur))
    if streak > least_evidence + evidence_per_chance * F64(gains.size).ln() { return true }
  }

  false
}

// Whether a fit took out nearly all of the squares.
fn is_huge(before: F64, after: F64) -> Bool { before > 30.0 * after }

// What a closer fit did to one stretch.
type Gain {
  // The sums of the squared rests.
  before: F64,
  after: F64,
  // How many samples there are beyond those that the polynomial could pass through.
  spare_samples: Int,
  // How many samples it takes to say as much of a slow shape as one independent sample would.
  blur: F64,
  evidence: F64,
}

fn Gain.of(looser: [F64?], closer: [F64?], bend: Bend, radius: TrendRadius) -> Gain? {
  before = squares_of(looser)
  after = max(squares_of(closer), F64.epsilon().powi(2) * before)
  spare_samples = closer.count(rest => rest is not none) - 2 - bend.order
  if not (after > 0.0) or spare_samples <= 0 { return none }
  blur = max(1.0, slow_squares_of(closer, radius) / after)

  // Of what a long stretch's polynomial takes in by chance, the lines leave only about this share.
  exposure = min(1.0, 3.5 * F64(scale_of(radius)) / F64(closer.size)).pow(1.5)
  evidence = F64(spare_samples) / blur * (before / after).ln() / exposure
  Gain { before, after, spare_samples, blur, evidence }
}

// How much of a stretch's evidence is put down to chance. A smooth signal gives more, but loses so
// little to the gentlest bend that a mistake there is cheap.
fn allowance(closer: Bend, looser: Bend, blur: F64) -> F64 {
  if closer == gentlest { return blur.sqrt() }
  F64(max(1, closer.order - looser.order)) * (2.0 * blur - 1.0)
}

fn squares_of(rests: [F64?]) -> F64 { sliding.terms(rests, rest => rest * rest).sum() }

// The squares that hiss would have if it had as much slow variation, as sums of neighbors show.
fn slow_squares_of(rests: [F64?], radius: TrendRadius) -> F64 {
  values = sliding.terms(rests, rest => rest)
  widest = min(radius, rests.size.ceil_div(2))
  var most = 0.0
  for parts in [1, 2, 4, 8] {
    most = max(most, values.chunks(widest.ceil_div(parts)).map(chunk => chunk.sum().powi(2)).sum())
  }

  most
}
