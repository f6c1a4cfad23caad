// Straightens a drift that bends, by fitting polynomials to long pieces of it.
//
// Beside an end or a gap, a straight trend leaves a mark of the bend, and such marks match one
// another. But a polynomial also takes in some of a short or smooth signal, so a recording is only
// straightened as far as it shows the need.

import ../options { TrendRadius }
import ./polynomial
import ./sliding { Span }
import ./trend

// A piece is up to this many radii long.
const piece_radii = 12

// A piece's polynomial has one more degree for each this many radii.
const radii_per_degree = 6

// Beyond a cubic, each degree takes this many samples. A polynomial that nearly passed through a
// short burst would leave the same ripple in every one, and those match where the gaps line up.
const samples_per_degree = 4

// A drift is followed across a gap of under this many radii, unless it restarts there.
const bridged_radii = 4

// A smaller radius counts as this. A polynomial would take in most of a piece with so few samples.
const least_radius = 20

// A polynomial's rounding errors are under this share of the largest sample.
const rounding = 1.0e-13

// How closely a drift has to be followed.
pub data Bend {
  // It's 0 for a straight drift, and 1 if a short piece of it is a parabola. Each order above that
  // adds a degree.
  order: Size = 0,
  // Whether it starts afresh after each gap of a radius or more, as a sensor's warm-up may.
  restarts: Bool = false,
}

// The length that pieces are measured in.
pub fn scale_of(radius: TrendRadius) -> TrendRadius { max(radius, least_radius) }

// A bend that follows any part of either drift. That takes one more order, since a part's
// polynomial can have one degree less.
pub fn Bend.covering(self, other: Bend) -> Bend {
  order = max(@order, other.order)
  if order == 0 {
    self
  } else {
    Bend { order: order + 1, restarts: @restarts or other.restarts }
  }
}

// Returns the samples without their polynomials. The largest should have a size of 1.
pub fn Bend.straighten(self, samples: [F64?], radius: TrendRadius) -> List<F64?> {
  claim trend.has_same_gaps(result, samples)

  if @order == 0 { return samples }
  var misses = List.filled(samples.size, 0.0)
  for run in @runs_of(samples, radius) {
    @fit_run(samples[run.from..run.to], edit misses[run.from..run.to], scale_of(radius))
  }

  // Rounding errors have patterns, so two bare parabolas would seem to match if they were kept.
  var is_bare = true
  for at, sample in samples {
    if sample is not none and misses[at].abs() >= rounding { is_bare = false }
  }

  List.filled_by(samples.size, at => samples[at].map(_ => if is_bare { 0.0 } else { misses[at] }))
}

// The stretches that one drift is followed through, from gap to gap.
pub fn Bend.runs_of(self, samples: [F64?], radius: TrendRadius) -> List<Span> {
  least_gap = if @restarts { radius } else { bridged_radii * scale_of(radius) }
  var runs = List<Span>()
  for at, sample in samples {
    if sample is none { continue }
    if edit runs.last() is some(last) and at - last.to < least_gap {
      last.to = at + 1
    } else {
      runs.push(Span { from: at, to: at + 1 })
    }
  }

  runs
}

// Splits each run evenly into stretches that are no longer than a piece.
pub fn Bend.stretches_of(self, samples: [F64?], radius: TrendRadius) -> List<Span> {
  @runs_of(samples, radius).flat_map(run => {
    count = run.size().ceil_div(piece_radii * scale_of(radius))
    List.filled_by(count, at => Span {
      from: run.from + run.size() * at / count,
      to: run.from + run.size() * (at + 1) / count,
    })
  })
}

// Each piece fades in over the second half of the one before, so that they leave no steps.
fn Bend.fit_run(self, samples: [F64?], edit misses: [F64], radius: TrendRadius) {
  wanted = 1 + @order + min(samples.size / radius, piece_radii) / radii_per_degree
  degree = min(wanted, max(3, samples.count(sample => sample is not none) / samples_per_degree))
  halves = max(2, (2 * samples.size).ceil_div(piece_radii * radius))
  for piece in 0..halves - 1 {
    (from, to) = (samples.size * piece / halves, samples.size * (piece + 2) / halves)
    fade = if piece == 0 { 0 } else { samples.size * (piece + 1) / halves - from }
    for at, miss in polynomial.misses(samples[from..to], degree) {
      if at < fade {
        part = F64(at) / F64(fade)
        misses[from + at] += (miss - misses[from + at]) * part * part * (3.0 - 2.0 * part)
      } else {
        misses[from + at] = miss
      }
    }
  }
}
