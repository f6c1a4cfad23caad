// Ways to compare two recordings that leave out what happened while either wasn't recording.
//
// A sample's trend is fitted to its neighbors. Near the ends and gaps of an overlap, one recording
// has neighbors that the other lacks, so the same samples are left with different rests.

import ./bend { Bend }
import ./sliding { Signal }
import ./trend { Detrended }

// How many lags are tried, in case gaps come at regular intervals.
const lag_choices = 6

// A change counts as at most this many times a typical one. The sums at every offset share their
// rounding errors, so one enormous change would drown the rest.
const loudest_change = 1.0e3

// An overlap is split into this many parts, to see whether it matches all the way through.
const part_count = 6

// A recording as it was given, and without its own trend.
pub type Track {
  pub readonly recorded: [F64?],
  pub readonly signal: Signal,
  // What its own trend had to follow.
  bend: Bend,
  // For each position, how many missing samples begin there.
  gap_sizes: List<Size>,
}
  claim are_gap_sizes(@gap_sizes, @recorded)

pub fn Track.new(recorded: [F64?], take signal: Signal, bend: Bend = Bend {}) -> Track {
  claim identical(result.recorded, recorded)

  var gap_sizes = List<Size>.filled(recorded.size, 0), gap_size: Size = 0
  for at in reverse 0..recorded.size {
    invariant every later in at..at + gap_size { recorded.get(later) is some(none) }

    gap_size = if recorded[at] is none { gap_size + 1 } else { 0 }
    gap_sizes[at] = gap_size
  }

  Track { recorded, signal, bend, gap_sizes }
}

// None of them reaches past a sample.
spec fn are_gap_sizes(sizes: [Size], recorded: [F64?]) -> Bool {
  sizes.size == recorded.size and every from, size in sizes {
    every at in from..from + size { recorded.get(at) is some(none) }
  }
}

// Whether both have a sample at any of `other`'s positions from `from` to just before `to`, if it
// started `offset` samples later. A cycle has this asked at every period, so gaps are leapt over.
pub fn Track.shares_any(self, other: Track, offset: Int, from: Size, to: Size) -> Bool {
  claim result == any at in from..to { is_shared(@recorded, other.recorded, offset, at) }

  end = min(to, min(other.recorded.size, @recorded.size - offset))
  var at = max(from, -offset)
  while at < end {
    decreases end - at

    if @shares(other, offset, at) { return true }
    at += max(1, max(other.gap_sizes[at], @gap_sizes[at + offset]))
  }

  false
}

// Counts the moments at which both have a sample, if `other` started `offset` samples later.
pub fn Track.overlap_with(self, other: Track, offset: Int) -> Int {
  claim result == shared_moments(@recorded, other.recorded, offset)

  var count = 0
  for at in 0..other.recorded.size {
    if @shares(other, offset, at) { count += 1 }
  }

  count
}

fn Track.shares(self, other: Track, offset: Int, at: Size) -> Bool {
  other.recorded[at] is not none and @recorded.get(at + offset) is some(some(_))
}

pub spec fn shared_moments(first: [F64?], second: [F64?], offset: Int) -> Int {
  range_list(0, second.size).count(at => is_shared(first, second, offset, at))
}

pub spec fn is_shared(first: [F64?], second: [F64?], offset: Int, at: Int) -> Bool {
  0 <= at < second.size
    and second[at] is not none
    and 0 <= at + offset < first.size
    and first[at + offset] is not none
}

// The correlation that all but one part of the overlap reach, if `other` started `offset` samples
// later. One is let off, since a passing disturbance may have drowned it.
pub fn Track.sustained_correlation(self, other: Track, offset: Int) -> F64 {
  var own = List<F64?>(), theirs = List<F64?>()
  for at, sample in other.signal.samples {
    if @shares(other, offset, at) {
      own.push(@signal.samples[at + offset])
      theirs.push(sample)
    }
  }

  correlations = List.filled_by(part_count, part => {
    (from, to) = (own.size * part / part_count, own.size * (part + 1) / part_count)
    sliding.side_by_side(own[from..to], theirs[from..to]).correlation()
  })

  correlations.sorted_by(correlation => correlation)[1]
}

// Two recordings at just the moments that both have, each without its trend over those moments.
// They run from the first such moment, which is sample `from` of the second, to the last. Each is
// in a unit of its own.
pub data Shared { from: Size, first: List<F64?>, second: List<F64?> }

pub fn Shared.new(first: Track, second: Track, offset: Int, trend_radius: Size) -> Shared {
  var from = max(second.signal.span.from, first.signal.span.from - offset)
  var to = min(second.signal.span.to, first.signal.span.to - offset)
  while from < to and not first.shares(second, offset, from) { from += 1 }
  while from < to and not first.shares(second, offset, to - 1) { to -= 1 }
  if to <= from {
    return Shared { from: max(0, -offset), first: [], second: [] }
  }

  a = first.recorded[from + offset..to + offset]
  b = second.recorded[from..to]

  // Both are straightened alike, so that the same samples are left with the same rests.
  bend = first.bend.covering(second.bend)
  Shared {
    from,
    first: rests_beside(a, b, trend_radius, bend),
    second: rests_beside(b, a, trend_radius, bend),
  }
}

fn rests_beside(own: [F64?], other: [F64?], trend_radius: Size, bend: Bend) -> List<F64?> {
  shared = List.filled_by(own.size, at => if other[at] is none { none } else { own[at] })
  Detrended(trend.divided(shared, trend.unit_of(shared)), trend_radius, bend).rests
}

// It's 0 if either is flat.
pub fn Shared.correlation(self) -> F64 { sliding.side_by_side(@first, @second).correlation() }

// How much the recording changed from each sample to the one `lag` later. That has no baseline, and
// a straight drift only adds a constant, so there are no lines to fit.
pub fn Track.changes(self, lag: Size, trend_radius: Size) -> List<F64?> {
  if @bend.order == 0 { return @recorded_changes(lag) }
  scaled = trend.divided(@recorded, trend.unit_of(@recorded))
  changes_of(@bend.straighten(scaled, trend_radius), lag)
}

// The same, of the samples as they were recorded, even if their drift bends.
pub fn Track.recorded_changes(self, lag: Size) -> List<F64?> { changes_of(@recorded, lag) }

fn changes_of(samples: [F64?], lag: Size) -> List<F64?> {
  // Each is halved first, since their difference could overflow.
  changes = List.filled_by(
    max(samples.size - lag, 0),
    at => some((try samples[at + lag]) / 2.0 - (try samples[at]) / 2.0),
  )

  limit = loudest_change * typical_size(changes)
  changes.map(change => change.map(value => value.clamp(-limit, limit)))
}

// The median size of a few dozen of those that aren't 0.
fn typical_size(changes: [F64?]) -> F64 {
  sliding.rough_median(sliding.terms(changes, value => value.abs()).filter(size => size > 0.0))
}

// Which way the recording curves over each three samples that are `step` apart, as 1 or -1. No
// baseline, gain or straight drift changes that, and a bang or a bend has little say.
pub fn Track.turns(self, step: Size) -> List<F64?> {
  List.filled_by(max(@recorded.size - 2 * step, 0), at => {
    (before, after) = (try @recorded[at], try @recorded[at + 2 * step])
    turn = before / 2.0 + after / 2.0 - (try @recorded[at + step])
    if turn > 0.0 { some(1.0) } else if turn < 0.0 { some(-1.0) } else { some(0.0) }
  })
}

pub fn Track.is_straightened(self) -> Bool { @bend.order > 0 }

// The mean length of its bursts, if it has several, and they're no longer than a trend's window.
pub fn Track.burst_size(self, trend_radius: Size) -> Size? {
  span = @signal.span
  if span.size() == @signal.present { return none }
  var count = 1, total = span.size()
  for at in span.from + 1..span.to {
    if 2 * @gap_sizes[at] >= trend_radius and @gap_sizes[at - 1] == 0 {
      count += 1
      total -= @gap_sizes[at]
    }
  }

  if count >= 2 and total / count / 2 <= trend_radius { total / count } else { none }
}

// Returns a lag of `least` or a little more, at which both have many pairs of samples.
pub fn Track.lag_with(self, other: Track, least: Size) -> Size {
  lags = List.filled_by(lag_choices, extra => least + extra)
  lags.max_by(lag => @pairs_at(lag) * other.pairs_at(lag)) else panic("there are choices")
}

fn Track.pairs_at(self, lag: Size) -> F64 {
  var count = 0
  for at in lag..@recorded.size {
    if @recorded[at - lag] is not none and @recorded[at] is not none { count += 1 }
  }

  F64(count)
}
