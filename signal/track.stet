// Ways to compare two recordings that leave out what happened while either wasn't recording.
//
// A sample's trend is fitted to its neighbors. Near the ends and gaps of an overlap, one recording
// has neighbors that the other lacks, so the same samples are left with different rests.

import ./sliding { Signal }
import ./trend

// A recording as it was given, and without its own trend.
pub data Track { recorded: [F64?], signal: Signal }

// Two recordings at just the moments that both have, each without its trend over those moments.
// They begin at sample `from` of the second. Each is in a unit of its own.
pub data Shared { from: Size, first: List<F64?>, second: List<F64?> }

pub fn Shared.new(first: Track, second: Track, offset: Int, trend_radius: Size) -> Shared {
  from = max(0, -offset)
  to = min(second.recorded.size, first.recorded.size - offset)
  if to <= from { return Shared { from, first: [], second: [] } }
  a = first.recorded[from + offset..to + offset]
  b = second.recorded[from..to]
  Shared { from, first: rests_beside(a, b, trend_radius), second: rests_beside(b, a, trend_radius) }
}

fn rests_beside(own: [F64?], other: [F64?], trend_radius: Size) -> List<F64?> {
  shared = List.filled_by(own.size, at => if other[at] is none { none } else { own[at] })
  unit = trend.unit_of(shared)
  trend.remove(shared.map(sample => sample.map(value => value / unit)), trend_radius)
}

// It's 0 if either is flat.
pub fn Shared.correlation(self) -> F64 { sliding.side_by_side(@first, @second).correlation() }
