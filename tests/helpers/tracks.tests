// Prepares recordings as `align` does, for the tests of its parts.

import ../../options { Options }
import ./plain
import ../../signal/bend { Bend }
import ../../signal/sliding { Signal }
import ../../signal/track { Track }
import ../../signal/trend
import ../../timeline/layout { Layout, Spot }

pub fn track_of(recorded: [F64?], radius: Size = Options {}.trend_radius) -> Track {
  found = trend.remove(recorded, radius)
  Track(recorded, Signal(found.rests), found.bend)
}

// The package straightens the drift, if it bends, and the plain version removes the lines.
pub fn plain_rests(samples: [F64?], radius: Size) -> List<F64?> {
  rests_by(trend.remove(samples, radius).bend, samples, radius)
}

// The same for two recordings, at just the moments that both have.
pub fn plain_shared_rests(
  first: [F64?],
  second: [F64?],
  offset: Int,
  radius: Size,
) -> List<(F64, F64)> {
  bend = trend.remove(first, radius).bend.covering(trend.remove(second, radius).bend)
  a = rests_by(bend, plain.beside(first, second, offset), radius)
  b = rests_by(bend, plain.beside(second, first, -offset), radius)
  plain.side_by_side(a, b, offset)
}

fn rests_by(bend: Bend, samples: [F64?], radius: Size) -> List<F64?> {
  unit = trend.unit_of(samples)
  straight = bend.straighten(trend.divided(samples, unit), radius)
  plain.without_trend(straight.map(sample => sample.map(value => value * unit)), radius)
}

// One group, with these starts.
pub fn layout_of(starts: [Int]) -> Layout {
  Layout { spots: starts.map(start => Spot { group: 0, start }) }
}
