// Prepares recordings as `align` does, for the tests of its parts.

import ./options { Options }
import ./signal/sliding { Signal }
import ./signal/track { Track }
import ./signal/trend
import ./timeline/layout { Layout, Spot }

pub fn track_of(recorded: [F64?], radius: Size = Options {}.trend_radius) -> Track {
  Track(recorded, Signal(trend.remove(recorded, radius)))
}

// One group, with these starts.
pub fn layout_of(starts: [Int]) -> Layout {
  Layout { spots: starts.map(start => Spot { group: 0, start }) }
}
