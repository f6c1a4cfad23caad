// What a caller can tune. Every length is in samples.

pub data Options {
  // A sample's trend is fitted to those within this distance of it. Keep it well above the length
  // of a happening, and below that of the drift.
  trend_radius: TrendRadius = 50,
  // An offset is only considered if both recordings have a sample at this many moments.
  min_overlap: MinOverlap = 30,
  // The least score that's convincing. Chance seldom reaches 6, even in millions of offsets.
  min_score: MinScore = 6.0,
  // Two placements are nearly equal if the weaker falls short by no more than this fraction.
  ambiguity_margin: Margin = 0.1,
  // How far a loop may be from adding up before a pairing is rejected. Instruments don't tick at
  // the same instants, so rounding alone can put a loop out by 1.
  loop_tolerance: Size = 1,
  // Whether one event can make a match, if it's most of what a recording saw. Set this if you made
  // a mark for every instrument, such as a clap. Otherwise it would match unrelated bangs and
  // glitches.
  trust_lone_event: Bool = false,
}

pub type TrendRadius = Size where it >= 1
pub type MinOverlap = Size where it >= 2
pub type MinScore = F64 where it > 0.0
pub type Margin = F64 where 0.0 <= it < 1.0
