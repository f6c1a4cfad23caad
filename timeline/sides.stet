// A pair as one of its recordings sees it. The other one is its host.
//
// A pair's offsets run from its first recording to its second. Here they run from the host.

import ../matching/peaks { Pair }
import ../matching/scoring { Match }
import ./layout { Layout }

pub type Side {
  pub readonly recording: Size,
  pub readonly host: Size,
  pub readonly pair: read Pair,
}
  claim (@host == @pair.first and @recording == @pair.second)
    or (@host == @pair.second and @recording == @pair.first)

// The second recording's side, and then the first's.
pub fn both_sides(pair: Pair) -> [Side; 2] {
  [
    Side { recording: pair.second, host: pair.first, pair },
    Side { recording: pair.first, host: pair.second, pair },
  ]
}

// A recording's side of each pair that it's in, in order.
pub fn sides_of(recording: Size, pairs: [Pair]) -> List<Side> {
  claim every side in result { side.recording == recording }

  var sides = List<Side>()
  for pair in pairs {
    if not pair.has(recording) { continue }
    host = if pair.second == recording { pair.first } else { pair.second }
    sides.push(Side { recording, host, pair })
  }

  sides
}

// How long after its host the recording started, going by one of the pair's peaks.
pub fn Side.offset(self, found: Match) -> Int {
  if @recording == @pair.second { found.offset } else { -found.offset }
}

// Where that puts the recording, if its host stays where it is.
pub fn Side.start(self, found: Match, layout: Layout) -> Int {
  require @recording < layout.spots.size

  // From either side, a peak leaves the recording where it is just when the layout meets that peak.
  claim (result == layout.spots[@recording].start)
    == (layout.spots[@pair.second].start - layout.spots[@pair.first].start == found.offset)

  layout.spots[@host].start + @offset(found)
}
