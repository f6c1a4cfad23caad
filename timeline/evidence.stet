// What every decision about the timeline goes by.

import ../matching/peaks { Pair }
import ../options { Options }
import ../signal/track { Track }
import ../windows { Window }
import ./clues { Clues }
import ./layout { Link, Members }
import ./rounding { Give }
import ./sides { sides_of }

pub data Evidence {
  tracks: [Track],
  // Only those with a match or a faint peak.
  pairs: [Pair],
  // The most convincing come first.
  links: [Link],
  options: Options,
  windows: [Window?] = [],
}

// How many samples a recording has. Of two recordings, the one with more is the longer.
pub fn Evidence.samples_of(self, recording: Size) -> Size { @tracks[recording].signal.present }

pub fn Evidence.clues(self, recording: Size, hosts: Members) -> Clues {
  Clues(recording, hosts, @tracks, sides_of(recording, @pairs), @options)
}

// A pair with rival matches places nothing.
pub fn link_of(pair: Pair) -> Link? {
  [only] = pair.matches else return none
  Link {
    first: pair.first,
    second: pair.second,
    offset: only.offset,
    score: only.score,
    sustained: pair.sustained,
    width: pair.width,
    leeway: pair.leeway,
    give: pair.top.map(top => Give.around(top.fraction, top.doubt())) else Give.around(0.0, 0.5),
  }
}

pub fn has_match(recording: Size, pairs: [Pair]) -> Bool {
  claim result == is_matched(recording, pairs)

  pairs.any(pair => pair.has(recording) and not pair.matches.is_empty())
}

pub spec fn is_linked(recording: Int, links: [Link]) -> Bool {
  any link in links { link.has(recording) }
}

pub spec fn is_matched(recording: Int, pairs: [Pair]) -> Bool {
  any pair in pairs {
    (pair.first == recording or pair.second == recording) and pair.matches.size > 0
  }
}
