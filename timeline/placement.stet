// Decides which recordings go on the shared timeline, and where.

part clips

import ../matching/peaks { Pair }
import ../matching/scoring { Match }
import ../options { Options }
import ../signal/track { Track }
import ../windows { Window, offsets_between }
import ./clues { Clues }
import ./rounding { Give }
import ./guests { Guest }
import ./timeline { Timeline, is_fullest }
import ./layout { Layout, Link, Members }
import ./loops
import ./sides { sides_of }

// What became of a recording. Only a placed one is part of the combined curve.
pub type Placement =
  // The moment on the timeline at which it starts.
  | placed(Size)
  // The rival moments at which it could start, in rising order. Some may be negative.
  | ambiguous(List<Int>)
  // It matches another recording, but nothing ties it to the timeline.
  | detached
  // It matches no other recording.
  | unmatched

pub Placement is Shown {
  fn text(self) -> Text {
    match self {
      :placed(start) => "starts at {start}"
      :ambiguous(starts) => "left out: it could start at any of {starts}"
      :detached => "left out: nothing ties it to the timeline"
      :unmatched => "left out: it matches nothing"
    }
  }
}

pub fn Placement.start(self) -> Size? {
  claim match self {
    :placed(start) => result == start
    :ambiguous(_) | :detached | :unmatched => result is none
  }

  if self is :placed(start) { start } else { none }
}

// There are two or more, in rising order.
pub spec fn are_rivals(starts: [Int]) -> Bool {
  starts.size >= 2 and every at in 1..starts.size { starts[at - 1] < starts[at] }
}

// Whether some other recording is placed.
pub spec fn has_company(placements: [Placement], recording: Int) -> Bool {
  any index, each in placements { index != recording and each is :placed(_) }
}

// Whether both are placed, and the pair has just one match, which is close enough to their offset.
spec fn is_met(pair: Pair, placements: [Placement], tolerance: Int) -> Bool {
  pair.matches is [only]
    and placements.get(pair.first) is some(:placed(from))
    and placements.get(pair.second) is some(:placed(to))
    and (from + only.offset - to).abs() <= tolerance
}

// One shift puts all the placed recordings inside their windows, since one suits any two.
pub spec fn fit_their_windows(placements: [Placement], windows: [Window?]) -> Bool {
  every i, first in windows {
    every j, second in windows {
      if first is some(a)
          and second is some(b)
          and placements.get(i) is some(:placed(from))
          and placements.get(j) is some(:placed(to)) {
        b.earliest - a.latest <= to - from
      }
    }
  }
}

spec fn comes_from(link: Link, pair: Pair) -> Bool {
  pair.first == link.first
    and pair.second == link.second
    and pair.matches is [only]
    and only.offset == link.offset
}

// What the decisions go by.
pub data Evidence {
  tracks: [Track],
  // Only those with a match or a faint peak.
  pairs: [Pair],
  // The most convincing come first.
  links: [Link],
  options: Options,
  windows: [Window?] = [],
}

// How many samples a recording has. Of two recordings, the one with more is the longer.
pub fn Evidence.samples_of(self, recording: Size) -> Size { @tracks[recording].signal.present }

pub fn Evidence.clues(self, recording: Size, hosts: Members) -> Clues {
  Clues(recording, hosts, @tracks, sides_of(recording, @pairs), @options)
}

// A pair with rival matches places nothing.
pub fn link_of(pair: Pair) -> Link? {
  [only] = pair.matches else return none
  Link {
    first: pair.first,
    second: pair.second,
    offset: only.offset,
    score: only.score,
    sustained: pair.sustained,
    width: pair.width,
    leeway: pair.leeway,
    give: pair.top.map(top => Give.around(top.fraction, top.doubt())) else Give.around(0.0, 0.5),
  }
}

pub fn has_match(recording: Size, pairs: [Pair]) -> Bool {
  claim result == is_matched(recording, pairs)

  pairs.any(pair => pair.has(recording) and not pair.matches.is_empty())
}

pub spec fn is_linked(recording: Int, links: [Link]) -> Bool {
  any link in links { link.has(recording) }
}

pub spec fn is_matched(recording: Int, pairs: [Pair]) -> Bool {
  any pair in pairs {
    (pair.first == recording or pair.second == recording) and pair.matches.size > 0
  }
}

// What holds of the placements of `count` recordings.
pub spec fn are_borne_out(
  placements: [Placement],
  count: Int,
  pairs: [Pair],
  windows: [Window?],
  tolerance: Int,
) -> Bool {
  have_rivals = every each in placements {
    if each is :ambiguous(starts) { are_rivals(starts) }
  }

  // Something is placed whenever it can be, and the earliest is at 0.
  begin_at_zero = if count == 1 or any pair in pairs { pair.matches.size > 0 } {
    placements.has(:placed(0))
  } else {
    every each in placements { each == :unmatched }
  }

  // Of several recordings, the unmatched ones are just those that have no match.
  are_matched = count < 2
    or every index, each in placements { (each == :unmatched) == not is_matched(index, pairs) }

  // Recordings are only placed together on the strength of a match that fits where they are.
  are_tied = every index, each in placements {
    if each is :placed(_) and has_company(placements, index) {
      any pair in pairs { pair.has(index) and is_met(pair, placements, tolerance) }
    }
  }

  placements.size == count
    and have_rivals
    and begin_at_zero
    and are_matched
    and are_tied
    and (not layout.are_valid(windows) or fit_their_windows(placements, windows))
}

pub data Outcome {
  placements: List<Placement>,
  // The links that hold each firm group together, with the offsets that they have there.
  ties: List<Link> = [],
}

pub fn place(tracks: [Track], pairs: [Pair], options: Options, windows: [Window?] = []) -> Outcome {
  proved require every pair in pairs { pair.first < tracks.size }
  claim terminates
  claim are_borne_out(result.placements, tracks.size, pairs, windows, options.loop_tolerance)

  count = tracks.size
  if count == 1 { return Outcome { placements: [:placed(0)] } }
  if pairs.all(pair => pair.matches.is_empty()) {
    return Outcome { placements: List.filled(count, Placement.unmatched) }
  }

  telling = pairs.filter(pair => not (pair.matches.is_empty() and pair.faint.is_empty()))
  links = telling.filter_map(link_of).sorted_by(link => -link.score)
  prove every link in links {
    any pair in pairs { comes_from(link, pair) }
  }

  evidence = Evidence { tracks, pairs: telling, links, options, windows }
  (timeline, clips) = evidence.without_clips()
  prove every index in 0..count { is_matched(index, telling) == is_matched(index, pairs) }
  prove any pair in pairs { pair.first < count and is_matched(pair.first, pairs) }
  prove is_matched(timeline.anchor, pairs)
  Outcome {
    placements: evidence.report(timeline, clips),
    ties: loops.ties_of(timeline.firm, links, options),
  }
}

fn Evidence.report(self, timeline: Timeline, clips: Clips) -> List<Placement> {
  proved require timeline.firm.spots.size == @tracks.size and timeline.anchor < @tracks.size
  claim result.size == @tracks.size and result.has(:placed(0))
  claim every each in result {
    if each is :ambiguous(starts) { are_rivals(starts) }
  }

  claim every index, each in result {
    each is :placed(_) or (each == :unmatched) == not is_matched(index, @pairs)
  }

  // Just the anchor's group is placed, and with the offsets that it has in the layout.
  claim every index, spot in timeline.firm.spots {
    (result[index] is :placed(_)) == (spot.group == timeline.firm.spots[timeline.anchor].group)
  }

  claim every i, a in timeline.firm.spots {
    every j, b in timeline.firm.spots {
      if result[i] is :placed(from) and result[j] is :placed(to) { to - from == b.start - a.start }
    }
  }

  spots = timeline.firm.spots
  members = timeline.members()
  origin = timeline.firm.earliest_start(members)
  List.filled_by(@tracks.size, index => {
    if members[index] { return Placement.placed(spots[index].start - origin) }
    if not has_match(index, @pairs) { return Placement.unmatched }
    allowed = timeline.firm.allowed_rigidly(timeline.anchor, index, @windows)
    possible = @starts_with_clips(index, timeline, clips).filter(start => allowed.has(start))
    starts = @one_per_peak(index, possible)
    left_out(starts.map(start => start + spots[timeline.anchor].start - origin))
  })
}

// Keeps the first start on each peak. A recording's peaks are as narrow as its narrowest pairing's.
fn Evidence.one_per_peak(self, recording: Size, starts: [Int]) -> List<Int> {
  widths = @pairs.filter_map(pair => if pair.has(recording) and not pair.matches.is_empty() {
    some(pair.width)
  } else {
    none
  })

  width = widths.min() else panic("it has a match")
  var kept = List<Int>(), covered = Set<Int>()
  for start in starts {
    if covered.has(start) { continue }
    kept.push(start)
    for near in start - width..=start + width { covered.add(near) }
  }

  kept
}

// What becomes of a recording that has a match, but isn't on the timeline.
fn left_out(starts: [Int]) -> Placement {
  claim result is :detached or (result is :ambiguous(rivals) and are_rivals(rivals))

  // No start is lost or made up.
  claim if result is :ambiguous(rivals) {
    (every start in starts { rivals.has(start) }) and every rival in rivals { starts.has(rival) }
  } else {
    every start in starts { start == starts[0] }
  }

  rivals = Set.of(starts).keys().sorted()
  if rivals.size >= 2 { :ambiguous(rivals) } else { :detached }
}
