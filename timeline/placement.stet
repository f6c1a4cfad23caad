// Decides which recordings go on the shared timeline, and where.

import ../matching/peaks { Pair }
import ../options { Options }
import ../signal/track { Track }
import ../windows { Window }
import ./clips { Clips, without_clips }
import ./evidence { Evidence, has_match, is_matched, link_of }
import ./layout { Link }
import ./loops
import ./timeline { Timeline }

// What became of a recording. Only a placed one is part of the combined curve.
pub type Placement =
  // The moment on the timeline at which it starts.
  | placed(Size)
  // The rival moments at which it could start, in rising order. Some may be negative.
  | ambiguous(List<Int>)
  // It matches another recording, but nothing ties it to the timeline.
  | detached
  // It matches no other recording.
  | unmatched

pub Placement is Shown {
  fn text(self) -> Text {
    match self {
      :placed(start) => "starts at {start}"
      :ambiguous(starts) => "left out: it could start at any of {starts}"
      :detached => "left out: nothing ties it to the timeline"
      :unmatched => "left out: it matches nothing"
    }
  }
}

pub fn Placement.start(self) -> Size? {
  claim match self {
    :placed(start) => result == start
    :ambiguous(_) | :detached | :unmatched => result is none
  }

  if self is :placed(start) { start } else { none }
}

// There are two or more, in rising order.
pub spec fn are_rivals(starts: [Int]) -> Bool {
  starts.size >= 2 and every at in 1..starts.size { starts[at - 1] < starts[at] }
}

// Whether some other recording is placed.
pub spec fn has_company(placements: [Placement], recording: Int) -> Bool {
  any index, each in placements { index != recording and each is :placed(_) }
}

// Whether both are placed, and the pair has just one match, which is close enough to their offset.
spec fn is_met(pair: Pair, placements: [Placement], tolerance: Int) -> Bool {
  pair.matches is [only]
    and placements.get(pair.first) is some(:placed(from))
    and placements.get(pair.second) is some(:placed(to))
    and (from + only.offset - to).abs() <= tolerance
}

// One shift puts all the placed recordings inside their windows, since one suits any two.
pub spec fn fit_their_windows(placements: [Placement], windows: [Window?]) -> Bool {
  every i, first in windows {
    every j, second in windows {
      if first is some(a)
          and second is some(b)
          and placements.get(i) is some(:placed(from))
          and placements.get(j) is some(:placed(to)) {
        b.earliest - a.latest <= to - from
      }
    }
  }
}

spec fn comes_from(link: Link, pair: Pair) -> Bool {
  pair.first == link.first
    and pair.second == link.second
    and pair.matches is [only]
    and only.offset == link.offset
}

// What holds of the placements of `count` recordings.
pub spec fn are_borne_out(
  placements: [Placement],
  count: Int,
  pairs: [Pair],
  windows: [Window?],
  tolerance: Int,
) -> Bool {
  have_rivals = every each in placements {
    if each is :ambiguous(starts) { are_rivals(starts) }
  }

  // Something is placed whenever it can be, and the earliest is at 0.
  begin_at_zero = if count == 1 or any pair in pairs { pair.matches.size > 0 } {
    placements.has(:placed(0))
  } else {
    every each in placements { each == :unmatched }
  }

  // Of several recordings, the unmatched ones are just those that have no match.
  are_matched = count < 2
    or every index, each in placements { (each == :unmatched) == not is_matched(index, pairs) }

  // Recordings are only placed together on the strength of a match that fits where they are.
  are_tied = every index, each in placements {
    if each is :placed(_) and has_company(placements, index) {
      any pair in pairs { pair.has(index) and is_met(pair, placements, tolerance) }
    }
  }

  placements.size == count
    and have_rivals
    and begin_at_zero
    and are_matched
    and are_tied
    and (not layout.are_valid(windows) or fit_their_windows(placements, windows))
}

pub data Outcome {
  placements: List<Placement>,
  // The links that hold each firm group together, with the offsets that they have there.
  ties: List<Link> = [],
}

pub fn place(tracks: [Track], pairs: [Pair], options: Options, windows: [Window?] = []) -> Outcome {
  proved require every pair in pairs { pair.first < tracks.size }
  claim terminates
  claim are_borne_out(result.placements, tracks.size, pairs, windows, options.loop_tolerance)

  count = tracks.size
  if count == 1 { return Outcome { placements: [:placed(0)] } }
  if pairs.all(pair => pair.matches.is_empty()) {
    return Outcome { placements: List.filled(count, Placement.unmatched) }
  }

  telling = pairs.filter(pair => not (pair.matches.is_empty() and pair.faint.is_empty()))
  links = telling.filter_map(link_of).sorted_by(link => -link.score)
  prove every link in links {
    any pair in pairs { comes_from(link, pair) }
  }

  evidence = Evidence { tracks, pairs: telling, links, options, windows }
  (timeline, clips) = without_clips(evidence)
  prove every index in 0..count { is_matched(index, telling) == is_matched(index, pairs) }
  prove any pair in pairs { pair.first < count and is_matched(pair.first, pairs) }
  prove is_matched(timeline.anchor, pairs)
  Outcome {
    placements: report(timeline, clips, evidence),
    ties: loops.ties_of(timeline.firm, links, options),
  }
}

fn report(timeline: Timeline, clips: Clips, evidence: Evidence) -> List<Placement> {
  proved require timeline.firm.spots.size == evidence.tracks.size
    and timeline.anchor < evidence.tracks.size
  claim result.size == evidence.tracks.size and result.has(:placed(0))
  claim every each in result {
    if each is :ambiguous(starts) { are_rivals(starts) }
  }

  claim every index, each in result {
    each is :placed(_) or (each == :unmatched) == not is_matched(index, evidence.pairs)
  }

  // Just the anchor's group is placed, and with the offsets that it has in the layout.
  claim every index, spot in timeline.firm.spots {
    (result[index] is :placed(_)) == (spot.group == timeline.firm.spots[timeline.anchor].group)
  }

  claim every i, a in timeline.firm.spots {
    every j, b in timeline.firm.spots {
      if result[i] is :placed(from) and result[j] is :placed(to) { to - from == b.start - a.start }
    }
  }

  spots = timeline.firm.spots
  members = timeline.members()
  origin = timeline.firm.earliest_start(members)
  List.filled_by(evidence.tracks.size, index => {
    if members[index] { return Placement.placed(spots[index].start - origin) }
    if not has_match(index, evidence.pairs) { return Placement.unmatched }
    allowed = timeline.firm.allowed_rigidly(timeline.anchor, index, evidence.windows)
    possible =
      starts_of_unplaced(index, timeline, clips, evidence.links).filter(start => allowed.has(start))
    starts = one_per_peak(possible, index, evidence.pairs)
    left_out(starts.map(start => start + spots[timeline.anchor].start - origin))
  })
}

// Where a recording that isn't placed could start. If only a clip ties it to the timeline, it has a
// start for each of the clip's.
fn starts_of_unplaced(
  recording: Size,
  timeline: Timeline,
  clips: Clips,
  links: [Link],
) -> List<Int> {
  if clips.get(recording) is some(starts) { return starts }
  if not timeline.starts[recording].is_empty() { return timeline.starts[recording] }
  spots = timeline.firm.spots
  for link in layout.links_into(links, index => spots[index].group == spots[recording].group) {
    if clips.get(link.first) is some(starts) {
      lag = link.offset + spots[recording].start - spots[link.second].start
      return starts.map(start => start + lag)
    }
  }

  []
}

// Keeps the first start on each peak. A recording's peaks are as narrow as its narrowest pairing's.
fn one_per_peak(starts: [Int], recording: Size, pairs: [Pair]) -> List<Int> {
  widths = pairs.filter_map(pair => if pair.has(recording) and not pair.matches.is_empty() {
    some(pair.width)
  } else {
    none
  })

  width = widths.min() else panic("it has a match")
  var kept = List<Int>(), covered = Set<Int>()
  for start in starts {
    if covered.has(start) { continue }
    kept.push(start)
    for near in start - width..=start + width { covered.add(near) }
  }

  kept
}

// What becomes of a recording that has a match, but isn't on the timeline.
fn left_out(starts: [Int]) -> Placement {
  claim result is :detached or (result is :ambiguous(rivals) and are_rivals(rivals))

  // No start is lost or made up.
  claim if result is :ambiguous(rivals) {
    (every start in starts { rivals.has(start) }) and every rival in rivals { starts.has(rival) }
  } else {
    every start in starts { start == starts[0] }
  }

  rivals = Set.of(starts).keys().sorted()
  if rivals.size >= 2 { :ambiguous(rivals) } else { :detached }
}
