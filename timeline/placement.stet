// Decides which recordings go on the shared timeline, and where.

import ../matching/peaks { Pair }
import ../options { Options }
import ../signal/sliding { Signal }
import ./layout { Layout, Link, Members }
import ./loops { Move }
import ./repeats

// What became of a recording. Only a placed one is part of the combined curve.
pub type Placement =
  // The moment on the timeline at which it starts.
  | placed(Size)
  // The rival moments at which it could start, in rising order. Some may be negative.
  | ambiguous(List<Int>)
  // It matches another recording, but nothing ties it to the timeline.
  | detached
  // It matches no other recording.
  | unmatched

pub fn Placement.start(self) -> Size? {
  claim match self {
    :placed(start) => result == start
    :ambiguous(_) | :detached | :unmatched => result is none
  }

  if self is :placed(start) { start } else { none }
}

pub fn place(signals: [Signal], pairs: [Pair], options: Options) -> List<Placement> {
  claim result.size == signals.size

  count = signals.size
  matched = pairs.filter(pair => not pair.matches.is_empty())
  if count == 1 { return [:placed(0)] }
  if matched.is_empty() { return List.filled(count, Placement.unmatched) }

  links = matched.filter_map(link_of)
  joined = loops.reconcile(count, links, options)
  moves = loops.rival_moves(joined, links, options)
  rivals = List.filled_by(count, index => {
    rivals_from_loops(index, joined, moves)
      + rivals_from_repeats(index, joined, signals, matched, options)
  })

  members = choose_timeline(joined, links, rivals, signals, matched, options)
  origin = earliest_start(joined, members)
  in_frame = joined.group_of(members.find(true) else panic("the timeline has a recording"))

  List.filled_by(count, index => {
    start = joined.spots[index].start
    if members[index] { return Placement.placed(start - origin) }
    starts = if in_frame[index] and not rivals[index].is_empty() {
      rivals[index] + [start]
    } else {
      suggested_starts(index, members, joined, matched)
    }

    left_out(starts.map(each => each - origin), has_match(index, matched))
  })
}

fn left_out(starts: [Int], is_matched: Bool) -> Placement {
  distinct = Set.of(starts).keys().sorted()
  if distinct.size >= 2 {
    :ambiguous(distinct)
  } else if is_matched {
    :detached
  } else {
    :unmatched
  }
}

fn has_match(recording: Size, matched: [Pair]) -> Bool {
  matched.any(pair => pair.first == recording or pair.second == recording)
}

// A pair with rival matches places nothing.
fn link_of(pair: Pair) -> Link? {
  [only] = pair.matches else return none
  Link { first: pair.first, second: pair.second, offset: only.offset, score: only.score }
}

fn rivals_from_loops(recording: Size, joined: Layout, moves: [Move]) -> List<Int> {
  start = joined.spots[recording].start
  moves.filter(move => move.members[recording]).map(move => start + move.shift)
}

fn rivals_from_repeats(
  recording: Size,
  joined: Layout,
  signals: [Signal],
  pairs: [Pair],
  options: Options,
) -> List<Int> {
  var others = joined.group_of(recording)
  origin = earliest_start(joined, others)
  others[recording] = false
  start = joined.spots[recording].start - origin
  suggested = Set.of(suggested_starts(recording, others, joined, pairs)).map(each => each - origin)
  candidates = suggested.filter(each => (each - start).abs() > options.loop_tolerance)
  starts = List<Size?>.filled_by(signals.size, index => {
    if others[index] { joined.spots[index].start - origin } else { none }
  })

  rivals =
    repeats.rivals(signals[recording], start, candidates, signals, starts, options.ambiguity_margin)
  rivals.map(each => each + origin)
}

// Where a recording would start, going by each of its matches with one of `others`.
fn suggested_starts(recording: Size, others: Members, joined: Layout, pairs: [Pair]) -> List<Int> {
  var starts = List<Int>()
  for pair in pairs {
    if pair.second == recording and others[pair.first] {
      for found in pair.matches { starts.push(joined.spots[pair.first].start + found.offset) }
    } else if pair.first == recording and others[pair.second] {
      for found in pair.matches { starts.push(joined.spots[pair.second].start - found.offset) }
    }
  }

  starts
}

// Returns the largest group that holds together without the recordings that have rivals. If they
// all have, one of them is the timeline by itself, so that the others' rival starts mean something.
fn choose_timeline(
  joined: Layout,
  links: [Link],
  rivals: [List<Int>],
  signals: [Signal],
  matched: [Pair],
  options: Options,
) -> Members {
  firm_links = links.filter(link => {
    loops.is_accepted(joined, link, options)
      and rivals[link.first].is_empty()
      and rivals[link.second].is_empty()
  })

  firm = Layout.join(signals.size, firm_links)
  merits = List.filled_by(
    signals.size,
    index => (
      layout.head_count(firm.group_of(index)),
      layout.head_count(joined.group_of(index)),
      has_match(index, matched),
      rivals[index].is_empty(),
      signals[index].present,
    ),
  )

  firm.group_of(merits.find_max_by(merit => merit) else panic("a match has recordings"))
}

fn earliest_start(joined: Layout, members: Members) -> Int {
  var earliest = Int.max_value()
  for index, spot in joined.spots {
    if members[index] { earliest = min(earliest, spot.start) }
  }

  earliest
}
