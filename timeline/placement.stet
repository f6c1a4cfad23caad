// Decides which recordings go on the shared timeline, and where.

import ../matching/peaks { Pair }
import ../options { Options }
import ../signal/sliding { Signal }
import ./clues { Clues }
import ./layout { Layout, Link, Members }
import ./loops
import ./repeats { Fits }

// What became of a recording. Only a placed one is part of the combined curve.
pub type Placement =
  // The moment on the timeline at which it starts.
  | placed(Size)
  // The rival moments at which it could start, in rising order. Some may be negative.
  | ambiguous(List<Int>)
  // It matches another recording, but nothing ties it to the timeline.
  | detached
  // It matches no other recording.
  | unmatched

pub Placement is Shown {
  fn text(self) -> Text {
    match self {
      :placed(start) => "starts at {start}"
      :ambiguous(starts) => "left out: it could start at any of {starts}"
      :detached => "left out: nothing ties it to the timeline"
      :unmatched => "left out: it matches nothing"
    }
  }
}

pub fn Placement.start(self) -> Size? {
  claim match self {
    :placed(start) => result == start
    :ambiguous(_) | :detached | :unmatched => result is none
  }

  if self is :placed(start) { start } else { none }
}

// What the decisions go by. It has only the pairs with a match or a faint peak.
type Evidence { signals: [Signal], pairs: [Pair], options: Options }

pub fn place(signals: [Signal], pairs: [Pair], options: Options) -> List<Placement> {
  claim result.size == signals.size

  count = signals.size
  if count == 1 { return [:placed(0)] }
  if pairs.all(pair => pair.matches.is_empty()) { return List.filled(count, Placement.unmatched) }

  telling = pairs.filter(pair => not (pair.matches.is_empty() and pair.faint.is_empty()))
  evidence = Evidence { signals, pairs: telling, options }
  links = telling.filter_map(link_of)
  draft = Layout.join(count, links.sorted_by(link => -link.score))
  joined = loops.reconcile(count, evidence.as_votes(links, draft), options)
  rivals = evidence.rival_starts(joined, links)
  members = evidence.choose_timeline(joined, links, rivals.map(starts => starts.is_empty()))
  evidence.report(joined, members, rivals)
}

// A pair with rival matches places nothing.
fn link_of(pair: Pair) -> Link? {
  [only] = pair.matches else return none
  Link { first: pair.first, second: pair.second, offset: only.offset, score: only.score }
}

// If most of a recording fits in two places, its links would vote for dragging those places
// together. So they keep only enough of their scores to rank among themselves.
fn Evidence.as_votes(self, links: [Link], joined: Layout) -> List<Link> {
  repeated = List.filled_by(@signals.size, index => @is_mostly_a_repeat(index, joined))
  links.map(link => {
    weight = if repeated[link.first] or repeated[link.second] { 1.0e-6 } else { 1.0 }
    Link { ..link, score: weight * link.score }
  })
}

fn Evidence.is_mostly_a_repeat(self, recording: Size, joined: Layout) -> Bool {
  covering = @pairs.filter(pair => {
    pair.has(recording)
      and pair.matches.first() is some(best)
      and 2 * best.overlap > @signals[recording].present
  })

  not Evidence { ..self, pairs: covering }.second_look(recording, joined).is_empty()
}

// For each recording, the other starts that are nearly as good as the one that it has.
fn Evidence.rival_starts(self, joined: Layout, links: [Link]) -> List<List<Int>> {
  moves = loops.rival_moves(joined, @as_votes(links, joined), @options)
  List.filled_by(@signals.size, index => {
    start = joined.spots[index].start
    moved = moves.filter(move => move.members[index]).map(move => start + move.shift)
    faint = @clues(index, joined.group_of(index)).faint_starts(joined)
    moved + @second_look(index, joined) + faint
  })
}

// Returns the other starts that a recording's matches suggest, and that fit its group nearly as
// well.
fn Evidence.second_look(self, recording: Size, joined: Layout) -> List<Int> {
  var others = joined.group_of(recording)
  others[recording] = false
  start = joined.spots[recording].start
  suggested = @suggested_starts(recording, others, joined).keys()
  candidates = suggested.filter(each => (each - start).abs() > @options.loop_tolerance)
  if candidates.is_empty() { return [] }
  fits = Fits(@signals[recording], @signals, joined, others)
  candidates.filter(
    other => peaks.is_nearly_as_high(fits.at(other), fits.at(start), @options.ambiguity_margin)
  )
}

// Where a recording would start, going by each of its matches with one of `others`.
fn Evidence.suggested_starts(self, recording: Size, others: Members, joined: Layout) -> Set<Int> {
  var starts = Set<Int>()
  for pair in @pairs {
    if pair.second == recording and others[pair.first] {
      for found in pair.matches { starts.add(joined.spots[pair.first].start + found.offset) }
    } else if pair.first == recording and others[pair.second] {
      for found in pair.matches { starts.add(joined.spots[pair.second].start - found.offset) }
    }
  }

  starts
}

// Returns the largest group that holds together with only the recordings whose start is sure. If
// none is, one is the timeline by itself, so that the others' rival starts mean something.
fn Evidence.choose_timeline(self, joined: Layout, links: [Link], sure: Members) -> Members {
  accepted = links.filter(link => loops.is_accepted(joined, link, @options))
  firm = Layout.join(@signals.size, accepted.filter(link => sure[link.first] and sure[link.second]))
  merits = List.filled_by(@signals.size, index => {
    firm_count = layout.head_count(firm.group_of(index))
    full_count = layout.head_count(joined.group_of(index))
    (firm_count, full_count, @has_match(index), sure[index], @signals[index].present)
  })

  firm.group_of(merits.find_max_by(merit => merit) else panic("a match has recordings"))
}

fn Evidence.report(self, joined: Layout, members: Members, rivals: [List<Int>]) -> List<Placement> {
  origin = joined.earliest_start(members)
  group = joined.group_of(members.find(true) else panic("the timeline has a recording"))
  List.filled_by(@signals.size, index => {
    start = joined.spots[index].start
    if members[index] { return Placement.placed(start - origin) }
    starts = if group[index] and not rivals[index].is_empty() {
      Set.of(rivals[index] + [start])
    } else {
      faint = @clues(index, members).faint_starts(joined)
      @suggested_starts(index, members, joined).union(Set.of(faint))
    }

    if starts.size >= 2 {
      return Placement.ambiguous(starts.map(each => each - origin).sorted())
    }

    if @has_match(index) { Placement.detached } else { Placement.unmatched }
  })
}

fn Evidence.clues(self, recording: Size, hosts: Members) -> Clues {
  Clues(recording, hosts, @signals, @pairs, @options)
}

fn Evidence.has_match(self, recording: Size) -> Bool {
  @pairs.any(pair => pair.has(recording) and not pair.matches.is_empty())
}
