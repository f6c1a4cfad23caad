// Makes a timeline from the links: which recordings hold together, and where the others could go.

import ../signal/track { Track }
import ./clashes
import ./guests { Guest, rivals_in }
import ./layout { Layout, Link, Members }
import ./loops
import ./evidence { Evidence, has_match, is_linked, is_matched }
import ./votes { as_votes }
import ./wavering

pub data Timeline {
  // The groups that hold together with only the recordings whose start is sure.
  firm: Layout,
  // This recording's group is the one that's placed.
  anchor: Size,
  // Where each recording could start, counting from the anchor's start.
  starts: List<List<Int>>,
}

// The recordings that are set aside have no say in it.
pub fn Timeline.new(evidence: Evidence, aside: Members) -> Timeline {
  claim result.is_backed_by(evidence)
  claim is_fullest(result.firm, result.anchor, evidence.tracks)
  claim every index in 0..min(evidence.tracks.size, aside.size) {
    result.firm.is_alone(index) or not aside[index]
  }

  (count, options, windows) = (evidence.tracks.size, evidence.options, evidence.windows)
  links = evidence.links.filter(link => not aside[link.first] and not aside[link.second])

  // A draft just trusts the most convincing links. That's enough to show which recordings fit in
  // two places, and so should have next to no vote.
  draft = Layout.join_within(count, links, windows)

  // The vote around the loops then gives every recording its likeliest start.
  joined = loops.reconcile(count, as_votes(links, draft, evidence), options, windows)

  // That start is sure if it has no rival.
  votes = as_votes(links, joined, evidence)
  rivals = rivals_in(joined, links, votes, evidence)
  sure = rivals.map(starts => starts.is_empty())

  // A link holds unless windows set it against others that are nearly as good, or the recordings on
  // one side of it could all move together.
  uncontested = clashes.uncontested(links, votes, joined, aside, evidence)
  holding = wavering.unwavering(uncontested, joined, sure, evidence)

  // The sure recordings and the links that hold make the firm groups. One of those is placed.
  firm = loops.firm_groups(joined, holding, sure, options, windows)
  anchor = choose_anchor(joined, firm, sure, aside, evidence)
  prove if is_linked(anchor, links) { is_linked(anchor, evidence.links) }
  prove firm.rests_on(evidence.links, options.loop_tolerance)
  Timeline { firm, anchor, starts: starts_from(anchor, joined, firm, rivals, evidence) }
}

pub fn Timeline.members(self) -> Members { @firm.group_of(@anchor) }

pub fn Timeline.is_ambiguous(self, recording: Size) -> Bool { @starts[recording].size >= 2 }

// Puts a recording on the timeline, unless it's there already.
pub fn Timeline.suppose(edit self, recording: Size, start: Int) {
  @firm.add(Link { first: @anchor, second: recording, offset: start, score: 0.0 })
}

// Returns a recording of the firm group with the most samples. If no two hold together, one is the
// timeline by itself, so that the others' rival starts mean something.
fn choose_anchor(
  joined: Layout,
  firm: Layout,
  sure: Members,
  aside: Members,
  evidence: Evidence,
) -> Size {
  proved require joined.spots.size == evidence.tracks.size
    and firm.spots.size == evidence.tracks.size
  claim result < evidence.tracks.size
  claim is_fullest(firm, result, evidence.tracks)
  claim not firm.is_alone(result)
    or not joined.is_alone(result)
    or is_matched_if_any_is(result, evidence)

  kept = evidence.pairs.filter(pair => not aside[pair.first] and not aside[pair.second])
  merits = List.filled_by(evidence.tracks.size, index => {
    firm_count = firm.group_size(index)
    full_count = joined.group_size(index)
    matched = (has_match(index, kept), has_match(index, evidence.pairs))
    samples = if firm_count >= 2 { group_samples(index, firm, evidence.tracks) } else { 0 }
    (samples, firm_count, full_count, matched, sure[index], evidence.samples_of(index))
  })

  merits.find_max_by(merit => merit) else panic("a match has recordings")
}

fn group_samples(recording: Size, firm: Layout, tracks: [Track]) -> Int {
  claim result >= 0 and result == samples_with(recording, firm, tracks)

  var total = 0
  for index, track in tracks {
    if firm.spots[index].group == firm.spots[recording].group { total += track.signal.present }
  }

  total
}

// Each recording's starts from the anchor's. A placed one has just its own, and one that was joined
// to those but isn't sure has its rivals too. Any other has all that its peaks with them suggest.
fn starts_from(
  anchor: Size,
  joined: Layout,
  firm: Layout,
  rivals: [List<Int>],
  evidence: Evidence,
) -> List<List<Int>> {
  (members, group) = (firm.group_of(anchor), joined.group_of(anchor))
  List.filled_by(evidence.tracks.size, index => {
    start = joined.spots[index].start
    starts: List<Int> = if members[index] {
      [start]
    } else if group[index] and not rivals[index].is_empty() {
      [start] + rivals[index]
    } else {
      guest = Guest(index, evidence, joined)
      guest.matched_starts(members) + guest.faint_starts(members)
    }

    Set.of(starts).map(each => each - joined.spots[anchor].start)
  })
}

pub spec fn Timeline.is_backed_by(self, evidence: Evidence) -> Bool {
  @firm.spots.size == evidence.tracks.size
    and @anchor < evidence.tracks.size
    and (not layout.are_valid(evidence.windows) or @firm.fits(evidence.windows))
    and @firm.rests_on(evidence.links, evidence.options.loop_tolerance)
    and (is_linked(@anchor, evidence.links) or is_matched_if_any_is(@anchor, evidence))
}

spec fn is_matched_if_any_is(recording: Int, evidence: Evidence) -> Bool {
  is_matched(recording, evidence.pairs)
    or every index in 0..evidence.tracks.size { not is_matched(index, evidence.pairs) }
}

// No group of two or more recordings has more samples than the anchor's, and it's such a group if
// there's any.
pub spec fn is_fullest(firm: Layout, anchor: Int, tracks: [Track]) -> Bool {
  every index in 0..tracks.size {
    firm.is_alone(index)
      or (not firm.is_alone(anchor)
        and samples_with(index, firm, tracks) <= samples_with(anchor, firm, tracks))
  }
}

spec fn samples_with(recording: Int, firm: Layout, tracks: [Track]) -> Int {
  range_list(0, tracks.size).sum(index => {
    if firm.spots[index].group == firm.spots[recording].group {
      tracks[index].signal.present
    } else {
      0
    }
  })
}
