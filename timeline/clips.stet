// Keeps a clip of something that happened twice from moving the recordings that are longer.
//
// Such a clip matches whoever saw either time, often better than they match each other, and its
// links would pull the two times together. So it's judged on the timeline that's made without it.

import ./evidence { Evidence }
import ./guests { Guest }
import ./layout { Layout, Link, Members }
import ./timeline { Timeline, is_fullest }

// A cycle has a start in every period, and trying a clip at them all would take quadratic time.
const most_tried = 16

// The recordings that caught only a repeat, with their starts from the anchor's. One has no starts
// if it lies on some other group.
pub type Clips = Map<Size, List<Int>>

// Sets aside every recording that could be a clip, and lets back in those that turn out not to be.
// That can change the timeline, so the rest are judged again.
pub fn without_clips(evidence: Evidence) -> (Timeline, Clips) {
  claim terminates
  claim result.0.is_backed_by(evidence)
  claim is_fullest(result.0.firm, result.0.anchor, evidence.tracks)

  // The timeline is the one that's made with just the clips set aside.
  claim identical(
    result.0,
    Timeline(evidence, List.filled_by(evidence.tracks.size, index => result.1.has(index))),
  )

  var aside = List.filled_by(evidence.tracks.size, index => {
    longer = evidence.tracks.map(host => host.signal.present > evidence.samples_of(index))
    evidence.clues(index, longer).may_be_a_repeat()
  })

  loop {
    invariant aside.size == evidence.tracks.size

    // Only a suspect can be a clip, so each pass lets some back in and sets none aside.
    decreases aside.count(is_aside => is_aside)

    timeline = Timeline(evidence, aside)
    clips = clips_among(aside, timeline, evidence)
    remaining = List.filled_by(evidence.tracks.size, index => clips.has(index))
    if remaining == aside { return (timeline, clips) }
    aside = remaining
  }
}

// Goes from the longest to the shortest. One that isn't a clip is joined on by its best links,
// since a shorter one may lie on it. Whether it settles an ambiguous recording is left to the next
// vote.
fn clips_among(suspects: Members, timeline: Timeline, evidence: Evidence) -> Clips {
  claim every index in 0..min(evidence.tracks.size, suspects.size) {
    suspects[index] or not result.has(index)
  }

  var clips = Clips(), growing = copy timeline
  var joinable = List.filled_by(
    evidence.tracks.size,
    index => not suspects[index] and not timeline.is_ambiguous(index),
  )
  longest_first = List
    .filled_by(evidence.tracks.size, index => index)
    .filter(index => suspects[index])
    .sorted_by(index => -evidence.samples_of(index))

  // These had no vote, so their rival starts don't show that they're ambiguous.
  for index in longest_first { growing.starts[index].clear() }

  // Those of one length are all judged before any is joined on, so that their order can't matter.
  for equals in longest_first.chunks_by(index => evidence.samples_of(index)) {
    for index in equals {
      suspect = Suspect { recording: index, evidence }
      if suspect.as_clip(growing, joinable) is some(starts) { clips[index] = starts }
    }

    for index in equals.filter(each => not clips.has(each)) { joinable[index] = true }
    for link in evidence.links {
      if joinable[link.first]
          and joinable[link.second]
          and (suspects[link.first] or suspects[link.second]) {
        growing.firm.add(link)
      }
    }
  }

  clips
}

// A recording that may be a clip.
type Suspect { recording: Size, evidence: read Evidence }

// Returns its starts, if it's a clip.
fn Suspect.as_clip(self, timeline: Timeline, hosts: Members) -> List<Int>? {
  starts = @starts_on(timeline)
  if not starts.is_empty() { return starts }

  // A clip on some other group could give that group the most samples.
  if @evidence.clues(@recording, timeline.members()).best_host() is not none { return none }
  host = try @evidence.clues(@recording, hosts).best_host()
  elsewhere = @timeline_around(host, timeline.firm, hosts)
  if @starts_on(elsewhere).is_empty() { none } else { some([]) }
}

// Its starts as a clip on this timeline. There are none if it isn't one there.
fn Suspect.starts_on(self, timeline: Timeline) -> List<Int> {
  starts = @starts_on_group(timeline.firm, timeline.anchor)
  if starts.is_empty() { @starts_on_ambiguous(timeline) } else { starts }
}

// Its starts from the anchor's, if the whole of it fits twice on the anchor's group.
fn Suspect.starts_on_group(self, firm: Layout, anchor: Size) -> List<Int> {
  starts = @evidence.clues(@recording, firm.group_of(anchor)).repeat_starts(firm)
  starts.map(start => start - firm.spots[anchor].start)
}

// A longer recording may be ambiguous because of the same repeat, and a clip that lies on it would
// seem to settle that. So the clip is tried with that recording at each of its starts. If there are
// too many, and it's a clip at one that's tried, it's taken to be one at the untried ones too.
fn Suspect.starts_on_ambiguous(self, timeline: Timeline) -> List<Int> {
  size = @evidence.samples_of(@recording)
  ties = @links()
    .filter(tie => timeline.is_ambiguous(tie.first) and @evidence.samples_of(tie.first) > size)
  allowed = timeline.firm.allowed_rigidly(timeline.anchor, @recording, @evidence.windows)
  var starts = Set<Int>()
  for tie in ties {
    (tried, untried) = spread_out(timeline.starts[tie.first])
    found = tried.flat_map(start => {
      var supposed = copy timeline
      supposed.suppose(tie.first, start)
      for other in ties {
        supposed.suppose(other.first, timeline.starts[other.first][0])
      }

      starts_there =
        @starts_on_group(supposed.firm, timeline.anchor).filter(each => allowed.has(each))
      if starts_there.size >= 2 { starts_there } else { [] }
    })

    if not found.is_empty() {
      starts.extend(found + untried.map(start => start + tie.offset))
    }
  }

  starts.keys()
}

// The timeline that the anchor's group would be. It has the starts of just those `hosts` that are
// outside that group and linked to the suspect, since no others bear on whether that's a clip.
fn Suspect.timeline_around(self, anchor: Size, firm: Layout, hosts: Members) -> Timeline {
  members = firm.group_of(anchor)
  var starts = List.filled(@evidence.tracks.size, List<Int>())
  for link in @links() {
    host = link.first
    if hosts[host] and not members[host] {
      starts[host] = Guest(host, @evidence, firm)
        .matched_starts(members)
        .map(start => start - firm.spots[anchor].start)
    }
  }

  Timeline { firm, anchor, starts }
}

// Each has its host first.
fn Suspect.links(self) -> List<Link> {
  layout.links_into(@evidence.links, index => index == @recording)
}

// Picks some starts evenly from the earliest to the latest, and returns those and the rest.
fn spread_out(starts: [Int]) -> (List<Int>, List<Int>) {
  if starts.size <= most_tried { return (starts, []) }
  rising = starts.sorted()
  picked = List.filled_by(most_tried, step => rising[step * (starts.size - 1) / (most_tried - 1)])
  (picked, rising.filter(start => not picked.has(start)))
}
