// Keeps a clip of something that happened twice from moving the recordings that are longer.
//
// Such a clip matches whoever saw either time, often better than they match each other, and its
// links would pull the two times together. So it's judged on the timeline that's made without it.

part of placement

// A cycle has a start in every period, and trying a clip at them all would take quadratic time.
const most_tried = 16

// The recordings that caught only a repeat, with their starts from the anchor's. One has no starts
// if it lies on some other group.
type Clips = Map<Size, List<Int>>

// Sets aside every recording that could be a clip, and lets back in those that turn out not to be.
// That can change the timeline, so the rest are judged again.
fn Evidence.without_clips(self) -> (Timeline, Clips) {
  claim terminates
  claim result.0.is_backed_by(self)
  claim is_fullest(result.0.firm, result.0.anchor, @tracks)

  // The timeline is the one that's made with just the clips set aside.
  claim identical(
    result.0,
    Timeline(self, List.filled_by(@tracks.size, index => result.1.has(index))),
  )

  var aside = List.filled_by(@tracks.size, index => {
    @clues(index, @tracks.map(host => host.signal.present > @tracks[index].signal.present))
      .may_be_a_repeat()
  })

  loop {
    invariant aside.size == @tracks.size

    // Only a suspect can be a clip, so each pass lets some back in and sets none aside.
    decreases aside.count(is_aside => is_aside)

    timeline = Timeline(self, aside)
    clips = @clips_among(aside, timeline)
    remaining = List.filled_by(@tracks.size, index => clips.has(index))
    if remaining == aside { return (timeline, clips) }
    aside = remaining
  }
}

// Goes from the longest to the shortest. One that isn't a clip is joined on by its best links,
// since a shorter one may lie on it. Whether it settles an ambiguous recording is left to the next
// vote.
fn Evidence.clips_among(self, suspects: Members, timeline: Timeline) -> Clips {
  claim every index in 0..min(@tracks.size, suspects.size) {
    suspects[index] or not result.has(index)
  }

  var clips = Clips(), growing = copy timeline
  var joinable =
    List.filled_by(@tracks.size, index => not suspects[index] and not timeline.is_ambiguous(index))
  longest_first = List
    .filled_by(@tracks.size, index => index)
    .filter(index => suspects[index])
    .sorted_by(index => -@tracks[index].signal.present)

  // These had no vote, so their rival starts don't show that they're ambiguous.
  for index in longest_first { growing.starts[index].clear() }

  // Those of one length are all judged before any is joined on, so that their order can't matter.
  for equals in longest_first.chunks_by(index => @tracks[index].signal.present) {
    for index in equals {
      if @as_clip(index, growing, joinable) is some(starts) { clips[index] = starts }
    }

    for index in equals.filter(each => not clips.has(each)) { joinable[index] = true }
    for link in @links {
      if joinable[link.first]
          and joinable[link.second]
          and (suspects[link.first] or suspects[link.second]) {
        growing.firm.add(link)
      }
    }
  }

  clips
}

// Returns a recording's starts, if it's a clip.
fn Evidence.as_clip(self, recording: Size, timeline: Timeline, hosts: Members) -> List<Int>? {
  starts = @clip_starts(recording, timeline)
  if not starts.is_empty() { return starts }

  // A clip on some other group could give that group the most samples.
  if @clues(recording, timeline.members()).best_host() is not none { return none }
  host = try @clues(recording, hosts).best_host()
  elsewhere = @seen_from(host, timeline.firm, recording, hosts)
  if @clip_starts(recording, elsewhere).is_empty() { none } else { some([]) }
}

fn Evidence.clip_starts(self, recording: Size, timeline: Timeline) -> List<Int> {
  starts = @repeat_starts(recording, timeline.firm, timeline.anchor)
  if starts.is_empty() { @starts_on_ambiguous(recording, timeline) } else { starts }
}

// The timeline that the anchor's group would be. It has the starts of just those `hosts` that are
// outside that group and linked to the recording, since no others bear on whether that's a clip.
fn Evidence.seen_from(
  self,
  anchor: Size,
  firm: Layout,
  recording: Size,
  hosts: Members,
) -> Timeline {
  members = firm.group_of(anchor)
  var starts = List.filled(@tracks.size, List<Int>())
  for link in layout.links_into(@links, index => index == recording) {
    host = link.first
    if hosts[host] and not members[host] {
      starts[host] = Guest(host, self, firm)
        .matched_starts(members)
        .map(start => start - firm.spots[anchor].start)
    }
  }

  Timeline { firm, anchor, starts }
}

// A longer recording may be ambiguous because of the same repeat, and a clip that lies on it would
// seem to settle that. So the clip is tried with that recording at each of its starts. If there are
// too many, and it's a clip at one that's tried, it's taken to be one at the untried ones too.
fn Evidence.starts_on_ambiguous(self, recording: Size, timeline: Timeline) -> List<Int> {
  ties = layout
    .links_into(@links, index => index == recording)
    .filter(
      tie => timeline.is_ambiguous(tie.first)
        and @tracks[tie.first].signal.present > @tracks[recording].signal.present
    )
  allowed = timeline.firm.allowed_rigidly(timeline.anchor, recording, @windows)
  var starts = Set<Int>()
  for tie in ties {
    (tried, untried) = spread_out(timeline.starts[tie.first])
    found = tried.flat_map(start => {
      var supposed = copy timeline
      supposed.suppose(tie.first, start)
      for other in ties {
        supposed.suppose(other.first, timeline.starts[other.first][0])
      }

      starts_there =
        @repeat_starts(recording, supposed.firm, timeline.anchor).filter(each => allowed.has(each))
      if starts_there.size >= 2 { starts_there } else { [] }
    })

    if not found.is_empty() {
      starts.extend(found + untried.map(start => start + tie.offset))
    }
  }

  starts.keys()
}

// Picks some starts evenly from the earliest to the latest, and returns those and the rest.
fn spread_out(starts: [Int]) -> (List<Int>, List<Int>) {
  if starts.size <= most_tried { return (starts, []) }
  rising = starts.sorted()
  picked = List.filled_by(most_tried, step => rising[step * (starts.size - 1) / (most_tried - 1)])
  (picked, rising.filter(start => not picked.has(start)))
}

// A recording's starts from the anchor's, if the whole of it fits twice on the anchor's group.
fn Evidence.repeat_starts(self, recording: Size, firm: Layout, anchor: Size) -> List<Int> {
  starts = @clues(recording, firm.group_of(anchor)).repeat_starts(firm)
  starts.map(start => start - firm.spots[anchor].start)
}

// Where a recording that isn't placed could start. If only a clip ties it to the timeline, it has a
// start for each of the clip's.
fn Evidence.starts_with_clips(
  self,
  recording: Size,
  timeline: Timeline,
  clips: Clips,
) -> List<Int> {
  if clips.get(recording) is some(starts) { return starts }
  if not timeline.starts[recording].is_empty() { return timeline.starts[recording] }
  spots = timeline.firm.spots
  for link in layout.links_into(@links, index => spots[index].group == spots[recording].group) {
    if clips.get(link.first) is some(starts) {
      lag = link.offset + spots[recording].start - spots[link.second].start
      return starts.map(start => start + lag)
    }
  }

  []
}
