// Keeps recordings that can't tell two starts apart from settling each other.
//
// A recording fits its own start best if another lies on it there. That shows nothing if the other
// would move along with it. So the hosts that may settle it are gathered one by one, and each has
// to be held in place by those before it.

import ../matching/rivalry
import ../matching/scoring { Match }
import ./guests { Guest }
import ./layout { Layout, Link, Members }
import ./loops
import ./evidence { Evidence }
import ./sides { both_sides }

// A match or a faint peak that would shift a recording from its start, while its host stayed. A
// shift that's no further than `width` from this one is on the same peak.
type Pull { host: Size, recording: Size, found: Match, shift: Int, width: Size }

// One layout's ties, and what's been worked out about it so far.
type Gathering {
  evidence: read Evidence,
  joined: read Layout,
  // For each recording, those that it has an accepted link with.
  neighbors: List<List<Size>>,
  // The rival starts that a recording has on just some hosts.
  rivals: Map<(Size, Members), List<Int>> = Map(),
}

// Leaves out each link between recordings that could move together and those that would stay.
pub fn unwavering(links: [Link], joined: Layout, sure: Members, evidence: Evidence) -> List<Link> {
  claim every link in result {
    any each in links { identical(each, link) }
  }

  var gathering = Gathering(joined, evidence)
  partings = gathering.partings(sure)
  links.filter(link => partings.all(staying => staying[link.first] == staying[link.second]))
}

fn Gathering.new(joined: Layout, evidence: Evidence) -> Gathering {
  var neighbors = List.filled(evidence.tracks.size, List<Size>())
  for tie in loops.ties_of(joined, evidence.links, evidence.options) {
    neighbors[tie.first].push(tie.second)
    neighbors[tie.second].push(tie.first)
  }

  Gathering { evidence, joined, neighbors }
}

// Returns those that would stay, for each way that a sure recording and some others could move.
fn Gathering.partings(edit self, sure: Members) -> List<Members> {
  pulls = @strong_pulls().sorted_by(pull => pull.shift)
  var found = List<Members>()
  for pull in pulls.filter(each => sure[each.recording]) {
    if found.any(staying => staying[pull.host] and not staying[pull.recording]) { continue }
    from = pulls.partition_point(each => each.shift < pull.shift - pull.width)
    to = pulls.partition_point(each => each.shift <= pull.shift + pull.width)
    staying = @staying(pull, Set.of(pulls[from..to].map(each => each.recording)))

    // One that would move alone has rival starts of its own, which its window may rule out.
    if not staying[pull.recording]
        and layout.head_count(staying) + 2 <= @joined.group_size(pull.host) {
      found.push(staying)
    }
  }

  found
}

// The pulls that fit about as closely as some match that their recording has where it is.
fn Gathering.strong_pulls(self) -> List<Pull> {
  var met = List.filled(@neighbors.size, List<Match>()), pulls = List<Pull>()
  @each_pull(pull => {
    if pull.shift.abs() <= pull.width { met[pull.recording].push(pull.found) }
  })

  @each_pull(pull => {
    if pull.shift.abs() > pull.width
        and met[pull.recording].any(
          held => fits_as_closely(pull.found, held, @evidence.options.ambiguity_margin)
        ) {
      pulls.push(pull)
    }
  })

  pulls
}

// A hum gives very many, so they aren't gathered in a list.
fn Gathering.each_pull(self, visit: fn(Pull)) {
  for pair in @evidence.pairs {
    if @joined.spots[pair.first].group != @joined.spots[pair.second].group { continue }
    width = max(@evidence.options.loop_tolerance, pair.width)
    for found in pair.matches + pair.faint {
      for side in both_sides(pair) {
        shift = side.start(found, @joined) - @joined.spots[side.recording].start
        visit(Pull { host: side.host, recording: side.recording, found, shift, width })
      }
    }
  }
}

// A longer overlap doesn't make up for a poorer fit, or any two that heard a bell would pull. A
// shorter one may be a piece of a place, whose other pieces are on other hosts.
fn fits_as_closely(found: Match, held: Match, margin: F64) -> Bool {
  fit = found.correlation * F64(min(found.overlap, held.overlap)).sqrt()
  rivalry.is_nearly_as_high(fit, held.correlation * F64(held.overlap).sqrt(), margin)
    or (rivalry.is_a_piece(found, held) and found.correlation >= (1.0 - margin) * held.correlation)
}

// The pull's host, and all that are tied to it by recordings which can tell their own starts from
// the shifted ones. Only those that are `pulled` that way may be unable to.
fn Gathering.staying(edit self, pull: Pull, pulled: Set<Size>) -> Members {
  var staying = List.filled(@neighbors.size, false), doubtful = Set<Size>()
  var next: List<Size> = [pull.host]
  staying[pull.host] = true
  for _ in 0..@neighbors.size {
    // The doubtful ones wait until there's no other, so that they're judged on the most hosts.
    recording = next.pop()
      else doubtful.keys()
        .first_where(each => { not staying[each] and not @wavers(each, pull, staying) })
      else break
    staying[recording] = true
    for other in @neighbors[recording].filter(each => not staying[each]) {
      if pulled.has(other) {
        doubtful.add(other)
      } else {
        staying[other] = true
        next.push(other)
      }
    }
  }

  staying
}

fn Gathering.wavers(edit self, recording: Size, pull: Pull, hosts: Members) -> Bool {
  shifted = @joined.spots[recording].start + pull.shift
  @rivals
    .get_or_insert_by(
      (recording, hosts),
      () => Guest(recording, @evidence, @joined).rival_starts(hosts),
    )
    .any(start => (start - shifted).abs() <= pull.width)
}
