// Works out where else a recording could start, beside a layout of the others.
//
// There are three kinds of start here:
// - A matched start is where one of its matches with a host puts it, however well that fits.
// - A faint start has no convincing match, but is nearly equal to the best place that has.
// - A rival start is an alternative to the one that it has in the layout. It's a faint start, or a
//   matched one that fits nearly as well as its own. In a whole layout, a tied vote gives one too.

import ../matching/rivalry
import ./clues { Clues }
import ./evidence { Evidence }
import ./fits { Fits }
import ./hums
import ./layout { Layout, Link, Members }
import ./loops
import ./rounding { Net }
import ./sides { Side, sides_of }

// One recording, and its side of the pairs that have a say in where it goes.
pub data Guest { recording: Size, sides: List<Side>, evidence: read Evidence, layout: read Layout }

pub fn Guest.new(recording: Size, evidence: Evidence, layout: Layout) -> Guest {
  Guest { recording, sides: sides_of(recording, evidence.pairs), evidence, layout }
}

pub fn Guest.group(self) -> Members { @layout.group_of(@recording) }

// The most convincing come first.
pub fn Guest.matched_starts(self, hosts: Members) -> List<Int> {
  var starts = List<(Int, F64)>()
  for side in @sides {
    if not hosts[side.host] { continue }
    for found in side.pair.matches { starts.push((side.start(found, @layout), found.score)) }
  }

  Set.of(starts.sorted_by(((_, score)) => -score).map(((start, _)) => start)).keys()
}

pub fn Guest.faint_starts(self, hosts: Members) -> List<Int> {
  Clues(@recording, hosts, @evidence.tracks, @sides, @evidence.options).faint_starts(@layout)
}

// The hosts should be in its own group.
pub fn Guest.rival_starts(self, hosts: Members) -> List<Int> {
  @matched_rivals(hosts) + @faint_starts(hosts)
}

// The matched starts on other hills, at which it fits all the hosts nearly as well as at its own.
pub fn Guest.matched_rivals(self, take hosts: Members) -> List<Int> {
  hosts[@recording] = false
  (tracks, options) = (@evidence.tracks, @evidence.options)
  start = @layout.spots[@recording].start
  heeded = hums.heeded(@sides, hosts, hums.clearest_match(@sides, hosts), options.ambiguity_margin)
  candidates = @matched_starts(heeded).filter(each => (each - start).abs() > options.loop_tolerance)
  if candidates.is_empty() { return [] }
  fits = Fits(tracks[@recording], tracks, @layout, hosts)
  apart = candidates.filter(other => not fits.is_one_hill(min(start, other), max(start, other)))
  fit_at = fits.at_each(apart + [start], options.trend_radius)
  apart.filter(
    other => rivalry.is_nearly_as_high(fit_at[other], fit_at[start], options.ambiguity_margin)
  )
}

// Each recording's rival starts in a whole layout, as far as its window allows them. `votes` are
// the layout's `links`, with the scores that they vote by.
pub fn rivals_in(
  joined: Layout,
  links: [Link],
  votes: [Link],
  evidence: Evidence,
) -> List<List<Int>> {
  guests = List.filled_by(evidence.tracks.size, index => Guest(index, evidence, joined))
  moves = loops.rival_moves(joined, votes, evidence.options, evidence.windows)
  rivals = guests.map(guest => {
    start = joined.spots[guest.recording].start
    moved = moves.filter(move => move.members[guest.recording]).map(move => start + move.shift)
    moved + guest.rival_starts(guest.group())
  })

  guests.map(guest => guest.allowed_rivals(rivals, links))
}

// Drops each rival start that the recording's own window rules out, going by the sure recordings
// that the host which suggests it is tied to. One that's tied only through the recording itself has
// no say, since it would move too.
fn Guest.allowed_rivals(self, rivals: [List<Int>], links: [Link]) -> List<Int> {
  (recording, windows) = (@recording, @evidence.windows)
  if rivals[recording].is_empty() { return [] }
  if windows.get(recording) is not some(some(_)) { return rivals[recording] }
  ties = loops.ties_of(@layout, links, @evidence.options)
  sure = List.filled_by(windows.size, index => if rivals[index].is_empty() or index == recording {
    windows[index]
  } else {
    none
  })

  rest = Net(ties.filter(tie => tie.first != recording and tie.second != recording), sure)
  var is_allowed = Map<Int, Bool>()
  for side in @sides {
    if @layout.spots[side.host].group != @layout.spots[recording].group { continue }
    allowed = rest.allowed_with_give(side.host, recording)
    for found in side.pair.matches + side.pair.faint {
      edit verdict = is_allowed.get_or_insert(side.start(found, @layout), false)
      if allowed.has(side.offset(found)) { verdict = true }
    }
  }

  rivals[recording].filter(start => is_allowed.get(start) != false)
}
