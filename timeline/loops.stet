// Checks offsets around loops, and settles those that disagree.

part swaps

import ../matching/rivalry
import ../options { Options }
import ../windows { Window }
import ./layout { Layout, Link, Members }

// In a part of their overlap, two recordings saw the same if they have this correlation.
const alike_correlation = 0.5

// They saw different things, or just hiss, if they have less than this.
const unlike_correlation = 0.25

// A shift of some recordings that a rejected link asks for, with the votes of the links that it
// would mend and break.
pub data Move { members: Members, shift: Int, mended: F64, broken: F64 }

// Joins the most convincing links first. One of those may still be false, so recordings are then
// moved for as long as that satisfies more than it upsets. A link that would break two windows
// is left between two groups, and is said to be blocked.
pub fn reconcile(count: Size, links: [Link], options: Options, windows: [Window?] = []) -> Layout {
  claim result.spots.size == count and result.is_drawn_by(links)
  claim if windows.is_empty() { result.is_grouped_by(links) }
  claim if layout.are_valid(windows) { result.fits(windows) }
  claim terminates

  ranked = links.sorted_by(link => -link.score)
  var current = Layout.join_within(count, ranked, windows)

  while improved(current, ranked, options, windows) is some(better) {
    // The support rises with each pass, and there are only so many floats.
    decreases u64.max_value() - support(current, ranked, options).ordered_bits()

    current = better
  }

  current
}

// Returns the moves that would leave a layout nearly as well supported as it is. One that breaks no
// link stays on the same peak.
pub fn rival_moves(
  current: Layout,
  links: [Link],
  options: Options,
  windows: [Window?] = [],
) -> List<Move> {
  moves(current, links, options).filter(move => {
    move.broken > 0.0
      and rivalry.is_nearly_as_high(move.mended, move.broken, options.ambiguity_margin)
      and move.is_allowed(current, links, windows)
  })
}

// A move that's a little too far is allowed if the links that it asks for could have stand-ins.
fn Move.is_allowed(self, current: Layout, links: [Link], windows: [Window?]) -> Bool {
  shift = current.allowed_shifts(@members, windows).nearest(@shift)
  if shift == @shift { return true }
  (asked, moved) = (current.shifted(@members, @shift), current.shifted(@members, shift))
  links.any(link => {
    @members[link.first] != @members[link.second]
      and asked.connects(link)
      and asked.misfit(link) == 0
      and link.leeway.has(-moved.misfit(link))
  })
}

// Returns the groups that hold together by just the accepted links between `sure` recordings.
pub fn firm_groups(
  current: Layout,
  links: [Link],
  sure: Members,
  options: Options,
  windows: [Window?] = [],
) -> Layout {
  claim result.spots.size == current.spots.size
  claim result.rests_on(links, options.loop_tolerance)
  claim if current.fits(windows) { result.fits(windows) }

  // A recording whose start isn't sure is tied to no other.
  claim every index in 0..min(sure.size, result.spots.size) {
    sure[index] or result.is_alone(index)
  }

  accepted = links.filter(
    link => sure[link.first] and sure[link.second] and is_accepted(current, link, options)
  )
  close = accepted.filter(link => current.misfit(link).abs() <= options.loop_tolerance)
  var firm = current.split(close)
  prove firm.rests_on(close, options.loop_tolerance)

  // One that misses by more may have given way to the links of a recording that isn't sure.
  for link in accepted {
    invariant firm.spots.size == current.spots.size and firm.rests_on(links, options.loop_tolerance)

    firm.add_within(link, windows)
  }

  firm
}

// Returns the links that a layout accepts, each moved to the offset that it has there.
pub fn ties_of(current: Layout, links: [Link], options: Options) -> List<Link> {
  links
    .filter(link => is_accepted(current, link, options))
    .map(link => link.shifted(-current.misfit(link)))
}

// A link votes for any offset on its own peak, even one at which its pairing is rejected.
pub fn is_accepted(current: Layout, link: Link, options: Options) -> Bool {
  current.connects(link) and current.misfit(link).abs() <= max(options.loop_tolerance, link.width)
}

fn support(current: Layout, links: [Link], options: Options) -> F64 {
  links.sum(link => if is_accepted(current, link, options) { link.score } else { 0.0 })
}

fn improved(current: Layout, ranked: [Link], options: Options, windows: [Window?]) -> Layout? {
  claim if result is some(better) {
    better.spots.size == current.spots.size
      and better.is_drawn_by(ranked)
      and (not windows.is_empty() or better.is_grouped_by(ranked))
  }

  claim if result is some(better) {
    support(better, ranked, options) > support(current, ranked, options)
  }

  claim if result is some(better) and layout.are_valid(windows) { better.fits(windows) }

  gains = moves(current, ranked, options).filter(move => move.mended > move.broken)
  for move in gains.sorted_by(each => each.broken - each.mended) {
    moved = current.shifted(move.members, move.shift)
    accepted_first = ranked.sorted_by(link => not is_accepted(moved, link, options))
    rejoined = Layout.join_within(current.spots.size, accepted_first, windows)
    if support(rejoined, ranked, options) > support(current, ranked, options) { return rejoined }
  }

  wins = swaps(current, ranked, options, windows).filter(swap => swap.mended > swap.broken)
  for swap in wins.sorted_by(each => each.broken - each.mended) {
    if support(swap.layout, ranked, options) > support(current, ranked, options) {
      return swap.layout
    }
  }

  none
}

fn moves(current: Layout, links: [Link], options: Options) -> List<Move> {
  clear = clear_recordings(current.spots.size, links)
  var found = List<Move>()
  for members in movable_parts(current) {
    crossing =
      links.filter(link => members[link.first] != members[link.second] and current.connects(link))
    accepted = crossing.filter(link => is_accepted(current, link, options))
    rejected = crossing.filter(link => not is_accepted(current, link, options))
    shifts = layout.links_into(rejected, index => members[index]).map(link => current.misfit(link))
    for shift in Set.of(shifts) {
      moved = current.shifted(members, shift)
      mended = votes(rejected.filter(link => is_accepted(moved, link, options)), clear)
      broken = votes(accepted.filter(link => not is_accepted(moved, link, options)), clear)
      found.push(Move { members, shift, mended, broken })
    }
  }

  found
}

// Adds up the links' scores, but a patchy link can only stand alone. That's one between two clear
// recordings that saw different things in much of their overlap. Something that happens often
// gives one to every two recordings that saw it, and those would outvote any true link.
fn votes(links: [Link], clear: Members) -> F64 {
  var total = 0.0, best_patchy = 0.0
  for link in links {
    if link.sustained < unlike_correlation and clear[link.first] and clear[link.second] {
      best_patchy = max(best_patchy, link.score)
    } else {
      total += link.score
    }
  }

  max(total, best_patchy)
}

// A clear recording matches another all through their overlap. Any other may have only hiss between
// its events, where even a true link has no correlation.
fn clear_recordings(count: Size, links: [Link]) -> Members {
  var clear = List.filled(count, false)
  for link in links.filter(each => each.sustained >= alike_correlation) {
    (clear[link.first], clear[link.second]) = (true, true)
  }

  clear
}

// Each recording alone, and the smaller side of each join.
fn movable_parts(current: Layout) -> Set<Members> {
  count = current.spots.size
  var parts = Set<Members>()
  for recording in 0..count {
    parts.add(List.filled_by(count, index => index == recording))
  }

  for at, cut in current.joins {
    apart = Layout.join(count, current.joins[..at] + current.joins[at + 1..])
    near = apart.group_of(cut.first)
    far = apart.group_of(cut.second)
    parts.add(if layout.head_count(near) < layout.head_count(far) { near } else { far })
  }

  parts
}
