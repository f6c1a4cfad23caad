// Rules out the offsets that windows don't allow, and places the recordings by what's left.
//
// A recording passes on the windows of those that it's tied to. That can rule out more of a pair's
// offsets, which can uncover a match and make a new tie. So they're placed again until it doesn't.

import parallel
import ../matching/peaks { Pair }
import ../options { Options }
import ../signal/track { Track }
import ../windows { Window, anywhere, offsets_between }
import ./evidence { link_of }
import ./layout { Layout, Link }
import ./loops
import ./placement { Placement }
import ./rounding { Net }

// Returns the pairs without what's ruled out, and the placements that those give.
pub fn settle(
  tracks: [Track],
  free: [Pair],
  windows: [Window?],
  options: Options,
) -> (List<Pair>, List<Placement>) {
  proved require every pair in free { pair.is_sound(tracks, options) }
  claim are_narrowed(result.0, free, tracks, windows, options)
  claim placement.are_borne_out(result.1, tracks.size, result.0, windows, options.loop_tolerance)

  if windows.count(window => window is not none) < 2 {
    return (free, placement.place(tracks, free, options, windows).placements)
  }

  direct = free.map(pair => offsets_between(windows[pair.first], windows[pair.second]))
  var own = narrowed(free, direct, tracks, options)
  if options.loop_tolerance == 0 {
    own = narrowed(own, stand_ins(own, windows), tracks, options)
  }

  var pairs = copy own, trust = Trust {}

  // Each pass takes a peak from a pair, or else doubts one more tie, so this comes to an end.
  loop {
    invariant are_narrowed(pairs, free, tracks, windows, options)

    outcome = placement.place(tracks, pairs, options, windows)
    if trust.doubt_any(Layout.join(tracks.size, outcome.ties), options) {
      pairs = own
      continue
    }

    allowed = allowed_by(trust.rely_on(outcome.ties), pairs, windows)
    if not is_any_upset(pairs, allowed) { return (pairs, outcome.placements) }
    pairs = narrowed(pairs, allowed, tracks, options)
  }
}

// They're the same pairs, and each has sound matches that keep to its own two windows.
spec fn are_narrowed(
  pairs: [Pair],
  free: [Pair],
  tracks: [Track],
  windows: [Window?],
  options: Options,
) -> Bool {
  pairs.size == free.size and every at, pair in pairs {
    pair.first == free[at].first
      and pair.second == free[at].second
      and pair.is_sound(tracks, options)
      and keeps_to(pair, windows)
  }
}

spec fn keeps_to(pair: Pair, windows: [Window?]) -> Bool {
  if windows.get(pair.first) is some(some(a)) and windows.get(pair.second) is some(some(b)) {
    b.earliest - a.latest <= pair.allowed.earliest and pair.allowed.latest <= b.latest - a.earliest
  } else {
    true
  }
}

// Where no pairing may be adjusted, one that has to round the other way needs a stand-in there.
// Returns the offsets that this leaves each pair.
fn stand_ins(pairs: [Pair], windows: [Window?]) -> List<Window> {
  links = pairs.filter_map(link_of).sorted_by(link => -link.score)
  offsets =
    Map.of(rounding.rerounded(links, windows), link => ((link.first, link.second), link.offset))
  pairs.map(pair => {
    offset = offsets.get((pair.first, pair.second)) else return anywhere
    shift = offset - pair.matches[0].offset
    if shift != 0 and pair.leeway.has(shift) {
      Window { earliest: offset, latest: offset }
    } else {
      anywhere
    }
  })
}

// A match that's uncovered can overturn a tie that has already ruled something out. All that the
// ties ruled out is then restored, and that one passes on nothing more.
type Trust {
  // The ties that have passed on limits so far, and those that may not, by their recordings.
  relied: Map<(Size, Size), Link> = Map(),
  doubted: Set<(Size, Size)> = Set(),
}

// Returns the ties that aren't doubted.
fn Trust.rely_on(edit self, ties: [Link]) -> List<Link> {
  trusted = ties.filter(tie => not @doubted.has((tie.first, tie.second)))
  for tie in trusted { @relied[(tie.first, tie.second)] = tie }
  trusted
}

// Doubts the ties that no longer hold. If there are any, it starts afresh and returns true.
fn Trust.doubt_any(edit self, firm: Layout, options: Options) -> Bool {
  broken = @relied.filter((_, tie) => not loops.is_accepted(firm, tie, options)).keys()
  if broken.is_empty() { return false }
  @doubted.extend(broken)
  @relied.clear()
  true
}

// The offsets that each pair can have without breaking two windows, together with some of the ties.
// Within a group, those are the ties that are left when any one between the two gives way.
fn allowed_by(ties: [Link], pairs: [Pair], windows: [Window?]) -> List<Window> {
  joins = Layout.join(windows.size, ties).joins
  var allowed = List.filled(pairs.size, anywhere)
  for cut in 0..=joins.size {
    apart = Net(joins[..cut] + joins[min(cut + 1, joins.size)..], windows)
    for at, pair in pairs {
      allowed[at] = allowed[at].within(apart.allowed_with_give(pair.first, pair.second))
    }
  }

  allowed
}

fn is_any_upset(pairs: [Pair], allowed: [Window]) -> Bool {
  for at, pair in pairs {
    if pair.is_upset_by(allowed[at]) { return true }
  }

  false
}

fn narrowed(pairs: [Pair], allowed: [Window], tracks: [Track], options: Options) -> List<Pair> {
  claim result.size == pairs.size
  claim every at, pair in result {
    pair.first == pairs[at].first
      and pair.second == pairs[at].second
      and pair.allowed == pairs[at].allowed.within(allowed[at])
      and (not pairs[at].is_sound(tracks, options) or pair.is_sound(tracks, options))
  }

  parallel.map(
    List<Size>.filled_by(pairs.size, at => at),
    at => pairs[at].within(allowed[at], tracks, options),
  )
}
