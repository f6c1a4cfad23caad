// Rules out the offsets that windows don't allow, and places the recordings by what's left.
//
// A recording passes on the windows of those that it's tied to. That can rule out more of a pair's
// offsets, which can uncover a match and make a new tie. So they're placed again until it doesn't.

import parallel
import ../matching/peaks { Pair }
import ../options { Options }
import ../signal/track { Track }
import ../windows { Window, anywhere, offsets_between }
import ./layout { Layout, Link }
import ./placement { Placement }

// Returns the pairs without what's ruled out, and the placements that those give.
pub fn settle(
  tracks: [Track],
  free: [Pair],
  windows: [Window?],
  options: Options,
) -> (List<Pair>, List<Placement>) {
  if windows.count(window => window is not none) < 2 {
    return (free, placement.place(tracks, free, options).placements)
  }

  var pairs = narrowed(free, allowed_by([], free, windows), tracks, options)
  loop {
    outcome = placement.place(tracks, pairs, options, windows)
    allowed = allowed_by(outcome.ties, pairs, windows)

    // A pair is only upset by losing a peak, so this comes to an end.
    if not is_any_upset(pairs, allowed) { return (pairs, outcome.placements) }
    pairs = narrowed(pairs, allowed, tracks, options)
  }
}

// The offsets that each pair can have without breaking two windows, together with some of the ties.
// Within a group, those are the ties that are left when any one between the two gives way.
fn allowed_by(ties: [Link], pairs: [Pair], windows: [Window?]) -> List<Window> {
  joins = Layout.join(windows.size, ties).joins
  var allowed = List.filled(pairs.size, anywhere)
  for cut in 0..=joins.size {
    apart = Layout.join(windows.size, joins[..cut] + joins[min(cut + 1, joins.size)..])
    times = List.filled_by(windows.size, index => apart.times_of(index, windows))
    for at, pair in pairs {
      if apart.spots[pair.first].group == apart.spots[pair.second].group { continue }
      allowed[at] = allowed[at].within(offsets_between(times[pair.first], times[pair.second]))
    }
  }

  allowed
}

fn is_any_upset(pairs: [Pair], allowed: [Window]) -> Bool {
  for at, pair in pairs {
    if pair.is_upset_by(allowed[at]) { return true }
  }

  false
}

fn narrowed(pairs: [Pair], allowed: [Window], tracks: [Track], options: Options) -> List<Pair> {
  parallel.map(
    List<Size>.filled_by(pairs.size, at => at),
    at => pairs[at].within(allowed[at], tracks, options),
  )
}
