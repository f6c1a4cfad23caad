// Rules out the offsets that windows don't allow, and places the recordings by what's left.

import parallel
import ../matching/peaks { Pair }
import ../options { Options }
import ../signal/track { Track }
import ../windows { Window, offsets_between }
import ./placement { Placement }

// Returns the pairs without what's ruled out, and the placements that those give.
pub fn settle(
  tracks: [Track],
  free: [Pair],
  windows: [Window?],
  options: Options,
) -> (List<Pair>, List<Placement>) {
  if windows.is_empty() { return (free, placement.place(tracks, free, options)) }
  pairs = parallel.map(free, pair => {
    pair.within(offsets_between(windows[pair.first], windows[pair.second]), tracks, options)
  })

  placements = placement.place(tracks, pairs, options, windows)
  (pairs, placements)
}
