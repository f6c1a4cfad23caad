// Laws about several calls. This file is only here for its proofs.

import ./lineup { Alignment }

// Walks from `home` by way of each stop and back, and adds up the offsets on the way.
pub fn total_around_loop(alignment: Alignment, home: Size, stops: [Size]) -> Int? {
  require is_placed(alignment, home), stops.all(stop => is_placed(alignment, stop))

  // Any placed recordings have offsets, and those add up to zero around a loop of any length.
  claim result == 0

  var here = home, total = 0
  for stop in stops {
    invariant is_placed(alignment, here) and alignment.offset(home, here) == total

    total += try alignment.offset(here, stop)
    here = stop
  }

  total + (try alignment.offset(here, home))
}

fn is_placed(alignment: Alignment, recording: Size) -> Bool {
  alignment.placements.get(recording) is some(:placed(_))
}
