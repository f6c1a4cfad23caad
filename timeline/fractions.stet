// Works out what the placed recordings' whole starts leave out.

import ../matching/peaks { Pair }
import ../options { Options }
import ./least_squares { Measure }

// A sound fraction's weight is over 10, so this only counts where no sound ones lead.
const unsound_weight = 0.001

// What to add to a whole start. It builds up along a chain, but no timeline is this long.
pub type Correction = F64 where -1.0e18 <= it <= 1.0e18

// Returns a correction for each recording that has a start. All the pairings have a say, since the
// errors of just a chain of them would build up, even between two that match clearly.
pub fn corrections(pairs: [Pair], starts: [Size?], options: Options) -> Map<Size, Correction> {
  measures = pairs.filter_map(pair => measure_of(pair, starts, options))
  var found = Map<Size, Correction>()
  for index, number in least_squares.fit(starts.size, measures) {
    if starts[index] is not none { found[index] = number }
  }

  found
}

// How far the pair's top is from their offset on the timeline, if it agrees or is adjusted.
fn measure_of(pair: Pair, starts: [Size?], options: Options) -> Measure? {
  // A pairing that's rejected, or that has a recording that isn't placed, moves nothing.
  claim if result is some(measure) {
    measure.first == pair.first
      and measure.second == pair.second
      and pair.matches is [only]
      and starts.get(pair.first) is some(some(from))
      and starts.get(pair.second) is some(some(to))
      and (from + only.offset - to).abs() <= options.loop_tolerance
  }

  (first, second) = (pair.first, pair.second)
  [only] = pair.matches else return none
  misfit = (try starts[first]) + only.offset - (try starts[second])
  if misfit.abs() > options.loop_tolerance { return none }

  // A wide tolerance can let in a match on another peak, whose top says nothing of this one's.
  if misfit.abs() <= pair.width and pair.top is some(top) {
    Measure { first, second, difference: F64(misfit) + top.fraction, weight: top.error.powi(-2) }
  } else {
    Measure { first, second, difference: 0.0, weight: unsound_weight }
  }
}
