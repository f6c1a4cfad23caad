import random
import ../tests/helpers/scenes
import ../tests/helpers/tracks { track_of }

// A peak at 0 that loses 0.02 with each sample, and another at 60 with half its height.
fn two_hills() -> List<Match> {
  List.filled_by(201, at => {
    offset = at - 100
    correlation = max(0.9 - 0.02 * F64(offset.abs()), 0.45 - 0.05 * F64((offset - 60).abs()))
    Match { offset, overlap: 1000, correlation, score: 45.0 * correlation }
  })
}

fn left_of(earliest: Int, latest: Int, scored: [Match]) -> (Int, Int) {
  open = without_flanks(Window { earliest, latest }, scored, 5, Options {})
  (open.earliest, open.latest)
}

test "a flank is left out once it's more than the margin under its top, and the next hill isn't" {
  expect left_of(4, 90, two_hills()) == (4, 90) and left_of(-90, -4, two_hills()) == (-90, -4)
  expect left_of(5, 90, two_hills()) == (41, 90) and left_of(-90, -5, two_hills()) == (-90, -41)
  expect left_of(-20, 20, two_hills()) == (-20, 20)
  expect left_of(10, 10, two_hills()) == (11, 10)
}

test "offsets that share few moments don't part a flank from its top" {
  correlation = each(-1.0, 1.0)
  thinned = two_hills().map(found => if found.offset % 2 == 0 {
    found
  } else {
    Match { ..found, overlap: 2, correlation, score: 0.0 }
  })

  expect left_of(3, 90, thinned) == (3, 90) and left_of(5, 90, thinned) == (41, 90)
}

test "a peak has a stand-in just while that's within the margin, even if a bang hides it" {
  var rng = random.new(1)
  var world = scenes.rolling(edit rng, 3000, 8)
  clip = scenes.record(edit rng, world[1000..2500], 0.3)
  height = each(0.0, 1.0e4)
  for edit value in world[990..1000] { value += height }
  host = scenes.record(edit rng, world, 0.3)
  (first, second) = (track_of(host), track_of(clip))
  found = List.filled_by(12, miss => {
    allowed = Window { earliest: 1000 + miss, latest: 1100 }
    pair_of(0, 1, [first, second], Options {}, Scope { allowed }).matches.map(peak => peak.offset)
  })

  top = scoring.score_shared(first, second, 1000, Options {}) else panic("they overlap")
  for miss, offsets in found {
    near = scoring.score_shared(first, second, 1000 + miss, Options {}) else panic("they overlap")
    expect offsets == if near.correlation >= 0.9 * top.correlation { [1000 + miss] } else { [] }
  }

  expect found[2] == [1002] and found[11] == []
}

test "a peak's leeway reaches just the offsets that could stand in for it" {
  expect leeway_of(two_hills()[100], two_hills(), 5, Options {})
    == Window { earliest: -4, latest: 4 }
}
