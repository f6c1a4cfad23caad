import ../tests/helpers/tracks { layout_of }

test "a recording is after a host that's first in their pair, and before one that's second" {
  found = Match { offset: 30, overlap: 100, correlation: 0.9, score: 20.0 }
  pairs =
    [(0, 1), (0, 2), (1, 2)].map(((first, second)) => Pair { first, second, matches: [found] })
  sides = sides_of(1, pairs)
  expect sides.map(side => (side.host, side.offset(found))) == [(0, 30), (2, -30)]
  expect sides.map(side => side.start(found, layout_of([100, 0, 500]))) == [130, 470]
}
