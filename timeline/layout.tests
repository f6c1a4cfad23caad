type Index = Int where 0 <= it < 5

test "links that are all true are all met, in any order" (
  starts: [i16; 5],
  pairs: List<(Index, Index)>,
) {
  links = pairs.map(((first, second)) => {
    Link { first, second, offset: Int(starts[second]) - starts[first], score: 10.0 }
  })

  layout = Layout.join(5, links)
  expect links.all(link => layout.connects(link) and layout.misfit(link) == 0)
}

test "the last link of a loop that doesn't add up is left with the misfit" {
  links = [
    Link { first: 0, second: 1, offset: 10, score: 30.0 },
    Link { first: 1, second: 2, offset: 5, score: 20.0 },
    Link { first: 0, second: 2, offset: 99, score: 10.0 },
  ]

  layout = Layout.join(4, links)
  expect links.map(link => layout.misfit(link)) == [0, 0, 84]
  expect layout.group_of(2) == [true, true, true, false]
}

test "whatever the links, some shift puts each group inside its windows" (
  bounds: [(i8, u8)?; 5],
  rows: List<(Index, Index, i8)>,
) {
  windows = bounds.map(each => each.map(((from, size)) => Window {
    earliest: from,
    latest: Int(from) + size,
  }))

  links = rows.map(((first, second, offset)) => Link { first, second, offset, score: 10.0 })
  layout = Layout.join_within(5, links, windows)
  for own in layout.spots {
    var shifts = List.filled_by(2001, at => at - 1000)
    for index, spot in layout.spots {
      if spot.group == own.group and windows[index] is some(window) {
        shifts.retain(shift => window.has(spot.start - own.start + shift))
      }
    }

    expect not shifts.is_empty()
  }
}
