type Index = Int where 0 <= it < 5

test "links that are all true are all met, in any order" (
  starts: [i16; 5],
  pairs: List<(Index, Index)>,
) {
  links = pairs.map(((first, second)) => {
    Link { first, second, offset: Int(starts[second]) - starts[first], score: 10.0 }
  })

  layout = Layout.join(5, links)
  expect links.all(link => layout.connects(link) and layout.misfit(link) == 0)
}

test "the last link of a loop that doesn't add up is left with the misfit" {
  links = [
    Link { first: 0, second: 1, offset: 10, score: 30.0 },
    Link { first: 1, second: 2, offset: 5, score: 20.0 },
    Link { first: 0, second: 2, offset: 99, score: 10.0 },
  ]

  layout = Layout.join(4, links)
  expect links.map(link => layout.misfit(link)) == [0, 0, 84]
  expect layout.group_of(2) == [true, true, true, false]
}
