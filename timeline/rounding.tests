// A chain of links of 10 samples, whose tops are this much later.
fn chain_of(fractions: [F64]) -> List<Link> {
  List.filled_by(fractions.size, at => Link {
    first: at,
    second: at + 1,
    offset: 10,
    score: 30.0,
    give: Give.around(fractions[at], 0.05),
  })
}

// The first recording starts at `zero`, and the last `span` later.
fn pinned(count: Size, zero: Int, span: Int) -> List<Window?> {
  var windows = List<Window?>.filled(count, none)
  windows[0] = Window { earliest: zero, latest: zero }
  windows[count - 1] = Window { earliest: zero + span, latest: zero + span }
  windows
}

test "links round the other way only if they must, and only as far as their tops go" {
  zero = each(0, -999_999_999_999_999_999)
  (span, offsets): (Int, List<Int>) = each(
    (50, [10, 10, 10, 10, 10]),
    (52, [10, 11, 10, 11, 10]),
    (53, [10, 10, 10, 10, 10]),
    (49, [10, 10, 10, 10, 10]),
  )

  links = rerounded(chain_of(List.filled(5, 0.4)), pinned(6, zero, span))
  expect links.map(link => link.offset) == offsets
}

test "a link whose top is on its whole offset stays there" {
  links = rerounded(chain_of([0.0, 0.45, 0.0, 0.45, 0.0]), pinned(6, 0, 51))
  expect links.map(link => link.offset) == [10, 10, 10, 11, 10]
}

test "the offsets that windows allow reach as far as the links between can give" {
  net = Net(chain_of(List.filled(5, 0.4)), pinned(7, 0, 100))
  expect net.allowed_with_give(5, 6) == Window { earliest: 48, latest: 50 }
  expect net.allowed_with_give(0, 6) == Window { earliest: 100, latest: 100 }
  expect net.allowed_with_give(0, 5) == anywhere
}
