fn links_of(rows: [(Int, Int, Int, F64)]) -> List<Link> {
  rows.map(((first, second, offset, score)) => Link { first, second, offset, score })
}

fn starts(count: Size, links: [Link]) -> List<Int> {
  spots = reconcile(count, links, Options {}).spots
  spots.map(spot => spot.start - spots[0].start)
}

fn rivals(count: Size, links: [Link]) -> List<(Members, Int)> {
  settled = reconcile(count, links, Options {})
  rival_moves(settled, links, Options {}).map(move => (move.members, move.shift))
}

test "the weakest link of a loop of three gives way" {
  links = links_of([(0, 2, 99, 10.0), (0, 1, 10, 30.0), (1, 2, 5, 20.0)])
  expect starts(3, links) == [0, 10, 15] and rivals(3, links) == []
}

test "a loop of four is checked, though it holds no triangle" {
  links = links_of([(0, 1, 10, 30.0), (1, 2, 77, 9.0), (2, 3, 10, 30.0), (0, 3, 30, 20.0)])
  expect starts(4, links) == [0, 10, 20, 30] and rivals(4, links) == []
}

test "two links that disagree and are nearly equal leave a rival" {
  links = links_of([(0, 1, 10, 50.0), (1, 2, 5, 20.0), (0, 2, 99, each(19.0, 20.0))])
  expect rivals(3, links) == [([false, false, true], 84)]
}

test "a tight pair of recordings can have a rival placement together" {
  trio = links_of([(0, 1, 1, 90.0), (1, 2, 1, 90.0)])
  links = trio + links_of([(3, 4, 1, 90.0), (2, 3, 1, 20.0), (0, 4, 54, 19.0)])
  expect rivals(5, links) == [([false, false, false, true, true], 50)]
}

test "a loop that's out by one sample is no cause for doubt" {
  links = links_of([(0, 1, 10, 20.0), (1, 2, 10, 20.0), (0, 2, 21, 20.0)])
  expect starts(3, links) == [0, 10, 20] and rivals(3, links) == []
}

test "a loop that's out by no more than the caller's tolerance is no cause for doubt" {
  (miss, tolerance) = (each(0..7), each(0, 5))
  links = links_of([(0, 1, 10, 20.0), (1, 2, 10, 20.0), (0, 2, 20 + miss, 20.0)])
  options = Options { loop_tolerance: tolerance }
  expect rival_moves(reconcile(3, links, options), links, options).is_empty() == (miss <= tolerance)
}

test "scores within 2 of each other are nearly equal, whatever the margin" {
  weaker = each(7.9, 8.0)
  links = links_of([(0, 1, 10, 50.0), (1, 2, 5, 10.0), (0, 2, 99, weaker)])
  options = Options { ambiguity_margin: 0.0 }
  expect rival_moves(reconcile(3, links, options), links, options).is_empty() == (weaker < 8.0)
}

test "any one false link is outvoted, even if it's the most convincing" {
  truth: List<Int> = [0, 40, -25, 300, 7]
  var links = List<Link>()
  for second in 0..5 {
    for first in 0..second {
      links.push(Link { first, second, offset: truth[second] - truth[first], score: 20.0 })
    }
  }

  edit liar = links[each(0..10)]
  liar.offset += each(-500, 3)
  liar.score = each(8.0, 20.0, 40.0)
  expect starts(5, links) == truth and rivals(5, links) == []
}

test "a tight pair that's held by a false link is moved together" {
  pairs = links_of([(0, 1, 1, 90.0), (2, 3, 1, 90.0)])
  links = pairs + links_of([(0, 2, 70, 30.0), (0, 3, 11, 20.0), (1, 2, 9, 20.0), (1, 3, 10, 20.0)])
  expect starts(4, links) == [0, 1, 10, 11]
}

test "patchy links don't add up, unless a recording is patchy with every other" {
  (sustained, among_hosts, outvotes) = each((0.2, 0.5, false), (0.25, 0.5, true), (0.2, 0.4, true))
  hosts = links_of([(0, 1, 1, 90.0), (1, 2, 1, 90.0), (2, 3, 1, 90.0)])
  weak = links_of([(1, 4, 49, 15.0), (2, 4, 48, 15.0), (3, 4, 47, 15.0)])
  links = links_of([(0, 4, 10, 30.0)])
    + hosts.map(link => Link { ..link, sustained: among_hosts })
    + weak.map(link => Link { ..link, sustained })
  expect starts(5, links)[4] == if outvotes { 50 } else { 10 }
  expect rivals(5, links) == []
}

test "a patchy link still beats or rivals another by its own score" {
  hosts = links_of([(0, 1, 1, 90.0)])
  score = each(10.0, 19.0)
  patchy = Link { first: 1, second: 2, offset: 49, score: 20.0, sustained: 0.0 }
  links = hosts + links_of([(0, 2, 10, score)]) + [patchy]
  expect starts(3, links)[2] == 50 and rivals(3, links).is_empty() == (score == 10.0)
}

test "a loop that's out by no more than its peaks' width is settled by the best links" {
  miss = each(2, 8, 9)
  links = links_of([(0, 1, 10, 20.0), (1, 2, 10, 20.0), (0, 2, 20 + miss, 19.0)])
    .map(link => Link { ..link, width: 8 })
  expect starts(3, links) == [0, 10, 20] and rivals(3, links).is_empty() == (miss <= 8)
}

test "a narrow peak that lies on the broad ones of better links is no rival" {
  broad = links_of([(0, 1, 10, 20.0), (1, 2, 10, 20.0)]).map(link => Link { ..link, width: 8 })
  links = broad + links_of([(0, 2, 25, 19.0)])
  expect starts(3, links) == [0, 10, 20] and rivals(3, links) == []
}

test "a link on a broad peak sets a start if the better ones go through an unsure recording" {
  links = links_of([(0, 2, 10, 30.0), (1, 2, 10, 30.0), (0, 1, 4, 20.0)])
    .map(link => Link { ..link, width: 8 })
  firm = firm_groups(reconcile(3, links, Options {}), links, [true, true, false], Options {})
  expect firm.group_of(0) == [true, true, false] and firm.misfit(links[2]) == 0
}

// Each row has a recording, and the earliest and latest time of its start.
fn windows_of(count: Size, rows: [(Int, Int, Int)]) -> List<Window?> {
  var windows = List<Window?>.filled(count, none)
  for (recording, earliest, latest) in rows { windows[recording] = Window { earliest, latest } }
  windows
}

// Each recording's start from the first one's, if they're in one group.
fn starts_within(links: [Link], windows: [Window?]) -> List<Int?> {
  spots = reconcile(windows.size, links, Options {}, windows).spots
  spots.map(spot => if spot.group == spots[0].group {
    some(spot.start - spots[0].start)
  } else {
    none
  })
}

test "the weakest link of a chain gives way if the chain would break two windows" {
  links = links_of([(0, 1, 10, 30.0), (1, 2, 10, 20.0), (2, 3, 10, 30.0)])
  expect starts_within(links, windows_of(4, [(0, 0, 5), (3, 35, 99)])) == [0, 10, 20, 30]
  expect starts_within(links, windows_of(4, [(0, 0, 5), (3, 36, 99)])) == [0, 10, none, none]
}

test "a move that would break two windows is no rival, unless it has a stand-in that wouldn't" {
  trio = links_of([(0, 1, 1, 90.0), (1, 2, 1, 90.0)])
  (latest, leeway) = (each(51..55), each(0, 2))
  links = (trio + links_of([(3, 4, 1, 90.0), (2, 3, 1, 20.0), (0, 4, 54, 19.0)])).map(link => Link {
    ..link,
    leeway: Window { earliest: -leeway, latest: 0 },
  })

  windows = windows_of(5, [(1, 1, 1), (4, 0, latest)])
  settled = reconcile(5, links, Options {}, windows)
  expect rival_moves(settled, links, Options {}, windows).is_empty() == (latest + leeway < 54)
}

test "a link that has no stand-in takes that of a stronger one in its chain" {
  broad = Link {
    first: 0,
    second: 1,
    offset: 10,
    score: 30.0,
    width: 8,
    leeway: Window { earliest: -2, latest: 2 },
  }

  links = [broad] + links_of([(1, 2, 10, 20.0)])
  expect starts_within(links, windows_of(3, [(0, 0, 0), (2, 22, 30)])) == [0, 12, 22]
  expect starts_within(links, windows_of(3, [(0, 0, 0), (2, 23, 30)])) == [0, 10, none]
}

test "blocked links that agree outvote a stronger one that blocks them" {
  hosts = links_of([(2, 3, 1, 90.0)])
  links = hosts + links_of([(0, 1, 10, 30.0), (1, 2, 10, 20.0), (1, 3, 11, 20.0)])
  windows = windows_of(4, [(0, 0, 0), (3, 500, 600)])
  expect starts_within(links, windows) == [0, none, none, none]
  expect rival_swaps(reconcile(4, links, Options {}, windows), links, Options {}, windows)
    .is_empty()
}

test "a blocked link and a rejected one together outvote the false one that they both break" {
  links = links_of([(1, 2, 1, 90.0), (1, 3, 500, 60.0), (0, 1, 10, 50.0), (2, 3, 9, 30.0)])
  expect starts_within(links, windows_of(4, [(0, 0, 0), (3, 15, 25)])) == [0, 10, 11, 20]
}

test "each link of a chain that's nearly equal to the blocked one could be the false one" {
  links = links_of([(0, 1, 10, 40.0), (1, 2, 10, 90.0), (2, 3, 10, 39.5), (3, 4, 10, 39.0)])
  windows = windows_of(5, [(0, 0, 0), (4, 500, 600)])
  others = rival_swaps(reconcile(5, links, Options {}, windows), links, Options {}, windows)
  expect links.map(link => others.all(other => other.connects(link))) == [false, true, false, true]
}
