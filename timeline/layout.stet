// Joins recordings into groups, by the offsets between them. A recording is known by its index.

part limits

import ../windows { Window, anywhere, offsets_between }
import ./rounding { Give }

// Says that `second` started `offset` samples after `first`.
pub data Link {
  first: Size,
  second: Size,
  offset: Int,
  score: F64,
  // The correlation that they keep up through nearly all of their overlap.
  sustained: F64 = 1.0,
  // An offset that's no further than this from its own is on the same peak.
  width: Size = 0,
  // How far from its own an offset can be, and still stand in for it if windows rule it out.
  leeway: Window = Window { earliest: 0, latest: 0 },
  give: Give = Give {},
}

// The same link, seen from its second recording.
pub fn Link.reversed(self) -> Link {
  leeway = Window { earliest: -@leeway.latest, latest: -@leeway.earliest }
  Link { ..self, first: @second, second: @first, offset: -@offset, leeway, give: @give.reversed() }
}

// The links that lead to some recordings from the others, in order. Each has its outsider first.
pub fn links_into(links: [Link], is_inside: fn(Size) -> Bool) -> List<Link> {
  links
    .filter(link => is_inside(link.first) != is_inside(link.second))
    .map(link => if is_inside(link.first) { link.reversed() } else { link })
}

// The same link, at another whole offset on its peak.
pub fn Link.shifted(self, shift: Int) -> Link {
  claim result.first == @first and result.second == @second

  if shift == 0 { return self }
  Link {
    ..self,
    offset: @offset + shift,
    leeway: @leeway.shifted(-shift),
    give: @give.seen_from(shift),
  }
}

// Starts can only be compared within a group.
pub data Spot { group: Size, start: Int }

// Each recording has one start, so the offsets between them add up around any loop.
pub data Layout {
  spots: List<Spot>,
  // The links that set those starts. They have no loops.
  joins: List<Link> = [],
}

// Follows the links in order, passing over each one that would close a loop.
pub fn Layout.join(count: Size, links: [Link]) -> Layout {
  claim result.spots.size == count
  claim result.is_grouped_by(links)

  var layout = Layout { spots: List.filled_by(count, index => Spot { group: index, start: 0 }) }
  for link in links { layout.add(link) }
  layout
}

// Each link lies within a group, and a recording that has no link is in a group by itself.
pub spec fn Layout.is_grouped_by(self, links: [Link]) -> Bool {
  (every link in links { @spans(link) }) and @is_drawn_by(links)
}

pub spec fn Layout.is_drawn_by(self, links: [Link]) -> Bool {
  every index in 0..@spots.size {
    @is_alone(index) or any link in links { link.has(index) }
  }
}

pub spec fn Layout.spans(self, link: Link) -> Bool {
  link.first < @spots.size
    and link.second < @spots.size
    and @spots[link.first].group == @spots[link.second].group
}

// Each recording is in a group by itself, or has a link within its group that nearly fits.
pub spec fn Layout.rests_on(self, links: [Link], tolerance: Int) -> Bool {
  every index in 0..@spots.size {
    @is_alone(index) or any link in links { link.has(index) and @meets(link, tolerance) }
  }
}

pub spec fn Layout.meets(self, link: Link, tolerance: Int) -> Bool {
  @spans(link)
    and (@spots[link.first].start + link.offset - @spots[link.second].start).abs() <= tolerance
}

pub spec fn Layout.is_alone(self, recording: Int) -> Bool {
  0 <= recording < @spots.size
    and every index, spot in @spots { index == recording or spot.group != @spots[recording].group }
}

pub spec fn Link.has(self, recording: Int) -> Bool { @first == recording or @second == recording }

pub fn Layout.add(edit self, link: Link) {
  claim @spots.size == old @spots.size and @connects(link)

  // A link between two groups is met exactly, and one that closes a loop moves nothing.
  claim if (old self).connects(link) { @spots == old @spots } else { @misfit(link) == 0 }

  // What earlier links settled stays settled.
  claim every i, a in old @spots {
    every j, b in old @spots {
      if a.group == b.group {
        @spots[i].group == @spots[j].group
          and @spots[j].start - @spots[i].start == b.start - a.start
      }
    }
  }

  // It draws in no recording but its own two.
  claim every index in 0..@spots.size {
    if (old self).is_alone(index) and not link.has(index) { @is_alone(index) }
  }

  if @connects(link) { return }
  @joins.push(link)
  staying = @spots[link.first].group
  moving = @spots[link.second].group
  shift = @misfit(link)
  for edit spot in @spots {
    if spot.group == moving { spot = Spot { group: staying, start: spot.start + shift } }
  }
}

pub fn Layout.connects(self, link: Link) -> Bool {
  @spots[link.first].group == @spots[link.second].group
}

// How much later the link would have its second recording start. For a link that closes a loop,
// this is what the offsets around that loop add up to.
pub fn Layout.misfit(self, link: Link) -> Int {
  link.offset - (@spots[link.second].start - @spots[link.first].start)
}

// Some of the recordings, as a flag for each.
pub type Members = List<Bool>

pub fn Layout.group_of(self, recording: Size) -> Members {
  @spots.map(spot => spot.group == @spots[recording].group)
}

pub fn Layout.group_size(self, recording: Size) -> Size {
  claim result >= 1 and (result == 1) == @is_alone(recording)

  group = @spots[recording].group
  @spots.count(spot => spot.group == group)
}

pub fn head_count(members: Members) -> Size { members.count(is_member => is_member) }

pub fn Layout.earliest_start(self, members: Members) -> Int {
  claim every index, spot in @spots {
    if members[index] { result <= spot.start }
  }

  claim (every index in 0..@spots.size { not members[index] })
    or any index, spot in @spots { members[index] and spot.start == result }

  var earliest = Int.max_value()
  for index, spot in @spots {
    invariant (earliest == Int.max_value() and every at in 0..index { not members[at] })
      or any at in 0..index { members[at] and @spots[at].start == earliest }

    if members[index] { earliest = min(earliest, spot.start) }
  }

  earliest
}

// Keeps every start, but groups only the recordings that these links connect. It has no joins.
pub fn Layout.split(self, links: [Link]) -> Layout {
  claim result.spots.size == @spots.size and result.is_grouped_by(links)
  claim every index, spot in result.spots { spot.start == @spots[index].start }
  claim if every link in links { @spans(link) } { result.is_finer_than(self) }

  var apart = Layout.join(@spots.size, [])
  for link in links { apart.add(link) }

  var spots = apart.spots
  for index, edit spot in spots { spot.start = @spots[index].start }
  Layout { spots }
}

// Any two recordings that it groups are in one group of `other` too.
pub spec fn Layout.is_finer_than(self, other: Layout) -> Bool {
  @spots.size == other.spots.size and every i, a in @spots {
    every j, b in @spots {
      a.group != b.group or other.spots[i].group == other.spots[j].group
    }
  }
}

// The result has no joins, since the shift may break them.
pub fn Layout.shifted(self, members: Members, shift: Int) -> Layout {
  var spots = @spots
  for index, edit spot in spots {
    if members[index] { spot.start += shift }
  }

  Layout { spots }
}
