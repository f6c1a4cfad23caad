// Lets links round the other way, where a chain of them would otherwise drift out of its windows.
//
// A whole offset can be half a sample from the truth, and that builds up along a chain. So windows
// are tested against the times that the links' tops allow, and then those times are rounded.

import ../windows { Window, anywhere }
import ./layout { Layout, Link }

// Times here are in these parts of a sample. A float couldn't hold one on the caller's clock.
const parts = 1000

// A window is in whole samples, so a time may be this far outside it. It's still rounded to one
// inside, and two windows together give less than a sample.
const window_slack = parts / 4

// How far a link's true offset may be from its whole one, in parts of a sample. It may always be
// the whole one, and is never more than a sample from that.
pub data Give { least: Int = 0, likeliest: Int = 0, most: Int = 0 }

pub fn Give.around(fraction: F64, doubt: F64) -> Give {
  Give {
    least: in_parts(min(fraction - doubt, 0.0)),
    likeliest: in_parts(fraction),
    most: in_parts(max(fraction + doubt, 0.0)),
  }
}

fn in_parts(samples: F64) -> Int { (samples * F64(parts)).to_int_clamped(-parts, parts) }

pub fn Give.reversed(self) -> Give {
  Give { least: -@most, likeliest: -@likeliest, most: -@least }
}

// The same true offsets, from a whole one that's `shift` samples later.
pub fn Give.seen_from(self, shift: Int) -> Give {
  Give.around(
    F64(@likeliest) / F64(parts) - F64(shift),
    F64(max(@most - @likeliest, @likeliest - @least)) / F64(parts),
  )
}

// Some times or offsets, in parts of a sample. Both ends are included.
type Range { from: i128, to: i128 }

fn Range.within(self, other: Range) -> Range {
  Range { from: max(@from, other.from), to: min(@to, other.to) }
}

// Where a link's second recording can be, if its first is in this range.
fn Range.across(self, link: Link) -> Range {
  offset = i128(link.offset) * parts
  Range { from: @from + offset + link.give.least, to: @to + offset + link.give.most }
}

// Recordings that are tied together with some give.
pub type Net {
  // The groups, with every link at its whole offset.
  whole: Layout,
  // The links that lead away from each recording. They have no loops.
  links: List<List<Link>>,
  // When each can have started, going by all the windows in its group.
  times: List<Range?>,
}

// Follows the links in order, passing over each one that would close a loop or break two windows.
pub fn Net.new(links: [Link], windows: [Window?]) -> Net {
  var net = Net {
    whole: Layout.join(windows.size, []),
    links: List.filled(windows.size, List<Link>()),
    times: windows.map(each => each.map(window => Range {
      from: i128(window.earliest) * parts - window_slack,
      to: i128(window.latest) * parts + window_slack,
    })),
  }

  for link in links {
    if net.whole.connects(link) or not net.allows(link) { continue }
    net.whole.add(link)
    for each in [link, link.reversed()] {
      net.pass_on(each)
      net.links[each.first].push(each)
    }
  }

  net
}

fn Net.allows(self, link: Link) -> Bool {
  (some(first), some(second)) = (@times[link.first], @times[link.second]) else return true
  common = first.across(link).within(second)
  common.from <= common.to
}

// Narrows the times of all that lie beyond a link.
fn Net.pass_on(edit self, start: Link) {
  var waiting: List<Link> = [start]
  for _ in 0..@times.size {
    link = waiting.pop() else break
    reached = @times[link.first].map(times => times.across(link)) else break
    narrowed = reached.within(@times[link.second] else reached)
    if @times[link.second] == narrowed { continue }
    @times[link.second] = narrowed
    for next in @links[link.second] {
      if next.second != link.first { waiting.push(next) }
    }
  }
}

// The whole offsets from one recording to another that the windows allow, if each took its group
// along, and its links could still be rounded either way. That's any, within a group. Use this to
// rule out a match or a rival, which rounding alone mustn't do. Once the whole starts are chosen,
// use `Layout.allowed_rigidly`.
pub fn Net.allowed_with_give(self, first: Size, second: Size) -> Window {
  if @whole.spots[first].group == @whole.spots[second].group { return anywhere }
  (some(a), some(b)) = (@times[first], @times[second]) else return anywhere
  Window { earliest: -samples_in(a.to - b.from), latest: samples_in(b.to - a.from) }
}

// It's rounded down.
fn samples_in(time: i128) -> Int { Int(time.floor_div(parts)) }

// Returns the links in order. In each group that only fits its windows with some give, those that
// hold it together have the whole offsets at which it does.
pub fn rerounded(links: [Link], windows: [Window?]) -> List<Link> {
  claim result.size == links.size
  claim every at, link in result {
    link.first == links[at].first and link.second == links[at].second
  }

  shifts = Net(links, windows).shifts(windows)
  links.map(link => link.shifted(shifts.get((link.first, link.second)) else 0))
}

// How far each link has to move, by its recordings. Each time is put as near to its link's top as
// it can be, so that the whole starts keep close to the fine ones.
fn Net.shifts(self, windows: [Window?]) -> Map<(Size, Size), Int> {
  var shifts = Map<(Size, Size), Int>(), groups = Set<Size>()
  for root, spot in @whole.spots {
    if not groups.add(spot.group) { continue }
    rigid = @whole.times_of(root, windows) else continue
    if rigid.earliest <= rigid.latest { continue }
    times = @times[root] else panic("its group has a window")
    middle = (times.from + times.to) / 2
    var waiting = @links[root].map(link => (link, middle))
    for _ in 0..@times.size {
      (link, from) = waiting.pop() else break
      to = @time_across(link, from)
      shift = samples_in(to + parts / 2) - samples_in(from + parts / 2) - link.offset
      shifts[(link.first, link.second)] = shift
      shifts[(link.second, link.first)] = -shift
      for next in @links[link.second] {
        if next.second != link.first { waiting.push((next, to)) }
      }
    }
  }

  shifts
}

// The likeliest time that a link's second recording can have, if its first has this one.
fn Net.time_across(self, link: Link, time: i128) -> i128 {
  times = @times[link.second] else panic("its group has a window")
  possible = Range { from: time, to: time }.across(link).within(times)
  max(possible.from, min(time + i128(link.offset) * parts + link.give.likeliest, possible.to))
}
