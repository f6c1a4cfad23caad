// Keeps each group of a layout inside its recordings' windows.
//
// `windows` has each recording's window on the caller's clock. It may be empty if none has one.

part of layout

// One shift of each group puts all its recordings inside their windows. On a line, it's enough that
// one shift suits any two.
pub spec fn Layout.fits(self, windows: [Window?]) -> Bool {
  every i, first in windows {
    every j, second in windows {
      if first is some(a)
          and second is some(b)
          and @spots.get(i) is some(from)
          and @spots.get(j) is some(to)
          and from.group == to.group {
        b.earliest - a.latest <= to.start - from.start
      }
    }
  }
}

pub spec fn are_valid(windows: [Window?]) -> Bool {
  every each in windows {
    if each is some(window) { window.earliest <= window.latest }
  }
}

// Like join, but also passes over each link that would break two windows, unless that's cured by
// rounding some links the other way, or by an offset that can stand in for its own.
pub fn Layout.join_within(count: Size, links: [Link], windows: [Window?]) -> Layout {
  claim result.spots.size == count and result.is_drawn_by(links)
  claim if windows.is_empty() { result.is_grouped_by(links) }
  claim if are_valid(windows) { result.fits(windows) }

  if windows.is_empty() { return Layout.join(count, links) }

  // Very many links may be blocked, so each recording's times are kept up to date.
  var layout = Layout.join(count, []), times = copy windows
  for link in rounding.rerounded(links, windows) {
    if layout.connects(link) { continue }
    allowed = offsets_between(times[link.first], times[link.second])
    offset = allowed.nearest(link.offset)
    if offset == link.offset or link.leeway.has(offset - link.offset) {
      layout.add_within(Link { ..link, offset }, windows)
      layout.update_times(edit times, link.first, windows)
    }
  }

  layout
}

// Works out the times of a recording's whole group again.
fn Layout.update_times(self, edit times: [Window?], recording: Size, windows: [Window?]) {
  own = @spots[recording]
  window = @times_of(recording, windows) else return
  for index, spot in @spots {
    if spot.group == own.group { times[index] = window.shifted(spot.start - own.start) }
  }
}

pub fn Layout.add_within(edit self, link: Link, windows: [Window?]) {
  claim if (old self).fits(windows) { @fits(windows) }
  claim @spots.size == old @spots.size

  // It does nothing, or else meets the link exactly, and undoes and draws in nothing else.
  claim @spots == old @spots or @meets(link, 0)
  claim every i, a in old @spots {
    every j, b in old @spots {
      if a.group == b.group {
        @spots[i].group == @spots[j].group
          and @spots[j].start - @spots[i].start == b.start - a.start
      }
    }
  }

  claim every index in 0..@spots.size {
    if (old self).is_alone(index) and not link.has(index) { @is_alone(index) }
  }

  if @connects(link) { return }
  if @allowed_rigidly(link.first, link.second, windows).has(link.offset) { @add(link) }
}

// How long after `first` could `second` start, if each took its group along at just these whole
// starts? Use this once the starts are chosen, since placed ones have to fit their windows exactly.
// To rule out a match or a rival before that, use `Net.allowed_with_give`.
pub fn Layout.allowed_rigidly(self, first: Size, second: Size, windows: [Window?]) -> Window {
  offsets_between(@times_of(first, windows), @times_of(second, windows))
}

// When a recording can have started, going by all the windows in its group.
pub fn Layout.times_of(self, recording: Size, windows: [Window?]) -> Window? {
  claim every index, each in windows {
    if each is some(window)
        and @spots.get(index) is some(spot)
        and spot.group == @spots[recording].group {
      lag = @spots[recording].start - spot.start
      result is some(times)
        and window.earliest + lag <= times.earliest
        and times.latest <= window.latest + lag
    }
  }

  own = @spots[recording]
  var times: Window? = none
  for index, each in windows {
    if each is some(window) and @spots[index].group == own.group {
      times = (times else anywhere).within(window.shifted(own.start - @spots[index].start))
    }
  }

  times
}

// The shifts of some recordings that keep them and the rest of their group inside their windows.
pub fn Layout.allowed_shifts(self, members: Members, windows: [Window?]) -> Window {
  recording = members.find(true) else return anywhere
  moving = List.filled_by(windows.size, index => if members[index] { windows[index] } else { none })
  staying =
    List.filled_by(windows.size, index => if members[index] { none } else { windows[index] })
  offsets_between(@times_of(recording, staying), @times_of(recording, moving))
}
