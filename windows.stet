// Ranges of times or offsets, in whole samples.

// Both ends are included.
pub data Window { earliest: Int, latest: Int }

pub const anywhere = Window { earliest: Int.min_value(), latest: Int.max_value() }

pub fn Window.has(self, time: Int) -> Bool { @earliest <= time <= @latest }

pub fn Window.covers(self, other: Window) -> Bool {
  @earliest <= other.earliest and other.latest <= @latest
}

// What's in both. It ends before it begins if nothing is.
pub fn Window.within(self, other: Window) -> Window {
  Window { earliest: max(@earliest, other.earliest), latest: min(@latest, other.latest) }
}

pub fn Window.nearest(self, time: Int) -> Int { max(@earliest, min(time, @latest)) }

pub fn Window.shifted(self, shift: Int) -> Window {
  Window { earliest: @earliest + shift, latest: @latest + shift }
}

// How long after a time in `first` one in `second` can be.
pub fn offsets_between(first: Window?, second: Window?) -> Window {
  from = first else return anywhere
  to = second else return anywhere
  Window { earliest: to.earliest - from.latest, latest: to.latest - from.earliest }
}

// The least window that has them all.
pub fn Window.around(times: [Int]) -> Window? {
  Window { earliest: try times.min(), latest: try times.max() }
}
