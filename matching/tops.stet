// Finds where the top of a match's peak lies between whole offsets.

import ../signal/sliding { Overlap }
import ../signal/track { Shared, Track }
import ./crests { Crest, Height }
import ./scoring { Match }

// Heights above about this share of the middle one count by their logarithms.
const knee = 0.25

// A peak's shape is only guessed at, which leaves about this much error however clear it is.
const shape_error = 0.02

// No peak's shape pulls its top further than this.
const greatest_pull = 0.1

// Rounding to a whole offset has this standard error, so a fraction with more says nothing new.
const whole_offset_error = 0.29

// Two ways of adding up one correlation differ by less than this.
const rounding = 1.0e-6

pub data Top {
  // How far it is after the match's offset.
  fraction: F64,
  // Roughly the standard error of that.
  error: F64,
}

// How far the true top may be from this one. A sharp peak's fraction is pulled toward the whole
// offset, by up to as much again, so a top that's on one leaves just the doubt that hiss does.
pub fn Top.doubt(self) -> F64 {
  by_hiss = max(@error * @error - shape_error * shape_error, 0.0).sqrt()
  3.0 * by_hiss + min(@fraction.abs(), greatest_pull)
}

// Returns none if the recordings give no sound fraction. The top can be over half a sample away, as
// it is from a stand-in.
pub fn top_near(found: Match, first: Track, second: Track, trend_radius: Size) -> Top? {
  claim terminates
  claim if result is some(top) { -1.0 < top.fraction < 1.0 }

  (a, b) = (first.signal.samples[..], second.signal.samples[..])
  own = Comparison(a, b, found.offset)

  // Trends that lowered a peak would tilt it too. Its match was scored without them, and so it's
  // higher. Fitting trends again for every match would take too long.
  crest = if own.whole.correlation() >= found.correlation - rounding {
    own.crest(shift => Comparison(a, b, found.offset + shift))
  } else {
    Comparison.of_shared(first, second, found.offset, trend_radius)
      .crest(shift => Comparison.of_shared(first, second, found.offset + shift, trend_radius))
  }

  Top.of(try crest)
}

// Two recordings at one offset.
type Comparison {
  whole: Overlap = Overlap {},
  // There and on either side, over just the steps from one moment to the next that both recorded.
  // So what either saw alone has no say, and an exact copy's peak is even.
  before: Overlap = Overlap {},
  middle: Overlap = Overlap {},
  after: Overlap = Overlap {},
}

fn Comparison.new(first: [F64?], second: [F64?], offset: Int) -> Comparison {
  var sums = Comparison {}, previous: (F64, F64)? = none
  for at in max(0, -offset)..min(second.size, first.size - offset) {
    (some(x), some(y)) = (first[at + offset], second[at]) else {
      previous = none
      continue
    }

    add(edit sums.whole, x, y)
    if previous is some((last_x, last_y)) {
      add(edit sums.before, last_x, y)
      add(edit sums.middle, last_x, last_y)
      add(edit sums.middle, x, y)
      add(edit sums.after, x, last_y)
    }

    previous = (x, y)
  }

  sums
}

fn Comparison.of_shared(
  first: Track,
  second: Track,
  offset: Int,
  trend_radius: Size,
) -> Comparison {
  shared = Shared(first, second, offset, trend_radius)
  Comparison(shared.first, shared.second, 0)
}

// Adds to just the sums that a correlation needs.
inline fn add(edit overlap: Overlap, x: F64, y: F64) {
  overlap.count += 1
  overlap.first.values += x
  overlap.first.squares += x * x
  overlap.second.values += y
  overlap.second.squares += y * y
  overlap.products += x * y
}

// Gaps can leave few steps, as when a logger kept every other sample. The offsets on either side
// are then `shifted` to, and have moments of their own, unless they have few of those too.
fn Comparison.crest(self, shifted: fn(Int) -> Comparison) -> Crest? {
  peak = height_of(@whole)
  Crest.of(
    height_of(@before),
    Height { ..peak, correlation: @middle.correlation() },
    height_of(@after),
  ) else Crest.of(height_of(shifted(-1).whole), peak, height_of(shifted(1).whole))
}

fn height_of(sums: Overlap) -> Height {
  Height { correlation: sums.correlation(), overlap: F64(sums.count) }
}

// A parabola through the heights themselves would pull every top toward the middle, and that builds
// up along a chain. One through their logarithms fits a bell exactly, but a sharp peak's sides can
// be 0 or less. So this takes asinh, which is a logarithm that turns into a line near 0.
fn Top.of(crest: Crest) -> Top? {
  claim if result is some(top) { -1.0 < top.fraction < 1.0 }

  sharpness = 2.0 * crest.middle - crest.before - crest.after
  if not (crest.middle > 0.0 and sharpness > 0.0) { return none }
  scale = knee * crest.middle
  (before, middle, after) =
    ((crest.before / scale).asinh(), (crest.middle / scale).asinh(), (crest.after / scale).asinh())
  bend = 2.0 * middle - before - after
  fraction = (after - before) / (2.0 * bend)

  // Hiss tilts the peak by how it happens to match the signal's slope, and the other's hiss.
  hiss = (1.0 - crest.middle) / sharpness
  error = ((2.0 * hiss + hiss * hiss / 2.0) / crest.overlap + shape_error * shape_error).sqrt()
  if bend > 0.0 and -1.0 < fraction < 1.0 and error < whole_offset_error {
    Top { fraction, error }
  } else {
    none
  }
}
