// Tells one peak from the next, by the valleys in a pair's correlation.
//
// A hill is a run of offsets with no valley among them, and its peak is the closest fit on it.
// Every list of matches here is in order of offset.

import ./scoring { Match }

// Two offsets are separate placements if the correlation between them dips under this share of
// both.
const valley_depth = 0.8

// Hiss roughens a broad hill, so a valley also has to be this many standard errors deep.
const valley_errors = 5.0

// A dip under this share is always a valley.
const sure_valley_depth = 0.25

// A peak's width is measured at this share of its correlation. Two peaks that each keep that much
// up as far as the other add up to a hill with no valley.
const width_share = 2.0 / 3.0

// Regular gaps leave some offsets with few shared moments, or none. One that's so much thinner than
// its neighbor can't show a valley, or the shape of a peak.
pub fn is_thin(overlap: F64, neighbor: F64) -> Bool { overlap < 0.25 * neighbor }

// The correlation has left a peak's hill once it's under this.
pub fn floor_under(correlation: F64, overlap: F64) -> F64 {
  within_noise = correlation - valley_errors * (1.0 - correlation) / overlap.sqrt()
  min(valley_depth * correlation, max(within_noise, sure_valley_depth * correlation))
}

pub fn floor_of(peak: Match) -> F64 { floor_under(peak.correlation, F64(peak.overlap)) }

// Returns the closest fit on each hill that's high enough. `is_high` gets a match and its position.
pub fn peaks_among(
  matches: [Match],
  memory: Size,
  is_high: fn(Size, Match) -> Bool,
) -> List<Match> {
  var peaks = List<Match>(), valley = 1.0, previous: Match? = none
  for at, each in matches {
    // Valleys only matter once there's a peak for them to part from the next.
    if peaks.is_empty() and not is_high(at, each) { continue }

    // A hill goes on past thin offsets, unless they last longer than the signals' memory.
    if previous is some(near) and each.offset - near.offset <= memory {
      if is_thin(F64(each.overlap), F64(near.overlap)) and not is_high(at, each) { continue }
      valley = min(valley, each.correlation)
    } else {
      valley = -1.0
    }

    previous = each
    if not is_high(at, each) { continue }

    if peaks.last() is some(last) and valley >= min(floor_of(last), floor_of(each)) {
      if each.correlation <= last.correlation { continue }
      _ = peaks.pop()
    }

    peaks.push(each)
    valley = each.correlation
  }

  peaks
}

// Another peak like this one is on the same hill if it's no further away than this. That's at least
// 1, since a valley needs room.
pub fn width_of(peak: Match, matches: [Match], memory: Size) -> Size {
  floor = min(floor_of(peak), width_share * peak.correlation)
  way_down(peak, floor, matches, memory, -1) + way_down(peak, floor, matches, memory, 1) - 1
}

// How far it is in one direction to the first offset whose correlation is under `floor`.
pub fn way_down(peak: Match, floor: F64, matches: [Match], memory: Size, direction: Int) -> Size {
  from = matches.partition_point(each => each.offset < peak.offset)
  var reached = 0
  for steps in 1..matches.size {
    each = matches.get(from + direction * steps) else break
    distance = (each.offset - peak.offset).abs()
    if distance - reached > memory { break }
    if is_thin(F64(each.overlap), F64(peak.overlap)) { continue }
    if each.correlation < floor { return max(distance, 1) }
    reached = distance
  }

  reached + 1
}
