// Lines up recordings of the same happenings, which started at unknown moments and may have gaps.
// They must all have the same sample rate. Every start, offset and length is in samples, and only a
// fine offset has a fraction.
//
//     alignment = lineup.align([roof, cellar, garden])
//     if alignment.offset(0, 1) is some(lag) { Console.print("the cellar is {lag} samples late") }

pub module

import parallel
import ./matching/peaks { Pair }
import ./matching/scoring
import ./options as tuning
import ./signal/bend { Bend }
import ./signal/sliding { Signal }
import ./signal/track { Track }
import ./signal/trend
import ./timeline/curve
import ./timeline/fractions
import ./timeline/layout
import ./timeline/placement
import ./timeline/reach
import ./windows as ranges

pub type Margin = tuning.Margin

pub type MinScore = tuning.MinScore

pub type MinOverlap = tuning.MinOverlap

pub type TrendRadius = tuning.TrendRadius

pub type Correction = fractions.Correction
pub type Match = scoring.Match
pub type Options = tuning.Options
pub type Placement = placement.Placement
pub type Point = curve.Point

// The earliest and latest of some times on the caller's own clock, in samples. Both are included.
pub type Window = ranges.Window

// No time in a window may be further from 0, so that the difference of two always fits in an Int.
pub const furthest_time = 1_000_000_000_000_000_000

// Evenly spaced samples, with none for each that's missing.
pub type Recording = List<F64?>

pub data Alignment {
  // What became of each recording, in the order that they were given.
  placements: List<Placement>,
  // What became of each pair, in the order (0, 1), (0, 2), …, (1, 2), ….
  pairings: List<Pairing>,
  // The mean of the placed recordings, without their trends, at each moment of the timeline.
  curve: List<Point>,
  // The times that moment 0 can have, going by the placed recordings' windows, if any has one.
  moment_zero: Window? = none,
  // What fine_offset adds to each placed recording's start. Only their differences mean anything.
  corrections: Map<Size, Correction> = Map(),
}

// Two recordings, by their indexes, and their convincing matches with the best first.
pub data Pairing {
  first: Size,
  second: Size,
  matches: List<Match>,
  verdict: Verdict,
  // The matches that it would have had without windows, but that they ruled out.
  ruled_out: List<Match> = [],
}

pub type Verdict =
  // Its match is exactly their offset on the timeline.
  | agrees
  // Its match misses that offset, but by no more than loop_tolerance.
  | adjusted
  // Its match disagrees with the rest.
  | rejected
  // It has one match, but they aren't both on the timeline.
  | unused
  // It has several matches that are nearly equal.
  | rival_matches
  | no_match

// A sample is NaN or infinite, or so large that its distance from the trend is.
pub data BadSample { recording: Size, sample: Size }

pub BadSample is Shown {
  fn text(self) -> Text {
    "sample {@sample} of recording {@recording} is NaN, infinite or too large"
  }
}

pub data BadWindow { recording: Int, fault: WindowFault }

pub type WindowFault = ends_before_it_begins | no_such_recording | past_furthest_time

pub BadWindow is Shown {
  fn text(self) -> Text {
    fault = match @fault {
      :ends_before_it_begins => "ends before it begins"
      :no_such_recording => "has no recording"
      :past_furthest_time => "reaches further than {furthest_time} from 0"
    }

    "the window for recording {@recording} {fault}"
  }
}

// Makes a recording from numbers that have a NaN for each missing sample.
pub fn from_floats(values: [F64]) -> Recording {
  values.map(value => if value.is_nan() { none } else { some(value) })
}

// Puts the recordings on one timeline, and combines those whose place is clear.
pub fn align(recordings: [Recording], options: Options = Options {}) -> Alignment fails BadSample {
  // So all that's claimed of align_within holds here too.
  claim if succeeds {
    align_within(recordings, Map(), options) returns same and identical(result, same)
  }

  align_within(recordings, Map(), options) catch BadWindow(_) { panic("there's no window") }
}

// Like align, but rules out any starts that don't fit the windows. A recording's window, which is
// found by its index, says when its first sample was, even if that's missing.
pub fn align_within(
  recordings: [Recording],
  windows: Map<Int, Window>,
  options: Options = Options {},
) -> Alignment fails BadSample | BadWindow {
  claim if succeeds { result.placements.size == recordings.size }

  // An ambiguous recording has two or more starts, in rising order.
  claim if succeeds {
    every each in result.placements {
      if each is :ambiguous(starts) { placement.are_rivals(starts) }
    }
  }

  // The earliest start is 0, unless there are several recordings and no pair matches.
  claim if succeeds {
    if recordings.size == 1 or any pairing in result.pairings { pairing.matches.size > 0 } {
      result.placements.has(:placed(0))
    } else {
      every each in result.placements { each == :unmatched }
    }
  }

  // There's one pairing for each pair, in order.
  claim if succeeds {
    peaks.are_all_pairs(result.pairings.map(each => (each.first, each.second)), recordings.size)
  }

  // An overlap below the minimum never wins.
  claim if succeeds {
    every pairing in result.pairings {
      every found in pairing.matches { found.overlap >= options.min_overlap }
    }
  }

  // Those overlaps are counted truly, and a pair has no matches unless one is convincing.
  claim if succeeds {
    every pairing in result.pairings {
      peaks.are_sound(
        pairing.matches,
        recordings[pairing.first],
        recordings[pairing.second],
        options,
      )
    }
  }

  // Each verdict is true to the final offsets.
  claim if succeeds {
    every pairing in result.pairings { is_fair(pairing, result.placements, options.loop_tolerance) }
  }

  // Of several recordings, the unmatched ones are just those that have no match. So one that has
  // none is never placed.
  claim if succeeds and recordings.size >= 2 {
    every index, each in result.placements {
      (each != :unmatched) == any pairing in result.pairings {
        (pairing.first == index or pairing.second == index) and pairing.matches.size > 0
      }
    }
  }

  // A recording is only placed beside others if one of its pairings bears that out.
  claim if succeeds {
    every index, each in result.placements {
      if each is :placed(_) and placement.has_company(result.placements, index) {
        any pairing in result.pairings {
          (pairing.first == index or pairing.second == index)
            and pairing.verdict is :agrees | :adjusted
        }
      }
    }
  }

  // The curve counts no missing sample, and none from a recording that wasn't placed.
  claim if succeeds {
    every moment, point in result.curve {
      point.count == placed_samples_at(moment, recordings, result.placements)
        and (point.value is none) == (point.count == 0)
    }
  }

  // Each value is the mean of just those samples, without their recordings' own trends.
  claim if succeeds {
    rests = recordings.map(samples => trend.remove(samples, options.trend_radius).rests)
    starts = result.placements.map(each => each.start())
    every moment, point in result.curve {
      identical(point.value, curve.mean_of(curve.values_at(moment, rests, starts, starts.size)))
    }
  }

  // The curve reaches the end of every placed recording.
  claim if succeeds {
    every index, each in result.placements {
      if each is :placed(start) { start + recordings[index].size <= result.curve.size }
    }
  }

  // It ends with the last of them.
  claim if succeeds {
    result.curve.size == 0 or any index, each in result.placements {
      each is :placed(start) and start + recordings[index].size == result.curve.size
    }
  }

  // A bad window is refused.
  claim if succeeds {
    every recording, window in windows {
      0 <= recording < recordings.size and window.earliest <= window.latest
    }
  }

  // Moment 0 has times if a placed recording has a window. There's at least one, and they're just
  // those at which the placed recordings fit their windows, all at once.
  claim if succeeds {
    match result.moment_zero {
      some(zero) => zero.earliest <= zero.latest and every time: Int {
        (zero.earliest <= time <= zero.latest) == all_fit(time, result.placements, windows)
      }
      none => every recording, _ in windows { result.placements[recording] is not :placed(_) }
    }
  }

  // No match breaks its pair's own two windows.
  claim if succeeds {
    every pairing in result.pairings {
      if windows.get(pairing.first) is some(a) and windows.get(pairing.second) is some(b) {
        every found in pairing.matches {
          b.earliest - a.latest <= found.offset <= b.latest - a.earliest
        }
      }
    }
  }

  limits = listed(windows, recordings.size)
  (detrended, bends) = without_trends(recordings, options.trend_radius)
  tracks = tracks_of(recordings, detrended, bends)
  free = peaks.match_pairs(tracks, options)
  (pairs, placements) = reach.settle(tracks, free, limits, options)
  pairings = pairings_of(pairs, free, placements, options.loop_tolerance)
  prove pairings.map(each => (each.first, each.second))
    == free.map(pair => (pair.first, pair.second))
  starts = placements.map(each => each.start())
  points = curve.combine(detrended, starts)
  prove every moment, point in points {
    point.count == placed_samples_at(moment, recordings, placements)
  }

  prove every i, a in windows { limits.get(i) is some(some(each)) and each == a }
  prove layout.are_valid(limits)
  prove placement.fit_their_windows(placements, limits)
  Alignment {
    pairings,
    curve: points,
    moment_zero: moment_zero_of(placements, windows),
    corrections: fractions.corrections(pairs, starts, options),
    placements,
  }
}

// How many samples after recording `first` recording `second` started, if both were placed.
pub fn Alignment.offset(self, first: Size, second: Size) -> Int? {
  require first < @placements.size, second < @placements.size

  claim if @placements[first] is :placed(from) and @placements[second] is :placed(to) {
    result is some(lag) and lag == to - from
  } else {
    result is none
  }

  offset_between(@placements[first], @placements[second])
}

// Like offset, but to a fraction of a sample. Fractions add up by way of the recordings between, so
// it can be more than half a sample from the whole offset.
pub fn Alignment.fine_offset(self, first: Size, second: Size) -> F64? {
  require first < @placements.size, second < @placements.size

  claim (result is none) == (@offset(first, second) is none)
  claim if result is some(lag) { lag.is_finite() }

  // An Alignment that a caller built may have no corrections.
  (from, to) = (@corrections.get(first) else 0.0, @corrections.get(second) else 0.0)
  F64(try @offset(first, second)) + (to - from)
}

// The indexes of the recordings that have rival placements.
pub fn Alignment.ambiguous(self) -> List<Size> {
  claim every index, each in @placements { result.has(index) == (each is :ambiguous(_)) }

  List<Size>
    .filled_by(@placements.size, index => index)
    .filter(index => @placements[index] is :ambiguous(_))
}

// Returns each recording's window, or an empty list if there are none.
fn listed(windows: Map<Int, Window>, count: Size) -> List<Window?> {
  claim if succeeds {
    result.size == if windows.is_empty() { 0 } else { count }
  }

  claim if succeeds {
    every recording, each in result { each == windows.get(recording) }
  }

  claim if succeeds {
    every recording, window in windows {
      0 <= recording < count and -furthest_time <= window.earliest <= window.latest <= furthest_time
    }
  }

  for recording, window in windows {
    if fault_of(window, recording, count) is some(fault) { fail BadWindow { recording, fault } }
  }

  List.filled_by(if windows.is_empty() { 0 } else { count }, recording => windows.get(recording))
}

fn fault_of(window: Window, recording: Int, count: Size) -> WindowFault? {
  if recording < 0 or recording >= count { return :no_such_recording }
  if window.latest < window.earliest { return :ends_before_it_begins }
  if window.earliest < -furthest_time or window.latest > furthest_time {
    return :past_furthest_time
  }

  none
}

fn moment_zero_of(placements: [Placement], windows: Map<Int, Window>) -> Window? {
  claim match result {
    some(zero) => every recording, window in windows {
      if placements.get(recording) is some(:placed(start)) {
        window.earliest - start <= zero.earliest and zero.latest <= window.latest - start
      }
    }
    none => every recording, _ in windows { placements.get(recording) is not some(:placed(_)) }
  }

  claim if result is some(zero) {
    (any recording, window in windows {
      placements.get(recording) is some(:placed(start)) and zero.earliest == window.earliest - start
    })
      and any recording, window in windows {
        placements.get(recording) is some(:placed(start)) and zero.latest == window.latest - start
      }
  }

  var times: Window? = none
  for recording, window in windows {
    start = placements[recording].start() else continue
    times = (times else ranges.anywhere).within(window.shifted(-start))
  }

  times
}

// Returns each recording without its trend, and the bend that its trend followed.
fn without_trends(recordings: [Recording], radius: TrendRadius) -> (List<Recording>, List<Bend>) {
  claim if succeeds {
    result.0.size == recordings.size
      and every index, rests in result.0 { trend.has_same_gaps(rests, recordings[index]) }
  }

  claim if succeeds {
    identical(result.0, recordings.map(samples => trend.remove(samples, radius).rests))
  }

  var detrended = List<Recording>(), bends = List<Bend>()
  var found = parallel.map(recordings, samples => trend.remove(samples, radius))
  for index, each in take found {
    check_finite(recordings[index], index)
    check_finite(each.rests, index)
    bends.push(each.bend)
    detrended.push(each.rests)
  }

  (detrended, bends)
}

fn tracks_of(recordings: [Recording], detrended: [Recording], bends: [Bend]) -> List<Track> {
  claim result.size == detrended.size
  claim every index, each in result { identical(each.recorded, recordings[index]) }

  var tracks = List<Track>(), signals = parallel.map(detrended, samples => Signal(samples))
  for index, signal in take signals { tracks.push(Track(recordings[index], signal, bends[index])) }

  tracks
}

fn check_finite(samples: [F64?], recording: Size) {
  if samples.find_where(each => each is some(value) and not value.is_finite()) is some(sample) {
    fail BadSample { recording, sample }
  }
}

fn offset_between(first: Placement, second: Placement) -> Int? {
  (try second.start()) - (try first.start())
}

// `free` has the same pairs, as they would be without windows.
fn pairings_of(
  pairs: [Pair],
  free: [Pair],
  placements: [Placement],
  tolerance: Size,
) -> List<Pairing> {
  claim result.size == pairs.size
  claim every at, pairing in result {
    pairing.first == pairs[at].first
      and pairing.second == pairs[at].second
      and identical(pairing.matches, pairs[at].matches)
      and is_fair(pairing, placements, tolerance)
  }

  List.filled_by(pairs.size, at => {
    pair = pairs[at]
    offset = offset_between(placements[pair.first], placements[pair.second])
    Pairing {
      first: pair.first,
      second: pair.second,
      matches: pair.matches,
      verdict: verdict_on(pair.matches, offset, tolerance),
      ruled_out: free[at].matches.filter(found => not pair.allowed.has(found.offset)),
    }
  })
}

fn verdict_on(matches: [Match], final_offset: Int?, tolerance: Size) -> Verdict {
  if matches.is_empty() { return :no_match }
  [only] = matches else return :rival_matches
  offset = final_offset else return :unused
  misfit = (only.offset - offset).abs()
  if misfit == 0 { :agrees } else if misfit <= tolerance { :adjusted } else { :rejected }
}

spec fn is_fair(pairing: Pairing, placements: [Placement], tolerance: Int) -> Bool {
  if pairing.matches is [only]
      and placements.get(pairing.first) is some(:placed(from))
      and placements.get(pairing.second) is some(:placed(to)) {
    miss = (from + only.offset - to).abs()
    (pairing.verdict == :agrees) == (miss == 0)
      and (pairing.verdict == :adjusted) == (0 < miss <= tolerance)
      and (pairing.verdict == :rejected) == (miss > tolerance)
  } else {
    (pairing.verdict == :no_match) == (pairing.matches.size == 0)
      and (pairing.verdict == :unused) == (pairing.matches.size == 1)
      and (pairing.verdict == :rival_matches) == (pairing.matches.size >= 2)
  }
}

spec fn all_fit(zero: Int, placements: [Placement], windows: Map<Int, Window>) -> Bool {
  every recording, window in windows {
    if placements.get(recording) is some(:placed(start)) {
      window.earliest <= zero + start <= window.latest
    }
  }
}

spec fn placed_samples_at(moment: Int, recordings: [Recording], placements: [Placement]) -> Int {
  range_list(0, recordings.size).count(
    index => placements[index] is :placed(start)
      and curve.is_recorded(recordings[index], moment - start)
  )
}
