// Picks the offsets at which two signals could belong together.

part bursts, contenders, copies, edges, leads, rescoring, search

import parallel
import ../options { MinScore, Options }
import ../signal/sliding { Signal }
import ../signal/track { Track }
import ../windows { Window, anywhere }
import ./crests { Crest, Height }
import ./hills
import ./rivalry { is_contender }
import ./scoring { Match }
import ./tops { Top }

// A cycle can have a match in every period, and counting them all again would take quadratic time.
const most_recounted = 32

// Two recordings, by their indexes.
pub data Pair {
  first: Size,
  second: Size,
  // The best match, and then the ones that are nearly as good. There are none if even the best
  // isn't convincing.
  matches: List<Match>,
  // Peaks that came close to convincing, and pieces. They place nothing, but can rival a match that
  // either recording has.
  faint: List<Match> = [],
  // The correlation that the best match keeps up through nearly all of its overlap.
  sustained: F64 = 1.0,
  // An offset that's no further than this from a match is on the same peak.
  width: Size = 0,
  // How far from the best match an offset can be, and still stand in for it.
  leeway: Window = Window { earliest: 0, latest: 0 },
  // Where the top of its peak lies, if it has just one match and that gives a sound fraction.
  top: Top? = none,
  // The offsets that windows allow.
  allowed: Window = anywhere,
  // Where the peaks that had a say lie, if any did. Ruling out other offsets changes nothing.
  extent: Window? = none,
}

// What a search of two tracks gives, with the meanings that it has in a Pair.
type Findings {
  matches: List<Match>,
  faint: List<Match>,
  width: Size,
  leeway: Window,
  extent: Window?,
}

pub fn Pair.has(self, recording: Size) -> Bool { @first == recording or @second == recording }

pub fn match_pairs(tracks: [Track], options: Options) -> List<Pair> {
  claim are_all_pairs(result.map(pair => (pair.first, pair.second)), tracks.size)
  claim every pair in result { pair.is_sound(tracks, options) }

  parallel.map(all_pairs(tracks.size), ((first, second)) => {
    pair_of(first, second, tracks, options, Scope {})
  })
}

// The same pair, once every offset outside `window` is ruled out too.
pub fn Pair.within(self, window: Window, tracks: [Track], options: Options) -> Pair {
  claim result.first == @first and result.second == @second
  claim result.allowed == @allowed.within(window)
  claim if @is_sound(tracks, options) { result.is_sound(tracks, options) }

  allowed = @allowed.within(window)
  if @is_upset_by(window) {
    pair_of(@first, @second, tracks, options, Scope { allowed, known: @matches })
  } else {
    Pair { ..self, allowed }
  }
}

pub fn Pair.is_upset_by(self, window: Window) -> Bool {
  (@extent is some(extent) and not window.covers(extent))
    or @matches.any(found => not window.has(found.offset))
}

// Its matches are sound, and allowed.
pub spec fn Pair.is_sound(self, tracks: [Track], options: Options) -> Bool {
  @first < @second < tracks.size
    and are_sound(@matches, tracks[@first].recorded, tracks[@second].recorded, options)
    and every found in @matches { @allowed.earliest <= found.offset <= @allowed.latest }
}

fn pair_of(first: Size, second: Size, tracks: [Track], options: Options, scope: Scope) -> Pair {
  allowed = scope.allowed
  Findings { matches, faint, width, leeway, extent } =
    find(tracks[first], tracks[second], options, scope)
  best = matches.first() else return Pair { first, second, matches, faint, allowed, extent }
  sustained = tracks[first].sustained_correlation(tracks[second], best.offset)
  top = if matches.size == 1 {
    tops.top_near(best, tracks[first], tracks[second], options.trend_radius)
  } else {
    none
  }

  Pair { first, second, matches, faint, sustained, width, leeway, top, allowed, extent }
}

fn all_pairs(count: Size) -> List<(Size, Size)> {
  claim are_all_pairs(result, count)

  var pairs = List<(Size, Size)>()
  for first in 0..count {
    invariant 2 * pairs.size == first * (2 * count - first - 1)
    invariant every pair in pairs { pair.0 < first and pair.0 < pair.1 < count }
    invariant are_in_order(pairs)

    for second in first + 1..count { pairs.push((first, second)) }
  }

  pairs
}

// They're in rising order, so none is repeated, and there are as many as there can be.
pub spec fn are_all_pairs(pairs: [(Size, Size)], count: Int) -> Bool {
  2 * pairs.size == count * (count - 1)
    and are_in_order(pairs)
    and every pair in pairs { pair.0 < pair.1 < count }
}

spec fn are_in_order(pairs: [(Size, Size)]) -> Bool {
  every at in 1..pairs.size { pairs[at - 1] < pairs[at] }
}

fn find(first: Track, second: Track, options: Options, scope: Scope = Scope {}) -> Findings {
  claim terminates
  claim are_sound(result.matches, first.recorded, second.recorded, options)
  claim every found in result.matches { scope.allowed.has(found.offset) }
  claim every found in result.faint { found.overlap >= options.min_overlap }

  // A stricter least score only drops peaks. It mustn't change how the others are scored.
  usual = Options { ..options, min_score: min(options.min_score, Options {}.min_score) }
  found = all_peaks(first, second, usual, scope)

  // Short overlaps are dropped last. Otherwise the flank of a peak that's just too short would win,
  // a few samples from the truth.
  peaks = long_enough(
    found.matches.filter(peak => scope.allowed.has(peak.offset)),
    first,
    second,
    options.min_overlap,
  )
  faint = found.faint.filter(peak => peak.overlap >= options.min_overlap)
  if peaks.any(peak => peak.score >= options.min_score) {
    return Findings { ..found, matches: peaks, faint }
  }

  least = rivalry.least_faint_score(options)
  Findings { ..found, matches: [], faint: peaks.filter(peak => peak.score >= least) + faint }
}

// A least score above the default leaves a pair's matches as they were, or else drops them all. It
// only does that if none of them reaches it.
pub proof fn stricter_only_drops(first: Track, second: Track, options: Options, least: MinScore) {
  require options.min_score == 6.0, least >= 6.0

  claim if find(first, second, options) returns usual {
    if find(first, second, Options { ..options, min_score: least }) returns strict {
      if usual.matches.any(peak => peak.score >= least) {
        identical(strict.matches, usual.matches)
      } else {
        strict.matches.is_empty()
      }
    }
  }
}

// Finds a pair's allowed peaks, however little they overlap.
fn all_peaks(first: Track, second: Track, options: Options, scope: Scope = Scope {}) -> Findings {
  search = Search(first, second, options, scope)
  (scored, memory) = (search.scored[..], shorter_memory(first, second))
  Peaks { contending: peaks, faint } = search.run()
  least = rivalry.least_faint_score(options)
  telling = peaks.filter(peak => peak.score >= least) + faint
  best = best_of(peaks, options)
  Findings {
    width: best.map(peak => hills.width_of(peak, scored, memory)) else 0,
    leeway: best.map(peak => leeway_of(peak, scored, memory, options))
      else Window { earliest: 0, latest: 0 },
    extent: Window.around(telling.map(peak => peak.offset)),
    matches: if are_side_peaks(peaks, options) { [] } else { peaks },
    faint,
  }
}

// A signal that rings or echoes has lesser peaks on either side of the true one. They mustn't win
// just because that one overlaps too little.
fn are_side_peaks(peaks: [Match], options: Options) -> Bool {
  best = best_of(peaks, options) else return false
  peaks.any(
    each => each.score > best.score and (each.offset - best.offset).abs() <= options.min_overlap
  )
}

// Returns the peaks that overlap enough, with the best first. An overlap comes from a rounded sum
// of floats, so those that could win are counted again in whole numbers.
fn long_enough(found: [Match], first: Track, second: Track, least: Size) -> List<Match> {
  claim have_overlaps(result, first.recorded, second.recorded, least)
  claim every peak in result {
    any each in found { each.offset == peak.offset }
  }

  var peaks = List<Match>()
  for peak in found.filter(each => each.overlap >= least).sorted_by(each => -each.score) {
    overlap = if peaks.size < most_recounted {
      first.overlap_with(second, peak.offset)
    } else {
      peak.overlap
    }

    if overlap >= least { peaks.push(Match { ..peak, overlap }) }
  }

  peaks
}

// A pair's matches all overlap enough, and one of them is convincing.
pub spec fn are_sound(matches: [Match], first: [F64?], second: [F64?], options: Options) -> Bool {
  have_overlaps(matches, first, second, options.min_overlap)
    and (matches.size == 0 or any found in matches { found.score >= options.min_score })
}

// No overlap is under `least`, and the first 32 are the true numbers of shared moments.
spec fn have_overlaps(matches: [Match], first: [F64?], second: [F64?], least: Int) -> Bool {
  every rank, found in matches {
    found.overlap >= least
      and (rank >= 32 or found.overlap == track.shared_moments(first, second, found.offset))
  }
}
