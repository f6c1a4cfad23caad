// Picks the offsets at which two signals could belong together.

part bursts, contenders, copies, edges, leads, rescoring, search

import parallel
import ../options { MinScore, Options }
import ../signal/sliding { Signal }
import ../signal/track { Track }
import ../windows { Window, anywhere }
import ./crests { Crest, Height }
import ./hills
import ./rivalry { is_contender }
import ./scoring { Match }
import ./tops { Top }

// A cycle can have a match in every period, and counting them all again would take quadratic time.
const most_recounted = 32

// Two recordings, by their indexes.
pub data Pair {
  first: Size,
  second: Size,
  // The best match, and then the ones that are nearly as good. There are none if even the best
  // isn't convincing.
  matches: List<Match>,
  // Peaks that came close to convincing, and pieces. They place nothing, but can rival a match that
  // either recording has.
  faint: List<Match> = [],
  // The correlation that the best match keeps up through nearly all of its overlap.
  sustained: F64 = 1.0,
  // An offset that's no further than this from a match is on the same peak.
  width: Size = 0,
  // How far from the best match an offset can be, and still stand in for it.
  leeway: Window = Window { earliest: 0, latest: 0 },
  // Where the top of its peak lies, if it has just one match and that gives a sound fraction.
  top: Top? = none,
  // The offsets that windows allow.
  allowed: Window = anywhere,
  // Where the peaks that had a say lie, if any did. Ruling out other offsets changes nothing.
  extent: Window? = none,
}

pub fn Pair.has(self, recording: Size) -> Bool { @first == recording or @second == recording }

pub fn match_pairs(tracks: [Track], options: Options) -> List<Pair> {
  claim are_all_pairs(result.map(pair => (pair.first, pair.second)), tracks.size)
  claim every pair in result { pair.is_sound(tracks, options) }

  parallel.map(all_pairs(tracks.size), ((first, second)) => {
    pair_of(first, second, tracks, options)
  })
}

// The same pair, once every offset outside `window` is ruled out too.
pub fn Pair.within(self, window: Window, tracks: [Track], options: Options) -> Pair {
  claim result.first == @first and result.second == @second
  claim result.allowed == @allowed.within(window)
  claim if @is_sound(tracks, options) { result.is_sound(tracks, options) }

  allowed = @allowed.within(window)
  if @is_upset_by(window) {
    pair_of(@first, @second, tracks, options, Scope { allowed, known: @matches })
  } else {
    Pair { ..self, allowed }
  }
}

pub fn Pair.is_upset_by(self, window: Window) -> Bool {
  (@extent is some(extent) and not window.covers(extent))
    or @matches.any(found => not window.has(found.offset))
}

// Its matches are sound, and allowed.
pub spec fn Pair.is_sound(self, tracks: [Track], options: Options) -> Bool {
  @first < @second < tracks.size
    and are_sound(@matches, tracks[@first].recorded, tracks[@second].recorded, options)
    and every found in @matches { @allowed.earliest <= found.offset <= @allowed.latest }
}

fn all_pairs(count: Size) -> List<(Size, Size)> {
  claim are_all_pairs(result, count)

  var pairs = List<(Size, Size)>()
  for first in 0..count {
    invariant 2 * pairs.size == first * (2 * count - first - 1)
    invariant every pair in pairs { pair.0 < first and pair.0 < pair.1 < count }
    invariant are_in_order(pairs)

    for second in first + 1..count { pairs.push((first, second)) }
  }

  pairs
}

// They're in rising order, so none is repeated, and there are as many as there can be.
pub spec fn are_all_pairs(pairs: [(Size, Size)], count: Int) -> Bool {
  2 * pairs.size == count * (count - 1)
    and are_in_order(pairs)
    and every pair in pairs { pair.0 < pair.1 < count }
}

spec fn are_in_order(pairs: [(Size, Size)]) -> Bool {
  every at in 1..pairs.size { pairs[at - 1] < pairs[at] }
}

// Searches two recordings, and measures their best peak if they have a match.
fn pair_of(
  first: Size,
  second: Size,
  tracks: [Track],
  options: Options,
  scope: Scope = Scope {},
) -> Pair {
  claim terminates
  claim result.first == first and result.second == second and result.allowed == scope.allowed
  claim are_sound(result.matches, tracks[first].recorded, tracks[second].recorded, options)
  claim every found in result.matches { scope.allowed.has(found.offset) }
  claim every found in result.faint { found.overlap >= options.min_overlap }

  // A stricter least score only drops peaks. It mustn't change how the others are scored.
  usual = Options { ..options, min_score: min(options.min_score, Options {}.min_score) }
  (a, b) = (tracks[first], tracks[second])
  search = Search(a, b, usual, scope)
  found = search.run()
  Peaks { contending: matches, faint } = reported(found, a, b, options, scope.allowed)
  pair = Pair { first, second, matches, faint, allowed: scope.allowed, extent: found.extent(usual) }
  best = pair.matches.first() else return pair

  peak = best_of(found.contending, usual) else panic("the match came from a peak")
  memory = shorter_memory(a, b)
  Pair {
    ..pair,
    sustained: a.sustained_correlation(b, best.offset),
    width: hills.width_of(peak, search.scored, memory),
    leeway: leeway_of(peak, search.scored, memory, usual),
    top: if pair.matches.size == 1 {
      tops.top_near(best, a, b, options.trend_radius)
    } else {
      none
    },
  }
}

// A least score above the default leaves a pair's matches as they were, or else drops them all. It
// only does that if none of them reaches it.
pub proof fn stricter_only_drops(
  first: Size,
  second: Size,
  tracks: [Track],
  options: Options,
  least: MinScore,
) {
  require options.min_score == 6.0, least >= 6.0

  claim if pair_of(first, second, tracks, options) returns usual {
    if pair_of(first, second, tracks, Options { ..options, min_score: least }) returns strict {
      if usual.matches.any(peak => peak.score >= least) {
        identical(strict.matches, usual.matches)
      } else {
        strict.matches.is_empty()
      }
    }
  }
}

// Keeps the peaks that overlap enough. If none of those is convincing, they're at most faint.
fn reported(found: Peaks, first: Track, second: Track, options: Options, allowed: Window) -> Peaks {
  faint = found.faint.filter(peak => peak.overlap >= options.min_overlap)
  if are_side_peaks(found.contending, options) { return Peaks { faint } }

  // Short overlaps are dropped last. Otherwise the flank of a peak that's just too short would win,
  // a few samples from the truth.
  peaks = long_enough(
    found.contending.filter(peak => allowed.has(peak.offset)),
    first,
    second,
    options.min_overlap,
  )
  if peaks.any(peak => peak.score >= options.min_score) {
    return Peaks { contending: peaks, faint }
  }

  least = rivalry.least_faint_score(options)
  Peaks { faint: peaks.filter(peak => peak.score >= least) + faint }
}

fn Peaks.extent(self, options: Options) -> Window? {
  least = rivalry.least_faint_score(options)
  telling = @contending.filter(peak => peak.score >= least) + @faint
  Window.around(telling.map(peak => peak.offset))
}

// A signal that rings or echoes has lesser peaks on either side of the true one. They mustn't win
// just because that one overlaps too little.
fn are_side_peaks(peaks: [Match], options: Options) -> Bool {
  best = best_of(peaks, options) else return false
  peaks.any(
    each => each.score > best.score and (each.offset - best.offset).abs() <= options.min_overlap
  )
}

// Returns the peaks that overlap enough, with the best first. An overlap comes from a rounded sum
// of floats, so those that could win are counted again in whole numbers.
fn long_enough(found: [Match], first: Track, second: Track, least: Size) -> List<Match> {
  claim have_overlaps(result, first.recorded, second.recorded, least)
  claim every peak in result {
    any each in found { each.offset == peak.offset }
  }

  var peaks = List<Match>()
  for peak in found.filter(each => each.overlap >= least).sorted_by(each => -each.score) {
    overlap = if peaks.size < most_recounted {
      first.overlap_with(second, peak.offset)
    } else {
      peak.overlap
    }

    if overlap >= least { peaks.push(Match { ..peak, overlap }) }
  }

  peaks
}

// A pair's matches all overlap enough, and one of them is convincing.
pub spec fn are_sound(matches: [Match], first: [F64?], second: [F64?], options: Options) -> Bool {
  have_overlaps(matches, first, second, options.min_overlap)
    and (matches.size == 0 or any found in matches { found.score >= options.min_score })
}

// No overlap is under `least`, and the first 32 are the true numbers of shared moments.
spec fn have_overlaps(matches: [Match], first: [F64?], second: [F64?], least: Int) -> Bool {
  every rank, found in matches {
    found.overlap >= least
      and (rank >= 32 or found.overlap == track.shared_moments(first, second, found.offset))
  }
}
