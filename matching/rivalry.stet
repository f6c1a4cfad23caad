// Says when one match is nearly equal to another, within a pair or between pairs.

import ../options { Options }
import ./scoring { Match }

// Noise alone moves a score by about 1, so a lead this small means nothing.
const score_noise = 2.0

// A place may be split among hosts that each saw only a piece, of at least one part in this many.
pub const most_pieces = 5

pub fn is_nearly_as_high(score: F64, best: F64, margin: F64) -> Bool {
  best - score <= max(margin * best, score_noise)
}

// A repeating signal fits as closely one period along, where the shorter overlap lowers its score.
// That's no reason to prefer either, so a close fit contends with two thirds of the best score.
pub fn is_contender(candidate: Match, best: Match, margin: F64) -> Bool {
  candidate.score >= least_contending(best.score, margin)
    and is_close_behind(candidate, best, margin)
}

pub fn is_close_behind(candidate: Match, best: Match, margin: F64) -> Bool {
  is_nearly_as_high(candidate.score, best.score, margin)
    or candidate.correlation >= (1.0 - margin) * best.correlation
}

// Whether a peak fits about as closely as the best one, over enough of it to be a piece of a rival.
pub fn is_a_piece(candidate: Match, best: Match) -> Bool {
  most_pieces * candidate.overlap >= best.overlap and is_about_as_close(candidate, best)
}

pub fn is_about_as_close(candidate: Match, best: Match) -> Bool {
  scoring.closeness(candidate.correlation) >= 2.0 / 3.0 * scoring.closeness(best.correlation)
}

// No score under this can contend with the best one.
pub fn least_contending(best_score: F64, margin: F64) -> F64 {
  best_score * min(2.0 / 3.0, 1.0 - margin)
}

// No score under this can contend with any convincing match, so such a peak isn't even faint.
pub fn least_faint_score(options: Options) -> F64 {
  least_contending(options.min_score, options.ambiguity_margin)
}

// Whether two peaks are so close that they rest mostly on the same samples. They're then the
// signal's own ringing or hum, and not two times that something happened.
pub fn are_a_cycle(distance: Int, overlap: F64) -> Bool { 2.0 * F64(distance.abs()) < overlap }
