// Tells a hum from evidence of where a recording belongs.
//
// Two recordings that share a hum match in every period, whether they overlap or not. Over a long
// overlap, that can fit as well as a short one that's exact.

import ../matching/rivalry
import ../matching/scoring { Match }
import ./layout { Members }
import ./sides { Side }

// A recording's best match that has no rival, with one of `hosts`.
pub fn clearest_match(sides: [Side], hosts: Members) -> Match? {
  sides
    .filter_map(side => if hosts[side.host] and side.pair.matches is [only] {
      some(only)
    } else {
      none
    })
    .max_by(found => found.score)
}

// Leaves out each host whose matches with the recording are a cycle, and are no rivals to `clear`.
pub fn heeded(sides: [Side], take hosts: Members, clear: Match?, margin: F64) -> Members {
  best = clear else return hosts
  for side in sides {
    matches = side.pair.matches
    if is_a_cycle(matches) and is_outclassed(matches[0], best, margin) { hosts[side.host] = false }
  }

  hosts
}

fn is_a_cycle(matches: [Match]) -> Bool {
  best = matches.first() else return false
  matches[1..].any(found => rivalry.are_a_cycle(found.offset - best.offset, F64(best.overlap)))
}

// A long enough hum outscores any match, so a far poorer fit is outclassed whatever it scores.
fn is_outclassed(found: Match, best: Match, margin: F64) -> Bool {
  not (rivalry.is_contender(found, best, margin) and rivalry.is_about_as_close(found, best))
}
