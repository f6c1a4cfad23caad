// Decides how much say each link has in a vote around a loop.

import ../matching/rivalry
import ./clashes
import ./evidence { Evidence, is_linked }
import ./guests { Guest }
import ./layout { Layout, Link }

// If most of a recording fits in two places, its links would vote for dragging those places
// together. So they keep only enough of their scores to rank among themselves.
pub fn as_votes(links: [Link], joined: Layout, evidence: Evidence) -> List<Link> {
  claim every index in 0..evidence.tracks.size {
    is_linked(index, result) == is_linked(index, links)
  }

  repeated = List.filled_by(evidence.tracks.size, index => {
    guest = Guest(index, evidence, joined)
    is_mostly_a_repeat(guest) or is_torn(guest)
  })

  links.map(link => {
    weight = if repeated[link.first] or repeated[link.second] { 1.0e-6 } else { 1.0 }
    Link { ..link, score: weight * link.score }
  })
}

// Whether it has a rival start, going by just the matches that cover over half of it.
fn is_mostly_a_repeat(guest: Guest) -> Bool {
  size = guest.evidence.samples_of(guest.recording)
  covering =
    guest.sides.filter(side => side.pair.matches.first() is some(best) and 2 * best.overlap > size)
  not Guest { ..guest, sides: covering }.matched_rivals(guest.group()).is_empty()
}

// Whether most of a recording fits nearly equally on longer ones that windows keep apart. It's then
// a clip of a repeat, and its links have to tie, however many saw each time.
fn is_torn(guest: Guest) -> Bool {
  evidence = guest.evidence
  if evidence.windows.is_empty() { return false }
  size = evidence.samples_of(guest.recording)
  covering = guest.sides.filter(side => {
    evidence.samples_of(side.host) > size
      and side.pair.matches.first() is some(best)
      and 3 * best.overlap > 2 * size
  })

  best = covering.map(side => side.pair.matches[0]).max_by(found => found.score) else return false
  margin = evidence.options.ambiguity_margin
  close = covering.filter(side => rivalry.is_contender(side.pair.matches[0], best, margin))
  blocked = close.count(side => clashes.is_blocked(side.pair, guest.layout, evidence.windows))
  0 < blocked < close.size
}
