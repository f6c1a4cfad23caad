// What becomes of pairings that together would break two windows.

import ../matching/peaks { Pair }
import ../windows { Window }
import ./evidence { Evidence, link_of }
import ./layout { Layout, Link, Members }
import ./loops

// Leaves out each link that blocks others which are nearly as convincing, so that neither side
// places anything. A pair with rival matches can't take a link's place, but can contest it.
pub fn uncontested(
  links: [Link],
  votes: [Link],
  joined: Layout,
  aside: Members,
  evidence: Evidence,
) -> List<Link> {
  claim every link in result {
    any each in links { identical(each, link) }
  }

  (options, windows) = (evidence.options, evidence.windows)
  if windows.is_empty() { return links }
  challengers = evidence.pairs
    .filter(
      pair => pair.matches.size >= 2
        and not aside[pair.first]
        and not aside[pair.second]
        and is_blocked(pair, joined, windows)
    )
    .filter_map(pair => link_of(Pair { ..pair, matches: pair.matches[..1] }))
  rivals = loops.rival_swaps(joined, votes + challengers, options, windows)
  links.filter(link => rivals.all(rival => loops.is_accepted(rival, link, options)))
}

// Whether the pair has matches, and the windows of the two groups allow none of them.
pub fn is_blocked(pair: Pair, joined: Layout, windows: [Window?]) -> Bool {
  if pair.matches.is_empty() or joined.spots[pair.first].group == joined.spots[pair.second].group {
    return false
  }

  allowed = joined.allowed_rigidly(pair.first, pair.second, windows)
  not pair.matches.any(found => allowed.has(found.offset))
}
