// What becomes of pairings that together would break two windows.

part of placement

// Leaves out each link that blocks others which are nearly as convincing, so that neither side
// places anything. A pair with rival matches can't take a link's place, but can contest it.
fn Evidence.uncontested(self, links: [Link], joined: Layout, aside: Members) -> List<Link> {
  claim every link in result { links.has(link) }

  if @windows.is_empty() { return links }
  challengers = @pairs
    .filter(
      pair => pair.matches.size >= 2
        and not aside[pair.first]
        and not aside[pair.second]
        and @is_blocked(pair, joined)
    )
    .filter_map(pair => link_of(Pair { ..pair, matches: pair.matches[..1] }))
  rivals = loops.rival_swaps(joined, @as_votes(links, joined) + challengers, @options, @windows)
  links.filter(link => rivals.all(rival => loops.is_accepted(rival, link, @options)))
}

// Whether the pair has matches, and the windows of the two groups allow none of them.
fn Evidence.is_blocked(self, pair: Pair, joined: Layout) -> Bool {
  if pair.matches.is_empty() or joined.spots[pair.first].group == joined.spots[pair.second].group {
    return false
  }

  allowed = joined.allowed_offsets(pair.first, pair.second, @windows)
  not pair.matches.any(found => allowed.has(found.offset))
}

// Whether most of a recording fits nearly equally on two groups that windows keep apart. It's then
// a repeat, and its links have to tie even if their scores differ a little more than the margin.
fn Evidence.is_torn(self, recording: Size, joined: Layout) -> Bool {
  if @windows.is_empty() { return false }
  covering = @pairs.filter(pair => {
    pair.has(recording)
      and pair.matches.first() is some(best)
      and 3 * best.overlap > 2 * @tracks[recording].signal.present
  })

  top = covering.max_by(pair => pair.matches[0].score) else return false
  close = covering.filter(
    pair => peaks.is_contender(pair.matches[0], top.matches[0], @options.ambiguity_margin)
  )
  blocked = close.count(pair => @is_blocked(pair, joined))
  0 < blocked < close.size
}

// Doubt between two recordings would leave out both. If windows hold just one of them where it is,
// the doubt is all the other's.
fn Evidence.without_borrowed_doubt(
  self,
  recording: Size,
  rivals: [List<Int>],
  joined: Layout,
) -> List<Int> {
  if rivals[recording].is_empty() or @windows.get(recording) is not some(some(_)) {
    return rivals[recording]
  }

  group = joined.group_of(recording)
  is_loose =
    List.filled_by(@tracks.size, index => @windows[index] is none and not rivals[index].is_empty())
  by_loose = @suggested_starts(
    recording,
    List.filled_by(group.size, index => group[index] and is_loose[index]),
    joined,
  )
  by_others = @suggested_starts(
    recording,
    List.filled_by(group.size, index => group[index] and not is_loose[index]),
    joined,
  )
  shifts = joined.allowed_shifts(List.filled_by(group.size, index => index == recording), @windows)
  rivals[recording].filter(start => {
    shifts.has(start - joined.spots[recording].start)
      or by_others.has(start)
      or not by_loose.has(start)
  })
}
