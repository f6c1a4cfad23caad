// What becomes of pairings that together would break two windows.

part of placement

// Leaves out each link that blocks others which are nearly as convincing, so that neither side
// places anything. A pair with rival matches can't take a link's place, but can contest it.
fn Evidence.uncontested(self, links: [Link], joined: Layout, aside: Members) -> List<Link> {
  claim every link in result {
    any each in links { identical(each, link) }
  }

  if @windows.is_empty() { return links }
  challengers = @pairs
    .filter(
      pair => pair.matches.size >= 2
        and not aside[pair.first]
        and not aside[pair.second]
        and @is_blocked(pair, joined)
    )
    .filter_map(pair => link_of(Pair { ..pair, matches: pair.matches[..1] }))
  rivals = loops.rival_swaps(joined, @as_votes(links, joined) + challengers, @options, @windows)
  links.filter(link => rivals.all(rival => loops.is_accepted(rival, link, @options)))
}

// Whether the pair has matches, and the windows of the two groups allow none of them.
fn Evidence.is_blocked(self, pair: Pair, joined: Layout) -> Bool {
  if pair.matches.is_empty() or joined.spots[pair.first].group == joined.spots[pair.second].group {
    return false
  }

  allowed = joined.allowed_rigidly(pair.first, pair.second, @windows)
  not pair.matches.any(found => allowed.has(found.offset))
}

// Whether most of a recording fits nearly equally on longer ones that windows keep apart. It's then
// a clip of a repeat, and its links have to tie, however many saw each time.
fn Evidence.is_torn(self, recording: Size, joined: Layout) -> Bool {
  if @windows.is_empty() { return false }
  size = @tracks[recording].signal.present
  covering = @pairs.filter(pair => {
    pair.has(recording)
      and max(@tracks[pair.first].signal.present, @tracks[pair.second].signal.present) > size
      and pair.matches.first() is some(best)
      and 3 * best.overlap > 2 * size
  })

  best = covering.max_by(pair => pair.matches[0].score) else return false
  close = covering.filter(
    pair => rivalry.is_contender(pair.matches[0], best.matches[0], @options.ambiguity_margin)
  )
  blocked = close.count(pair => @is_blocked(pair, joined))
  0 < blocked < close.size
}

// Drops each rival start that the recording's own window rules out, going by the sure recordings
// that the host which suggests it is tied to. One that's tied only through the recording itself has
// no say, since it would move too.
fn Evidence.allowed_rivals(
  self,
  recording: Size,
  rivals: [List<Int>],
  joined: Layout,
  links: [Link],
) -> List<Int> {
  if rivals[recording].is_empty() { return [] }
  if @windows.get(recording) is not some(some(_)) { return rivals[recording] }
  ties = loops.ties_of(joined, links, @options)
  sure = List.filled_by(@windows.size, index => if rivals[index].is_empty() or index == recording {
    @windows[index]
  } else {
    none
  })

  rest = Net(ties.filter(tie => tie.first != recording and tie.second != recording), sure)
  var is_allowed = Map<Int, Bool>()
  for side in sides_of(recording, @pairs) {
    if joined.spots[side.host].group != joined.spots[recording].group { continue }
    allowed = rest.allowed_with_give(side.host, recording)
    for found in side.pair.matches + side.pair.faint {
      edit verdict = is_allowed.get_or_insert(side.start(found, joined), false)
      if allowed.has(side.offset(found)) { verdict = true }
    }
  }

  rivals[recording].filter(start => is_allowed.get(start) != false)
}
