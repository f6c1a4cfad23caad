// Weighs the links that windows have blocked against those that block them.
//
// Two windows close a chain of links into a loop. So a blocked link can be outvoted, or win, or
// tie, as a rejected one can.

part of loops

// A layout that lets in some blocked links, with the votes of the links that it would mend and
// break.
type Swap { layout: Layout, mended: F64, broken: F64 }

// Tries each way to cut some recordings loose. The links that aren't cut are joined first, and then
// the blocked ones.
fn swaps(current: Layout, ranked: [Link], options: Options, windows: [Window?]) -> List<Swap> {
  claim every swap in result {
    swap.layout.spots.size == current.spots.size
      and swap.layout.is_drawn_by(ranked)
      and (not layout.are_valid(windows) or swap.layout.fits(windows))
  }

  claim if windows.is_empty() { result.is_empty() }

  blocked = ranked.filter(link => not current.connects(link))
  if windows.is_empty() or blocked.is_empty() { return [] }
  clear = clear_recordings(current.spots.size, ranked)
  accepted = ranked.filter(link => is_accepted(current, link, options))
  unaccepted = ranked.filter(link => not is_accepted(current, link, options))
  var found = List<Swap>()
  for members in movable_parts(current) {
    order = ranked.sorted_by(link => {
      is_uncut = members[link.first] == members[link.second] and is_accepted(current, link, options)
      (not is_uncut, current.connects(link))
    })

    swapped = Layout.join_within(current.spots.size, order, windows)
    if not blocked.any(link => is_accepted(swapped, link, options)) { continue }
    mended = votes(unaccepted.filter(link => is_accepted(swapped, link, options)), clear)
    broken = votes(accepted.filter(link => not is_accepted(swapped, link, options)), clear)
    found.push(Swap { layout: swapped, mended, broken })
  }

  found
}

// Returns the layouts that blocked links would make, if they have nearly as many votes as the links
// that they'd break, or more.
pub fn rival_swaps(
  current: Layout,
  links: [Link],
  options: Options,
  windows: [Window?],
) -> List<Layout> {
  swaps(current, links.sorted_by(link => -link.score), options, windows)
    .filter(swap => rivalry.is_nearly_as_high(swap.mended, swap.broken, options.ambiguity_margin))
    .map(swap => swap.layout)
}
