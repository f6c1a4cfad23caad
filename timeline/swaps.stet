// Weighs the links that windows have blocked against those that block them.
//
// Two windows close a chain of links into a loop. So a blocked link can be outvoted, or win, or
// tie, as a rejected one can.

part of loops

// A layout that lets in some blocked links, with the votes of the links that it would mend and
// break.
type Swap { layout: Layout, mended: F64, broken: F64 }

// Tries each way to cut some recordings loose, and to join them by blocked links instead.
fn swaps(current: Layout, ranked: [Link], options: Options, windows: [Window?]) -> List<Swap> {
  blocked = ranked.filter(link => not current.connects(link))
  if blocked.is_empty() { return [] }
  clear = clear_recordings(current.spots.size, ranked)
  accepted = ranked.filter(link => is_accepted(current, link, options))
  unaccepted = ranked.filter(link => not is_accepted(current, link, options))
  var found = List<Swap>()
  for members in movable_parts(current) {
    uncut = accepted.filter(link => members[link.first] == members[link.second])
    swapped = Layout.join_within(current.spots.size, uncut + blocked + ranked, windows)
    if not blocked.any(link => is_accepted(swapped, link, options)) { continue }
    mended = votes(unaccepted.filter(link => is_accepted(swapped, link, options)), clear)
    broken = votes(accepted.filter(link => not is_accepted(swapped, link, options)), clear)
    found.push(Swap { layout: swapped, mended, broken })
  }

  found
}

// Returns the layouts that blocked links would make, if they have nearly as many votes as the links
// that they'd break, or more.
pub fn rival_swaps(
  current: Layout,
  links: [Link],
  options: Options,
  windows: [Window?],
) -> List<Layout> {
  swaps(current, links.sorted_by(link => -link.score), options, windows)
    .filter(swap => peaks.is_nearly_as_high(swap.mended, swap.broken, options.ambiguity_margin))
    .map(swap => swap.layout)
}
