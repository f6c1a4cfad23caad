// Deals with a peak whose hill lies across the edge of the allowed offsets.
//
// If the peak is ruled out, the best allowed offset on its hill stands in for it, provided that
// their correlations are within the margin. Lower down, its flank would be a poor offset that
// convinces.

part of peaks

// Narrows the allowed offsets so that they leave out any such flank.
fn without_flanks(allowed: Window, scored: [Match], memory: Size, options: Options) -> Window {
  from = scored.partition_point(each => each.offset < allowed.earliest)
  to = scored.partition_point(each => each.offset <= allowed.latest)
  if to <= from { return allowed }
  (early, late) = (Edge { at: from, inward: 1 }, Edge { at: to - 1, inward: -1 })
  Window {
    earliest: early.past_flank(to - from, scored, memory, options) else allowed.earliest,
    latest: late.past_flank(to - from, scored, memory, options) else allowed.latest,
  }
}

// The position of the first or last allowed match, and the direction that the others are in.
type Edge { at: Size, inward: Int }

// If the `count` allowed matches begin on a flank, returns the first offset that's past it.
fn Edge.past_flank(self, count: Size, scored: [Match], memory: Size, options: Options) -> Int? {
  if scored.get(@at - @inward) is none { return none }
  edge = scored[@at].offset
  near = inside(Window { earliest: edge - memory, latest: edge + memory }, scored)
  fullest = F64(near.map(each => each.overlap).max() else panic("the edge is near"))

  // The hill goes on inward until the correlation rises out of a valley.
  var valley = 1.0
  hill = slope(scored, @at, @inward, count, memory, fullest, each => {
    valley = min(valley, each.correlation)
    valley >= hills.floor_of(each)
  })

  best = try hill.max_by(each => each.correlation)
  beyond = slope(scored, @at - @inward, -@inward, scored.size, memory, fullest, each => {
    each.correlation >= hills.floor_of(best)
  })

  if beyond.all(peak => peak.score <= best.score or can_stand_in(best, peak, options)) {
    return none
  }

  least = rivalry.least_faint_score(options)
  (try hill.last_where(each => each.score >= least)).offset + @inward
}

// Follows up to `count` matches in one direction, for as long as they're on one hill. It passes
// over those that are thin beside `fullest`, unless they last longer than the signals' memory.
fn slope(
  scored: [Match],
  from: Size,
  direction: Int,
  count: Size,
  memory: Size,
  fullest: F64,
  is_on_hill: fn(Match) -> Bool,
) -> List<Match> {
  var passed = List<Match>(), reached = (scored.get(from - direction) else scored[from]).offset
  for steps in 0..count {
    each = scored.get(from + direction * steps) else break
    if (each.offset - reached).abs() > memory { break }
    if hills.is_thin(F64(each.overlap), fullest) { continue }
    if not is_on_hill(each) { break }
    passed.push(each)
    reached = each.offset
  }

  passed
}

fn can_stand_in(offset: Match, peak: Match, options: Options) -> Bool {
  offset.correlation >= (1.0 - options.ambiguity_margin) * peak.correlation
}

// How far before and after a peak the offsets that could stand in for it go.
fn leeway_of(peak: Match, scored: [Match], memory: Size, options: Options) -> Window {
  floor = (1.0 - options.ambiguity_margin) * peak.correlation
  Window {
    earliest: 1 - hills.way_down(peak, floor, scored, memory, -1),
    latest: hills.way_down(peak, floor, scored, memory, 1) - 1,
  }
}

// Keeps the leads that are allowed. The peak of one that's just outside may be hidden from the
// plain matches, so the nearest allowed offset is compared with it on their shared moments.
fn Search.allowed_leads(self, leads: [Match]) -> List<Match> {
  if @scope.allowed.latest < @scope.allowed.earliest { return [] }
  leads.filter_map(lead => {
    offset = @scope.allowed.nearest(lead.offset)
    if offset == lead.offset { return some(lead) }
    if (offset - lead.offset).abs() > @lag { return none }
    is_close = can_stand_in(try @score_shared(offset), try @score_shared(lead.offset), @options)
    if is_close { some(Match { ..lead, offset }) } else { none }
  })
}
