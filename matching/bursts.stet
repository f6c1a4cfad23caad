// The stage that keeps the gaps of two loggers that record in bursts from choosing their offset.
//
// Each burst has a trend of its own. What that leaves of a smooth signal is a shape that's tied to
// the burst's ends, so it matches best where the bursts line up. A change from one sample to
// another has no such tie, and shows where the peak really is.

part of peaks

// Changes are taken over about this many times fewer samples than a burst has. Over fewer, hiss has
// more say, and over more, bursts that only just overlap have none.
const changes_per_burst = 8

// The changes fit better at another offset if it leads by this many standard errors.
const least_gain = 4.0

// Bursts with less blur than this are too rough to have a shape.
const shapely_blur = 2.0

fn Search.with_bursts_checked(self, take found: Peaks) -> Peaks {
  claim identical(result.contending, old found.contending)
    or are_rescored(result.contending, @first, @second, @options)

  if @settled(found.contending).is_empty() { return found }
  burst = @burst_size() else return found
  Peaks { ..found, contending: @undisplaced(found.contending, burst) }
}

// Moves each convincing peak that the gaps have displaced. There are none left if the bursts are
// too short to tell where one belongs.
fn Search.undisplaced(self, peaks: [Match], burst: Size) -> List<Match> {
  claim identical(result, peaks) or are_rescored(result, @first, @second, @options)

  changes = @changes_within(burst)
  if peaks.all(peak => @is_just_a_shape(peak, changes)) { return [] }
  if not @are_telling(changes, peaks, burst) { return peaks }
  var offsets = Set<Int>(), is_any_moved = false
  for peak in peaks {
    offset = if peak.score < @options.min_score {
      peak.offset
    } else {
      @true_offset(peak.offset, inside(@scope.allowed, changes), burst) else return []
    }

    offsets.add(offset)
    if offset == peak.offset { continue }
    if (@score_shared(offset)?.score else 0.0) < @options.min_score { return [] }
    is_any_moved = true
  }

  if not is_any_moved { return peaks }
  moved = Rescored { whole: offsets.keys().filter_map(offset => @score_shared(offset)) }
  @judge(moved, @settled(@plain)).contending
}

// How long the bursts are, if both recordings are in short ones.
fn Search.burst_size(self) -> Size? {
  radius = @options.trend_radius
  max(try @first.burst_size(radius), try @second.burst_size(radius))
}

// How well the changes within bursts of this size match at each offset, in order.
fn Search.changes_within(self, burst: Size) -> List<Match> {
  lag = @first.lag_with(@second, burst.ceil_div(changes_per_burst))
  scoring.score_offsets(
    @recorded_changes_of(@first, lag),
    @recorded_changes_of(@second, lag),
    @options,
  )
}

// Bursts that have one shape each line up by chance more often than a score allows for. So a match
// of those needs some support from the changes, or else twice the least score.
fn Search.is_just_a_shape(self, peak: Match, changes: [Match]) -> Bool {
  @short.signal.blur >= shapely_blur
    and peak.score < 2.0 * @options.min_score
    and (match_among(changes, peak.offset)?.score else 0.0) < 0.5 * @options.min_score
}

// Whether the changes fit well just around these peaks. If a drift drowns them, they fit as well
// elsewhere.
fn Search.are_telling(self, changes: [Match], peaks: [Match], burst: Size) -> Bool {
  best = best_of(changes, @options) else return false
  least = rivalry.least_contending(best.score, @options.ambiguity_margin)
  changes.all(
    each => each.score < least or peaks.any(peak => (peak.offset - each.offset).abs() <= burst)
  )
}

// Where a peak belongs, going by the changes, or none if it's beyond the moments that the bursts
// share. Gaps only pull a peak toward more overlap, and a drift that restarts with each burst pulls
// the changes that way too. So only offsets with less are tried.
fn Search.true_offset(self, offset: Int, changes: [Match], burst: Size) -> Int? {
  own = match_among(changes, offset) else return offset
  near = inside(Window { earliest: offset - burst, latest: offset + burst }, changes)
  closest = near
    .filter(each => each.overlap <= own.overlap and each.score >= @options.min_score)
    .max_by(each => each.correlation)
  if closest is some(best) and is_clearly_beneath(own, best, near) { return best.offset }

  for side in [
    near.filter(each => each.offset < offset),
    near.filter(each => each.offset > offset),
  ] {
    never_falls =
      side.all(each => each.overlap < own.overlap and each.correlation >= own.correlation)
    if never_falls and not side.is_empty() { return none }
  }

  offset
}

// A peak on a hill of its own may be a true rival, unless it's far lower.
fn is_clearly_beneath(own: Match, best: Match, near: [Match]) -> Bool {
  gain =
    best.score * (1.0 - scoring.closeness(own.correlation) / scoring.closeness(best.correlation))
  between = Window { earliest: min(own.offset, best.offset), latest: max(own.offset, best.offset) }
  gain >= least_gain
    and (own.correlation < 0.5 * best.correlation
      or inside(between, near).all(each => each.correlation >= hills.floor_of(own)))
}
