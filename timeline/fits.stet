// Measures how well a recording fits several others at once, at any start.
//
// Suppose that something happened twice, and a short recording caught just that. Counting links
// would favor whichever time more instruments saw. A fit is no higher for having more hosts, so it
// shows that the recording belongs at either time.

import ../matching/crests { Crest, Height }
import ../matching/hills
import ../matching/rivalry
import ../signal/fourier { Plan }
import ../signal/sliding { Signal, terms }
import ../signal/track { Shared, Track }
import ./curve { Point }
import ./layout { Layout, Members }

// How many times over a recording's starts may cover the timeline, and still be tried one by one.
const most_passes = 8

// A top lies off its start if the fits on either side differ by this many standard errors.
const tilt_errors = 4.0

// How well a recording fits some others, at each start at which it would overlap them.
pub type Fits {
  own: read Track,
  hosts: List<Host>,
  first_start: Int,
  // These are found all at once, and so with each recording's own trend.
  rough: List<F64>,
  // How many moments each rough fit rests on.
  overlaps: List<F64>,
}

type Host { track: read Track, start: Int }

pub fn Fits.new(own: Track, tracks: [Track], joined: Layout, others: Members) -> Fits {
  from own, tracks

  origin = joined.earliest_start(others)
  starts = List<Size?>.filled_by(tracks.size, index => {
    if others[index] { joined.spots[index].start - origin } else { none }
  })

  var hosts = List<Host>()
  for index, track in tracks {
    if others[index] { hosts.push(Host { track, start: joined.spots[index].start }) }
  }

  first_start = origin + 1 - own.recorded.size
  (rough, overlaps) = fits_along(own.signal, tracks, starts)
  Fits { own, hosts, first_start, rough, overlaps }
}

// Returns the fit at the top of each start's peak. A cycle can have one in every period, and gets
// rough fits, since trying them one by one would take quadratic time.
pub fn Fits.at_each(self, starts: [Int], trend_radius: Size) -> Map<Int, F64> {
  claim every start in starts { result.has(start) }

  are_few = starts.size * @own.signal.span.size() <= most_passes * @pass_size()
  closest =
    starts.filter(start => @crest_at(start) is not none).max_by(start => @correlation_at(start))
  Map.of(starts, start => {
    fit = if are_few { @at(start, trend_radius) } else { @roughly_at(start) }
    (start, fit * (@rise_at(start, closest) else 1.0))
  })
}

// How many times higher a start's peak is at its top, if it has the shape of the closest fit's.
fn Fits.rise_at(self, start: Int, closest: Int?) -> F64? {
  best = try closest
  (crest, model) = (try @crest_at(start), try @crest_at(best))
  tilt = (crest.after - crest.before).abs()
  if tilt < tilt_errors * (2.0 / @overlaps[start - @first_start]).sqrt() { return none }
  is_round = rivalry.are_a_cycle(start - best, @overlaps[best - @first_start])
  (if is_round { crest.round_top(model) } else { crest.pointed_top(model) }) / crest.middle
}

// There's none where the recording doesn't fit at all.
fn Fits.crest_at(self, start: Int) -> Crest? {
  (before, after) = (try @height_at(start - 1), try @height_at(start + 1))
  if @roughly_at(start) > 0.0 { Crest.of(before, try @height_at(start), after) } else { none }
}

fn Fits.height_at(self, start: Int) -> Height? {
  overlap = try @overlaps.get(start - @first_start)
  Height { correlation: @correlation_at(start), overlap }
}

fn Fits.correlation_at(self, start: Int) -> F64 {
  @roughly_at(start) / @overlaps[start - @first_start].sqrt()
}

// The size that the rough fits' transforms would have, if nothing had missing samples at its ends.
fn Fits.pass_size(self) -> Int {
  from = @hosts.map(host => host.start + host.track.signal.span.from).min() else 0
  to = @hosts.map(host => host.start + host.track.signal.span.to).max() else 0
  1 << (to - from + @own.signal.span.size() - 1).bit_width()
}

// The correlation times the root of the overlap, going by just the moments that the recording
// shares with each host. A moment counts by how loud it is, and the hosts that saw it split its
// weight.
fn Fits.at(self, start: Int, trend_radius: Size) -> F64 {
  span = @own.signal.span
  var correlations = List.filled(span.size(), Point {})
  for host in @hosts {
    shared = Shared(host.track, @own, start - host.start, trend_radius)
    correlation = shared.correlation()
    for at, rest in shared.second {
      if rest is not none { correlations[shared.from - span.from + at].add(correlation) }
    }
  }

  var total = 0.0, squares = 0.0, count = 0
  for at, point in correlations {
    if point.value is some(correlation) and @own.signal.samples[span.from + at] is some(value) {
      total += value * value * correlation
      squares += value * value
      count += 1
    }
  }

  total / squares * F64(count).sqrt()
}

fn Fits.roughly_at(self, start: Int) -> F64 { @rough[start - @first_start] }

// Whether the fit stays high all the way from one start to a later one.
pub fn Fits.is_one_hill(self, from: Int, to: Int) -> Bool {
  floor = min(@floor_at(from), @floor_at(to))

  // A host's trend can hide the hill, and then there's only the distance to go by.
  are_close = to - from <= @own.signal.memory
  if not (floor > 0.0) { return are_close }

  (first, last) = (from - @first_start, to - @first_start)
  for at in first..last {
    is_passed_over = are_close and hills.is_thin(@overlaps[at], @overlaps[first])
    if not (@rough[at] >= floor or is_passed_over) { return false }
  }

  true
}

fn Fits.floor_at(self, start: Int) -> F64 {
  overlap = @overlaps[start - @first_start]
  hills.floor_under(@correlation_at(start), overlap) * overlap.sqrt()
}

// Returns the correlation at each start times the root of the overlap, and that overlap. The first
// is where the last sample of `own` lies at moment 0.
//
// The others are squared before they're averaged. Averaging first would cancel their noise, and
// make a moment seem a better fit just because more of them recorded it.
fn fits_along(own: Signal, tracks: [Track], starts: [Size?]) -> (List<F64>, List<F64>) {
  means = mean_of(tracks, starts, value => value)
  mean_squares = mean_of(tracks, starts, value => value * value)
  backward = own.samples.reversed()
  plan = Plan(means.size + backward.size)
  counts = plan.convolve_lists(terms(means, _ => 1.0), terms(backward, _ => 1.0))
  products = plan.convolve_lists(terms(means, x => x), terms(backward, y => y))
  their_squares = plan.convolve_lists(terms(mean_squares, x => x), terms(backward, _ => 1.0))
  own_squares = plan.convolve_lists(terms(means, _ => 1.0), terms(backward, y => y * y))
  fits = List.filled_by(counts.size, at => {
    products[at] * (counts[at] / (their_squares[at] * own_squares[at])).sqrt()
  })

  (fits, counts)
}

fn mean_of(tracks: [Track], starts: [Size?], term: fn(F64) -> F64) -> List<F64?> {
  recordings =
    tracks.map(track => track.signal.samples.map(sample => sample.map(value => term(value))))
  curve.combine(recordings, starts).map(point => point.value)
}
