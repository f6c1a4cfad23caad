// Gathers every place at which one recording fits some others, which are called its hosts.
//
// A pair's matches only rival each other. Here they're compared across pairs, so that it makes no
// difference whether one instrument saw two places or different ones saw each.

import ../matching/rivalry
import ../matching/scoring { Match }
import ../options { Options }
import ../signal/sliding { Signal, Span }
import ../signal/track { Shared, Track }
import ./fits { Fits }
import ./hums
import ./layout { Layout, Members }
import ./sides { Side }

// How much of a recording a place covers is counted in this many spans of its samples, so that a
// host's scattered gaps don't count against it.
const span_count = 20

// How many times over a host's overlaps with a recording may cover both, and be compared one by
// one.
const most_passes = 16

// A match or a faint peak. Its offset is how long after the host the recording would start.
type Sighting { host: Size, found: Match, kind: Kind }

// Whether it's its pair's only match, one of several, or short of convincing.
type Kind = sole | rival | faint

// Sightings that agree on a start, with the best first.
type Place { start: Int, fit: F64, sightings: List<Sighting> }

pub type Clues {
  own: read Track,
  spans: List<Span>,
  hosts: Members,
  // The matches come first, and the best of those.
  sightings: List<Sighting>,
  tracks: [Track],
  options: Options,
}

// There are no sightings unless one is convincing. A recording is never its own host.
pub fn Clues.new(
  recording: Size,
  take hosts: Members,
  tracks: [Track],
  sides: [Side],
  options: Options,
) -> Clues {
  from tracks

  claim result.sightings.first() is none or result.sightings[0].kind != :faint
  claim every each in result.sightings {
    each.host != recording and each.host < (old hosts).size and (old hosts)[each.host]
  }

  hosts[recording] = false

  // A hum doesn't make a clip of a recording that has a clear match, even with a shorter one.
  clear = hums.clearest_match(sides, List.filled(hosts.size, true))
  heeded = hums.heeded(sides, hosts, clear, options.ambiguity_margin)
  var sightings = List<Sighting>()
  for side in sides {
    (host, pair) = (side.host, side.pair)
    if not (hosts[host] and heeded[host]) { continue }
    matched: Kind = if pair.matches.size == 1 { :sole } else { :rival }
    for rank, found in pair.matches + pair.faint {
      kind = if rank < pair.matches.size { matched } else { Kind.faint }
      sightings.push(Sighting { host, found: Match { ..found, offset: side.offset(found) }, kind })
    }
  }

  sightings.sort_by(each => (each.kind == :faint, -each.found.score))
  if sightings.first() is some(best) and best.kind != :faint {
    least = rivalry.least_contending(best.found.score, options.ambiguity_margin)
    sightings.retain(
      each => each.kind != :faint
        or each.found.score >= least
        or rivalry.is_a_piece(each.found, best.found)
    )
  } else {
    sightings.clear()
  }

  own = tracks[recording]
  Clues { own, spans: even_spans(own.signal), hosts, sightings, tracks, options }
}

// The nearly equal places at which no match is convincing.
pub fn Clues.faint_starts(self, joined: Layout) -> List<Int> {
  if not @sightings.any(each => each.kind == :faint) { return [] }
  @nearly_equal(@places(joined), joined)
    .filter(place => place.sightings.all(each => each.kind == :faint))
    .map(place => place.start)
}

// Whether the recording could be a repeat, on some layout of its hosts.
pub fn Clues.may_be_a_repeat(self) -> Bool {
  @is_all_seen_twice(@sightings.map(each => List.filled(1, each)))
}

// If the whole recording fits nearly equally at two places, returns its rival starts.
pub fn Clues.repeat_starts(self, joined: Layout) -> List<Int> {
  starts = @sightings.map(each => each.start(joined))
  if starts.all(start => (start - starts[0]).abs() <= @options.loop_tolerance) { return [] }
  places = @places(joined)
  close = @nearly_equal(places, joined)

  // A recording that bridges two hosts has an end on each, and is no repeat.
  ends = [@spans[0], @spans[@spans.size - 1]]
  if not close.any(place => ends.all(end => @is_seen(end, place.sightings))) { return [] }
  if not @is_all_seen_twice(close.map(place => place.sightings)) { return [] }

  // What rivals the best match in its own pair is a rival here too.
  paired = places.filter(
    place => place.sightings.any(each => each.host == @sightings[0].host and each.kind != :faint)
  )
  Set.of((close + paired).map(place => place.start)).keys()
}

// The host of the best match.
pub fn Clues.best_host(self) -> Size? { @sightings.first()?.host }

// Returns the places with the closest fit first. Noise moves a smooth signal's peak, so sightings
// on one hill are one place.
fn Clues.places(self, joined: Layout) -> List<Place> {
  fits = Fits(@own, @tracks, joined, @hosts)
  var hills = List<List<Sighting>>(), previous: Int? = none
  for sighting in @sightings.sorted_by(each => each.start(joined)) {
    start = sighting.start(joined)
    follows_on = previous is some(last)
      and (start - last <= @options.loop_tolerance or fits.is_one_hill(last, start))
    if not follows_on { hills.push([]) }
    hills[hills.size - 1].push(sighting)
    previous = start
  }

  for edit hill in hills { hill.sort_by(each => -each.found.score) }
  fit_at = fits.at_each(hills.map(hill => hill[0].start(joined)), @options.trend_radius)
  hills
    .map(sightings => {
      start = sightings[0].start(joined)
      Place { start, fit: fit_at[start], sightings }
    })
    .sorted_by(place => -place.fit)
}

// Keeps the places that are nearly equal to the first. That may be by their fit to all the hosts at
// once, which a noisy host lowers, or by their best match, which is lower if no host saw it all.
fn Clues.nearly_equal(self, places: [Place], joined: Layout) -> List<Place> {
  best = places.first() else return []
  margin = @options.ambiguity_margin

  // This is what the best match would score if one host had seen all that they did together.
  spread = @share_seen(best.sightings) / @share_seen(best.sightings[..1])
  pooled = Match { ..best.sightings[0].found, score: best.sightings[0].found.score * spread.sqrt() }
  close = places.filter(place => {
    found = place.sightings[0].found
    rivalry.is_nearly_as_high(place.fit, best.fit, margin)
      or rivalry.is_nearly_as_high(found.score, pooled.score, margin)
      or (rivalry.is_contender(found, pooled, margin)
        and @share_seen(place.sightings[..1]) >= 1.0 - margin)
  })

  @uncontradicted(close, joined)
}

// Drops each place where a host that clearly matches the recording elsewhere saw something else.
// That's what a false pairing between two hosts looks like, and a repeat doesn't.
fn Clues.uncontradicted(self, take places: List<Place>, joined: Layout) -> List<Place> {
  for witness in @sightings.filter(each => each.kind == :sole) {
    origin = joined.spots[witness.host].start
    offsets = places
      .filter(place => place.sightings.all(each => each.host != witness.host))
      .map(place => place.start - origin)
    contradicted =
      contradicted_offsets(@tracks[witness.host], @own, offsets, witness.found, @options)
    places.retain(place => not contradicted.has(place.start - origin))
  }

  places
}

// Returns the offsets at which `host` saw something other than `own` did. A cycle can have one to
// try in every period. Those are tried all at once, and so with each recording's own trend.
fn contradicted_offsets(
  host: Track,
  own: Track,
  offsets: [Int],
  known: Match,
  options: Options,
) -> Set<Int> {
  sizes = (host.signal.span.size(), own.signal.span.size())
  if offsets.size * min(sizes.0, sizes.1) <= most_passes * (sizes.0 + sizes.1) {
    return Set.of(offsets.filter(offset => contradicts(host, own, offset, known, options)))
  }

  asked = Set.of(offsets)
  var found = Set<Int>()
  sliding.slide(host.signal, own.signal, (offset, overlap) => {
    if not asked.has(offset) { return }
    testimony = Testimony {
      count: overlap.count,
      own_squares: overlap.second.squares,
      correlation: overlap.correlation(),
    }

    if testimony.falls_short_of(known, options) { found.add(offset) }
  })

  found
}

fn contradicts(host: Track, own: Track, offset: Int, known: Match, options: Options) -> Bool {
  shared = Shared(host, own, offset, options.trend_radius)
  testimony = Testimony {
    count: shared.second.count(rest => rest is not none),
    own_squares: own.signal.squares_beside(shared.second, shared.from),
    correlation: shared.correlation(),
  }

  testimony.falls_short_of(known, options)
}

// What a host saw beside the recording, at one offset.
type Testimony { count: Int, own_squares: F64, correlation: F64 }

// Whether enough is shared for a convincing match as close as `known`, and yet they're not half
// that close.
fn Testimony.falls_short_of(self, known: Match, options: Options) -> Bool {
  // This goes by squares, which average 1, since a quiet part of the recording is no evidence.
  expected_score = known.score * (@own_squares / F64(known.overlap)).sqrt()
  @count >= options.min_overlap
    and expected_score >= options.min_score
    and @correlation < 0.5 * known.correlation
}

// The share of the recording that lies beside a sample in any of these sightings.
fn Clues.share_seen(self, sightings: [Sighting]) -> F64 {
  F64(@spans.count(span => @is_seen(span, sightings))) / F64(@spans.size)
}

fn Clues.is_seen(self, span: Span, sightings: [Sighting]) -> Bool {
  // A moment that either of them missed was never seen.
  claim result == any each in sightings {
    each.host < @tracks.size and any at in span.from..span.to {
      track.is_shared(@tracks[each.host].recorded, @own.recorded, each.found.offset, at)
    }
  }

  sightings.any(each => @tracks[each.host].shares_any(@own, each.found.offset, span.from, span.to))
}

// Up to a third may be lost in the hosts' gaps, or off their ends.
fn Clues.is_all_seen_twice(self, places: [List<Sighting>]) -> Bool {
  twice = @spans.count(span => places.count(place => @is_seen(span, place)) >= 2)
  3 * twice > 2 * @spans.size
}

// Each span has about as many samples as the next.
fn even_spans(signal: Signal) -> List<Span> {
  var spans = List<Span>(), passed = 0
  count = min(span_count, signal.present)
  for at, sample in signal.samples {
    if sample is none { continue }
    if passed * count >= spans.size * signal.present { spans.push(Span { from: at, to: at }) }

    spans[spans.size - 1].to = at + 1
    passed += 1
  }

  spans
}

fn Sighting.start(self, joined: Layout) -> Int { joined.spots[@host].start + @found.offset }
