// Searches a pair of recordings for its peaks, in stages.
//
// The plain peaks are those of the two signals as they are, each without its own trend. They stand
// unless a later stage shows them to be wrong.

part of peaks

// The offsets to search, and the matches that a wider search found. One of those may have been
// hidden, and found only on the strength of another that's now ruled out.
type Scope { allowed: Window = anywhere, known: [Match] = [] }

// What every stage goes by. None of them changes it.
type Search {
  first: read Track,
  second: read Track,
  // Whichever has fewer samples.
  short: read Track,
  // Changes are taken over this many samples.
  lag: Size,
  options: Options,
  // Its allowed offsets leave out the flanks of any peaks that are ruled out.
  scope: Scope = Scope {},
  // Every offset's plain match, and the allowed peaks among those. Both are in order.
  scored: List<Match>,
  plain: List<Match>,
}

// What a stage has found. Those that overlap too little are only dropped after the last stage.
type Peaks {
  // The best, and those that contend with it.
  contending: List<Match> = [],
  // These place nothing, but can rival a match that either recording has.
  faint: List<Match> = [],
}

fn Search.new(first: Track, second: Track, options: Options, scope: Scope = Scope {}) -> Search {
  scored = scoring.score_offsets(first.signal, second.signal, options)
  memory = shorter_memory(first, second)
  allowed = without_flanks(scope.allowed, scored, memory, options)
  plain = plain_peaks(inside(allowed, scored), scored, memory, options)
  short = if second.signal.present <= first.signal.present { second } else { first }

  // Over a shorter lag, a smooth signal's changes would be mostly hiss.
  lag = first.lag_with(second, short.signal.memory)
  Search { first, second, short, lag, options, scope: Scope { ..scope, allowed }, scored, plain }
}

fn Search.run(self) -> Peaks {
  // It never mixes the two kinds of score in one pair's peaks.
  claim identical(result.contending, @plain)
    or are_rescored(result.contending, @first, @second, @options)

  var found = @with_lowered_peaks()
  found = @with_hidden_copies(found)
  @with_bursts_checked(found)
}

// Offsets that are no further apart than this are one peak. Gaps can make the lag longer than a
// whole period.
fn Search.peak_radius(self) -> Size { @short.signal.memory }

fn shorter_memory(first: Track, second: Track) -> Size {
  min(first.signal.memory, second.signal.memory)
}

// The peaks that an earlier stage found, or none if they don't convince.
type Settled { peaks: [Match], peak_radius: Size }

fn Search.settled(self, peaks: [Match]) -> Settled {
  from peaks

  is_matched =
    peaks.any(peak => peak.overlap >= @options.min_overlap and peak.score >= @options.min_score)
  Settled { peaks: if is_matched { peaks } else { [] }, peak_radius: @peak_radius() }
}

fn Settled.is_empty(self) -> Bool { @peaks.is_empty() }

fn Settled.has_peak_near(self, found: Match) -> Bool {
  @peaks.any(peak => (peak.offset - found.offset).abs() <= @peak_radius)
}

// Whether that peak also scores nearly as high, so there's no sign that the trends have lowered it.
// The peaks should be in order, as plain ones are.
fn Settled.has_peak_as_high_as(self, found: Match, margin: F64) -> Bool {
  @peaks.get(@peaks.partition_point(each => each.offset < found.offset - @peak_radius))
      is some(peak)
    and peak.offset <= found.offset + @peak_radius
    and rivalry.is_nearly_as_high(peak.score, found.score, margin)
}

// One that overlaps enough comes before any that doesn't.
fn best_of(matches: [Match], options: Options) -> Match? {
  matches.max_by(each => (each.overlap >= options.min_overlap, each.score))
}

// The matches should be in order.
fn inside(window: Window, matches: [Match]) -> [Match] {
  rest = matches[matches.partition_point(each => each.offset < window.earliest)..]
  rest[..rest.partition_point(each => each.offset <= window.latest)]
}

// The matches should be in order.
fn match_among(matches: [Match], offset: Int) -> Match? {
  found = try matches.get(matches.partition_point(each => each.offset < offset))
  if found.offset == offset { found } else { none }
}
