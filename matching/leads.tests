import math { tau }
import random
import ../tests/helpers/answers { offsets_of }
import ../tests/helpers/scenes
import ../tests/helpers/tracks { track_of }

// A lag of more than either's size leaves no changes, so only the `scored` matches give leads.
fn search_of(host: Track, clip: Track, plain: [Match], lag: Size, scored: [Match] = []) -> Search {
  from host, clip

  Search { first: host, second: clip, short: clip, lag, options: Options {}, scored, plain }
}

fn Search.rescored_leads(self) -> Rescored {
  settled = @settled(@plain)
  @rescore(@lowered_leads([], settled), settled)
}

fn plain_match(offset: Int, score: F64, overlap: Int = 300) -> Match {
  Match { offset, overlap, correlation: 0.9, score }
}

// A host, and a clip of its 100..400. The last `size` samples of that happened again, up to 1000.
fn host_and_clip(size: Size, second_hiss: F64 = 0.0) -> (List<F64?>, List<F64?>) {
  var rng = random.new(1)
  var world = scenes.noise(edit rng, 1200)
  scenes.repeat(edit world, 400 - size, 1000 - size, size)
  for edit value in world[700..1000] { value += second_hiss * rng.normal() }
  var host = scenes.record(edit rng, world)
  host[700..1000 - size].fill(none)
  (host, scenes.record(edit rng, world[100..400]))
}

test "a lead has to score more, the longer that it would take to score again" {
  best = plain_match(0, 30.0)
  expect is_lead(plain_match(9, 4.5), best, Options {})
  expect not is_lead(plain_match(9, 4.5, overlap: 100_000), best, Options {})
  expect not is_lead(plain_match(9, 3.9), best, Options {})
  expect not is_lead(Match { ..plain_match(9, 20.0), correlation: 0.4 }, best, Options {})
}

test "a plain peak is a lead, even if the changes show nothing" {
  (a, c) = host_and_clip(0)
  (host, clip) = (track_of(a), track_of(c))
  search = search_of(host, clip, [], lag: 5000, scored: [plain_match(100, 5.0)])
  expect search.change_leads(search.settled([])) == []
  expect offsets_of(search.rescored_leads().whole) == [100]
}

test "a lead beside a settled peak takes its place if it fits more closely" {
  (a, c) = host_and_clip(0)
  (host, clip) = (track_of(a), track_of(c))
  (settled, lead) = each((101, 100), (100, 101))
  peaks = [plain_match(settled, 7.0)]
  search = search_of(host, clip, peaks, lag: 5000, scored: [plain_match(lead, 20.0)])
  expect offsets_of(search.rescored_leads().whole) == [100]
}

test "a lead with under two fifths of a settled peak's overlap is only a piece" {
  size = each(119, 120)
  (a, c) = host_and_clip(size)
  (host, clip) = (track_of(a), track_of(c))
  peaks = [plain_match(100, 50.0)]
  Rescored { whole, partial } = search_of(host, clip, peaks, lag: 1).rescored_leads()
  expect whole.any(found => found.offset == 700) == (size == 120)
  expect partial.any(found => found.offset == 700) == (size == 119)
}

test "a lead that can't contend is kept as a piece, unless it fits far less closely" {
  (size, second_hiss, pieces) = each((100, 0.0, 1), (300, 1.0, 0))
  (a, c) = host_and_clip(size, second_hiss)
  found = Search(track_of(a), track_of(c), Options {}).run()
  expect offsets_of(found.contending) == [100]
    and offsets_of(found.faint) == List.filled(pieces, 700)
}

test "an exact copy of a smooth piece is a lead, however low it scores" {
  var rng = random.new(1)
  world = scenes.summed(scenes.swell(edit rng, 600))
  a = scenes.record(edit rng, world[..330], 0.0)
  c = scenes.record(edit rng, world[280..480], 0.0)
  (host, clip) = (track_of(a), track_of(c))
  search = search_of(host, clip, [], lag: 3)
  expect search.change_leads(search.settled([]))
    .any(lead => lead.offset == 280 and not is_lead(lead, lead, Options {}))
}

test "a cycle's many peaks aren't scored again" {
  var rng = random.new(1)
  hum = scenes.record(edit rng, List.filled_by(600, at => (tau * F64(at) / 25.0).sin()))
  track = track_of(hum)
  peaks = List.filled_by(each(4, 5), at => plain_match(25 * at, 20.0))
  search = search_of(track, track, peaks, lag: 5, scored: [plain_match(-25, 20.0)])
  expect search.rescored_leads().whole.is_empty() == (peaks.size == 5)
}
