import ../matching/peaks
import ../options { Options }
import ../tests/helpers/scenes
import ../tests/helpers/tracks { layout_of, track_of }
import ./evidence { link_of }

test "a recording's links lose their votes if most of it fits in two places" {
  repeated = each(140, 160)
  var world = scenes.lehmer(1, 1900)
  scenes.repeat(edit world, 200, 1400, 300)
  var a = scenes.record_lehmer(world[..1000], 0.3, 2000003)
  var b = scenes.record_lehmer(world[700..], 0.3, 3000017)
  a[200 + repeated..500].fill(none)
  b[700 + repeated..1000].fill(none)
  recordings = [a, b, scenes.record_lehmer(world[200..500], 0.3, 4000037)]

  tracks = recordings.map(samples => track_of(samples))
  pairs = peaks.match_pairs(tracks, Options {})
  links = pairs.filter_map(link_of)
  evidence = Evidence { tracks, pairs, links, options: Options {} }
  votes = as_votes(links, layout_of([0, 700, 200]), evidence)
  expect votes.map(link => link.score > 1.0) == [true, repeated < 150, repeated < 150]
}
