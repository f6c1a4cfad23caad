// Loggers that record in bursts, with gaps so long that each burst has a trend of its own.

import ./lineup { Placement, align }
import ./scenes { exactly, in_bursts }

test "two loggers in short bursts are placed by their samples, and not by their gaps" {
  set_time_limit(120s)
  ground = scenes.ground(1, 290_100)
  lag = each(723, 720, 20_000)
  recordings = [0, lag].map(from => {
    in_bursts(exactly(scenes.every_tenth(ground, 10 * from, 9000)), 10, 50, 0)
  })

  expect align(recordings).placements
    == if lag < 9000 { [:placed(0), :placed(lag)] } else { [:unmatched, :unmatched] }
}
