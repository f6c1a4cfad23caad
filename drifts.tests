// Drifts that bend, such as a sensor's warm-up or a daily swing.

import math { tau }
import ./lineup { Recording, align }
import ./scenes

fn drifting(world: [F64], drift: fn(F64) -> F64) -> Recording {
  List.filled_by(world.size, at => some(world[at] + drift(F64(at))))
}

// Keeps `on` samples and then loses `off`, over and over. It begins `shift` samples into that.
fn in_bursts(samples: [F64?], on: Size, off: Size, shift: Size) -> Recording {
  List.filled_by(samples.size, at => if (at + shift) % (on + off) < on {
    samples[at]
  } else {
    none
  })
}

fn on_parabolas(a: [F64], b: [F64], curvature: F64) -> (Recording, Recording) {
  (
    drifting(a, time => curvature * (time - 1500.0).powi(2)),
    drifting(b, time => curvature * (time - 1000.0).powi(2)),
  )
}

test "a parabola doesn't hide a match" {
  world = scenes.lehmer(1, 4000)
  (a, b) = on_parabolas(world[..3000], world[737..3737], 0.0003)
  expect align([a, b]).placements == [:placed(0), :placed(737)]
}

test "a warm-up doesn't hide a match" {
  world = scenes.lehmer(1, 4000)
  recordings = [world[..3000], world[737..3737]].map(heard => {
    drifting(heard, time => 300.0 * (1.0 - (-time / 300.0).exp()))
  })

  expect align(recordings).placements == [:placed(0), :placed(737)]
}

test "a daily swing doesn't hide a match" {
  world = scenes.lehmer(1, 4000)
  a = drifting(world[..3000], time => 30.0 * (tau * time / 1440.0).sin())
  b = drifting(world[737..3737], time => 30.0 * (tau * time / 1440.0 + 1.0).sin())
  expect align([a, b]).placements == [:placed(0), :placed(737)]
}

test "a parabola with regular gaps makes no rivals" {
  world = scenes.lehmer(1, 4000)
  (a, b) = on_parabolas(world[..3000], world[737..3737], 0.001)
  expect align([in_bursts(a, 100, 100, 0), in_bursts(b, 100, 100, 130)]).placements
    == [:placed(0), :placed(737)]
}

test "a parabola with regular gaps doesn't make unrelated recordings match" {
  (a, b) =
    on_parabolas(scenes.lehmer(2000003, 3000), scenes.lehmer(4000037, 3000), each(0.001, 10.0))
  expect align([in_bursts(a, 100, 100, 0), in_bursts(b, 100, 100, 30)]).placements
    == [:unmatched, :unmatched]
}
