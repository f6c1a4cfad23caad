// Six vibration sensors were switched on at unknown moments. This works out when.

import lineup { Alignment, Placement, Recording }
import random { Rng }

const samples_per_column = 25

data Sensor { name: Text, samples: Recording }

fn main() {
  sensors = made_up_sensors()
  alignment = lineup.align(sensors.map(sensor => sensor.samples))

  for index, sensor in sensors {
    Console.print("{sensor.name.pad_end(9)}{describe(alignment.placements[index], sensor.samples)}")
  }

  Console.print("combined {loudness(alignment)}")
  for pairing in alignment.pairings.filter(each => each.verdict == :rejected) {
    names = "{sensors[pairing.first].name} and {sensors[pairing.second].name}"
    Console.print("rejected {names} at an offset of {pairing.matches[0].offset}")
  }
}

fn describe(placement: Placement, samples: Recording) -> Text {
  :placed(start) = placement else return "{placement}"
  "{" ".repeat(start / samples_per_column)}{bar(samples)} {placement}"
}

fn bar(samples: Recording) -> Text {
  samples.chunks(samples_per_column)
    .map(column => if column.has(none) { "·" } else { "━" })
    .join("")
}

fn loudness(alignment: Alignment) -> Text {
  levels = ["▁", "▂", "▃", "▄", "▅", "▆", "▇", "█"]
  var line = ""
  for column in alignment.curve.chunks(samples_per_column) {
    if column.filter_map(point => point.value).max() is some(peak) {
      line.add(levels[(1.5 * peak).to_int_clamped(0, levels.size - 1)])
    } else {
      line.add(" ")
    }
  }

  line
}

// A pump shakes the ground in the same way at the start and at the end. So the roof's first samples
// look like the garden's last, and the shed, which caught only the pump, fits in two places.
fn made_up_sensors() -> List<Sensor> {
  var rng = random.new(7)
  pump = tremors(edit rng, 100)
  ground = pump + tremors(edit rng, 1000) + pump
  var cellar = measure(edit rng, ground[275..925])
  cellar[100..150].fill(none)
  [
    Sensor { name: "roof", samples: measure(edit rng, ground[..600]) },
    Sensor { name: "cellar", samples: cellar },
    Sensor { name: "porch", samples: measure(edit rng, ground[412..887]) },
    Sensor { name: "garden", samples: measure(edit rng, ground[630..]) },
    Sensor { name: "shed", samples: measure(edit rng, pump) },
    Sensor { name: "van", samples: measure(edit rng, tremors(edit rng, 500)) },
  ]
}

fn tremors(edit rng: Rng, size: Size) -> List<F64> {
  List.filled_by(size, at => rng.normal() * (1.5 + (F64(at) / 60.0).sin()))
}

// Each sensor has its own baseline, drift and hiss.
fn measure(edit rng: Rng, ground: [F64]) -> Recording {
  baseline = 100.0 * rng.float()
  drift = 0.1 * rng.normal()
  List.filled_by(
    ground.size,
    at => some(ground[at] + baseline + drift * F64(at) + 0.3 * rng.normal()),
  )
}
