// Three years of a station's salt profiles, one a minute, each converted to a tidal model's layers
// and back again. Depths are in millimeters.

import math { tau }
import random { Rng }
import regrid { Grid, Plan }

const minutes = 3 * 365 * 24 * 60
const minutes_per_grid = 10
const column = 280_000
const instrument_layers = 200
const model_layers = 80

// Reusing these keeps the drawing out of the time. There are too many for the processor to learn
// their branches by heart.
const drawn_profiles = 251

// Layers are 0.2 to 2.6 m thick, in shuffled pairs that add up to 2.8 m.
fn instrument_grid(edit rng: Rng) -> Grid {
  var thicknesses = List<Int>()
  for _ in 0..instrument_layers / 2 {
    thickness = rng.between(200, 2600)
    thicknesses.extend([thickness, 2800 - thickness])
  }

  rng.shuffle(edit thicknesses)
  var boundaries: List<Int> = [0]
  for at, thickness in thicknesses { boundaries.push(boundaries[at] + thickness) }
  Grid(boundaries)
}

// The layers are stretched between the seabed and a surface that the tide moves by up to a meter.
fn model_grid(minute: Int) -> Grid {
  days = F64(minute) / 1440.0
  tide = 700.0 * (tau * days * 1.9323).sin() + 300.0 * (tau * days * 2.0).sin()
  surface = tide.to_int() else panic("the tide is finite")
  Grid(List.filled_by(model_layers + 1, i => surface + (column - surface) * i / model_layers))
}

// The concentration rises from 30,000 to 38,000 units a millimeter, with a little noise.
fn profile(edit rng: Rng, grid: Grid) -> List<Int> {
  List.filled_by(grid.layer_count(), layer => {
    thickness = Int(grid.thickness(layer))
    concentration = 30_000 + 8000 * grid.boundaries[layer] / column
    thickness * concentration + rng.below(thickness * 60)
  })
}

// With the argument `into`, it converts into its own buffers.
fn main() {
  reuses_buffers = Env.args().has("into")
  var rng = random.new(1)
  instruments = instrument_grid(edit rng)
  profiles = List.filled_by(drawn_profiles, _ => profile(edit rng, instruments))
  var in_model = List.filled(model_layers, 0), back = List.filled(instrument_layers, 0)
  var checksum = 0, left_out: i128 = 0

  start = Clock.monotonic()
  for first in 0..minutes by minutes_per_grid {
    model = model_grid(first)
    to_model = Plan(copy instruments, copy model)
    to_instruments = Plan(model, copy instruments)
    for minute in first..first + minutes_per_grid {
      measured = profiles[minute % drawn_profiles]
      if reuses_buffers {
        left_out += to_model.convert_into(measured, edit in_model).left_out()
        left_out += to_instruments.convert_into(in_model, edit back).left_out()
        checksum = checksum *% 31 +% back[minute % instrument_layers]
      } else {
        there = to_model.convert(measured)
        again = to_instruments.convert(there.amounts)
        left_out += there.report.left_out() + again.report.left_out()
        checksum = checksum *% 31 +% again.amounts[minute % instrument_layers]
      }
    }
  }

  Log.line("{minutes} round trips took {Clock.monotonic() - start}")
  Console.print("left out {left_out}, checksum {checksum}")
}
