// Times planning and converting. The throughput counts the layers of the finer grid.

import random { Rng }
import regrid { Grid, Plan }
import extra/timing

// Thicknesses vary by a factor of three, and average about column / layers.
fn uneven_grid(edit rng: Rng, layers: Size, column: Int) -> Grid {
  step = column / layers
  inner = List.filled_by(layers - 1, i => (i + 1) * step + rng.below(step / 2))
  Grid([0] + inner + [column])
}

// The concentration grows with depth, and noise turns about half of the layers into peaks and dips.
fn noisy_profile(edit rng: Rng, grid: Grid, scale: Int) -> List<Int> {
  List.filled_by(
    grid.layer_count(),
    i => Int(grid.thickness(i)) * (30_000 + i % 1000 * 5 + rng.below(25)) * scale,
  )
}

fn measure(name: Str, from: Size, to: Size, column: Int, scale: Int) {
  var rng = random.new(1)
  source = uneven_grid(edit rng, from, column)
  target = uneven_grid(edit rng, to, column)
  plan = Plan(source, target)
  layers = max(from, to)

  // There are too many profiles for the processor to learn their branches by heart.
  drawn = List.filled_by(max(200_000 / layers, 1), _ => noisy_profile(edit rng, source, scale))
  profiles = timing.inputs_with_size(drawn, "layers", _ => layers)
  grids = timing.inputs_with_size([(source, target)], "layers", _ => layers)
  report = timing.run(timing.Options { rounds: 10 }, (edit bench) => {
    bench.time("plan and convert", grids, pair => Plan(pair.0, pair.1).convert(drawn[0]))
    bench.time("convert", profiles, amounts => plan.convert(amounts))
  })

  Console.print("{name}\n{report.text()}")
}

fn main() {
  measure("3 layers to 2", 3, 2, 400_000, 1)
  measure("8 layers to 8", 8, 8, 20_000, 1)
  measure("200 layers to 80", 200, 80, 280_000, 1)
  measure("80 layers to 200", 80, 200, 280_000, 1)
  measure("40 layers to 1,000", 40, 1000, 400_000, 1)
  measure("1,000 layers to 40", 1000, 40, 400_000, 1)
  measure("100 layers to 100", 100, 100, 400_000, 1)
  measure("100 layers to 100, with negative amounts", 100, 100, 400_000, -1)
  measure("100 layers to 100, with 37-bit amounts", 100, 100, 400_000, 1000)
  measure("40 layers to 1,000, with 38-bit amounts", 40, 1000, 400_000, 1000)
  measure("100 layers to 100, with 40-bit thicknesses", 100, 100, 100 << 40, 50)
  measure("A million layers to a million", 1_000_000, 1_000_000, 4_000_000_000, 1)
}
