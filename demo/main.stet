// A fjord station passes a salt profile between its instruments' layers and its model's. Depths are
// in centimeters, and each amount is the grams of salt under a square meter.

import regrid { Grid, Plan }

fn print_profile(title: Str, grid: Grid, grams: [Int]) {
  Console.print("{title}: {grams.sum().with_commas()} g")
  for layer, amount in grams {
    depths = "{grid.boundaries[layer]} to {grid.boundaries[layer + 1]} cm"

    // A centimeter of water under a square meter is ten liters.
    per_liter = F64(amount) / F64(grid.thickness(layer)) / 10.0
    Console.print(
      "{depths.pad_start(17)} {amount.with_commas().pad_start(8)} g {per_liter.to_fixed(1).pad_start(5)} g/L"
    )
  }

  Console.print("")
}

fn main() {
  instruments = Grid([0, 130, 410, 770, 1500, 2600, 4000])
  model = Grid([0, 200, 400, 600, 900, 1300, 2000, 3000, 4000])
  measured: List<Int> = [10_531, 44_807, 93_611, 229_219, 370_703, 485_801]
  print_profile("Measured", instruments, measured)

  // Make each plan once, and use it for every profile.
  to_model = Plan(instruments, model)
  to_instruments = Plan(model, instruments)
  print_profile("In the model", model, to_model.convert(measured).amounts)

  var grams = measured
  for _ in 0..10_000 {
    grams = to_instruments.convert(to_model.convert(grams).amounts).amounts
  }

  Console.print("After 10,000 round trips: {grams.sum().with_commas()} g")

  // These grids cover different depths, so some of the salt is in the report.
  mooring = Plan(instruments, Grid([500, 2500, 4500])).convert(measured)
  Console.print("On a deeper mooring: {mooring.amounts.sum().with_commas()} g")
  Console.print("That conversion {mooring.report}.")
}
