# regrid
A Stet package that moves integer amounts from one grid of depth layers to another, without losing a unit. Add it to your project with `stet add PATH/TO/regrid fjord/regrid`.

```stet
import fjord/regrid { Grid, Plan }

fn main() {
  // A grid is its layers' boundaries. Make a plan once, and use it for every profile.
  plan = Plan(Grid([0, 10, 20, 30]), Grid([0, 15, 25]))

  // Each amount is what a whole layer holds, and not a concentration.
  converted = plan.convert([100, 200, 300])
  Console.print("{converted.amounts}")  // [188, 262]

  // The rest is in the report: left out 150 from depths 25 to 30
  if not converted.report.is_covered() { Console.print("{converted.report}") }
}
```

| Call | What it does |
|-|-|
| `Grid(boundaries)` | Takes two or more increasing Ints, or fails with `:no_layers` or `:not_increasing(index)`. |
| `Plan(source, target)` | Works out the overlaps and reciprocals for one direction. |
| `plan.convert(amounts)` | Returns the target's `amounts` and a `report`. It fails with `:wrong_size(layers, given)`, or with `:overflow(layer)` if a new layer's amount doesn't fit in an Int. |
| `plan.convert_into(amounts, edit out)` | The same, into your own buffer, which must have a place for each target layer. It returns the report. An overflow leaves the buffer partly written. |
| `report.above`, `report.below` | The gap at each end: `none`, `:left_out(depths, amount)` where only the source reaches, or `:unfilled(depths)` where only the target does. Unfilled depths get nothing. |
| `report.is_covered()`, `report.left_out()` | Whether there are no gaps, and the total that was left out, as an i128. |

Depths and amounts may be any Ints, in any units. demo/main.stet is a longer example, which `stet build demo/main.stet -o tmp/demo && tmp/demo` runs.

## How it converts
1. Each source layer gets the gentler of the two slopes that lead to its neighbors (the minmod limiter). Peaks, dips and the top and bottom layers stay flat. The slope is rounded toward flat, so that it tilts the layer by a whole number of units, and it never takes part of a layer past zero.
2. The total down to each new boundary is integrated exactly, using 256-bit products where shorter ones can't settle it, and rounded to the nearest unit.
3. Each new layer gets the difference between two of those totals, which is less than one unit from its exact share.

The total is kept, but detail isn't: each conversion between mismatched grids blurs a profile a little, and thousands of round trips can mix it completely. Choose a unit that's small beside your amounts, since rounding can leave a ripple of one unit.

## What's proved
For all grids and amounts, whenever a conversion returns:
- The new amounts, plus those in the report, add up to the old ones. If the grids cover the same depths, the new amounts alone do.
- The report names a depth exactly when one grid covers it and the other doesn't, and says which.
- An identical grid gives back the same amounts. Given one amount for each layer, that conversion is never refused.
- `convert_into` allocates no memory.

## What's only tested
- The slopes and the wide arithmetic, which decide the layer that each unit lands in, and when an overflow is reported. They're compared unit for unit with a plain version in exact rationals (tests/plain.tests), up to the largest Ints.
- Nonnegative amounts never become negative.
- No peak or dip appears, beyond that ripple of a unit, between grids that cover the same depths.
- A conversion doesn't panic. Some of its indexes and sums are checked at run time.

## Speed
bench/main.stet measured these on one core of an AMD EPYC. A conversion is one pass, with no division.

| Layers | Making a plan | Each profile |
|-|-|-|
| 100 to 100 | 13 µs | 1.2 µs, or 2 µs with 40-bit thicknesses |
| 40 to 1,000 | 80 µs | 7.5 µs |
| 1,000 to 40 | 6 µs | 0.9 µs |
| A million to a million | 150 ms | 18 ms |

A plan takes up to about 220 bytes for each target layer, and 8 for each source layer.
