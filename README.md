# regrid
This Stet package moves integer amounts from one grid of depth layers to another, without losing a unit. It's for a station whose instruments and model divide the water differently, and which would otherwise lose a little salt in each conversion. It can also bring a model's change back to the instruments' layers.

## Converting a profile
Add the package to your project with `stet add PATH/TO/regrid fjord/regrid`. Then put this in main.stet, and run it with `stet run main.stet`.

```stet
import fjord/regrid { Grid, Plan }

fn main() {
  // A grid is its layers' boundaries. A plan goes from a source grid to a target grid, and can be
  // used for any number of profiles.
  plan = Plan(Grid([0, 10, 20, 30]), Grid([0, 15, 25]))

  // Each amount is a whole layer's total, and not a concentration.
  converted = plan.convert([100, 200, 300])
  Console.print("{converted.amounts}")  // [188, 262]

  // The target stops short of the source, so the rest is in the report.
  Console.print("{converted.report}")  // left out 150 from depths 25 to 30
}
```

Depths and amounts may be any Ints, in any units. Read [the limits](#limits) before you rely on the answers. demo/main.stet is a longer example, which `stet run demo/main.stet` runs.

## Bringing back a model's change
Converting a profile to a model's grid and back blurs it, even if the model does nothing. `bring_back` returns just what the model changed, so a station can keep its profile on the instruments' grid. `bring_back_holding` also keeps the layers that you *hold* as they were, such as those with a sensor.

```stet
import fjord/regrid { Grid, Plan }

fn main() {
  // The one plan serves both directions.
  to_model = Plan(Grid([0, 10, 20, 30]), Grid([0, 15, 30]))
  original = [100, 200, 300]

  // This model moves 30 units up a layer.
  var revised = to_model.convert(original).amounts
  revised[0] += 30
  revised[1] -= 30
  Console.print("{to_model.bring_back(original, revised).amounts}")  // [120, 200, 280]

  has_sensor = [false, true, false]
  back = to_model.bring_back_holding(original, revised, has_sensor)
  Console.print("{back.amounts}")  // [130, 200, 270]

  // A change that the other layers have no room for is unplaced, and is in the report.
  if not back.report.is_complete() { Console.print("{back.report}") }
}
```

## What's proved
These are true of all grids and amounts. Making a grid or a plan, converting and bringing back never panic or run forever, unless memory runs out or `convert_into`'s buffer has the wrong size. *Exact* means just what [a conversion's three steps](#how-it-converts) give, rounding included.

For `convert` and `convert_into`:
- **No unit is lost or made.** The new amounts, plus those in the report, add up to the old ones. If the grids cover the same depths, the new amounts alone do.
- **Nonnegative amounts never become negative,** in a layer or in the report.
- **An identical grid gives back the same amounts.**
- **The report is right.** It names just the depths that one grid covers and the other doesn't, and has the exact amount that's left out at each end.
- **A refusal is deserved.** A grid is refused only if it has no layers or is out of order. A profile is refused only if it has the wrong size, or a new layer's exact amount doesn't fit in an Int.
- `convert_into` allocates no memory.

Three more are proved of one conversion at a time, unless the plan is *narrow*, which means that it works in floats. **Most real grids get a narrow plan, where these are only tested.**
- Each new layer gets its exact amount.
- No slope makes a peak or a dip, before rounding.
- In each new layer that the source wholly covers, the concentration stays within the source's range, but for less than one unit of amount.

For `bring_back` and `bring_back_holding`:
- **The new total, plus what's left out or unplaced, is the original total plus all of the changes.** A change is measured from the exact conversion.
- **A layer comes back as it was if it's held, or if it overlaps no changed target layer.** Filling the depths beyond the source isn't a change, if they're part of a partly covered layer, and get no saltier than its covered part. If nothing changed, the call succeeds.
- **If no original or revised amount is negative, no new amount is,** and nor is what's left out at either end.
- **The report is right.** It names just the depths that one grid lacks, and each end leaves out just what [the rule below](#where-the-grids-cover-different-depths) gives it. Only a target layer that overlaps a held layer has anything unplaced, and that's some or all of its own change.
- **Holding a layer makes no difference to another's amount,** unless some target layer overlaps them both, or the call is refused. With no layer held, `bring_back_holding` gives any answer that `bring_back` does.
- **A call is only refused** if a list has the wrong size, or a layer's new amount, with the shares that it was given, doesn't fit in an Int.

`stet prove` checks all of this. It assumes the claims of std, and that the `proved require` of `pass.convert` can be evaluated.

## What's only tested
**Nothing is proved about the values that a narrow plan's floats work out.** Two things are checked on every call: that the last total is the exact one, and that no amount is negative unless one of the source's was. If either check failed, the profile would be converted in integers, which is proved. So a fault in the floats could put units in the wrong layer, even one that the source doesn't reach, but couldn't lose one or make an amount negative.

`stet test --scripts` tries the following:
- The floats give the exact amounts, and answer ordinary profiles without falling back on integers. They're compared unit for unit with a wide plan, and with a plain version in exact rationals (tests/plain.tests). The built vector code is tried with AVX-512 and without, on up to a million layers and at the floats' limits.
- With a narrow plan, bringing back just what `convert` gave changes nothing.
- Between grids that cover the same depths, one conversion's rounded amounts have no more peaks and dips than its source, beyond a ripple of one unit.
- **Each source layer gets the right share of a change,** with or without holding, and a change is only unplaced when there's no room for it. Both calls are compared unit for unit with the plain version.
- Steady water comes back as it was, and no layer comes back saltier than a whole-number concentration that both profiles keep within.
- Bringing back a million layers takes seconds at most, whether or not some are held, even when one target layer spans them all and most reach their ceilings.
- Reports and errors have the right text. A `HeldReport`'s `is_complete()` is right, and its `left_out()` doesn't panic.

## Limits
### In what you give it
- **Layers are shared by thickness, and not by volume.** The package takes every depth to have the same area, so it doesn't know that a basin narrows toward its bottom.
- **A missing reading can't be marked.** Every Int counts as a real amount, so a stand-in such as 0 or -9999 is moved as if it were salt. Holding its layer doesn't hide it. Fill in missing readings first.
- **A layer with no thickness is refused.** A model whose layers vanish has to drop those first.
- **One layer's overflow refuses the whole call,** even if it only overflows because it took a held layer's share. It may leave `convert_into`'s buffer partly written.

### In converting
- **Detail is lost.** Each conversion between mismatched grids blurs a profile a little, and thousands of round trips can mix it completely.
- **Rounding can drift, and no bound on that is promised.** One conversion moves a layer by less than a unit, but no fractions are carried to the next, so the ripples can add up to a peak or a dip. That's worst where the boundaries barely move. Take four layers that are 10,000 thick and have 354,000 each, and move the middle boundary down by 1, down by 1 again, and back. After 1,000 such cycles they have 354,000, 353,000, 355,000 and 354,000. Convert from the original profile where you can.
- **A layer that the source only partly covers looks fresh.** It gets just the covered part's amount, and nothing is extrapolated. With source [0, 10, 20, 30] and target [0, 20, 40], [350, 350, 350] converts to [700, 350], whose lower layer looks half as salty as it is. Fill the uncovered part before the model runs.

### In bringing back
- **A total can't say where in a partly covered layer the model put its change.** With those same grids, any revised amount from 350 to 700 leaves the bottom layer as it was, even if the model added that salt to the water that you measure. And if you fill the layer to 700 and the model takes 100 from that water, it still comes back as 350.
- **Detail within a target layer survives, even if the model mixes that water.** Only a change in the layer's total comes back.
- **That can make a peak and a dip that neither profile has,** as at a sharp halocline. Take source [0, 10, 20, 30, 40], target [0, 10, 30, 40] and an original of [100, 100, 300, 300]. A model that mixes everything gives [200, 400, 200], which comes back as [200, 100, 300, 200], with saltier water over fresher. A plain conversion back avoids that, but blurs the profile.
- **Converting the result needn't give exactly the revised amounts,** since its slopes are fitted afresh. In the second example, [300, 300] would come back as [175, 200, 225], which converts to [272, 328].
- **Bringing back drifts too, with no bound.** If two equal layers share changes of +2, -1 and -1, one ends up a unit lower and the other a unit higher, each time.
- **One wild reading can change where salt goes anywhere in the column,** even if its layer is held. The whole column sets the range of concentrations that a change may reach.
- **Holding can leave a change with nowhere to go,** even if the grids cover the same depths. In the second example, [188, 442] would give [100, 200, 300] with 30 unplaced, since the bottom layer already has the saltiest water. So the profile's total can fall or rise, though the model's doesn't. Ask `is_complete()`, since `gaps.is_covered()` doesn't show this, and gains and losses may cancel in `left_out()`.

## The calls
| Call | What it does |
|-|-|
| `Grid(boundaries)` | Takes two or more increasing Ints, or fails with `:no_layers` or `:not_increasing(index)`. |
| `Plan(source, target)` | Does the work that depends only on the two grids. |
| `plan.convert(amounts)` | Returns the target's `amounts` and a `report`. It fails with `:wrong_size(layers, given)`, or with `:overflow(layer)` for the first new layer that doesn't fit in an Int. |
| `plan.convert_into(amounts, edit out)` | Does the same in your own buffer, and returns the report. It panics unless the buffer has one place for each target layer. |
| `plan.bring_back(original, revised)` | Returns the source's new `amounts` and a `report`. It fails with a `BringBackError`, which is `:wrong_size` or `:overflow` as above. The original's size is checked first. |
| `plan.bring_back_holding(original, revised, held)` | Does the same, given a Bool for each source layer, and its report is a `HeldReport`. After both profiles, it checks for `:wrong_held_size(layers, given)`. |

A `Report` has a gap `above` and `below`, or `none` where the grids' ends match. `is_covered()` says whether both match, and `left_out()` is the total that was left out, as an i128.

| The depths are only in | A conversion's gap is | In bringing back, it's |
|-|-|-|
| the source | `:left_out(depths, amount)` | `:kept(depths)` |
| the target | `:unfilled(depths)` | `:left_out(depths, amount)` |

A `HeldReport` has that report as its `gaps`. Its `unplaced` lists an `Unplaced { layer, amount }` for each target layer that has any, from the top, with a negative amount for a loss. `is_complete()` says that there are no gaps and nothing is unplaced, and `left_out()` adds up both.

## How it converts
1. Each source layer gets the gentler of the two slopes that lead to its neighbors (the minmod limiter). Peaks, dips and the top and bottom layers stay flat. The slope is rounded toward flat, so that it tilts the layer by a whole number of units, and it never takes part of a layer past zero.
2. The total down to each new boundary is integrated exactly, and rounded to the nearest unit.
3. Each new layer gets the difference between two of those totals.

model.stet states those steps, laws/ proves what follows from them, and claims/ defines the terms that regrid.stet's claims use. A plan picks one of three methods:
- **Identical** grids are copied.
- A **narrow** plan (narrow/) works on eight layers at a time, in floats. It takes grids that both have at least 8 layers, if the source's depths are within ±2^53 and none of its layers is thicker than 2^24. If an amount times the thickest layer, or times the number of layers, nears 2^49, that profile is converted in 128-bit integers instead.
- A **wide** plan (wide.stet) takes all other grids, and uses 256-bit products where shorter ones can't settle an answer.

## How it brings a change back
1. A target layer's *change* is its revised amount, less what converting the original gives it.
2. The target's boundaries cut the source's layers into *pieces* (pieces.stet). Each starts with what converting the original to a grid of all the pieces gives it.
3. The *range* (limits.stet) runs from the lowest to the highest concentration, among all original layers and the revised layers that have pieces. A revised layer counts as only as thick as its pieces.
4. A piece's *ceiling* is its thickness times the highest concentration, rounded up. Its *floor* is its thickness times the lowest, rounded down.
5. Each target layer's change is shared among its pieces by thickness (placing.stet). A piece stops at its ceiling or its floor, and the others share the rest in the same way.
6. The shares' running totals, from that layer's top, are rounded to the nearest unit, halves away from zero. The rounded shares are their differences.
7. Each source layer gets its original amount, plus its pieces' shares (change.stet).

A held layer's pieces count in steps 1 to 4, but take no share. What the other pieces have no room for is unplaced.

### Where the grids cover different depths
Depths that only the source covers keep what they had, and a target layer with no pieces has its revised amount left out. One that's partly covered is divided first (cover.stet):
- Its *covered share* is its revised amount, times its pieces' thickness, over its whole thickness. That's rounded to the nearest unit, halves away from zero.
- Its pieces' *goal* is what they started with together, if that lies between the covered share and the revised amount. Otherwise it's the nearer of those two. The goal stands in for the revised amount in the seven steps.
- The rest is left out at that end. If the layer passes both of the source's ends, the rest is divided by the two uncovered thicknesses, and the upper part is rounded in the same way.

## Speed
These times are from one core of an AMD EPYC with AVX-512. bench/station.stet converts three years of profiles, one a minute, from 200 layers to 80 and back, with new plans after every ten. It takes 0.47 s and 0.7 MB, or 0.42 s with `convert_into`. With only AVX2 it takes 1.1 s. bench/main.stet gave these:

| Layers | Making a plan | Each profile |
|-|-|-|
| 3 to 2 | 0.16 µs | 0.03 µs |
| 200 to 80 | 0.3 µs | 0.12 µs |
| 80 to 200 | 0.3 µs | 0.11 µs |
| 40 to 1,000 | 0.7 µs | 0.4 µs |
| 1,000 to 40 | 0.5 µs | 0.3 µs |
| 100 to 100 | 0.25 µs | 0.09 µs |
| The same, with negative amounts | 0.25 µs | 0.16 µs |
| The same, with amounts too large for floats | 0.25 µs | 1.6 µs |
| The same, with 40-bit thicknesses (a wide plan) | 11 µs | 1.6 µs |
| A million to a million | 9 ms | 3.6 ms |

Besides its grids, a narrow plan takes up to about 90 bytes for each layer of the coarser grid, and 40 for each of the finer. A wide one takes about 180 for each target layer.

Bringing back adds nothing to making a plan, and takes about 15 µs for 200 source layers and 80 target ones. A million source layers take about 0.2 s under one target layer, and about 0.5 s under a million, with or without holding.
