# regrid
A Stet package that moves integer amounts from one grid of depth layers to another, without losing a unit. Add it to your project with `stet add PATH/TO/regrid fjord/regrid`.

```stet
import fjord/regrid { Grid, Plan }

fn main() {
  // A grid is its layers' boundaries. Make a plan once, and use it for every profile.
  plan = Plan(Grid([0, 10, 20, 30]), Grid([0, 15, 25]))

  // Each amount is what a whole layer holds, and not a concentration.
  converted = plan.convert([100, 200, 300])
  Console.print("{converted.amounts}")  // [188, 262]

  // The rest is in the report: left out 150 from depths 25 to 30
  if not converted.report.is_covered() { Console.print("{converted.report}") }
}
```

| Call | What it does |
|-|-|
| `Grid(boundaries)` | Takes two or more increasing Ints, or fails with `:no_layers` or `:not_increasing(index)`. |
| `Plan(source, target)` | Works out the overlaps and reciprocals for one direction. |
| `plan.convert(amounts)` | Returns the target's `amounts` and a `report`. It fails with `:wrong_size(layers, given)`, or with `:overflow(layer)` if a new layer's amount doesn't fit in an Int. |
| `plan.convert_into(amounts, edit out)` | The same, into your own buffer, which must have a place for each target layer. It returns the report. An overflow leaves the buffer partly written. |
| `plan.bring_back(original, revised)` | Takes the source's original amounts and the target's revised ones, and returns the source's new `amounts` and a `report`. It fails with a `BringBackError`: `:wrong_size(layers, given)`, for the original first, or `:overflow(layer)` for the first new source layer that doesn't fit in an Int. |
| `plan.bring_back_holding(original, revised, held)` | The same, with a Bool for each source layer that says whether it's held. If there isn't one for each, it fails with `:wrong_held_size(layers, given)`, which is checked after both profiles. Its `report` is a `HeldReport`, as [described below](#holding-measured-layers). |
| `report.above`, `report.below` | The gap at each end: `none`, `:left_out(depths, amount)` where only the source reaches, or `:unfilled(depths)` where only the target does. Unfilled depths get nothing, so a layer that's partly in them [looks fresh](#where-the-grids-cover-different-depths). In bringing back, a gap is `:left_out` where only the target reaches, or `:kept(depths)` where only the source does. |
| `report.is_covered()`, `report.left_out()` | Whether there are no gaps, and the total that was left out, as an i128. |

Depths and amounts may be any Ints, in any units. A layer with no thickness is refused, so a model whose layers vanish has to drop those first. demo/main.stet is a longer example, which `stet build demo/main.stet -o tmp/demo && tmp/demo` runs.

## How it converts
1. Each source layer gets the gentler of the two slopes that lead to its neighbors (the minmod limiter). Peaks, dips and the top and bottom layers stay flat. The slope is rounded toward flat, so that it tilts the layer by a whole number of units, and it never takes part of a layer past zero.
2. The total down to each new boundary is integrated exactly, using 256-bit products where shorter ones can't settle it, and rounded to the nearest unit.
3. Each new layer gets the difference between two of those totals, which is less than one unit from its exact share.

The total is kept, but detail isn't: each conversion between mismatched grids blurs a profile a little, and thousands of round trips can mix it completely.

Rounding moves a layer by less than one unit in each conversion, but **those ripples can add up** to a peak or a dip if you keep converting the result. That's worst where the boundaries barely move, since little is blurred. No fractions are carried between conversions. Take four layers that are 10,000 thick and have 354,000 each, and move the middle boundary down by 1, down by 1 again, and back. After 1,000 such cycles they have 354,000, 353,000, 355,000 and 354,000. **No bound on that drift is promised,** so convert from the original profile where you can. Bringing back is no cure, since [it drifts too](#where-the-proofs-stop).

model.stet states those steps in integers of any size. A plan picks one of three methods to get its answers:
- **Identical** grids are copied.
- A **narrow** plan (narrow/) works on eight layers at a time, in floats, within ranges where those are exact. It takes grids that both have at least 8 layers, if the source's depths are within ±2^53 and none of its layers is thicker than 2^24. If an amount times the thickest layer, or times the number of layers, nears 2^49, that profile is converted in 128-bit integers instead.
- A **wide** plan (wide.stet) takes all other grids, and uses the 256-bit products.

## Bringing back a model's change
Converting a profile to a model's grid and back blurs it, even if the model does nothing. `bring_back` returns just what the model changed, so a station can keep its profile on the instruments' grid:

```stet
import fjord/regrid { Grid, Plan }

fn main() {
  // The one plan serves both directions.
  to_model = Plan(Grid([0, 10, 20, 30]), Grid([0, 15, 30]))
  var profile: List<Int> = [100, 200, 300]
  for step in 0..100 {
    var in_model = to_model.convert(profile).amounts

    // This model moves 30 units up a layer in its first step, and then does nothing.
    if step == 0 {
      in_model[0] += 30
      in_model[1] -= 30
    }

    back = to_model.bring_back(profile, in_model)
    if not back.report.is_covered() { Console.print("{back.report}") }
    profile = back.amounts
  }

  Console.print("{profile}")  // [120, 200, 280]
}
```

**Detail within a target layer survives, even if the model mixes that water.** The model only sees each layer's total, and only a change in that comes back.

**Bringing back can make a peak and a dip that neither profile has.** Take source [0, 10, 20, 30, 40], target [0, 10, 30, 40] and an original of [100, 100, 300, 300]. A model that mixes everything gives [200, 400, 200], which comes back as [200, 100, 300, 200], with saltier water over fresher. The middle target layer's total didn't change, so its two layers have to come back as they were. A sharp halocline within a target layer can do this. A plain conversion back avoids it, and here gives [200, 200, 200, 200], but it blurs the profile.

**Converting the result needn't give exactly the revised amounts,** since its slopes are fitted afresh. With the grids and first profile above, revised amounts of [300, 300] come back as [175, 200, 225], which converts to [272, 328].

1. A target layer's *change* is its revised amount, less what converting the original gives it.
2. The target's boundaries cut the source's layers into *pieces*. Each starts with what converting the original to a grid of all the pieces gives it.
3. The *range* runs from the lowest to the highest concentration, among all original layers and the revised layers that have pieces. A revised layer counts as only as thick as its pieces. A wild reading counts too, wherever it is in the column.
4. A piece's *ceiling* is its thickness times the highest concentration, rounded up. Its *floor* is its thickness times the lowest, rounded down.
5. Each target layer's whole change is shared among its pieces by thickness. A piece stops at its ceiling or its floor, and the others share the rest in the same way.
6. The shares' running totals, from that layer's top, are rounded to the nearest unit, halves away from zero. The rounded shares are their differences.
7. Each source layer gets its original amount, plus its pieces' shares.

### Where the grids cover different depths
Depths that only the source covers keep what they held, and a target layer with no pieces has its revised amount left out. The report names both, as in "kept depths 0 to 5 as they were, and left out 7 from depths 30 to 50".

A target layer that the source only *partly covers* is divided first, with or without holding:
- Its *covered share* is its revised amount, times its pieces' thickness, over its whole thickness. That's rounded to the nearest unit, halves away from zero.
- Its pieces together keep what they started with, if that lies between the covered share and the revised amount. Otherwise they should end with the nearer of those two.
- That amount stands in for the revised one in the seven steps, both in the change and in the range.
- The rest is left out, and adds to the report's amount at that end. If the layer passes both of the source's ends, the rest is divided by the two uncovered thicknesses, and the upper part is rounded in the same way.

With source [0, 10, 20, 30] and target [0, 20, 40], an original of [350, 350, 350] converts to [700, 350]:

| Revised | Comes back as | Left out from depths 30 to 40 |
|-|-|-|
| [700, 300] | [350, 350, 300] | 0 |
| [700, 500] | [350, 350, 350] | 150 |
| [700, 700] | [350, 350, 350] | 350 |
| [700, 801] | [350, 350, 401] | 400 |

**A total can't say where in a layer the model put its gain.** Above, anything from 350 to 700 leaves the bottom layer as it was, even if the model added that salt to the water that you measure. And if you fill the layer to 700 and the model takes 100 from that water, it still comes back as 350.

**Conversion makes a partly covered layer look fresh,** until you fill its uncovered part. It gets only what the source holds there, so the 350 above is spread over 20 units of depth, and looks half as salty as it is. Fill it before the model runs.

### Holding measured layers
`bring_back_holding` also takes a yes or no for each source layer. A held layer comes back as it was, and the target layer's other pieces share its change by steps 5 and 6. Steps 1 to 4 are the same, so a held layer still counts toward the range, and toward its target layer's thickness.

```stet
import fjord/regrid { Grid, Plan }

fn main() {
  to_model = Plan(Grid([0, 10, 20, 30]), Grid([0, 15, 30]))
  has_sensor = [false, true, false]

  back = to_model.bring_back_holding([100, 200, 300], [218, 382], has_sensor)
  Console.print("{back.amounts}")  // [130, 200, 270]

  // The report has any change that the other layers had no room for.
  if not back.report.is_complete() { Console.print("{back.report}") }
}
```

**Holding can leave a change with nowhere to go,** if all of its target layer's pieces are held, or the others all reach their ceilings or floors. The rest is then *unplaced*: it's in the report, and not in the new amounts, even if the grids cover the same depths. Above, revised amounts of [188, 442] would give [100, 200, 300], with 30 unplaced in target layer 1, since the bottom layer is already at its ceiling.

| In a `HeldReport` | What it is |
|-|-|
| `report.gaps` | The report that `bring_back` would give. |
| `report.unplaced` | An `Unplaced { layer, amount }` for each target layer that has any, from the top. The amount is an i128, and is negative for a loss. |
| `report.is_complete()` | Whether there are no gaps, and nothing is unplaced. |
| `report.left_out()` | What the gaps left out, plus all that's unplaced. Gains and losses may cancel here. |

## What's proved
The claims are in regrid.stet, grid.stet and laws/. Below, *exact* means just what [the three steps of a conversion](#how-it-converts) give, rounding included. model.stet states them.

### Converting
These hold for all grids and amounts, with every kind of plan, and for both `convert` and `convert_into`, whatever the buffer held before.
- **No unit is lost or made.** The new amounts, plus those in the report, add up to the old ones. If the grids cover the same depths, the new amounts alone do.
- **Nonnegative amounts never become negative,** in a layer or in the report.
- **The report is right.** It names a depth just when one grid covers it and the other doesn't, and says which, at the right end. The amount that's left out at each end is exact. `is_covered()` is true just when both ends match, and `left_out()` is just what the new layers lack.
- **An identical grid gives back the same amounts.**
- **A refusal is deserved.** `:wrong_size` has the true counts, and they differ. `:overflow` names the first layer whose exact amount doesn't fit in an Int. Every other profile is converted. A grid is refused only if it has no layers, or at the first boundary that's out of order.
- **Nothing panics or runs forever** in making a grid or a plan, or in converting, unless memory runs out. The exception is a buffer of the wrong size, which is checked at run time, and panics.
- `convert_into` allocates no memory.

The next three are proved of one conversion at a time, unless the plan is narrow. **Most real grids get a narrow plan, where they're only tested.**
- **Each new layer gets its exact amount.** That covers the slopes and all of the 256-bit arithmetic.
- **No slope makes a peak or a dip,** before rounding. From one layer's middle to the next one's, the sloped profile only moves the way that the source does (laws/peaks.stet).
- **Concentrations stay within the source's range,** in each new layer that the source wholly covers. Rounding can take a layer outside it by less than one unit of amount (laws/range.stet).

### Bringing back a change
These hold of `bring_back`, for all grids and amounts, with every kind of plan.
- **A source layer that overlaps no changed target layer comes back as it was.** If nothing changed, the call succeeds and returns the original.
- **Filling the depths beyond the source doesn't count as a change** there, if a partly covered layer gains no more than its uncovered part would hold at the covered part's concentration.
- **The new total, plus what's left out, is the original total plus all of the changes.**
- **If no original or revised amount is negative, no new amount is,** in a layer or in the report.
- **The report is right.** It names a depth as kept just when only the source covers it, and as left out just when only the target does. Each end leaves out just the revised totals of its layers that have no pieces, and what [the rule above](#where-the-grids-cover-different-depths) gives it of a partly covered layer, rounding included.
- **There are only two refusals.** `:wrong_size` has the true counts, of the original if both are wrong. `:overflow` names the first layer whose new amount, with the shares that it was given, doesn't fit in an Int. Nothing wraps, panics or runs forever, unless memory runs out.

These hold of `bring_back_holding`:
- **A held layer comes back as it was,** and so does one that overlaps no changed target layer, where filling doesn't count, as above.
- **With no layer held, nothing is unplaced.** Whenever `bring_back` succeeds, the two give the same amounts and gaps.
- **Holding a layer makes no difference to another's amount, unless some target layer overlaps them both.** But a layer that takes a held one's share could overflow, and then the whole call is refused.
- **The new total, plus what's left out or unplaced, is the original total plus all of the changes.** `left_out()` is what's left out and unplaced together. The new total alone can fall or rise, even if the model's changes add up to nothing.
- **Only a target layer that overlaps a held layer has anything unplaced,** and that's some or all of its own change.
- **If no original or revised amount is negative, no new amount is,** in a layer or a gap. An unplaced loss is still negative.
- **The gaps and the refusals are as above,** with `:wrong_held_size` for the list of what's held, after both profiles. Nothing in the call wraps, panics or runs forever, unless memory runs out.

### Where the proofs stop
**It's only tested that each piece gets the right share of a change,** with or without holding. That includes stopping at its ceiling or floor, and that a change is only left unplaced when none of its pieces can take more.

**Nothing limits how far rounding moves a layer over many calls,** though it loses no unit. That goes for `bring_back` too: if two equal pieces share changes of +2, -1 and -1, one ends up a unit lower and the other a unit higher, each time.

**A change is measured from the exact conversion.** So with a narrow plan, it's only tested that bringing back just what `convert` gave changes nothing.

**Nothing is proved about the values that a narrow plan's floats work out,** since the prover can't follow a float's exact products or its bits. What's proved is the code around them. It works out the profile's total and the report in integers, and takes each layer as a difference of two integer totals. Two things are checked on every call: that the last total is the exact one, and that no amount is negative unless one of the source's was. If either failed, the profile would be converted in 128-bit integers, which is proved to give the exact amounts. So a fault in the floats could put units in the wrong layer, even one that the source doesn't reach, but couldn't lose one or make an amount negative.

`stet prove` assumes the claims of std, and that the `proved require` of `pass.convert` can be evaluated.

## What's only tested
- That a narrow plan's floats give the exact amounts, and so make no peak or dip and keep the range. That's a `tested claim` on `Plan.convert`. They're also compared unit for unit with the wide plan, and with a plain version in exact rationals (tests/plain.tests), and tests/rules.tests tries the rules directly on long grids.
- That the floats answer ordinary profiles themselves, and don't leave them to the slower integers.
- The built vector code, with AVX-512 and without. The scripts in test/ compare it with the wide plan on up to a million layers, and at the floats' limits on thickness, depth, amount and tilt.
- That one conversion's rounded amounts have no more peaks and dips than its source, beyond a ripple of one unit, between grids that cover the same depths.
- That `bring_back` gives each source layer just the amount that the seven steps do, with a partly covered layer divided first. It's compared unit for unit with a plain version in exact rationals (tests/plain.tests).
- The same of `bring_back_holding`, and of each amount that's unplaced.
- That steady water comes back as it was, whatever depths the grids cover, and that no layer comes back saltier than a whole-number concentration that both profiles keep within.
- That both take seconds at most for a million layers (test/million.stet).
- A `HeldReport`'s `is_complete()`, and that its `left_out()` never panics. The sizes of the amounts that it adds up are proved to total far less than an i128 holds.
- The text of a report or an error.

## Speed
These were measured on one core of an AMD EPYC with AVX-512. bench/station.stet converts three years of a station's profiles, one a minute, from 200 layers to 80 and back, with new plans after every ten. It takes 0.47 s and 0.7 MB, or 0.42 s with `convert_into`. With only AVX2 it takes 1.1 s.

bench/main.stet gave these:

| Layers | Making a plan | Each profile |
|-|-|-|
| 3 to 2 | 0.16 µs | 0.03 µs |
| 200 to 80 | 0.3 µs | 0.12 µs |
| 80 to 200 | 0.3 µs | 0.11 µs |
| 40 to 1,000 | 0.7 µs | 0.4 µs |
| 1,000 to 40 | 0.5 µs | 0.3 µs |
| 100 to 100 | 0.25 µs | 0.09 µs |
| The same, with negative amounts | 0.25 µs | 0.16 µs |
| The same, with amounts too large for floats | 0.25 µs | 1.6 µs |
| The same, with 40-bit thicknesses (a wide plan) | 11 µs | 1.6 µs |
| A million to a million | 9 ms | 3.6 ms |

Besides its grids, a narrow plan takes up to about 90 bytes for each layer of the coarser grid, and 40 for each of the finer. A wide one takes about 180 for each target layer.

`bring_back` works in integers, and cuts its pieces on each call, so it adds nothing to making a plan. It takes about 15 µs for 200 source layers and 80 target ones. A million source layers take about 0.2 s under one target layer, even if most reach their limits, and about 0.5 s under a million. Holding some of them takes about as long.
