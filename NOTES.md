# Notes

## Open questions
None.

## Rules that must always hold
1. No salt is lost or made. Grids that cover the same depths hold exactly the same total, however often a profile is converted.
2. Where the grids cover different depths, the report names those depths, and accounts for every unit that was left out.
3. Nonnegative amounts never become negative.
4. Converting to an identical grid changes nothing.
5. A slope never creates a new peak or dip.
6. Each total down to a new boundary is the exact one, rounded once. Nothing wraps or loses precision, however large the depths and amounts are.
7. A profile is only refused if it has the wrong size, or a new layer's exact amount doesn't fit in an Int.

When a model's change is brought back to the source grid:

8. A source layer that overlaps no changed target layer comes back exactly as it was. So if the model changes nothing, nothing changes, however often a station goes round.
9. The new total, plus what's left out, is the original total plus all of the changes. What's unplaced counts as left out. So every unit of a partly covered layer's change is in the new profile or in the report.
10. If no original or revised amount is negative, neither is any new amount, or the amount left out at either end.
11. It's only refused if a profile or the list of what's held has the wrong size, or a new source layer's amount doesn't fit in an Int. Nothing along the way wraps or causes a refusal, even if a plain conversion of the original would overflow.
12. A held layer comes back as it was.
13. With no layer held, the amounts and the report are those of a call that can't hold any.
14. Holding a layer makes no difference to another source layer, unless some target layer overlaps them both, or the whole call is refused.
15. Salt from beyond the source doesn't come back. A partly covered target layer counts as unchanged if it has gained, but no more than its uncovered part would hold at the covered part's concentration.

## Other rules
- In a conversion, a total that lies halfway between two units rounds up. Rounding to even would turn a steady 1, 1, 1, 1 into 0, 2, 0, 2 on a staggered grid.
- A target layer that the source only partly covers gets just that part's amount. Nothing is extrapolated.
- Bringing back a million layers takes seconds at most, even when one target layer spans them all and most pieces reach their ceilings, and whether or not some are held.

The owner has settled these:
- Rounding may add up over many conversions, and no fractions are carried between them. Take four layers that are 10,000 thick and hold 354,000 each, and move the middle boundary down by 1, down by 1 again, and back. After 1,000 such cycles they hold 354,000, 353,000, 355,000 and 354,000.
- Negative amounts are accepted. In a conversion, no part of a layer takes the opposite sign to the whole, even if that flattens a straight profile where it crosses zero.
- A ripple of one unit isn't a peak, since 10 units can't fill three equal layers evenly.
- An overflow may leave `convert_into`'s buffer partly written.
- A layer with no thickness is refused. A model whose layers vanish has to drop those first.
- Shorter arithmetic or a repeated pass is fine, if the answers are those of one pass with 256-bit products.
- A change that holding leaves no room for is unplaced, even if that moves the profile's total.
- The range comes from the whole column, wild readings included, even in a held layer.
- Bringing back may drift, as conversion does.
- An overflow that's caused by holding refuses the whole call.
