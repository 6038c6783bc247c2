# Notes

## Open questions
None.

## Rules that must always hold
1. No salt is lost or made. Between grids that cover the same depths, a profile keeps exactly its total, however often it's converted.
2. The report names the depths that only one grid covers, and accounts for every unit that was left out or unplaced. Those units and the new amounts add up to the original total, plus all of the model's changes if any are brought back.
3. If no amount that's given is negative, neither is any new amount, or the amount that's left out at either end.
4. Converting to an identical grid changes nothing.
5. A slope never creates a new peak or dip. A ripple of one unit isn't a peak, since 10 units can't fill three equal layers evenly.
6. Each total down to a new boundary is the exact one, rounded once. Nothing wraps or loses precision, however large the depths and amounts are. Shorter arithmetic or a repeated pass is fine, if the answers are those of one pass with 256-bit products.
7. A call is only refused if a profile or the list of what's held has the wrong size, or a new layer's amount doesn't fit in an Int. Nothing along the way causes a refusal, so a change can be brought back even if converting the original would overflow.
8. A source layer that overlaps no changed target layer comes back exactly as it was. So if the model changes nothing, nothing changes, however often a station goes round. Salt from beyond the source doesn't come back: a partly covered target layer counts as unchanged if it has gained, but no more than its uncovered part would have at the covered part's concentration.
9. A held layer comes back as it was. Holding it makes no difference to another source layer, unless some target layer overlaps them both, or the whole call is refused. With no layer held, the amounts and the report are those of a call that can't hold any.

## Other rules
- In a conversion, a total that lies halfway between two units rounds up. Rounding to even would turn a steady 1, 1, 1, 1 into 0, 2, 0, 2 on a staggered grid.
- In a conversion, no part of a layer takes the opposite sign to the whole, even if that flattens a straight profile where it crosses zero.
