# Notes

## Open questions
- **May rounding build a peak over many conversions?** It does today. Take four layers that are 10,000 thick and hold 354,000 each, and move the middle boundary down by 1, down by 1 again, and back. After 1,000 such cycles they hold 354,000, 353,000, 355,000 and 354,000. No unit is lost, and no slope is at fault: it follows from rounding the totals each time, as SPEC.md asks. The alternative is to carry each layer's fraction of a unit from one conversion to the next, so that a profile would be more than its integer amounts.
- **May amounts be negative?** SPEC.md only promises that nonnegative ones stay so. They're accepted, for anomalies and heat. No part of a layer takes the opposite sign to the whole, even if that flattens a straight profile where it crosses zero.
- **Does a ripple of one unit count as a new peak?** It's taken not to, since 10 units can't fill three equal layers evenly. The rule on peaks holds exactly before rounding, and one conversion's rounding moves each layer by less than one unit.
- **Should an overflow leave the caller's buffer as it was?** `convert_into` leaves it partly written. Keeping it would take a second pass over any profile that's large enough to overflow.
- **May a layer have no thickness?** It's refused, since it has no concentration and no overlap fraction. A model whose layers vanish has to drop those first.
- **Must every conversion use 256-bit products, in strictly one pass?** It's taken that the answers must be those of that method. A narrow plan gets them from shorter exact arithmetic. It scans a profile's range before its pass, and repeats the pass with more care if a slope turns out to be very steep. It would also repeat it in integers if its floats' answers didn't add up. The alternative is a wide plan for all grids, with which bench/station.stet takes about 13 times as long.

## Rules that must always hold
1. No salt is lost or made. Grids that cover the same depths hold exactly the same total, however often a profile is converted.
2. Where the grids cover different depths, the report names those depths, and accounts for every unit that was left out.
3. Nonnegative amounts never become negative.
4. Converting to an identical grid changes nothing.
5. A slope never creates a new peak or dip.
6. Each total down to a new boundary is the exact one, rounded once. Nothing wraps or loses precision, however large the depths and amounts are.
7. A profile is only refused if it has the wrong size, or a new layer's exact amount doesn't fit in an Int.

## Other rules
- A total that lies halfway between two units rounds up. Rounding to even would turn a steady 1, 1, 1, 1 into 0, 2, 0, 2 on a staggered grid.
- A target layer that the source only partly covers gets just that part's amount. Nothing is extrapolated.
