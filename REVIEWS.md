# Reviews

## 2027-01-09, of 0bedd3e
**No bug was found.**

### What was tried
All of it ran from a separate project that added the package, as a user would.
- About 180,000 drawn calls of `convert`, `convert_into`, `bring_back` and `bring_back_holding`, against a new version in exact fractions, written from README.md and the tickets. Every amount, report and refusal matched, with AVX-512, without it and in a development build. So did 16,000 more in a release.
- Those had ties, negative amounts, grids that barely meet or don't, none to all layers held, 255 to 258 and 511 to 513 layers, and depths, thicknesses and amounts at the limits of the floats and of an Int.
- A million layers, with half or all of them held, took 0.1 to 0.6 s. Two of those answers were compared unit for unit. A report of a million unplaced changes prints.
- README.md's three examples, the demo and test/million.stet do what they say.

### For the owner to decide
Each of these follows a ticket or is documented, but could hurt a user. The worst is first.

1. **Holding a layer can drain or add salt, though the model conserves it.** This is NOTES.md's open question, and one sensor is enough. With source [0, 10, 20, 30], target [0, 10, 30], original [100, 200, 300] and layer 0 held, revised [130, 470] gives [100, 185, 285]. The 30 that the model moved up is unplaced, but its loss below is applied, so 600 becomes 570. If each step moves a fifth of (half the lower model layer, less the upper) upward, 100 steps leave [100, 100, 109], or 309 of the 600. The report does say so, but a caller who only checks `report.gaps.is_covered()` sees true. Is that what a sensor should do to a station's total?
2. **`bring_back`'s rounding adds up too.** With source [0, 10, 20, 30, 40], target [0, 10, 30, 40] and original [10000, 20000, 20000, 30000], change the middle target layer by +2, -1 and -1, in three calls. The changes cancel, but 1,000 such cycles give [10000, 19000, 21000, 30000], with nothing in the report. A lone unit always goes to the same piece, so the drift only stops at a ceiling or a floor. Drift was settled for conversions, but README.md offers `bring_back` as a way around it. Is it accepted here too?
3. **A barely covered target layer puts its whole change in a sliver.** With source [0, 10, 20, 30] and target [0, 29, 1000], original [100, 200, 300] converts to [570, 30]. A model that fills its deep layer to about 1 for each unit of depth gives [570, 1001], which comes back as [100, 200, 1271]. The bottom layer's concentration goes from 30 to 127, and the report says "left out 0 from depths 30 to 1000". Should the part that the source doesn't reach be left out instead?
4. **A list of held layers with the wrong size is blamed on a profile.** With three layers, good profiles and two Bools, the error reads "the grid has 3 layers, but the profile has 2", just as for a short original. Should its text say which list is wrong?
5. **Holding a layer can get the whole call refused,** though only with amounts near the limit of an Int. Let M be 2^63 - 1. With source [0, 1, 3, 4, 5], target [0, 2, 3, 4, 5] and original [0, M - 11, 0, M], revised [2^62 + 10, 2^62 - 6, 5, M] gives [8, M - 3, 5, M]. With layer 0 held, layer 1 overflows, so layers 2 and 3 get no answer either. Rule 11 allows that, and rule 14 doesn't mention it.
