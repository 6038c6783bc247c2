# Reviews

## 2027-01-09, of 0bedd3e
**No bug was found.**

### What was tried
All of it ran from a separate project that added the package, as a user would.
- About 180,000 drawn calls of `convert`, `convert_into`, `bring_back` and `bring_back_holding`, against a new version in exact fractions, written from README.md and the tickets. Every amount, report and refusal matched, with AVX-512, without it and in a development build. So did 16,000 more in a release.
- Those had ties, negative amounts, grids that barely meet or don't, none to all layers held, 255 to 258 and 511 to 513 layers, and depths, thicknesses and amounts at the limits of the floats and of an Int.
- A million layers, with half or all of them held, took 0.1 to 0.6 s. Two of those answers were compared unit for unit. A report of a million unplaced changes prints.
- README.md's three examples, the demo and test/million.stet do what they say.

### For the owner to decide
Each of these follows a ticket or is documented, but could hurt a user. The worst is first.

1. **Holding a layer can drain or add salt, though the model conserves it.** This is NOTES.md's open question, and one sensor is enough. With source [0, 10, 20, 30], target [0, 10, 30], original [100, 200, 300] and layer 0 held, revised [130, 470] gives [100, 185, 285]. The 30 that the model moved up is unplaced, but its loss below is applied, so 600 becomes 570. If each step moves a fifth of (half the lower model layer, less the upper) upward, 100 steps leave [100, 100, 109], or 309 of the 600. The report does say so, but a caller who only checks `report.gaps.is_covered()` sees true. Is that what a sensor should do to a station's total?
2. **`bring_back`'s rounding adds up too.** With source [0, 10, 20, 30, 40], target [0, 10, 30, 40] and original [10000, 20000, 20000, 30000], change the middle target layer by +2, -1 and -1, in three calls. The changes cancel, but 1,000 such cycles give [10000, 19000, 21000, 30000], with nothing in the report. A lone unit always goes to the same piece, so the drift only stops at a ceiling or a floor. Drift was settled for conversions, but README.md offers `bring_back` as a way around it. Is it accepted here too?
3. **A barely covered target layer puts its whole change in a sliver.** With source [0, 10, 20, 30] and target [0, 29, 1000], original [100, 200, 300] converts to [570, 30]. A model that fills its deep layer to about 1 for each unit of depth gives [570, 1001], which comes back as [100, 200, 1271]. The bottom layer's concentration goes from 30 to 127, and the report says "left out 0 from depths 30 to 1000". Should the part that the source doesn't reach be left out instead?
4. **A list of held layers with the wrong size is blamed on a profile.** With three layers, good profiles and two Bools, the error reads "the grid has 3 layers, but the profile has 2", just as for a short original. Should its text say which list is wrong?
5. **Holding a layer can get the whole call refused,** though only with amounts near the limit of an Int. Let M be 2^63 - 1. With source [0, 1, 3, 4, 5], target [0, 2, 3, 4, 5] and original [0, M - 11, 0, M], revised [2^62 + 10, 2^62 - 6, 5, M] gives [8, M - 3, 5, M]. With layer 0 held, layer 1 overflows, so layers 2 and 3 get no answer either. Rule 11 allows that, and rule 14 doesn't mention it.

## 2027-01-09, of 3678b41
**No bug was found.** This review looked where the one above didn't, and that one's five cases are still open.

### What was tried
- 98,000 inputs that were built to be hard, against another new version in exact fractions. In 48,000, a total was on a rounding tie or as near to one as it can be, with narrow and wide plans. In 30,000, a tilt was on or just beside a whole number. In 20,000, a change with or without holding was within about a unit of filling a piece. Every amount, refusal, total left out and unplaced change matched.
- Those inputs can find a fault. Three small ones were planted in a copy's floats, and each gave over 1,000 wrong answers.
- They all matched with AVX-512, without it, with `--min`, as JavaScript and as WebAssembly. An ARM build compiles, but wasn't run.
- `convert_into` left the rest of a list alone when its buffer was the middle of it, and was right when one list was both input and buffer. valgrind found no bad read or write in 1,000 of the cases. Threads that shared a plan got the same answers as one thread.
- A station with 200 layers lost no unit in 100,000 steps of a mixing model with 80.
- `bring_back` is as fast as it was before holding was added, from 3 layers to a million.

### For the owner to decide
Each of these follows a ticket or is documented, but could hurt a user. The worst is first.

1. **`bring_back` can make a peak and a dip that neither profile has.** With source [0, 10, 20, 30, 40], target [0, 10, 30, 40] and original [100, 100, 300, 300], a model that mixes everything gives [200, 400, 200]. That comes back as [200, 100, 300, 200], with saltier water over fresher. It happens to an ordinary halocline too. The station above began with concentrations of 10,000 over 34,000. After 100 steps the model's rose smoothly with depth, but five adjoining layers of the station had 21,887, 18,503, 10,048, 31,087 and 25,049. README.md says that detail survives mixing, but not that it can turn into this. Is that acceptable, when a conversion's slopes may never make a peak?
2. **One wild reading changes where salt goes in the whole column, even if it's held.** Take source [0, 10, 20, 30, 40, 50], target [0, 15, 30, 40, 50] and original [100, 200, 300, 300, 300], hold layers 1 and 4, and add 30 to target layer 1. Layer 2 stays at 300, and 30 is unplaced. If layer 4's sensor reads 9,999, layer 2 becomes 330 and the report is complete, though no target layer overlaps them both. Without holding, layers 1 and 2 go from 230 and 300 to 210 and 320. The ticket says that sensors fail. Should the range come from nearby layers only?
3. **Drift can pass README.md's "up to a quarter of a unit for each unit of their thickness".** That's given as a result of trials, but a user would choose units by it. Start with three layers of 35,515 on [0, 1000, 2000, 3000]. Move the inner boundaries to (1001, 1999), (1002, 2001), (999, 2001), (999, 1998) and back. After 3,000 cycles they hold [35834, 35461, 35250], a drift of 0.32. With 12 layers, a search found 0.44. Should README.md give a larger figure?
4. **`bring_back`'s report says that it "had nothing for" depths that kept their salt.** With source [0, 10, 20, 30], target [5, 25, 30] and no change, [100, 200, 300] comes back whole, and the report reads "had nothing for depths 0 to 5". A station that follows README.md's loop would print that at every step, and a reader could take those depths for empty. Should its text differ from a conversion's?
