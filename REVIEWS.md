# Reviews

## 2027-01-08, at 93d2a9f
I found one bug, which is about time. No call lost a tuple, gave a wrong value or panicked.

**What I tried,** as a user's program that adds the package:
- About 800,000 drawn folds of overlapping grids, with mixed options, each put through `map_values` twice, expanded and compared with its rows.
- About 325,000 draws of a known block with wide exceptions, with up to seven keys. No fold was longer than a planted block that keeps rule 8, as rule 11 asks.
- Seventeen inputs of about a million rows, such as triangles, bands, diagonals, a ball and random grids, with wide exceptions on and off, and with a limit of 3 and none. The slowest fold took 6.4 s.
- The cost of wide exceptions on those, and on 1,600 drawn inputs of up to 13 keys. The worst ratios were 3.2 for a million rows, and 4.0 for a fold of 18 ms.
- `map_values` on a million blocks, with decimals, records and Bools as values, and with variants as keys. Two such programs built with no warning, and passed `stet release`.
- `describe` with members such as `*`, `a..b`, `except`, `-0`, an empty one and Int's two ends.

### Bug
**1. `map_values` takes minutes where expanding and folding again takes seconds.**
- Input: 40,000 distinct rows of thirty keys, grown as `wide` in bench/main.stet grows them, with repeats skipped. The rows at indexes 1, 2 and every multiple of ten cost 9, and the rest cost 20. Fold them with `Options { max_orders: 1 }`, as README.md advises for many keys, which takes 5.8 s. Then end the sale, with `map_values(blocks, _ => 20)`.
- Right answer: blocks in about 6 s, which is what folding the changed rows with the same options takes. README.md says that a value that's folded again "takes as long as any fold of them", and the ticket asked for this call to save that time. NOTES.md does say that the default number of orders is followed, but not what that costs, and the caller has no way to change it.
- What it did: it took 120 s, for a length of 790,594 against that fold's 790,866. With 20,000 rows it took 50 s against 2.4 s, and with 2,000 rows 3.6 s against 0.17 s.

### For the owner to decide
These are gaps that README.md or the open question in NOTES.md names. They can be larger than those pages suggest.

1. **Two small blocks can get all of a value's blocks rewritten, four times as long.** The ticket says that each block keeps its sets. Take 30 disjoint blocks of four keys, each with its own value and a random fifth or so of 40 members for each key, and two stray rows that differ in one key and in their values. These 56,837 rows fold to 32 blocks of length 880. Giving them all one value returns 187 blocks of length 3,820. A new fold gives the same, but merging just the two strays would keep every rule, at length 876.
2. **After `map_values`, rule 5's "never longer than with a limit of 0" doesn't hold,** though NOTES.md lists it among the rules that must always hold, and the ticket uses the result wherever it would use a fold's. With a digit for each key, let 000 001 010 011 100 101 111 have one value, and 200 201 211 another. Folding and then making the values one gives length 19, and doing the same with a limit of 0 gives 17. The worst that I saw was 55 against 21, for 26 rows.
3. **A value that's folded again may get fewer exceptions than the caller allowed.** Take the 100 by 100 by 4 by 7 grid at 20, without the tuples whose first two keys are equal, and add (0, 0, 0, 0) at 9. With wide exceptions and a limit of 1,000, that folds to two blocks of length 417. Making 9 into 20 gives three blocks of length 526, where a new fold gives one of length 423.
