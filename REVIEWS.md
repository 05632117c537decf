# Reviews

## 2027-01-08, at 93d2a9f
I found one bug, which is about time. No call lost a tuple, gave a wrong value or panicked.

**What I tried,** as a user's program that adds the package:
- About 800,000 drawn folds of overlapping grids, with mixed options, each put through `map_values` twice, expanded and compared with its rows.
- About 325,000 draws of a known block with wide exceptions, with up to seven keys. No fold was longer than a planted block that keeps rule 8, as rule 11 asks.
- Seventeen inputs of about a million rows, such as triangles, bands, diagonals, a ball and random grids, with wide exceptions on and off, and with a limit of 3 and none. The slowest fold took 6.4 s.
- The cost of wide exceptions on those, and on 1,600 drawn inputs of up to 13 keys. The worst ratios were 3.2 for a million rows, and 4.0 for a fold of 18 ms.
- `map_values` on a million blocks, with decimals, records and Bools as values, and with variants as keys. Two such programs built with no warning, and passed `stet release`.
- `describe` with members such as `*`, `a..b`, `except`, `-0`, an empty one and Int's two ends.

### Bug
**1. `map_values` takes minutes where expanding and folding again takes seconds.**
- Input: 40,000 distinct rows of thirty keys, grown as `wide` in bench/main.stet grows them, with repeats skipped. The rows at indexes 1, 2 and every multiple of ten cost 9, and the rest cost 20. Fold them with `Options { max_orders: 1 }`, as README.md advises for many keys, which takes 5.8 s. Then end the sale, with `map_values(blocks, _ => 20)`.
- Right answer: blocks in about 6 s, which is what folding the changed rows with the same options takes. README.md says that a value that's folded again "takes as long as any fold of them", and the ticket asked for this call to save that time. NOTES.md does say that the default number of orders is followed, but not what that costs, and the caller has no way to change it.
- What it did: it took 120 s, for a length of 790,594 against that fold's 790,866. With 20,000 rows it took 50 s against 2.4 s, and with 2,000 rows 3.6 s against 0.17 s.

### For the owner to decide
These are gaps that README.md or the open question in NOTES.md names. They can be larger than those pages suggest.

1. **Two small blocks can get all of a value's blocks rewritten, four times as long.** The ticket says that each block keeps its sets. Take 30 disjoint blocks of four keys, each with its own value and a random fifth or so of 40 members for each key, and two stray rows that differ in one key and in their values. These 56,837 rows fold to 32 blocks of length 880. Giving them all one value returns 187 blocks of length 3,820. A new fold gives the same, but merging just the two strays would keep every rule, at length 876.
2. **After `map_values`, rule 5's "never longer than with a limit of 0" doesn't hold,** though NOTES.md lists it among the rules that must always hold, and the ticket uses the result wherever it would use a fold's. With a digit for each key, let 000 001 010 011 100 101 111 have one value, and 200 201 211 another. Folding and then making the values one gives length 19, and doing the same with a limit of 0 gives 17. The worst that I saw was 55 against 21, for 26 rows.
3. **A value that's folded again may get fewer exceptions than the caller allowed.** Take the 100 by 100 by 4 by 7 grid at 20, without the tuples whose first two keys are equal, and add (0, 0, 0, 0) at 9. With wide exceptions and a limit of 1,000, that folds to two blocks of length 417. Making 9 into 20 gives three blocks of length 526, where a new fold gives one of length 423.

## 2027-01-08, at f177c8c
I found three bugs, all about time, and each needs an unusual input. No call lost a tuple, gave a wrong value or panicked. The code hasn't changed since the review above, so its bug is still open.

**What I tried,** as a user's program that adds the package:
- Optionals, lists, tuples, records, bytes, Bools and `()` as keys, and most of those as values, with `none` as a price. The 27,000 drawn folds and their `map_values` all expanded to the right rows, and that program passed `stet release`.
- The times of 964 drawn stock lists of up to 125,000 rows, with mixed densities, sorted and shuffled, and limits from 0 to ten million. None stood out, so I built the inputs below by hand.
- The same rows in other orders, thousands of values that each need wide exceptions, and 16 to 100 keys.
- About 200,000 small grids with gaps and stray rows, comparing lengths as the limit, `max_orders` or the rows' order changed. With up to four keys, a higher limit or a shuffle cost at most about a quarter more.
- `describe` with a column or a member named `except`, a scale with a repeat, and negative ranges.

### Bugs
**1. With a high limit, a fold takes minutes in one order of the rows, and seconds in another.**
- Input: pairs (store, product), for products 0 to 299. The first 20 stores have products 0 to 29, 299 and 40 others at random. The next 10,000 have 0, 299 and 203 others at random. The last store has all 300. List these 2,051,720 rows by product and then by store, and fold them with `max_exceptions: 1_000_000`.
- Right answer: blocks in about 4 s, which is what the same rows take when they're listed by store, for a result of the same length. README.md says that a fold's time grows about in step with its rows, and that a million rows of three keys take 1 to 15 seconds.
- What it did: it took 223 s. With 1,250, 2,500 and 5,000 stores in place of the 10,000, it took 4 s, 16 s and 61 s, so twice the rows take four times as long. The 5,000 make a million rows, which take under 3 s when they're shuffled, reversed or folded with the default limit.

**2. Wide exceptions can make a fold take 24 times as long.**
- Input: tuples (a, b, c, d, store), with a to d from 0 to 20 and 2,000 stores. A row is there if a or b is 0, and also c or d is 0, as when a product can have only one of each pair of options. Its value is its store's number. Fold these 3,362,000 rows with `wide_exceptions: true`.
- Right answer: blocks in about 10 s, since they take 3.3 s with the option off. README.md and NOTES.md say "up to about three times as long".
- What it did: it took 80 s, and 89 s against 3.7 s in another run. With a to d from 0 to 14 and 1,200 stores, which is a million rows, it took 6.6 s against 1.0 s.

**3. `map_values` takes over a minute to keep its blocks as they are, where folding again takes seconds.**
- Input: the rows of bug 2, but with a to d from 0 to 21, which makes 3,698,000. With wide exceptions they fold to 2,000 blocks in 14 s. Then give them all one value with `map_values`.
- Right answer: blocks in no more than the 6.5 s that folding the changed rows takes, since the ticket asked for this call to save that time. README.md says only that it lists their tuples.
- What it did: it took 88 s, and returned 2,000 blocks of the same length. Unlike in the first review's bug, the options are the default ones apart from wide exceptions, and nothing was folded again.

### For the owner to decide
These are gaps that README.md or NOTES.md names.

1. **Blocks that `map_values` keeps can be hundreds of lines where a fold gives two.** This is the second gap above, but far larger, and with the default options. Let 1,000 stores each have their own price for five sizes by four colors, less the same one combination. Giving them all one price returns 1,000 blocks of length 14,000. Folding with a limit of 0 first gives two blocks of length 2,014, and a new fold gives that length too. In bug 3 the length is 348,000, against one block of 2,173.
2. **One stray row can triple the result, and fewer orders can then do better.** Take the 2 by 2 by 2 by 2 by 3 by 3 grid, counted from 0, without (0, 1, 1, 1, 2, 1) and (1, 0, 0, 0, 0, 1). It folds to length 27. Adding (2, 0, 2, 0, 2, 0) at the end makes that 111, where `max_orders: 1` gives 34. Neither page says that more orders can give a longer result.
3. **Many keys can cost minutes for no gain.** A random half of all the rows of twenty yes-or-no keys, which is 524,170 rows, takes 318 s and 2.6 GB with the default options. With `max_orders: 1` it takes 18 s, and is slightly shorter.
