# Notes

## Open questions
- **May the same keys come with two values?** The spec says that blocks never overlap, and that no tuple is lost, and both can't hold then. So such input is refused, and the failure names the two rows. A caller who means both can make the value one more key.
- **What is "shorter"?** Counting only blocks would hide any two rows in one block with exceptions. So it's taken to be what has to be written: one for each block, one for each member of a set, and one for each key of an exception.
- **How many is "a few" exceptions?** Three for each block, unless the caller says otherwise.

## Rules that must always hold
1. My blocks stand for every tuple that I gave, and for no other.
2. Each tuple keeps the value that I gave it.
3. No tuple is in two blocks, or twice in one.
4. I never get two blocks without exceptions that have the same value and differ along just one key.
5. Allowing exceptions never makes my result longer, and no block has more of them than I allowed.
6. A range never takes in a value that isn't in the set.
