# Notes

## Open questions
- **May the same keys come with two values?** The spec says that blocks never overlap, and that no tuple is lost, and both can't hold then. So such input is refused, and the failure names the two rows. A caller who means both can make the value one more key.
- **What is "shorter"?** Counting only blocks would hide any two rows in one block with exceptions. So it's taken to be what has to be written: one for each block, one for each member of a set, and one for each key of an exception.
- **How many is "a few" exceptions?** Three for each block, unless the caller says otherwise.
- **Should a higher limit on exceptions never give a longer result?** Today it can: the pairs 00 01 02 03 04 10 11 13 14 21 24 30 31 33 34 40 41 42 43 have length 21 with a limit of 1, and 23 with a limit of 2. The gap can be wide: the pairs (a, b) with 0 <= b < a < 1000 have length 170,161 by default, 50,022 with a limit of 100, and 203,369 with no limit. The spec only asks that exceptions be shorter than going without, and ruling this out would take a search for every lower limit. So rule 5 compares with a limit of 0. Also trying a few lower limits would narrow the gap, at the cost of some time.
- **Should a grid with a few gaps always become one block?** It does if it's all that its value has. Beside other tuples of that value it may not, above all with four keys or more: a 4 by 4 by 4 by 4 grid with two gaps, and one stray row, can have length 50 where 30 would do. The spec only asks for the shortest result that's found. Trying one block for each cluster of tuples would find more of these.
- **Should `describe` escape characters that have no width?** A member with a zero-width space or a byte order mark in it is written as it is, so it looks like the member without one. Escaping them all would also break up emoji and Persian words, which need some of them.

## Rules that must always hold
1. My blocks stand for every tuple that I gave, and for no other.
2. Each tuple keeps the value that I gave it.
3. No tuple is in two blocks, or twice in one.
4. I never get two blocks without exceptions that have the same value and differ along just one key.
5. No block has more exceptions than I allowed, and my result is never longer than it would be with a limit of 0 and the same `max_orders`.
6. A range never takes in a value that isn't in the set.
7. Each exception is one of its block's combinations, and is listed once. It's never a tuple that has the block's own value: it's either absent, or has another value and is in another block.
8. Each block stands for at least one tuple, and each member of its sets is in one of them.

## Other rules
- Blocks come grouped by value, with the values in the order in which they first appear. Within a set, members are in the order in which they first appear for that key. So the same rows in another order may give different blocks.
- Each value's tuples get the key order that suits them.
- If exceptions would only tie with the best result that has none, they aren't used.
- Ranges don't count toward a result's length, since they're only a way to show it.
- A range stands for every position from one end to the other. So rule 6 needs a caller's own `position_of` to give each member a different position, which the package can't check.
- Members are consecutive by their key's scale, and not by being neighbors in the data. A member that isn't on the scale is written out after the rest. `whole_number` gives no position to "007" or "+7".
- `describe` puts a member in JSON's quotes if it's empty, begins or ends with a dot or any kind of space, or has `..`, a comma, a semicolon, a parenthesis, a double quote, a control character, a line separator or a mark that changes the direction of text. Those last three are escaped, as in `\u2028`. A column's name is quoted only if it has a semicolon, a double quote or one of those three.
- No rows give no blocks, and rows with no keys give one block with no sets.
