# Notes

## Open questions
None.

## Rules that must always hold
1. My blocks stand for every tuple that I gave, as a row or in the blocks that I passed to `map_values`, and for no other.
2. Each tuple keeps the value that I gave it, or with `map_values` gets the one that my function gives for that.
3. No tuple is in two blocks, or twice in one.
4. I never get two blocks without exceptions, of either kind, that have the same value and differ along just one key.
5. No block has more exceptions than I allowed in the fold that made it, counting both kinds, and a fold's result is never longer than it would be with a limit of 0 and the same `max_orders`.
6. A range never takes in a value that isn't in the set. This needs my own `position_of` to give each member a different position, which the package can't check.
7. Each exception takes out only combinations of its block, and some that no other exception does. It never takes out a tuple that has the block's own value: each is either absent, or has another value and is in another block.
8. Each block stands for at least one tuple, and each member of its sets is in one of them.
9. I only get wide exceptions if I ask for them. For each key, one names some but not all of its block's members, or leaves the key free, and it takes out at least two combinations.
10. For each value, a fold's blocks with wide exceptions allowed are either shorter than without and the other options alike, or exactly the same.
11. With wide exceptions allowed, a fold's blocks for a value are no longer than any one block that has all of its tuples and keeps the limit, if that block has one exception of any shape, or up to three that each name at most one member for a key.
12. Where values become one, their blocks are never longer than a new fold of their tuples, in the order in which the old blocks expand. Nor are they longer than the old blocks, unless one of those has an exception that would take out its own value.
13. Giving new values takes at most about twice the time of expanding and folding again with the same options.

## Other rules
- A fold's blocks come grouped by value, with the values in the order in which they first appear. Within a set or a wide exception, members are in the order in which they first appear for that key. So the same rows in another order may give different blocks.
- Each value's tuples get the key order that suits them.
- No rows give no blocks, and rows with no keys give one block with no sets.
- In `map_values`, a merged block takes the place of the first that went into it, and has its members in the order in which those blocks had them. A new fold's members are in the order in which that value's old blocks' tuples have them.
- Ranges don't count toward a result's length, since they're only a way to show it.
- Members are consecutive by their key's scale, and not by being neighbors in the data. A member that isn't on the scale is written out after the rest. One that's repeated on a listed scale counts once. `whole_number` gives no position to "007" or "+7".
- A wide exception is written after the single tuples, with an entry for each key: `*` if it's free, or else its members as that key's set would be written, in their own parentheses if that takes more than one member or range.
- `describe` puts a member in JSON's quotes if it's empty, is just `*`, begins or ends with a dot or any kind of space, or has `..`, a comma, a semicolon, a parenthesis, a double quote, a control character, a line separator or a mark that changes the direction of text. Those last three are escaped, as in `\u2028`. A column's name is quoted only if it has a semicolon, a double quote or one of those three. Characters with no width are written as they are.
- A block and the options may gain a field that has a default.
