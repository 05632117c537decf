# combos
This Stet package shortens a long table, such as a price list, so that a person can read it. It *folds* the table's rows into a few *blocks*, without adding or losing a row.

Each row has some *keys*, such as a size, a color and a warehouse, and a *value*, such as a price. A row's keys together are its *tuple*. A block has one value and a set of *members* for each key. It stands for every combination of those members, apart from a few listed *exceptions*. For example, 200 prices fold into these four blocks:

    $20: size XS..L; color red, green, blue, black; warehouse 1..10; except (M, green, 7)
    $9: size M; color green; warehouse 7
    $24: size XL; color red, green, blue, black; warehouse 1..8
    $27: size XL; color red, green, blue, black; warehouse 9, 10

To run the demo that prints them, run `stet run demo` in this folder. Its code is in demo/main.stet.

## Folding rows
Add this folder to your project with `stet add DIR local/combos`, where DIR is its path. Then pass your rows to `fold_rows`, and write each block as a line with `describe`, which needs a `Column` for each key:

```stet
import local/combos { Column, Row }

fn main() {
  blocks = combos.fold_rows<Text, Int>([
    Row { keys: ["S", "red"], value: 20 }, Row { keys: ["S", "blue"], value: 20 },
    Row { keys: ["M", "red"], value: 20 }, Row { keys: ["M", "blue"], value: 20 },
    Row { keys: ["L", "red"], value: 20 }, Row { keys: ["L", "blue"], value: 20 },
    Row { keys: ["XL", "red"], value: 24 },
  ])

  columns: List<Column<Text>> = [Column.listed("size", ["S", "M", "L", "XL"]), Column.plain("color")]
  for block in blocks { Console.print("${block.value}: {block.describe(columns)}") }
}
```

    $20: size S..L; color red, blue
    $24: size XL; color red

If your rows have no values, pass just their tuples to `fold`:

```stet
import local/combos { Column }

fn main() {
  blocks = combos.fold<Text>([
    ["S", "red"], ["M", "red"], ["L", "red"],
    ["S", "blue"], ["M", "blue"], ["L", "blue"],
    ["XL", "black"],
  ])

  columns: List<Column<Text>> = [Column.listed("size", ["S", "M", "L", "XL"]), Column.plain("color")]
  for block in blocks { Console.print(block.describe(columns)) }
}
```

    size S..L; color red, blue
    size XL; color black

A repeated row counts once. Folding fails with `UnevenRow` if the rows don't all have the same number of keys, and with `Conflict` if two have the same keys and different values. An uneven row is reported before any conflict, even one that comes earlier in the list. If you mean a tuple to have two values, make the value one more key.

Keys and values can be of any type that can be a Map's key. All of a call's keys have one type, so to mix types, use Text or a variant such as `color(Text) | warehouse(Int)`. Make the variant `Shown`, or `describe` will write `"warehouse(4)"` where you want `4`.

## The calls
| Call | What it does |
|-|-|
| `fold_rows(rows)` | It folds `Row { keys, value }`s. Only those with the same value share a block. |
| `fold(tuples)` | It folds tuples, each of which is a list of keys. |
| `fold_items(items, [size_of, color_of], item => item.price)` | It folds your own items, by named key functions and a value. |
| `map_values(blocks, price => price + 1)` | It returns a fold's blocks with new values, which may be of another type. |
| `expand(blocks)` | It returns the rows that the blocks stand for. |
| `length(blocks)` | It counts one for each block, each member of a set, each key of a single exception and each member that a wide exception names. Folding makes this small. |
| `block.sets`, `.exceptions`, `.wide_exceptions`, `.value` | These are a block's parts. |
| `block.has(tuple)`, `block.tuples()` | The first tests for one of a block's tuples, and the second lists them all. |
| `block.describe(columns)` | It writes a block's keys as a line. It needs one column for each key. |
| `runs(set, position_of)` | It splits a set into runs of consecutive members, so that you can show ranges your own way. |

## The fine points
### Options
Each fold takes an `Options` as its last argument, as in `fold_rows(rows, Options { max_exceptions: 0 })`.
- `max_exceptions` is the most exceptions that one block may have, and is 3 unless you set it. With 0 there are none. They aren't used where they'd only tie with the best result that has none.
- `max_orders` is how many orders of the keys are followed at once, as rows are merged along one key after another. The default, 24, covers every order of four keys, and with more keys the most promising ones are followed.
- `wide_exceptions` lets one exception take out many combinations, as described below. It's off unless you set it.

### How short the result is
The result is the shortest that was found, and a shorter one may exist. It's never longer than it would be with a limit of 0 on exceptions and the same `max_orders`. But a higher limit can give a longer result than a lower limit, even several times as long.

One stray row can also make the result much longer, by keeping a grid from becoming one block, and so can a higher `max_orders`. In one of the tests, 142 rows fold to a length of 27. With one more row they fold to 111, but to 34 with `max_orders: 1`.

### Ranges
`Column.plain(name)` writes every member out. `Column.listed(name, scale)` takes all of a key's members in order, and `Column.numbered(name, position_of)` takes a function that gives a member's position, such as `combos.whole_number` for digits in a Text. Give each member its own position, or a range will seem to have all those that share one. Both show three or more consecutive members as `first..last`, which includes both ends.

### Wide exceptions
With `wide_exceptions: true`, one exception can take out many combinations. Here pink isn't made in L, and warehouses 1 to 3 have no blue in S or M:

```stet
import local/combos { Block, Column, Options, WideException }

fn main() {
  sizes: List<Text> = ["S", "M", "L"]
  catalog = Block<Text> {
    sets: [sizes, ["red", "blue", "pink"], ["1", "2", "3", "4", "5"]],
    wide_exceptions: [
      WideException { named: [["L"], ["pink"], none] },
      WideException { named: [["S", "M"], ["blue"], ["1", "2", "3"]] },
    ],
    value: (),
  }

  columns: List<Column<Text>> = [
    Column.listed("size", sizes),
    Column.plain("color"),
    Column.numbered("warehouse", combos.whole_number),
  ]

  for block in combos.fold(catalog.tuples(), Options { wide_exceptions: true }) {
    Console.print(block.describe(columns))
  }
}
```

    size S..L; color red, blue, pink; warehouse 1..5; except ((S, M), blue, 1..3), (L, pink, *)

`named` has an entry for each key: some but not all of the block's members, in the block's order, or `none` if the key is free, which is written as `*`. A member that is just `*` is always in quotes. An exception of one tuple stays in `exceptions`. Both kinds count toward `max_exceptions`, and they may overlap. If you turn the option on, code that reads a block's `sets` and `exceptions` itself has to read `wide_exceptions` too.

Each value's blocks are then shorter than with the option off, or exactly the same. If one block within the limit could hold all of a value's tuples, with one exception of any shape or up to three that each name at most one member for a key, the result is no longer than that block. Otherwise it's the shortest that's found in a time that's in proportion to the rest of the fold.

### New values
`map_values` takes the blocks that a fold gave and a function from an old value to a new one, so you needn't fold again when prices change:

```stet
import local/combos { Column, Row }

fn main() {
  prices = combos.fold_rows<Text, Int>([
    Row { keys: ["S", "red"], value: 20 }, Row { keys: ["M", "red"], value: 20 },
    Row { keys: ["L", "red"], value: 24 }, Row { keys: ["S", "blue"], value: 9 },
  ])

  columns: List<Column<Text>> = [Column.listed("size", ["S", "M", "L"]), Column.plain("color")]
  for block in combos.map_values(prices, price => price + 1) {
    Console.print("${block.value}: {block.describe(columns)}")
  }

  for block in combos.map_values(prices, price => if price < 10 { "sale" } else { "regular" }) {
    Console.print("{block.value}: {block.describe(columns)}")
  }
}
```

    $21: size S, M; color red
    $25: size L; color red
    $10: size S; color blue
    regular: size S..L; color red
    sale: size S; color blue

Blocks come grouped by their new values, in the order in which those first appear. A value that comes from just one old value keeps its blocks, in a time that goes by their length, however many tuples they stand for.

Where several values become one, as 20 and 24 do above, any of their blocks that have no exceptions and differ along just one key are merged, and the rest stay as they were. Their tuples are also folded again, and that fold is used if it's shorter. It's always used if an old exception would take out a tuple that now has its block's own value, and only then can the result be longer than the blocks that you passed. All this takes at most about twice as long as expanding and folding again with the same options.

An `Options` as the last argument governs those new folds, as in `map_values(blocks, _ => 20, Options { max_orders: 1 })`. Old blocks that stay may have more exceptions than it allows, or wide ones. Leaving it out isn't the same as passing `Options {}`: a new fold then follows the default number of orders, gets no more exceptions in a block than some block that you passed has, and wide ones only if you passed one.

### Speed
A few hundred rows take about a millisecond, and a million rows of three keys take 1 to 15 seconds. Many keys cost more: 2,000 tangled rows of thirty keys take several seconds, and a lower `max_orders` cuts that. Wide exceptions make a fold take up to about three times as long, and usually under twice. The benchmark in bench/main.stet times these cases.

## What's proved, and what's only tested
NOTES.md lists the rules that must always hold. `stet prove` checks the proofs, and `stet test --scripts` runs the tests.

### Checked on every fold
The fold panics if its result breaks one of these rules. The checks are proved to refuse every result that breaks one, and no other.
- The blocks stand for exactly the distinct rows that you gave, each with its own value.
- No tuple is in two blocks, or twice in one.
- No two blocks without exceptions share a value and differ along just one key.
- No block has more exceptions than the limit, counting both kinds.
- An exception takes out only combinations of its block, and at least one that no other exception does. It never takes out a row that has the block's own value.
- There are no wide exceptions unless you allow them. A wide exception takes out at least two combinations. It leaves each key free, or names some but not all of that key's members.
- Each block stands for some tuple, and each member of its sets is in one.

### Proved outright
These are proved for every call that finishes without a panic.
- A fold fails only for uneven or conflicting rows, and always does for those. The rows that it names are at fault.
- `fold_rows`, which the other folds call, never gives a longer result than it would with `max_exceptions: 0` and the same `max_orders`. No other two limits are compared.
- `fold_rows` with wide exceptions gives each value blocks that are shorter than without them and the other options alike, or exactly the same.
- `map_values` returns blocks for exactly the tuples that it was given, each with your function's value for its old one.
- If you give `map_values` a fold's blocks, its result keeps the rules under "Checked on every fold". No block has more exceptions, or wide ones, unless that fold's options or this call's allow it. Where values become one, those rules are checked on every call, as in a fold.
- The step that chooses the blocks for values that became one never returns longer ones than `fold_rows` gives for their tuples. Nor are they longer than the old ones, if those break no rule but the one about merging. That merging doesn't lengthen them is checked on every call, and that `map_values` gives this step the right blocks and options is only tested.
- `expand` and `tuples` list just the tuples that `has` accepts. Expanding a fold's result gives back its rows, once each.
- `runs` has every member of the set and no other, and no run skips a position.
- The ranges and single members that `describe` chooses for a set stand for all of its members, and for nothing else on the key's scale. With `Column.numbered`, a range can take in more if your function gives two members one position, which `whole_number` never does. Writing the line's text is only tested.

The proofs are checked for keys of Text or Int. Where a call takes a function, as `fold_items`, `map_values` and `runs` do, they're checked for the functions that this project passes, and not for yours.

### Only tested
Tests check each of these, but nothing proves them.
- Valid rows get an answer, and not a panic. The tests fold drawn rows with up to 12 keys and five values, fixed ones with up to 140 keys, every 3 by 3 grid of two values and gaps, and a million rows. All of those shapes are tried with wide exceptions too.
- The result is as short as the best order's for up to four keys, and exceptions aren't used when they'd only tie.
- The one block with wide exceptions is found whenever it's promised above, and they're used where a value needs several blocks.
- `has` reads a wide exception as it's described above. The other proofs take `has` as what a block means.
- `map_values` returns for any fold's blocks, groups them in order, and changes only their values unless a rule needs more or a new fold is shorter. Making all values one takes at most 2.5 times as long as expanding and folding again, for 13 inputs. Adding one to a million rows' values takes under a hundredth of their fold's time.
- Values and members come in the order that NOTES.md gives, in a wide exception too. A failure names the first row at fault, and an uneven row is reported before a conflict.
- `runs` lists each member once, in the scale's order, and makes each run as long as it can.
- `Column.listed` keeps your scale's order, and `describe` writes the right text. Whole lines are read back, with all three kinds of column, quoted names and members, and both kinds of exception.
- This page's programs build with no warning, and print what's shown.
- A fold's time grows about in step with its rows and with `max_orders`, and hardly depends on which key comes first. Wide exceptions at most triple it, for twelve shapes of input. With a high limit, the order of the rows at most triples it, for three lists of stores and their products.
