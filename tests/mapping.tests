// Giving folded blocks new values.

import combos { Block, Options, Row, length, map_values }
import random
import ../test/support/inputs { numbers }
import ./drawing { interlocked, notched, patches, tangle }
import ./helpers { all_combinations, expect_mapped, tuples }
import ./shop { columns, counted }

const sizes: List<Text> = ["XS", "S", "M", "L", "XL"]

fn priced(
  take sets: List<List<Text>>,
  warehouse_count: Size,
  price: fn(Str, Str, Str) -> Int?,
) -> List<Row<Text, Int>> {
  sets.push(counted(1, warehouse_count))
  Block { sets, value: () }.tuples()
    .filter_map(keys => price(keys[0], keys[1], keys[2]).map(value => Row { keys, value }))
}

// The 200 prices at the top of README.md.
fn price_list() -> List<Block<Text, Int>> {
  combos.fold_rows(priced([sizes, ["red", "green", "blue", "black"]], 10, listed_price))
}

table listed_price(size: Str, color: Str, warehouse: Str) -> Int? {
  "M"  | "green" | "7"         => 9
  "XL" | _       | "9" or "10" => 27
  "XL" | _       | _           => 24
  _    | _       | _           => 20
}

// A list of 42 prices that needs a wide exception.
fn scarce_pink() -> List<Block<Text, Int>> {
  rows = priced([["S", "M", "L"], ["red", "blue", "pink"]], 5, pink_price)
  combos.fold_rows(rows, Options { wide_exceptions: true })
}

table pink_price(size: Str, color: Str, warehouse: Str) -> Int? {
  "L" | "pink" | "1" or "2" => 25
  "L" | "pink" | _          => none
  _   | _      | _          => 20
}

fn lines<V: Shown>(blocks: [Block<Text, V>]) -> List<Text> {
  blocks.map(block => "{block.value}: {block.describe(columns()[..block.sets.size])}")
}

fn price_list_at<V: Shown>(values: [V]) -> List<Text> {
  [
    "{values[0]}: size XS..L; color red, green, blue, black; warehouse 1..10; except (M, green, 7)",
    "{values[1]}: size M; color green; warehouse 7",
    "{values[2]}: size XL; color red, green, blue, black; warehouse 1..8",
    "{values[3]}: size XL; color red, green, blue, black; warehouse 9, 10",
  ]
}

test "adding one to each price changes only the values, and not the blocks that were passed" {
  before = price_list()
  after = map_values(before, price => price + 1)
  expect lines(after) == price_list_at([21, 10, 25, 28])
  expect lines(before) == price_list_at([20, 9, 24, 27])

  rows = combos.expand(after)
  expect rows.size == 200
  expect rows.has(Row { keys: ["M", "green", "7"], value: 10 })
  expect rows.has(Row { keys: ["M", "green", "8"], value: 21 })
}

table label(price: Int) -> Text {
  20   => "regular"
  9    => "sale"
  24   => "large"
  27   => "remote"
  else => "unknown"
}

test "the new values may be of another type" {
  expect lines(map_values(price_list(), label))
    == price_list_at<Text>(["regular", "sale", "large", "remote"])
}

test "two values may swap" {
  swapped = map_values(price_list(), price => match price {
    24 => 27
    27 => 24
    else => price
  })

  expect lines(swapped) == price_list_at([20, 9, 27, 24])
}

test "a block keeps its wide exceptions" {
  before = scarce_pink()
  after = map_values(before, price => 2 * price)
  expect combos.expand(before).size == 42 and length(before) == 19 and length(after) == 19
  expect lines(after) == [
    "40: size S..L; color red, blue, pink; warehouse 1..5; except (L, pink, *)",
    "50: size L; color pink; warehouse 1, 2",
  ]
}

test "blocks are grouped by their new values, and otherwise keep their order" {
  before = combos.fold_rows<Text, Int>([
    Row { keys: ["S", "red"], value: 10 },
    Row { keys: ["M", "blue"], value: 20 },
    Row { keys: ["L", "green"], value: 30 },
  ])

  expect before.map(block => block.value) == [10, 20, 30]
  expect lines(map_values(before, price => if price == 20 { 20 } else { 15 }))
    == ["15: size S; color red", "15: size L; color green", "20: size M; color blue"]
}

test "there may be no blocks, or one with no sets" {
  expect map_values(List<Block<Text, Int>>(), price => price + 1) == []
  keyless = combos.fold_rows<Text, Int>([Row { keys: [], value: 5 }])
  expect map_values(keyless, price => price + 1) == [Block { sets: [], value: 6 }]
}

test "blocks that come to share a value and differ along one key are merged" {
  expect lines(map_values(price_list(), price => min(price, 24))) == [
    "20: size XS..L; color red, green, blue, black; warehouse 1..10; except (M, green, 7)",
    "9: size M; color green; warehouse 7",
    "24: size XL; color red, green, blue, black; warehouse 1..10",
  ]
}

test "an exception goes when its tuple gets the block's own value" {
  expect lines(map_values(price_list(), price => max(price, 20))) == [
    "20: size XS..L; color red, green, blue, black; warehouse 1..10",
    "24: size XL; color red, green, blue, black; warehouse 1..8",
    "27: size XL; color red, green, blue, black; warehouse 9, 10",
  ]

  expect lines(map_values(price_list(), _ => 20))
    == ["20: size XS..XL; color red, green, blue, black; warehouse 1..10"]
}

test "a wide exception gives back the tuples that get the block's own value" {
  expect lines(map_values(scarce_pink(), _ => 20))
    == ["20: size S..L; color red, blue, pink; warehouse 1..5; except (L, pink, 3..5)"]
}

test "blocks that come to share a value and break no rule give way to a shorter fold" {
  expect lines(map_values(price_list(), price => if price == 24 { 20 } else { price })) == [
    "20: size XS..L; color red, green, blue, black; warehouse 9, 10",
    "20: size XS..XL; color red, green, blue, black; warehouse 1..8; except (M, green, 7)",
    "9: size M; color green; warehouse 7",
    "27: size XL; color red, green, blue, black; warehouse 9, 10",
  ]
}

test "folding a value again adds no exceptions to blocks that had none" {
  rows = priced([sizes, ["red", "green", "blue", "black"]], 10, listed_price)
  before = combos.fold_rows(rows, Options { max_exceptions: 0 })
  after = map_values(before, price => price == 9)
  expect after.size < before.size
  expect after.all(block => block.exceptions.is_empty() and block.wide_exceptions.is_empty())
}

test "if no values become one, the tuples are never listed" {
  sets = List.filled(10, List.filled_by(100, n => Int(n)))
  hole = List.filled(10, 0)
  blocks: List<Block<Int, Int>> = [
    Block { sets, exceptions: [hole], value: 1 },
    Block { sets: hole.map(member => [member]), value: 2 },
  ]

  expect map_values(blocks, value => value + 1)
    == blocks.map(block => Block { ..block, value: block.value + 1 })
}

// Each store has its own price for five sizes by four colors, less the same one combination.
fn thousand_stores() -> List<Block<Int, Int>> {
  given = all_combinations([numbers(0, 1000), numbers(0, 5), numbers(0, 4)])
    .filter(keys => keys[1..] != [4, 3])
  combos.fold_rows(given.map(keys => Row { keys, value: keys[0] }))
}

fn sorted_tuples(blocks: [Block<Int, Int>]) -> List<List<Int>> {
  combos.expand(blocks).map(row => row.keys).sorted()
}

test "a thousand stores that get one price share their blocks" {
  before = thousand_stores()
  expect before.size == 1000 and length(before) == 14_000

  after = map_values(before, _ => 5)
  expect length(after) <= 2014 and after.all(block => block.wide_exceptions.is_empty())
  expect sorted_tuples(after) == sorted_tuples(before)
}

fn ten_triples() -> List<Block<Char, Int>> {
  given = tuples("000 001 010 011 100 101 111 200 201 211")
  combos.fold_rows(given.map(keys => Row { keys, value: if keys[0] == '2' { 2 } else { 1 } }))
}

test "blocks without exceptions are folded again if that's shorter" {
  expect length(ten_triples()) == 19
  expect length(map_values(ten_triples(), _ => 1)) <= 17
}

// Folds some grids, each of which has a value of its own.
fn priced_apart(grids: [List<List<Int>>]) -> List<Block<Int, Int>> {
  combos.fold_rows(
    numbers(0, grids.size)
      .flat_map(value => all_combinations(grids[value]).map(keys => Row { keys, value }))
  )
}

test "two stray rows are joined, and the other blocks keep their sets" {
  before = priced_apart([
    [[2, 3], [5, 6], numbers(2, 5)],
    [[4, 5, 6], numbers(1, 6), numbers(1, 5)],
    [[3, 4, 5], numbers(1, 4), [6]],
    [[8], [8], [8]],
    [[8], [8], [9]],
  ])

  after = map_values(before, _ => 1)
  expect sorted_tuples(before).size == 124 and length(before) == 42 and length(after) <= 39
  expect after.map(block => block.sets)
    == before[..3].map(block => block.sets) + [[[8], [8], [8, 9]]]
}

test "options may allow a new fold more than the old blocks had" {
  before = thousand_stores()
  after = map_values(before, _ => 5, Options { wide_exceptions: true })
  expect after.size == 1 and length(after) == 1012
  expect sorted_tuples(after) == sorted_tuples(before)
  expect length(map_values(ten_triples(), _ => 1, Options {})) <= 14
}

test "options don't touch the blocks that stay" {
  strict = Options { max_exceptions: 0 }
  expect lines(map_values(price_list(), price => price + 1, strict))
    == price_list_at([21, 10, 25, 28])

  stray: Block<Text, Int> = Block { sets: [["XL"], ["grey"], ["9"]], value: 20 }
  kept = [scarce_pink()[0], stray]
  expect map_values([kept[0], Block { ..stray, value: 30 }], _ => 20, strict) == kept
}

test "options may allow a new fold less than the old blocks had" {
  single = map_values(scarce_pink(), _ => 20, Options {})
  expect length(single) == 21
  expect lines(single) == [
    "20: size S..L; color red, blue, pink; warehouse 1..5; "
      + "except (L, pink, 3), (L, pink, 4), (L, pink, 5)",
  ]

  strict = map_values(scarce_pink(), _ => 20, Options { max_exceptions: 0 })
  expect strict.size == 3 and length(strict) == 25
  expect strict.all(block => block.exceptions.is_empty() and block.wide_exceptions.is_empty())
}

fn repriced(
  blocks: [Block<Text, Int>],
  from: Int,
  to: Int,
  options: Options? = none,
) -> List<Block<Text, Int>> {
  map_values(blocks, price => if price == from { to } else { price }, options)
}

test "old blocks keep their exceptions under a limit of 0, if a new fold is no shorter" {
  after = repriced(price_list(), 24, 20, Options { max_exceptions: 0 })
  expect length(after) == 48
  expect lines(after) == [
    "20: size XS..L; color red, green, blue, black; warehouse 1..10; except (M, green, 7)",
    "20: size XL; color red, green, blue, black; warehouse 1..8",
    "9: size M; color green; warehouse 7",
    "27: size XL; color red, green, blue, black; warehouse 9, 10",
  ]
}

test "one call's result can be given new values again" {
  first = repriced(price_list(), 24, 27)
  second = repriced(first, 9, 20)
  third = repriced(second, 27, 20)
  expect [length(first), length(second), length(third)] == [42, 35, 20]
  expect lines(third) == ["20: size XS..XL; color red, green, blue, black; warehouse 1..10"]
}

test "a merged block has its members in the order in which the old blocks had them" {
  before = combos.fold_rows<Text, Int>([
    Row { keys: ["L", "red"], value: 24 },
    Row { keys: ["S", "red"], value: 20 },
    Row { keys: ["M", "red"], value: 24 },
  ])

  expect repriced(before, 24, 20) == [Block { sets: [["L", "M", "S"], ["red"]], value: 20 }]
}

test "new values keep the rules, and change blocks only for a rule or a shorter result" {
  var rng = random.new(each(0..400))
  key_count = 1 + rng.below(5)
  values = match each(0..4) {
    0 => notched(edit rng, key_count)
    1 => patches(edit rng, key_count)
    2 => interlocked(edit rng, key_count)
    else => tangle(edit rng, key_count, 5)
  }

  var rows = values.map((keys, value) => Row { keys, value })
  rng.shuffle(edit rows)
  options = Options { max_exceptions: rng.below(5), wide_exceptions: rng.below(2) == 0 }
  folded = combos.fold_rows(rows, options)
  for value_count in [1, 2, 5] {
    new_values = List.filled_by(5, _ => Int(rng.below(value_count)))
    mapped = combos.map_values(folded, value => new_values[value])
    expect_mapped(rows, folded, options, new_values, none, mapped)

    new_options = Options {
      max_exceptions: rng.below(5),
      max_orders: [1, 24][rng.below(2)],
      wide_exceptions: rng.below(2) == 0,
    }

    with_options = combos.map_values(folded, value => new_values[value], new_options)
    expect_mapped(rows, folded, options, new_values, new_options, with_options)
  }
}
