// The lines that wide exceptions give for a catalog, opening hours and other everyday lists.

import combos { Block, Column, Options, Row, whole_number }
import random
import ./shop { counted, sizes }

const colors: List<Text> = ["red", "green", "blue", "black", "white", "navy", "grey", "pink"]
const wide = Options { wide_exceptions: true }

const whole =
  "size XS..XXL; color red, green, blue, black, white, navy, grey, pink; warehouse 1..20"

fn grid(take sets: List<List<Text>>) -> List<List<Text>> { Block { sets, value: () }.tuples() }

fn catalog_without(is_gap: fn(Str, Str, Str) -> Bool) -> List<List<Text>> {
  grid([sizes, colors, counted(1, 20)]).filter(keys => not is_gap(keys[0], keys[1], keys[2]))
}

fn catalog_lines<V>(blocks: [Block<Text, V>]) -> List<Text> {
  blocks.map(block => block.describe(shop.columns()))
}

fn with_three_gaps() -> List<List<Text>> {
  catalog_without(
    (size, color, warehouse) => (size == "XXL" and color == "pink")
      or (size == "XS" and color == "navy")
      or (color == "white" and warehouse == "7")
  )
}

test "three gaps in a catalog take one line" {
  given = with_three_gaps()
  folded = combos.fold(given, wide)
  expect given.size == 914 and combos.length(folded) == 41
  expect catalog_lines(folded) == [
    "size XS..XXL; color red, green, blue, black, white, grey, pink, navy; warehouse 1..20; "
      + "except (XXL, pink, *), (XS, navy, *), (*, white, 7)",
  ]

  expect folded[0].has(["XL", "pink", "7"]) and not folded[0].has(["XXL", "pink", "3"])
  expect combos.expand(folded).map(row => row.keys).sorted() == given.sorted()
}

test "with the option off, or a limit of 0, they take four" {
  folded = combos.fold(with_three_gaps())
  expect folded.size == 4 and combos.length(folded) == 99
  expect combos.fold(with_three_gaps(), Options { ..wide, max_exceptions: 0 }) == folded
}

test "with a limit of 2, they take several blocks that are still shorter" {
  folded = combos.fold(with_three_gaps(), Options { ..wide, max_exceptions: 2 })
  expect folded.all(block => block.exceptions.size + block.wide_exceptions.size <= 2)
  expect combos.length(folded) < 99
}

test "a block may have both kinds of exception, and wide ones may overlap" {
  given = catalog_without(
    (size, color, warehouse) => (color == "pink" and (size == "XXL" or warehouse == "7"))
      or (size == "M" and color == "green" and warehouse == "3")
  )

  folded = combos.fold(given, wide)
  expect given.size == 934 and combos.length(folded) == 42
  expect catalog_lines(folded) == ["{whole}; except (M, green, 3), (XXL, pink, *), (*, pink, 7)"]
}

test "one exception may name several members of several keys" {
  given = catalog_without(
    (size, color, warehouse) => size is "XL" | "XXL"
      and color == "pink"
      and warehouse is "3" | "7" | "8" | "9"
  )

  folded = combos.fold(given, Options { ..wide, max_exceptions: 1 })
  expect given.size == 952 and combos.length(folded) == 42
  expect catalog_lines(folded) == ["{whole}; except ((XL, XXL), pink, (3, 7..9))"]
}

fn size_of(keys: List<Text>) -> Text { keys[0] }
fn color_of(keys: List<Text>) -> Text { keys[1] }
fn warehouse_of(keys: List<Text>) -> Text { keys[2] }

fn price_of(keys: [Text]) -> Int {
  if keys[..2] == ["XXL", "pink"] { 25 } else { 20 }
}

test "what a wide exception takes out may have another value, for rows and for items" {
  given = catalog_without(
    (size, color, warehouse) => size == "XXL" and color == "pink" and counted(11, 20).has(warehouse)
  )

  folded = combos.fold_rows(given.map(keys => Row { keys, value: price_of(keys) }), wide)
  expect given.size == 950 and combos.length(folded) == 50
  expect folded.map(block => block.value) == [20, 25]
  expect catalog_lines(folded)
    == ["{whole}; except (XXL, pink, *)", "size XXL; color pink; warehouse 1..10"]
  expect combos.fold_items(given, [size_of, color_of, warehouse_of], price_of, wide) == folded
}

const days: List<Text> = ["Mon", "Tue", "Wed", "Thu", "Fri", "Sat", "Sun"]

fn opening_hours() -> List<List<Text>> {
  shops: List<Text> = ["A", "B", "C", "D"]
  usual = grid([days[..5], counted(9, 17), shops]) + grid([["Sat"], counted(9, 12), shops])
  all = usual.filter(keys => keys[1..] != ["12", "C"]) + grid([["Thu"], counted(18, 20), ["A"]])
  all.sorted_by(keys => (days.find(keys[0]) else panic("not a day"), keys[1].size))
}

test "wide exceptions are used where a value needs several blocks" {
  given = opening_hours()
  columns: List<Column<Text>> = [
    Column.listed("day", days),
    Column.numbered("hour", whole_number),
    Column.plain("shop"),
  ]

  folded = combos.fold(given, wide)
  expect given.size == 193 and combos.length(combos.fold(given)) == 44
  expect combos.length(folded) == 34
  expect folded.map(block => block.describe(columns)) == [
    "day Mon..Sat; hour 9..17; shop A, B, C, D; except (Sat, 13..17, *), (*, 12, C)",
    "day Thu; hour 18..20; shop A",
  ]
}

test "that doesn't depend on the order of the rows or of the keys" {
  var rng = random.new(each(0..60)), order = [0, 1, 2]
  rng.shuffle(edit order)
  var given = opening_hours().map(keys => order.map(key => keys[key]))
  rng.shuffle(edit given)
  expect combos.length(combos.fold(given, wide)) <= 34
}

test "a member that's a star can't be taken for a free key" {
  given =
    grid([["*", "a", "b"], ["x", "y", "z"], counted(1, 3)]).filter(keys => keys[..2] != ["*", "z"])
  columns: List<Column<Text>> = [
    Column.plain("host"),
    Column.plain("user"),
    Column.numbered("port", whole_number),
  ]

  folded = combos.fold(given, wide)
  expect given.size == 24 and combos.length(folded) == 12
  expect folded.map(block => block.describe(columns))
    == [`host "*", a, b; user x, y, z; port 1..3; except ("*", z, *)`]
  expect combos.fold(given).map(block => block.describe(columns))
    == [`host "*", a, b; user x, y; port 1..3`, "host a, b; user z; port 1..3"]
}

test "a wide exception isn't used if it only ties" {
  given = grid([counted(1, 5), counted(1, 5)]).filter(keys => not keys.all(key => key >= "4"))
  columns: List<Column<Text>> = [
    Column.numbered("a", whole_number),
    Column.numbered("b", whole_number),
  ]

  folded = combos.fold(given, wide)
  expect folded == combos.fold(given)
  expect folded.map(block => block.describe(columns)).sorted()
    == ["a 1..3; b 4, 5", "a 1..5; b 1..3"]
}
