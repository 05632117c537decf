// A program that uses the package. It says a shop's price list in a few lines.

import combos { Column }

const sizes: List<Text> = ["XS", "S", "M", "L", "XL"]
const colors: List<Text> = ["red", "green", "blue", "black"]

data Offer { size: Text, color: Text, warehouse: Int, dollars: Int }

// These stand in for rows from a database or a spreadsheet.
fn offers() -> List<Offer> {
  var all = List<Offer>()
  for size in sizes {
    for color in colors {
      for warehouse in 1..=10 {
        all.push(Offer { size, color, warehouse, dollars: price(size, color, warehouse) })
      }
    }
  }

  all
}

table price(size: Str, color: Str, warehouse: Int) -> Int {
  "M"  | "green" | 7      => 9
  "XL" | _       | 9..=10 => 27
  "XL" | _       | _      => 24
  _    | _       | _      => 20
}

fn size_of(offer: Offer) -> Text { offer.size }
fn color_of(offer: Offer) -> Text { offer.color }
fn warehouse_of(offer: Offer) -> Text { "{offer.warehouse}" }

fn main() {
  all = offers()
  blocks = combos.fold_items(all, [size_of, color_of, warehouse_of], offer => offer.dollars)
  columns: List<Column<Text>> = [
    Column.listed("size", sizes),
    Column.plain("color"),
    Column.numbered("warehouse", combos.whole_number),
  ]

  Console.print("{all.size} offers in {blocks.size} lines:")
  for block in blocks { Console.print("${block.value}: {block.describe(columns)}") }
}
