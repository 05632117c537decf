// Rows that more than one script times.

import combos { Block, Options, Row }

pub type Rows = List<Row<Text, Int>>

pub fn numbers(count: Size) -> List<Int> { List.filled_by(count, n => Int(n)) }

pub fn row(keys: [Int], value: Int) -> Row<Text, Int> {
  Row { keys: keys.map(key => "{key}"), value }
}

pub fn fold(rows: [Row<Text, Int>], options: Options) -> List<Block<Text, Int>> {
  combos.fold_rows(rows, options) catch _ { panic("a script's rows are valid") }
}

// Each store has a value of its own, and the products (a, b, c, d) in which a or b is 0, and so is
// c or d. As one block, those have far more combinations than tuples. `keys_of` gives the keys for
// a product in a store.
pub fn paired_options(
  option_count: Size,
  store_count: Size,
  keys_of: fn([Int], Int) -> List<Int>,
) -> Rows {
  products = Block { sets: List.filled(4, numbers(option_count)), value: () }.tuples()
    .filter(keys => keys[..2].has(0) and keys[2..].has(0))

  numbers(store_count)
    .flat_map(store => products.map(product => row(keys_of(product, store), store)))
}
