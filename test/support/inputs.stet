// Rows for the scripts and the benchmark. Those that are drawn are the same in every run.

import combos { Block, Row }
import random

pub type Rows<K> = List<Row<K, Int>>

pub fn numbers(from: Int, count: Size) -> List<Int> { List.filled_by(count, n => from + n) }

// Every tuple of a grid whose members are counted from 0.
pub fn grid(sizes: [Int]) -> List<List<Int>> {
  Block { sets: sizes.map(size => numbers(0, size)), value: () }.tuples()
}

// A grid without exactly this many of its tuples, which are chosen at random.
pub fn with_gaps(sizes: [Int], gap_count: Int) -> Rows<Int> {
  var rng = random.new(1), tuples = grid(sizes)
  for _ in 0..gap_count { _ = tuples.swap_remove(rng.below(tuples.size)) }
  of_one_value(tuples)
}

// About `percent` of a grid's tuples, in order, each with one of `value_count` values.
pub fn scattered(sizes: [Int], percent: Int, value_count: Int = 1) -> Rows<Int> {
  var rng = random.new(1)
  grid(sizes)
    .filter(_ => rng.below(100) < percent)
    .map(keys => Row { keys, value: Int(rng.below(value_count)) })
}

// Distinct rows of thirty keys, each of which differs from an earlier one along one key.
pub fn tangle(row_count: Size) -> Rows<Int> {
  var rng = random.new(1), tuples = Set.of([List.filled(30, 0)])
  while tuples.size < row_count {
    var keys = copy tuples.key_at(rng.below(tuples.size))
    keys[rng.below(30)] = rng.below(5)
    tuples.add(keys)
  }

  of_one_value(tuples.keys())
}

// Each store has a value of its own, and the products (a, b, c, d) in which a or b is 0, and so is
// c or d. As one block, those have far more combinations than tuples. `keys_of` gives the keys for
// a product in a store.
pub fn paired_options(
  option_count: Size,
  store_count: Size,
  keys_of: fn([Int], Int) -> List<Int>,
) -> Rows<Int> {
  products =
    grid(List.filled(4, option_count)).filter(keys => keys[..2].has(0) and keys[2..].has(0))

  numbers(0, store_count)
    .flat_map(store => products.map(product => Row { keys: keys_of(product, store), value: store }))
}

pub fn of_one_value(tuples: [List<Int>]) -> Rows<Int> { tuples.map(keys => Row { keys, value: 0 }) }

// The scripts time keys that are text, as most callers' are.
pub fn as_text(rows: [Row<Int, Int>]) -> Rows<Text> {
  rows.map(row => Row { keys: row.keys.map(key => "{key}"), value: row.value })
}
