// Rewrites a list of tuples as a short list of blocks, each of which means every combination of
// some sets of values.

pub module

part src/blocks

import ./src/input
import ./src/search

pub type UnevenRow = input.UnevenRow
pub type Conflict = input.Conflict

// Folds tuples, which all have to be of one size. A repeated tuple counts once.
pub fn fold<K: Key + Copy + Owned>(tuples: [List<K>]) -> List<Block<K>> fails UnevenRow {
  fold_rows(tuples.map(keys => Row { keys, value: () })) catch Conflict(_) {
    panic("rows with no values can't conflict")
  }
}

// Folds tuples that each have a value. Only those with the same value can share a block.
pub fn fold_rows<K: Key + Copy + Owned, V: Key + Copy + Owned>(
  rows: [Row<K, V>],
) -> List<Block<K, V>> fails UnevenRow | Conflict {
  search.find_blocks(input.values_by_tuple(rows))
}
