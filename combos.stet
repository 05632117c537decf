// Rewrites a list of tuples as a short list of blocks, each of which means every combination of
// some sets of values.

pub module

part src/blocks, src/describing, src/mapping, src/mapping_proofs, src/ranges

import ./src/checks
import ./src/indexing { indexes }
import ./src/input
import ./src/lemmas
import ./src/rules
import ./src/search
import ./src/sifting
import ./src/remerging

pub type UnevenRow = input.UnevenRow
pub type Conflict = input.Conflict

pub type OrderCount = Size where it >= 1

pub data Options {
  // The most exceptions that one block may have, of both kinds together. With 0, each block is all
  // of its combinations.
  max_exceptions: Size = 3,

  // How many orders of the keys to follow at once. The default covers every order of four keys.
  // Time and memory grow with it.
  max_orders: OrderCount = 24,

  // Whether an exception may take out many combinations at once. A fold then takes up to about
  // three times as long.
  wide_exceptions: Bool = false,
}

// Folds tuples, which all have to be of one size. A repeated tuple counts once.
pub fn fold<K: Key + Copy + Owned>(
  tuples: [List<K>],
  options: Options = Options {},
) -> List<Block<K>> fails UnevenRow {
  claim fails == any tuple in tuples { tuple.size != tuples[0].size }
  claim if fails UnevenRow { row } { row < tuples.size and tuples[row].size != tuples[0].size }
  claim if succeeds {
    every tuple: List<K> {
      tuples.has(tuple) == any block in result { block.has(tuple) }
    }
  }

  claim if succeeds { rules.never_overlap(result) and rules.never_repeat(result) }
  claim if succeeds { rules.are_fully_merged(result) }
  claim if succeeds { rules.keep_limit(result, options.max_exceptions) }
  claim if succeeds { options.wide_exceptions or rules.have_none_wide(result) }
  claim if succeeds { rules.need_every_exception(result) }
  claim if succeeds { rules.need_every_member(result) }

  fold_rows(as_rows(tuples), options) catch Conflict(_) {
    panic("rows with no values can't conflict")
  }
}

fn as_rows<K: Equal + Copy + Owned>(tuples: [List<K>]) -> List<Row<K>> {
  claim every keys: List<K> { result.has(Row { keys, value: () }) == tuples.has(keys) }

  tuples.map(keys => Row { keys, value: () })
}

// Folds tuples that each have a value. Only those with the same value can share a block.
pub fn fold_rows<K: Key + Copy + Owned, V: Key + Copy + Owned>(
  rows: [Row<K, V>],
  options: Options = Options {},
) -> List<Block<K, V>> fails UnevenRow | Conflict {
  claim fails == not input.can_be_folded(rows)
  claim if fails UnevenRow { row } { input.is_uneven(rows, row) }
  claim if fails Conflict { earlier, later } { input.are_in_conflict(rows, earlier, later) }
  claim if succeeds { rules.stand_for(result, rows) }
  claim if succeeds { rules.never_overlap(result) and rules.never_repeat(result) }
  claim if succeeds { rules.are_fully_merged(result) }
  claim if succeeds { rules.keep_limit(result, options.max_exceptions) }
  claim if succeeds { options.wide_exceptions or rules.have_none_wide(result) }
  claim if succeeds { rules.need_every_exception(result) }
  claim if succeeds { rules.need_every_member(result) }

  values = input.values_by_tuple(rows)
  blocks = search.find_blocks(values, options)
  checks.enforce_rules(blocks, values, options)
  blocks
}

// Folds the caller's own items. Each function in `keys` reads one key of an item, and `value_of`
// reads its value. A Conflict gives the indexes of two items.
pub fn fold_items<Item, K: Key + Copy + Owned, V: Key + Copy + Owned>(
  items: [Item],
  keys: [fn(Item) -> K],
  value_of: fn(Item) -> V,
  options: Options = Options {},
) -> List<Block<K, V>> fails Conflict {
  spec given =
    items.map(item => Row { keys: keys.map(key_of => key_of(item)), value: value_of(item) })

  claim fails == not input.can_be_folded(given)
  claim if fails Conflict { earlier, later } { input.are_in_conflict(given, earlier, later) }
  claim if succeeds { rules.stand_for(result, given) }
  claim if succeeds { rules.never_overlap(result) and rules.never_repeat(result) }
  claim if succeeds { rules.are_fully_merged(result) }
  claim if succeeds { rules.keep_limit(result, options.max_exceptions) }
  claim if succeeds { options.wide_exceptions or rules.have_none_wide(result) }
  claim if succeeds { rules.need_every_exception(result) }
  claim if succeeds { rules.need_every_member(result) }

  rows = items.map(item => Row { keys: keys.map(key_of => key_of(item)), value: value_of(item) })
  fold_rows(rows, options) catch UnevenRow(_) { panic("every row has one key for each function") }
}
