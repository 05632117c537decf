// Facts about the rules that proofs need.

import ../combos { Block, Row }
import ./rules { stand_for }

// Says what `stand_for` does from each side, so that a proof needn't think of a Row to try.
pub proof fn rows_and_tuples<K: Equal + Copy + Owned, V: Equal + Copy + Owned>(
  blocks: [Block<K, V>],
  rows: [Row<K, V>],
) {
  require stand_for(blocks, rows)
  claim every row in rows {
    any block in blocks { block.has(row.keys) and block.value == row.value }
  }

  claim every block in blocks {
    every keys: List<K> {
      if block.has(keys) {
        any row in rows { row.keys == keys and row.value == block.value }
      }
    }
  } by {
    prove rows.has(Row { keys, value: block.value }) or not block.has(keys)
  }
}
