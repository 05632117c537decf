// Facts about the rules that proofs need.

import ../combos { Block, Row }
import ./rules { all_have, is_each_shorter_or_same, is_shorter_or_same, of_value, stand_for }

// Says what `stand_for` does from each side, so that a proof needn't think of a Row to try.
pub proof fn rows_and_tuples<K: Equal + Copy + Owned, V: Equal + Copy + Owned>(
  blocks: [Block<K, V>],
  rows: [Row<K, V>],
) {
  require stand_for(blocks, rows)
  claim every row in rows {
    any block in blocks { block.has(row.keys) and block.value == row.value }
  }

  claim every block in blocks {
    every keys: List<K> {
      if block.has(keys) {
        any row in rows { row.keys == keys and row.value == block.value }
      }
    }
  } by {
    prove rows.has(Row { keys, value: block.value }) or not block.has(keys)
  }
}

// Adding blocks of one value to two results keeps each value's shorter or the same.
pub proof fn stays_shorter<K: Equal + Copy + Owned, V: Equal + Copy + Owned>(
  a: [Block<K, V>],
  b: [Block<K, V>],
  more_a: [Block<K, V>],
  more_b: [Block<K, V>],
  added: V,
) {
  require is_each_shorter_or_same(a, b), is_shorter_or_same(more_a, more_b)
  require all_have(more_a, added), all_have(more_b, added)
  claim is_each_shorter_or_same(a + more_a, b + more_b)

  prove every value: V {
    is_shorter_or_same(of_value(a + more_a, value), of_value(b + more_b, value))
  } by {
    if value == added {
      prove of_value(a + more_a, value) == of_value(a, value) + more_a
      prove of_value(b + more_b, value) == of_value(b, value) + more_b
    }
  }
}
