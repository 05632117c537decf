// Laws about more than one call. Users can't import this file.

import ./combos { Conflict, Row, UnevenRow }

// Expanding the blocks gives back the rows that were folded, and no others.
pub fn fold_then_expand(rows: [Row<Text, Int>]) -> List<Row<Text, Int>> fails UnevenRow | Conflict {
  claim if succeeds {
    every row: Row<Text, Int> { result.has(row) == rows.has(row) }
  }

  combos.expand(combos.fold_rows(rows))
}
