// Refuses rows that no blocks could stand for, and drops repeats from the rest.

import ../combos { Row }

// The row at this index doesn't have as many keys as the first row.
pub data UnevenRow { row: Size }

// The rows at these indexes have the same keys and different values, so their blocks would overlap.
pub data Conflict { earlier: Size, later: Size }

UnevenRow is Shown {
  fn text(self) -> Text {
    "the row at index {@row} doesn't have as many keys as the first row"
  }
}

Conflict is Shown {
  fn text(self) -> Text {
    "the rows at indexes {@earlier} and {@later} have the same keys but different values"
  }
}

// Any two rows have the same number of keys, and the same value if their keys are the same.
pub spec fn can_be_folded<K: Equal, V: Equal>(rows: [Row<K, V>]) -> Bool {
  every a in rows {
    every b in rows {
      a.keys.size == b.keys.size and (a.keys != b.keys or a.value == b.value)
    }
  }
}

pub spec fn is_uneven<K, V>(rows: [Row<K, V>], at: Int) -> Bool {
  0 <= at < rows.size and rows[at].keys.size != rows[0].keys.size
}

pub spec fn are_in_conflict<K: Equal, V: Equal>(
  rows: [Row<K, V>],
  earlier: Int,
  later: Int,
) -> Bool {
  0 <= earlier < later < rows.size
    and rows[earlier].keys == rows[later].keys
    and rows[earlier].value != rows[later].value
}

// Returns the value of each distinct tuple, in the order of the rows.
pub fn values_by_tuple<K: Key + Copy + Owned, V: Equal + Copy + Owned>(
  rows: [Row<K, V>],
) -> Map<List<K>, V> fails UnevenRow | Conflict {
  claim fails == not can_be_folded(rows)
  claim if fails UnevenRow { row } { is_uneven(rows, row) }
  claim if fails Conflict { earlier, later } { are_in_conflict(rows, earlier, later) }
  claim if succeeds {
    every row: Row<K, V> { rows.has(row) == (result.get(row.keys) == row.value) }
  }

  if rows.find_where(row => row.keys.size != rows[0].keys.size) is some(row) {
    fail UnevenRow { row }
  }

  var values = Map<List<K>, V>()
  for later, row in rows {
    invariant every i in 0..later { values.get(rows[i].keys) == rows[i].value }
    invariant every keys, value in values {
      any i in 0..later { rows[i].keys == keys and rows[i].value == value }
    }

    if values.get_or_insert(row.keys, row.value) != row.value {
      earlier = rows.find_where(other => other.keys == row.keys) else panic("a row has these keys")
      fail Conflict { earlier, later }
    }
  }

  values
}
