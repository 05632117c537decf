// Sorts tuples by their values. Each value's are folded apart from the rest, so no block can mix
// two values.

import ../combos { Block }
import ./ids { Id, IdBlock, Numbering }
import ./rules { all_have, total_size }

// The tuples of each value, as ids.
pub type Groups<K: Key, V> {
  numbering: Numbering<K>,
  pub readonly by_value: List<(V, List<List<Id>>)>,
}

pub fn Groups.of<K: Key + Copy + Owned, V: Key + Copy + Owned>(
  values: Map<List<K>, V>,
) -> Groups<K, V> {
  var numbering = Numbering<K>.new(), by_value = Map<V, List<List<Id>>>()
  for tuple, value in values {
    by_value.get_or_insert(value, []).push(numbering.encode(tuple))
  }

  Groups { numbering, by_value: by_value.into_list() }
}

// Turns a value's blocks back into the caller's members.
pub fn Groups.decode<K: Key + Copy + Owned, V: Key + Copy + Owned>(
  self,
  value: V,
  blocks: [IdBlock],
) -> List<Block<K, V>> {
  claim total_size(result) == total_size(blocks)
  claim all_have(result, value)

  blocks.map(block => @numbering.decode(block, value))
}
