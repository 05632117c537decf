// Looks for a short list of blocks that stands for some tuples and their values.

import ../combos { Block, Options }
import ./ids { Id, IdBlock, Numbering }
import ./merging

// The tuples have to be of one size.
pub fn find_blocks<K: Key + Copy + Owned, V: Key + Copy + Owned>(
  values: Map<List<K>, V>,
  options: Options,
) -> List<Block<K, V>> {
  // Each value's tuples are folded apart from the rest, so no block can mix two values.
  var numbering = Numbering<K>.new(), groups = Map<V, List<List<Id>>>()
  for tuple, value in values {
    groups.get_or_insert(value, []).push(numbering.encode(tuple))
  }

  var found = List<Block<K, V>>()
  for value, tuples in groups {
    for block in fold_group(tuples, options) { found.push(numbering.decode(block, value)) }
  }

  found
}

// Folds tuples that share a value.
fn fold_group(tuples: [List<Id>], options: Options) -> List<IdBlock> {
  var folded = merging.fold(tuples, options.max_orders)
  folded.sort_by(block => block.sets[..])
  folded
}
