// Looks for a short list of blocks that stands for some tuples and their values.

import ../combos { Block, Options }
import ./ids { Id, IdBlock, Numbering }
import ./joining { Joiner }
import ./merging

// The tuples have to be of one size.
pub fn find_blocks<K: Key + Copy + Owned, V: Key + Copy + Owned>(
  values: Map<List<K>, V>,
  options: Options,
) -> List<Block<K, V>> {
  // Each value's tuples are folded apart from the rest, so no block can mix two values.
  var numbering = Numbering<K>.new(), groups = Map<V, List<List<Id>>>()
  for tuple, value in values {
    groups.get_or_insert(value, []).push(numbering.encode(tuple))
  }

  var found = List<Block<K, V>>()
  for value, tuples in groups {
    for block in fold_group(tuples, options) { found.push(numbering.decode(block, value)) }
  }

  found
}

// Folds tuples that share a value.
fn fold_group(tuples: [List<Id>], options: Options) -> List<IdBlock> {
  if tuples is [only] { return [Block { sets: only.map(id => [id]), value: () }] }

  // The first to be offered wins a tie, so exceptions are only used if they beat every order.
  joiner = Joiner.new(tuples, options.max_exceptions)
  var shortest = List<IdBlock>()
  merging.each_result(
    tuples,
    options.max_orders,
    merged => offer(edit shortest, joiner.join(merged)),
  )
  if joiner.join_all(shortest) is some(block) { offer(edit shortest, [block]) }

  shortest.sort_by(block => block.sets[..])
  shortest
}

fn offer(edit shortest: List<IdBlock>, take blocks: List<IdBlock>) {
  if shortest.is_empty() or combos.length(blocks) < combos.length(shortest) { shortest = blocks }
}
