// Gives folded blocks new values.

part of combos

// Takes the blocks that a fold gave, and returns them with the value that `new_value` gives for
// each old one. They're grouped by their new values, in the order in which those first appear.
pub fn map_values<K: Key + Copy + Owned, V: Equal + Copy + Owned, W: Key + Copy + Owned>(
  blocks: [Block<K, V>],
  new_value: fn(V) -> W,
) -> List<Block<K, W>> {
  var mapped = List<Block<K, W>>()
  for value, group in blocks.group_by(block => new_value(block.value)) {
    mapped.append(group.map(block => with_value(block, value)))
  }

  mapped
}

fn with_value<K: Copy + Owned, V, W: Owned>(block: Block<K, V>, take value: W) -> Block<K, W> {
  Block {
    sets: block.sets,
    exceptions: block.exceptions,
    value,
    wide_exceptions: block.wide_exceptions,
  }
}
