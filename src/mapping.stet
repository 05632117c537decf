// Gives folded blocks new values.

part of combos

// Takes the blocks that a fold gave, and returns them with the value that `new_value` gives for
// each old one. They're grouped by their new values, in the order in which those first appear.
//
// Each block keeps its sets and exceptions, unless several values become one whose blocks break a
// rule that a fold's keep: two of them could be merged, or an exception takes out a tuple with its
// block's own value. That value's tuples are then folded again.
pub fn map_values<K: Key + Copy + Owned, V: Equal + Copy + Owned, W: Key + Copy + Owned>(
  blocks: [Block<K, V>],
  new_value: fn(V) -> W,
) -> List<Block<K, W>> {
  options = strictest_options(blocks)
  var mapped = List<Block<K, W>>()
  for value, group in blocks.group_by(block => new_value(block.value)) {
    mapped.append(map_group(group, value, options))
  }

  mapped
}

// Blocks don't say what their fold allowed, but it allowed at least what they have.
fn strictest_options<K, V>(blocks: [Block<K, V>]) -> Options {
  counts = blocks.map(block => block.exceptions.size + block.wide_exceptions.size)
  Options {
    max_exceptions: counts.max() else 0,
    wide_exceptions: blocks.any(block => not block.wide_exceptions.is_empty()),
  }
}

// Gives all of these blocks one value.
fn map_group<K: Key + Copy + Owned, V: Equal, W: Key + Copy + Owned>(
  group: [Block<K, V>],
  value: W,
  options: Options,
) -> List<Block<K, W>> {
  kept = group.map(block => with_value(block, value))
  if group.all(block => block.value == group[0].value) { return kept }

  (if fit_together(kept, options) { kept } else { fold_rows(expand(kept), options) }) catch _ {
    panic("a fold's blocks all have the same number of keys")
  }
}

// Says whether blocks of one value are fully merged, and no exception takes out one of their
// tuples.
fn fit_together<K: Key + Copy + Owned, V: Key + Copy + Owned>(
  blocks: [Block<K, V>],
  options: Options,
) -> Bool {
  if not rules.check_merged(blocks) { return false }
  if not blocks.any(block => block.has_exceptions()) { return true }

  values = input.values_by_tuple(expand(blocks))
  rules.check_exceptions(blocks, values, options.max_exceptions)
    and rules.check_all_wide(blocks, values, options.wide_exceptions)
}

fn with_value<K: Copy + Owned, V, W: Owned>(block: Block<K, V>, take value: W) -> Block<K, W> {
  Block {
    sets: block.sets,
    exceptions: block.exceptions,
    value,
    wide_exceptions: block.wide_exceptions,
  }
}
