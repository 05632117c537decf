// Gives folded blocks new values.

part of combos

// Takes the blocks that a fold gave, and returns them with the value that `new_value` gives for
// each old one. They're grouped by their new values, in the order in which those first appear.
//
// A value that comes from just one old value keeps its blocks. Where several become one, any of
// their blocks that can be merged are. A new fold of their tuples takes their place if it's
// shorter, or if one of their exceptions would take out a tuple with its block's own value.
//
// `options` only govern those new folds. Without them, a new fold follows the default number of
// orders, and may have as many exceptions as some old block has, and wide ones if some block does.
pub fn map_values<K: Key + Copy + Owned, V: Equal + Copy + Owned, W: Key + Copy + Owned>(
  blocks: [Block<K, V>],
  new_value: fn(V) -> W,
  options: Options? = none,
) -> List<Block<K, W>> {
  claim every row: Row<K, W> {
    (any block in result { block.has(row.keys) and block.value == row.value })
      == any block in blocks { block.has(row.keys) and new_value(block.value) == row.value }
  }

  claim if rules.are_as_folded(blocks) { rules.are_as_folded(result) }
  claim if rules.have_none_wide(blocks) and options?.wide_exceptions != true {
    rules.have_none_wide(result)
  }

  claim every limit: Size {
    if rules.keep_limit(blocks, limit) and (options?.max_exceptions else 0) <= limit {
      rules.keep_limit(result, limit)
    }
  }

  strictest = strictest_options(blocks)
  fold_options = options else strictest
  groups = blocks.group_by(block => new_value(block.value))
  prove every block in blocks { groups.has(new_value(block.value)) }
  var mapped = List<Block<K, W>>()
  for value, group in groups {
    invariant every block in mapped { not _rest.has(block.value) }
    invariant every block in mapped { comes_from(block, blocks, new_value) }
    invariant every block in blocks {
      _rest.has(new_value(block.value)) or is_held_by(block, mapped, new_value(block.value))
    }

    invariant if rules.are_as_folded(blocks) { rules.are_as_folded(mapped) }
    invariant keep_either(mapped, strictest, fold_options)

    prove group == blocks.filter(block => new_value(block.value) == value)
    prove every block in group { blocks.has(block) and new_value(block.value) == value }
    more = map_group(group, value, fold_options)
    prove rules.keep_options(group, strictest)
    prove keep_either(more, strictest, fold_options)
    prove every block in more { comes_from(block, blocks, new_value) }
    prove every block in group { is_held_by(block, mapped + more, value) }
    prove if rules.are_as_folded(blocks) { rules.are_as_folded(mapped + more) } by {
      some_stay_folded(blocks, block => new_value(block.value) == value)
      stay_folded_together(mapped, more, blocks, new_value)
    }

    mapped.append(more)
  }

  mapped
}

// Blocks don't say what their fold allowed, but it allowed at least what they have.
fn strictest_options<K, V>(blocks: [Block<K, V>]) -> Options {
  claim rules.keep_options(blocks, result)
  claim result.wide_exceptions == not rules.have_none_wide(blocks)
  claim every limit: Size {
    if rules.keep_limit(blocks, limit) { result.max_exceptions <= limit }
  }

  counts = blocks.map(block => block.exceptions.size + block.wide_exceptions.size)
  Options {
    max_exceptions: counts.max() else 0,
    wide_exceptions: blocks.any(block => not block.wide_exceptions.is_empty()),
  }
}

// Gives all of these blocks one value.
fn map_group<K: Key + Copy + Owned, V: Equal, W: Key + Copy + Owned>(
  group: [Block<K, V>],
  value: W,
  options: Options,
) -> List<Block<K, W>> {
  claim every block in result { block.value == value }
  claim have_same_tuples(result, group)
  claim if rules.are_as_folded(group) { rules.are_as_folded(result) }
  claim every allowed: Options {
    if rules.keep_options(group, allowed) { keep_either(result, allowed, options) }
  }

  kept = with_value(group, value)
  if group.all(block => block.value == group[0].value) { return kept }

  merged_or_refolded(kept, options)
}

// Takes blocks of one value, and returns them merged or a new fold of their tuples, whichever is
// shorter and keeps the rules. This doesn't call `fold_rows`, since checking the rules can be half
// of a fold's time, and only the blocks that are returned have to pass.
fn merged_or_refolded<K: Key + Copy + Owned, V: Key + Copy + Owned>(
  blocks: [Block<K, V>],
  options: Options,
) -> List<Block<K, V>> {
  claim rules.are_as_folded(result)
  claim have_same_tuples(result, blocks)
  claim every block in result {
    any other in blocks { other.value == block.value }
  }

  claim every allowed: Options {
    if rules.keep_options(blocks, allowed) { keep_either(result, allowed, options) }
  }

  claim if rules.are_sound(blocks) { rules.total_size(result) <= rules.total_size(blocks) }
  claim if fold_rows(expand(blocks), options) returns new_fold {
    rules.total_size(result) <= rules.total_size(new_fold)
  }

  values = values_of(blocks)
  folded = search.find_blocks(values, options)
  merged = merged_again(blocks)
  if length(merged) <= length(folded) and can_use_merged(merged, blocks, values) {
    proof no_new_values(merged, blocks, values)
    return merged
  }

  checks.enforce_rules(folded, values, options)
  proof no_new_values(folded, blocks, values)
  folded
}

fn merged_again<K: Key + Copy + Owned, V: Copy + Owned>(
  blocks: [Block<K, V>],
) -> List<Block<K, V>> {
  claim rules.total_size(result) <= rules.total_size(blocks)

  merged = remerging.remerge(blocks)
  if length(merged) > length(blocks) { panic("merging made the blocks longer") }
  merged
}

// Says whether the merged blocks keep the rules. They don't if an old exception takes out a tuple
// that now has its block's own value.
fn can_use_merged<K: Key + Copy + Owned, V: Key + Copy + Owned>(
  merged: [Block<K, V>],
  blocks: [Block<K, V>],
  values: Map<List<K>, V>,
) -> Bool {
  proved require rules.match_values(blocks, values)
  claim if rules.are_sound(blocks) { result }
  claim if result {
    rules.match_values(merged, values) and rules.are_as_folded(merged)
  }

  claim every allowed: Options {
    if result and rules.keep_options(blocks, allowed) { rules.keep_options(merged, allowed) }
  }

  own = strictest_options(blocks)
  if checks.first_fault(merged, values, own) is none { return true }

  // The old blocks have to be at fault too. Otherwise it's a bug in merging, which a new fold
  // would hide, with a result that may be longer than rule 12 allows.
  if checks.first_fault(blocks, values, own) is none | some(:unmerged) {
    panic("the merged blocks break a rule")
  }

  false
}

fn values_of<K: Key + Copy + Owned, V: Key + Copy + Owned>(
  blocks: [Block<K, V>],
) -> Map<List<K>, V> {
  claim rules.match_values(blocks, result)

  rows = expand(blocks)
  proof lemmas.rows_and_tuples(blocks, rows)
  input.values_by_tuple(rows) catch _ { panic("a fold's blocks all have the same number of keys") }
}

fn with_value<K: Key + Copy + Owned, V: Equal, W: Equal + Copy + Owned>(
  blocks: [Block<K, V>],
  value: W,
) -> List<Block<K, W>> {
  claim result.size == blocks.size and every i in 0..blocks.size {
    result[i].value == value and is_same_shape(result[i], blocks[i])
  }

  claim if rules.never_overlap(blocks) { rules.never_overlap(result) }
  claim if rules.never_repeat(blocks) { rules.never_repeat(result) }
  claim if rules.need_every_member(blocks) { rules.need_every_member(result) }

  blocks.map(block => Block {
    sets: block.sets,
    exceptions: block.exceptions,
    value,
    wide_exceptions: block.wide_exceptions,
  })
}
