// Checks a result against the rules. The search isn't proved to keep them, so it's free to change.
// Each of its results has to pass these checks, which are proved to refuse just the results that
// break a rule.

part checks/merged, checks/wide

import ../combos { Block, WideException, is_combination }
import ./gaps { Gap }
import ./labels { Catalog }
import ./rules {
  are_all_needed, are_fully_merged, can_merge, has_proper_singles, has_no_repeats, has_proper_wide,
  have_none_wide, is_part_of, has_no_exceptions, is_taken_out_only_by, is_wide, keep_limit,
  match_values, never_overlap, never_repeat, same_members, takes_out_alone, takes_out_widely, uses,
  uses_its_members,
}
import ./sifting

// Checks that the blocks list each of these tuples once, with its value, and list no other.
pub fn check_tuples<K: Key + Copy + Owned, V: Equal>(
  blocks: [Block<K, V>],
  values: Map<List<K>, V>,
) -> Bool {
  claim result == (never_overlap(blocks) and never_repeat(blocks) and match_values(blocks, values))

  var listed = Set<List<K>>()
  for at, block in blocks {
    invariant every tuple: List<K> {
      listed.has(tuple) == any i in 0..at { blocks[i].has(tuple) }
    }

    invariant never_overlap(blocks[..at]) and never_repeat(blocks[..at])
    invariant every i in 0..at {
      every tuple: List<K> {
        if blocks[i].has(tuple) { values.get(tuple) == blocks[i].value }
      }
    }

    tuples = block.tuples()
    if tuples.any(tuple => values.get(tuple) != block.value) { return false }
    if not add_all_new(edit listed, tuples) { return false }
  }

  values.all((tuple, _) => listed.has(tuple))
}

// Checks that each block's exceptions are within the limit, and that its single ones are all
// needed.
pub fn check_exceptions<K: Key + Copy + Owned, V: Equal>(
  blocks: [Block<K, V>],
  values: Map<List<K>, V>,
  max_exceptions: Size,
) -> Bool {
  claim result
    == (keep_limit(blocks, max_exceptions) and every block in blocks {
      has_proper_singles(block)
        and every tuple in block.exceptions { values.get(tuple) != block.value }
    })

  blocks.all(
    block => block.exceptions.size + block.wide_exceptions.size <= max_exceptions
      and check_holes(block)
      and block.exceptions.all(tuple => values.get(tuple) != block.value)
  )
}

fn check_holes<K: Key + Copy + Owned, V>(block: Block<K, V>) -> Bool {
  claim result == has_proper_singles(block)

  if block.exceptions.is_empty() { return true }
  if block.exceptions.any(tuple => tuple.size != block.sets.size) { return false }

  for key, set in block.sets {
    members = Set.of(set)
    if not block.exceptions.all(tuple => members.has(tuple[key])) { return false }
  }

  var seen = Set<List<K>>()
  add_all_new(edit seen, block.exceptions)
}

// Checks that the block stands for some tuple, and that each of its members is in one.
pub fn check_members<K: Key + Copy + Owned, V>(block: Block<K, V>) -> Bool {
  claim result == uses_its_members(block)

  if not block.has_exceptions() {
    proof without_exceptions(block)
    return block.sets.all(set => not set.is_empty())
  }

  tuples = block.tuples()
  for key, set in block.sets {
    invariant every done in 0..key {
      every member in block.sets[done] { uses(block, done, member) }
    }

    used = Set.of(tuples.map(tuple => tuple[key]))
    prove every member: K { used.has(member) == uses(block, key, member) }
    if not set.all(member => used.has(member)) { return false }
  }

  not tuples.is_empty()
}

proof fn without_exceptions<K: Equal + Copy + Owned, V>(block: Block<K, V>) {
  require has_no_exceptions(block)
  claim uses_its_members(block) == every set in block.sets { not set.is_empty() }

  if every set in block.sets { not set.is_empty() } {
    first = block.sets.map(set => set[0])
    prove block.has(first)
    prove every key in 0..block.sets.size {
      every member in block.sets[key] { uses(block, key, member) }
    } by {
      prove block.has(first.with_item_at(key, member))
    }
  }
}

// Adds items to a set, and stops with false at one that's there already.
fn add_all_new<T: Key + Copy + Owned>(edit set: Set<T>, items: [T]) -> Bool {
  claim result == (has_no_repeats(items) and every item in items { not (old set).has(item) })

  claim if result {
    every item: T { set.has(item) == ((old set).has(item) or items.has(item)) }
  }

  for at, item in items {
    invariant every x: T { set.has(x) == ((old set).has(x) or items[..at].has(x)) }

    if not set.add(item) { return false }
  }

  true
}
