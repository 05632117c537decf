// Checks a result against the rules. The search isn't proved to keep them, so it's free to change.
// Each of its results has to pass these checks, which are proved to refuse just the results that
// break a rule.

part checks/merged, checks/wide

import ../combos { Block, Options, WideException, is_combination }
import ./regions { Region }
import ./indexing { indexes }
import ./labels { Catalog }
import ./rules {
  are_all_needed, are_as_folded, are_fully_merged, are_sound, can_merge, has_proper_singles,
  has_no_repeats, has_proper_wide, is_part_of, has_no_exceptions, is_taken_out_only_by, is_wide,
  keep_options, match_values, never_overlap, never_repeat, same_members, takes_out_alone,
  takes_out_widely, uses, uses_its_members,
}
import ./sifting

// Each way in which blocks can break the rules.
pub table Fault | message: Text {
  not_allowed   | "a block has more exceptions than its options allow, or a wide one"
  bad_single    | "a block has an exception that it shouldn't"
  bad_wide      | "a block has a wide exception that it shouldn't"
  wrong_tuples  | "the blocks don't match the rows"
  unused_member | "a block has an unused member"
  unmerged      | "two blocks should have been merged"
}

// Panics unless the blocks stand for these tuples and values, and keep every rule.
pub fn enforce_rules<K: Key + Copy + Owned, V: Key + Copy + Owned>(
  blocks: [Block<K, V>],
  values: Map<List<K>, V>,
  options: Options,
) {
  claim match_values(blocks, values) and are_as_folded(blocks) and keep_options(blocks, options)

  if first_fault(blocks, values, options) is some(fault) { panic("{fault.message}") }
}

// The exceptions are checked first, since old blocks with new values often fail there, and that's
// found without listing their tuples. Merging is checked last, so `unmerged` means that nothing
// else is wrong.
pub fn first_fault<K: Key + Copy + Owned, V: Key + Copy + Owned>(
  blocks: [Block<K, V>],
  values: Map<List<K>, V>,
  options: Options,
) -> Fault? {
  spec keep_the_rest =
    match_values(blocks, values) and are_sound(blocks) and keep_options(blocks, options)

  claim (result is none) == (keep_the_rest and are_fully_merged(blocks))
  claim (result == :unmerged) == (keep_the_rest and not are_fully_merged(blocks))

  if not check_options(blocks, options) { return :not_allowed }
  if not check_single_exceptions(blocks, values) { return :bad_single }
  if not check_wide_exceptions(blocks, values) { return :bad_wide }
  if not check_tuples(blocks, values) { return :wrong_tuples }
  if not blocks.all(block => check_members(block)) { return :unused_member }
  if not check_merged(blocks) { return :unmerged }
  none
}

fn check_options<K, V>(blocks: [Block<K, V>], options: Options) -> Bool {
  claim result == keep_options(blocks, options)

  blocks.all(block => block.exceptions.size + block.wide_exceptions.size <= options.max_exceptions)
    and (options.wide_exceptions or blocks.all(block => block.wide_exceptions.is_empty()))
}

// Checks that each single exception takes out a combination of its own, which doesn't have its
// block's value.
fn check_single_exceptions<K: Key + Copy + Owned, V: Equal>(
  blocks: [Block<K, V>],
  values: Map<List<K>, V>,
) -> Bool {
  claim result == every block in blocks {
    has_proper_singles(block)
      and every tuple in block.exceptions { values.get(tuple) != block.value }
  }

  blocks.all(
    block => check_proper_singles(block)
      and block.exceptions.all(tuple => values.get(tuple) != block.value)
  )
}

fn check_proper_singles<K: Key + Copy + Owned, V>(block: Block<K, V>) -> Bool {
  claim result == has_proper_singles(block)

  if block.exceptions.is_empty() { return true }
  if block.exceptions.any(tuple => tuple.size != block.sets.size) { return false }

  for key, set in block.sets {
    members = Set.of(set)
    if not block.exceptions.all(tuple => members.has(tuple[key])) { return false }
  }

  var seen = Set<List<K>>()
  add_all_new(edit seen, block.exceptions)
}

// Checks that the blocks list each of these tuples once, with its value, and list no other.
fn check_tuples<K: Key + Copy + Owned, V: Equal>(
  blocks: [Block<K, V>],
  values: Map<List<K>, V>,
) -> Bool {
  claim result == (never_overlap(blocks) and never_repeat(blocks) and match_values(blocks, values))

  var listed = Set<List<K>>()
  for at, block in blocks {
    invariant every tuple: List<K> {
      listed.has(tuple) == any i in 0..at { blocks[i].has(tuple) }
    }

    invariant never_overlap(blocks[..at]) and never_repeat(blocks[..at])
    invariant every i in 0..at {
      every tuple: List<K> {
        if blocks[i].has(tuple) { values.get(tuple) == blocks[i].value }
      }
    }

    tuples = block.tuples()
    if tuples.any(tuple => values.get(tuple) != block.value) { return false }
    if not add_all_new(edit listed, tuples) { return false }
  }

  values.all((tuple, _) => listed.has(tuple))
}

// Checks that the block stands for some tuple, and that each of its members is in one.
fn check_members<K: Key + Copy + Owned, V>(block: Block<K, V>) -> Bool {
  claim result == uses_its_members(block)

  if not block.has_exceptions() {
    proof without_exceptions(block)
    return block.sets.all(set => not set.is_empty())
  }

  tuples = block.tuples()
  for key, set in block.sets {
    invariant every done in 0..key {
      every member in block.sets[done] { uses(block, done, member) }
    }

    used = Set.of(tuples.map(tuple => tuple[key]))
    prove every member: K { used.has(member) == uses(block, key, member) }
    if not set.all(member => used.has(member)) { return false }
  }

  not tuples.is_empty()
}

proof fn without_exceptions<K: Equal + Copy + Owned, V>(block: Block<K, V>) {
  require has_no_exceptions(block)
  claim uses_its_members(block) == every set in block.sets { not set.is_empty() }

  if every set in block.sets { not set.is_empty() } {
    first = block.sets.map(set => set[0])
    prove block.has(first)
    prove every key in 0..block.sets.size {
      every member in block.sets[key] { uses(block, key, member) }
    } by {
      prove block.has(first.with_item_at(key, member))
    }
  }
}

// Adds items to a set, and stops with false at one that's there already.
fn add_all_new<T: Key + Copy + Owned>(edit set: Set<T>, items: [T]) -> Bool {
  claim result == (has_no_repeats(items) and every item in items { not (old set).has(item) })

  claim if result {
    every item: T { set.has(item) == ((old set).has(item) or items.has(item)) }
  }

  for at, item in items {
    invariant every x: T { set.has(x) == ((old set).has(x) or items[..at].has(x)) }

    if not set.add(item) { return false }
  }

  true
}
