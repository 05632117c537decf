// The two results that rules 5 and 10 compare a fold's with: the one without exceptions, and the
// one without wide exceptions. Only search.stet's claims use these, so none of them runs.
//
// A result is optional so that a proof can speak of several calls without having to show that each
// returns. It's none only if one doesn't.

import ../combos { Block, Options }
import ./groups { Groups }
import ./ids { Id, IdBlock }
import ./lemmas
import ./merging
import ./rules { all_have, is_each_shorter_or_same, is_shorter_or_same, total_size }
import ./search

// Rule 5. A length is at most the one without exceptions, and is just that if none are allowed.
pub spec fn is_no_longer(length: Int, without_exceptions: Int, options: Options) -> Bool {
  length <= without_exceptions and (options.max_exceptions > 0 or length == without_exceptions)
}

// The length that these values' blocks have with a limit of 0.
pub spec fn size_without_exceptions<V>(groups: [(V, List<List<Id>>)], max_orders: Size) -> Int {
  groups.sum(group => group_size_without_exceptions(group.1, max_orders))
}

pub spec fn group_size_without_exceptions(tuples: [List<Id>], max_orders: Size) -> Int {
  if tuples is [only] { return 1 + only.size }
  total_size(group_without_exceptions(tuples, max_orders) else [])
}

fn group_without_exceptions(tuples: [List<Id>], max_orders: Size) -> List<IdBlock>? {
  merging.follow_orders(tuples, max_orders).blocks(0)
}

// Rule 10, for the blocks of the first `count` values. Each value's are shorter than without wide
// exceptions, or the same, and they're all the same if those aren't allowed.
pub spec fn is_no_worse<K: Key + Copy + Owned, V: Key + Copy + Owned>(
  blocks: [Block<K, V>],
  groups: Groups<K, V>,
  count: Int,
  options: Options,
) -> Bool {
  match blocks_without_wide(groups, count, options.max_orders, options.max_exceptions) {
    some(without) =>
      (options.wide_exceptions or blocks == without) and is_each_shorter_or_same(blocks, without)
    none => options.wide_exceptions
  }
}

// The same, for one value's blocks.
pub spec fn is_value_no_worse<K: Key + Copy + Owned, V: Key + Copy + Owned>(
  blocks: [Block<K, V>],
  groups: Groups<K, V>,
  value: V,
  tuples: [List<Id>],
  options: Options,
) -> Bool {
  all_have(blocks, value)
    and match value_without_wide(
      groups, value, tuples, options.max_orders, options.max_exceptions,
    ) {
      some(without) => (options.wide_exceptions or blocks == without)
        and all_have(without, value)
        and is_shorter_or_same(blocks, without)
      none => options.wide_exceptions
    }
}

spec fn blocks_without_wide<K: Key + Copy + Owned, V: Key + Copy + Owned>(
  groups: Groups<K, V>,
  count: Int,
  max_orders: Size,
  max_exceptions: Size,
) -> List<Block<K, V>>? {
  if count <= 0 or count > groups.by_value.size { return [] }
  before = try blocks_without_wide(groups, count - 1, max_orders, max_exceptions)
  (value, tuples) = groups.by_value[count - 1]
  before + try value_without_wide(groups, value, tuples, max_orders, max_exceptions)
}

pub fn value_without_wide<K: Key + Copy + Owned, V: Key + Copy + Owned>(
  groups: Groups<K, V>,
  value: V,
  tuples: [List<Id>],
  max_orders: Size,
  max_exceptions: Size,
) -> List<Block<K, V>>? {
  claim if result is some(blocks) {
    total_size(blocks) == total_size(group_without_wide(tuples, max_orders, max_exceptions))
  }

  groups.decode(value, group_without_wide(tuples, max_orders, max_exceptions))
}

pub fn group_without_wide(
  tuples: [List<Id>],
  max_orders: Size,
  max_exceptions: Size,
) -> List<IdBlock> {
  if tuples is [only] { return [Block { sets: only.map(id => [id]), value: () }] }
  search.without_wide(tuples, merging.follow_orders(tuples, max_orders), max_exceptions)
}

// Rule 10 for one more value, if that value's own blocks keep it.
pub proof fn stays_no_worse<K: Key + Copy + Owned, V: Key + Copy + Owned>(
  found: [Block<K, V>],
  blocks: [Block<K, V>],
  groups: Groups<K, V>,
  at: Size,
  options: Options,
) {
  require at < groups.by_value.size, is_no_worse(found, groups, at, options)
  require is_value_no_worse(blocks, groups, groups.by_value[at].0, groups.by_value[at].1, options)
  claim is_no_worse(found + blocks, groups, at + 1, options)

  (value, tuples) = groups.by_value[at]
  if blocks_without_wide(groups, at, options.max_orders, options.max_exceptions) is some(before)
      and value_without_wide(groups, value, tuples, options.max_orders, options.max_exceptions)
        is some(without) {
    lemmas.stays_shorter(found, before, blocks, without, value)
  }
}
