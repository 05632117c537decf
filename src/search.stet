// Looks for a short list of blocks that stands for some tuples and their values.

import ../combos { Block, Options }
import ./ids { Id, IdBlock, Numbering }
import ./joining { Joiner }
import ./merging { Results }
import ./rules { is_each_shorter_or_same, is_shorter_or_same, of_value, total_size }
import ./widening

// How many steps each search for wide exceptions may take, for each key of a tuple or a block that
// merging has handled. So their time stays in proportion to the rest of the fold's.
const steps_per_key = 64

// The tuples of each value. They're folded apart from the rest, so no block can mix two values.
type Groups<K: Key, V> { numbering: Numbering<K>, by_value: List<(V, List<List<Id>>)> }

// The tuples have to be of one size.
pub fn find_blocks<K: Key + Copy + Owned, V: Key + Copy + Owned>(
  values: Map<List<K>, V>,
  options: Options,
) -> List<Block<K, V>> {
  claim total_size(result) <= plain_size(values, options.max_orders)
  claim if options.max_exceptions == 0 {
    total_size(result) == plain_size(values, options.max_orders)
  }

  claim beats_narrow(result, Groups.of(values), Groups.of(values).by_value.size, options)

  groups = Groups.of(values)
  var found = List<Block<K, V>>()
  for at, group in groups.by_value {
    spec plain = groups.by_value[..at].sum(done => plain_group_size(done.1, options.max_orders))

    invariant total_size(found) <= plain
    invariant if options.max_exceptions == 0 { total_size(found) == plain }
    invariant beats_narrow(found, groups, at, options)

    (value, tuples) = group
    blocks = groups.fold(value, tuples, options)
    prove beats_narrow(found + blocks, groups, at + 1, options) by {
      if narrow_result(groups, at, options.max_orders, options.max_exceptions) is some(before)
          and groups.fold_narrowly(value, tuples, options.max_orders, options.max_exceptions)
            is some(narrow) {
        stays_shorter(found, before, blocks, narrow, value)
      }
    }

    found.append(blocks)
  }

  found
}

fn Groups.fold<K: Key + Copy + Owned, V: Key + Copy + Owned>(
  self,
  value: V,
  tuples: [List<Id>],
  options: Options,
) -> List<Block<K, V>> {
  spec plain = plain_group_size(tuples, options.max_orders)
  spec narrow = @fold_narrowly(value, tuples, options.max_orders, options.max_exceptions)

  claim total_size(result) <= plain
  claim if options.max_exceptions == 0 { total_size(result) == plain }
  claim all_have(result, value)
  claim options.wide_exceptions or narrow == result
  claim if narrow is some(blocks) {
    all_have(blocks, value) and is_shorter_or_same(result, blocks)
  }

  @decode(value, fold_group(tuples, options))
}

fn Groups.decode<K: Key + Copy + Owned, V: Key + Copy + Owned>(
  self,
  value: V,
  blocks: [IdBlock],
) -> List<Block<K, V>> {
  claim total_size(result) == total_size(blocks)
  claim all_have(result, value)

  blocks.map(block => @numbering.decode(block, value))
}

fn Groups.of<K: Key + Copy + Owned, V: Key + Copy + Owned>(
  values: Map<List<K>, V>,
) -> Groups<K, V> {
  var numbering = Numbering<K>.new(), by_value = Map<V, List<List<Id>>>()
  for tuple, value in values {
    by_value.get_or_insert(value, []).push(numbering.encode(tuple))
  }

  Groups { numbering, by_value: by_value.into_list() }
}

// Folds tuples that share a value.
fn fold_group(tuples: [List<Id>], options: Options) -> List<IdBlock> {
  claim total_size(result) <= plain_group_size(tuples, options.max_orders)
  claim if options.max_exceptions == 0 {
    total_size(result) == plain_group_size(tuples, options.max_orders)
  }

  claim is_shorter_or_same(result, narrow_group(tuples, options.max_orders, options.max_exceptions))
  claim options.wide_exceptions
    or result == narrow_group(tuples, options.max_orders, options.max_exceptions)

  if tuples is [only] { return [Block { sets: only.map(id => [id]), value: () }] }

  results = merging.follow_orders(tuples, options.max_orders)
  var shortest = without_wide(tuples, results, options.max_exceptions)
  if options.wide_exceptions and options.max_exceptions > 0 {
    offer(edit shortest, with_wide(tuples, results, options.max_exceptions, shortest))
  }

  shortest
}

fn without_wide(tuples: [List<Id>], results: Results, max_exceptions: Size) -> List<IdBlock> {
  // The best result without exceptions comes first and wins a tie, so they're only used to beat it.
  var shortest = results.blocks(0)
  if max_exceptions > 0 {
    joiner = Joiner.new(tuples, max_exceptions)
    for at in 0..results.count() { offer(edit shortest, joiner.join(results.blocks(at))) }
    if joiner.join_all(shortest) is some(block) { offer(edit shortest, [block]) }
  }

  shortest.sort_by(block => block.sets[..])
  shortest
}

// Tries one block for everything, and joins the blocks of the best result so far and of each order.
fn with_wide(
  tuples: [List<Id>],
  results: Results,
  max_exceptions: Size,
  take shortest: List<IdBlock>,
) -> List<IdBlock> {
  plain = results.blocks(0)
  if plain.size < 2 { return shortest }

  allowance = steps_per_key * tuples[0].size * (tuples.size + results.count() * plain.size)
  var steps = allowance
  shortest = widening.join(shortest, max_exceptions, edit steps)
  for at in 0..results.count() {
    if steps <= 0 { break }
    offer(edit shortest, widening.join(results.blocks(at), max_exceptions, edit steps))
  }

  steps = allowance
  if widening.as_one_block(plain, max_exceptions, edit steps) is some(block) {
    offer(edit shortest, [block])
  }

  shortest.sort_by(block => block.sets[..])
  shortest
}

fn offer(edit shortest: List<IdBlock>, take blocks: List<IdBlock>) {
  claim is_shorter_or_same(shortest, old shortest)

  if combos.length(blocks) < combos.length(shortest) { shortest = blocks }
}

// The length of the result with a limit of 0, which is what rule 5 compares every other with.
spec fn plain_size<K: Key + Copy + Owned, V: Key + Copy + Owned>(
  values: Map<List<K>, V>,
  max_orders: Size,
) -> Int {
  Groups.of(values).by_value.sum(group => plain_group_size(group.1, max_orders))
}

spec fn plain_group_size(tuples: [List<Id>], max_orders: Size) -> Int {
  if tuples is [only] { return 1 + only.size }
  total_size(plain_blocks(tuples, max_orders) else [])
}

// Only claims call this. Its result is optional so that a proof can add up its calls, without
// having to show that each returns.
fn plain_blocks(tuples: [List<Id>], max_orders: Size) -> List<IdBlock>? {
  merging.follow_orders(tuples, max_orders).blocks(0)
}

// Without wide exceptions, the blocks of the first `count` values are the narrow result. With them,
// each value's are shorter than its blocks there, or the same.
spec fn beats_narrow<K: Key + Copy + Owned, V: Key + Copy + Owned>(
  blocks: [Block<K, V>],
  groups: Groups<K, V>,
  count: Int,
  options: Options,
) -> Bool {
  match narrow_result(groups, count, options.max_orders, options.max_exceptions) {
    some(narrow) =>
      (options.wide_exceptions or blocks == narrow) and is_each_shorter_or_same(blocks, narrow)
    none => options.wide_exceptions
  }
}

// This is none only if a call doesn't return.
spec fn narrow_result<K: Key + Copy + Owned, V: Key + Copy + Owned>(
  groups: Groups<K, V>,
  count: Int,
  max_orders: Size,
  max_exceptions: Size,
) -> List<Block<K, V>>? {
  if count <= 0 or count > groups.by_value.size { return [] }
  before = try narrow_result(groups, count - 1, max_orders, max_exceptions)
  (value, tuples) = groups.by_value[count - 1]
  before + try groups.fold_narrowly(value, tuples, max_orders, max_exceptions)
}

// Only claims call these two. The first one's result is optional as `plain_blocks`'s is.
fn Groups.fold_narrowly<K: Key + Copy + Owned, V: Key + Copy + Owned>(
  self,
  value: V,
  tuples: [List<Id>],
  max_orders: Size,
  max_exceptions: Size,
) -> List<Block<K, V>>? {
  claim if result is some(blocks) {
    total_size(blocks) == total_size(narrow_group(tuples, max_orders, max_exceptions))
  }

  @decode(value, narrow_group(tuples, max_orders, max_exceptions))
}

fn narrow_group(tuples: [List<Id>], max_orders: Size, max_exceptions: Size) -> List<IdBlock> {
  if tuples is [only] { return [Block { sets: only.map(id => [id]), value: () }] }
  without_wide(tuples, merging.follow_orders(tuples, max_orders), max_exceptions)
}

spec fn all_have<K, V: Equal>(blocks: [Block<K, V>], value: V) -> Bool {
  every block in blocks { block.value == value }
}

// Adding blocks of one value to two results keeps each value's shorter or the same.
proof fn stays_shorter<K: Equal + Copy + Owned, V: Equal + Copy + Owned>(
  a: [Block<K, V>],
  b: [Block<K, V>],
  more_a: [Block<K, V>],
  more_b: [Block<K, V>],
  added: V,
) {
  require is_each_shorter_or_same(a, b), is_shorter_or_same(more_a, more_b)
  require all_have(more_a, added), all_have(more_b, added)
  claim is_each_shorter_or_same(a + more_a, b + more_b)

  prove every value: V {
    is_shorter_or_same(of_value(a + more_a, value), of_value(b + more_b, value))
  } by {
    if value == added {
      prove of_value(a + more_a, value) == of_value(a, value) + more_a
      prove of_value(b + more_b, value) == of_value(b, value) + more_b
    }
  }
}
