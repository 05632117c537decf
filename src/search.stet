// Looks for a short list of blocks that stands for some tuples and their values.

import ../combos { Block, Options }
import ./ids { Id, IdBlock, Numbering }
import ./joining { Joiner }
import ./merging { Results }
import ./rules { total_size }
import ./widening

// How many steps each search for wide exceptions may take, for each key of a tuple or a block that
// merging has handled. So their time stays in proportion to the rest of the fold's.
const steps_per_key = 80

// The tuples of each value. They're folded apart from the rest, so no block can mix two values.
type Groups<K: Key, V> { numbering: Numbering<K>, by_value: List<(V, List<List<Id>>)> }

// The tuples have to be of one size.
pub fn find_blocks<K: Key + Copy + Owned, V: Key + Copy + Owned>(
  values: Map<List<K>, V>,
  options: Options,
) -> List<Block<K, V>> {
  claim total_size(result) <= plain_size(values, options.max_orders)
  claim if options.max_exceptions == 0 {
    total_size(result) == plain_size(values, options.max_orders)
  }

  groups = Groups.of(values)
  var found = List<Block<K, V>>()
  for at, group in groups.by_value {
    spec plain = groups.by_value[..at].sum(done => plain_group_size(done.1, options.max_orders))

    invariant total_size(found) <= plain
    invariant if options.max_exceptions == 0 { total_size(found) == plain }

    (value, tuples) = group
    found.append(fold_group(tuples, options).map(block => groups.numbering.decode(block, value)))
  }

  found
}

fn Groups.of<K: Key + Copy + Owned, V: Key + Copy + Owned>(
  values: Map<List<K>, V>,
) -> Groups<K, V> {
  var numbering = Numbering<K>.new(), by_value = Map<V, List<List<Id>>>()
  for tuple, value in values {
    by_value.get_or_insert(value, []).push(numbering.encode(tuple))
  }

  Groups { numbering, by_value: by_value.into_list() }
}

// Folds tuples that share a value.
fn fold_group(tuples: [List<Id>], options: Options) -> List<IdBlock> {
  claim total_size(result) <= plain_group_size(tuples, options.max_orders)
  claim if options.max_exceptions == 0 {
    total_size(result) == plain_group_size(tuples, options.max_orders)
  }

  if tuples is [only] { return [Block { sets: only.map(id => [id]), value: () }] }

  results = merging.follow_orders(tuples, options.max_orders)
  var shortest = without_wide(tuples, results, options.max_exceptions)
  if options.wide_exceptions and options.max_exceptions > 0 {
    offer(edit shortest, with_wide(tuples, results, options.max_exceptions, shortest))
  }

  shortest
}

fn without_wide(tuples: [List<Id>], results: Results, max_exceptions: Size) -> List<IdBlock> {
  // The best result without exceptions comes first and wins a tie, so they're only used to beat it.
  var shortest = results.blocks(0)
  if max_exceptions > 0 {
    joiner = Joiner.new(tuples, max_exceptions)
    for at in 0..results.count() { offer(edit shortest, joiner.join(results.blocks(at))) }
    if joiner.join_all(shortest) is some(block) { offer(edit shortest, [block]) }
  }

  shortest.sort_by(block => block.sets[..])
  shortest
}

// Tries one block for everything, and joins the blocks of the best result so far and of each order.
fn with_wide(
  tuples: [List<Id>],
  results: Results,
  max_exceptions: Size,
  take shortest: List<IdBlock>,
) -> List<IdBlock> {
  plain = results.blocks(0)
  if plain.size < 2 { return shortest }

  allowance = steps_per_key * tuples[0].size * (tuples.size + results.count() * plain.size)
  var steps = allowance
  shortest = widening.join(shortest, max_exceptions, edit steps)
  for at in 0..results.count() {
    if steps <= 0 { break }
    offer(edit shortest, widening.join(results.blocks(at), max_exceptions, edit steps))
  }

  steps = allowance
  if widening.as_one_block(plain, max_exceptions, edit steps) is some(block) {
    offer(edit shortest, [block])
  }

  shortest.sort_by(block => block.sets[..])
  shortest
}

fn offer(edit shortest: List<IdBlock>, take blocks: List<IdBlock>) {
  claim total_size(shortest) <= total_size(old shortest)

  if combos.length(blocks) < combos.length(shortest) { shortest = blocks }
}

// The length of the result with a limit of 0, which is what rule 5 compares every other with.
spec fn plain_size<K: Key + Copy + Owned, V: Key + Copy + Owned>(
  values: Map<List<K>, V>,
  max_orders: Size,
) -> Int {
  Groups.of(values).by_value.sum(group => plain_group_size(group.1, max_orders))
}

spec fn plain_group_size(tuples: [List<Id>], max_orders: Size) -> Int {
  if tuples is [only] { return 1 + only.size }
  total_size(plain_blocks(tuples, max_orders) else [])
}

// Only claims call this. Its result is optional so that a proof can add up its calls, without
// having to show that each returns.
fn plain_blocks(tuples: [List<Id>], max_orders: Size) -> List<IdBlock>? {
  merging.follow_orders(tuples, max_orders).blocks(0)
}
