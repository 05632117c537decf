// Looks for a short list of blocks that stands for some tuples and their values.
//
// There are two ways to make one block of several. To merge is to do it for blocks that differ
// along just one key, which needs no exception. To join is to do it for others, with exceptions for
// what they lack. A fold merges first (merging.stet), then joins with single exceptions
// (joining.stet), and then with wide ones (widening.stet). remerging.stet merges blocks that have
// got new values.

import ../combos { Block, Options }
import ./baselines
import ./groups { Groups }
import ./ids { Id, IdBlock }
import ./joining { Joiner }
import ./merging { Results }
import ./rules { is_shorter_or_same, total_size }
import ./widening

// How many steps each search for wide exceptions may take, for each key of a tuple or a block that
// merging has handled. So their time stays in proportion to the rest of the fold's.
const steps_per_key = 64

// The tuples have to be of one size.
pub fn find_blocks<K: Key + Copy + Owned, V: Key + Copy + Owned>(
  values: Map<List<K>, V>,
  options: Options,
) -> List<Block<K, V>> {
  spec given = Groups.of(values)
  spec baseline = baselines.size_without_exceptions(given.by_value, options.max_orders)

  claim baselines.is_no_longer(total_size(result), baseline, options)
  claim baselines.is_no_worse(result, given, given.by_value.size, options)

  groups = Groups.of(values)
  var found = List<Block<K, V>>()
  for at, group in groups.by_value {
    spec so_far = baselines.size_without_exceptions(groups.by_value[..at], options.max_orders)

    // The values that are done keep rule 5.
    invariant baselines.is_no_longer(total_size(found), so_far, options)

    // They keep rule 10 too.
    invariant baselines.is_no_worse(found, groups, at, options)

    (value, tuples) = group
    blocks = fold_value(groups, value, tuples, options)
    proof baselines.stays_no_worse(found, blocks, groups, at, options)
    found.append(blocks)
  }

  found
}

fn fold_value<K: Key + Copy + Owned, V: Key + Copy + Owned>(
  groups: Groups<K, V>,
  value: V,
  tuples: [List<Id>],
  options: Options,
) -> List<Block<K, V>> {
  spec baseline = baselines.group_size_without_exceptions(tuples, options.max_orders)

  claim baselines.is_no_longer(total_size(result), baseline, options)
  claim baselines.is_value_no_worse(result, groups, value, tuples, options)

  groups.decode(value, fold_group(tuples, options))
}

// Folds tuples that share a value.
fn fold_group(tuples: [List<Id>], options: Options) -> List<IdBlock> {
  spec baseline = baselines.group_size_without_exceptions(tuples, options.max_orders)
  spec without = baselines.group_without_wide(tuples, options.max_orders, options.max_exceptions)

  claim baselines.is_no_longer(total_size(result), baseline, options)
  claim is_shorter_or_same(result, without) and (options.wide_exceptions or result == without)

  if tuples is [only] { return [Block { sets: only.map(id => [id]), value: () }] }

  results = merging.follow_orders(tuples, options.max_orders)
  var shortest = without_wide(tuples, results, options.max_exceptions)
  if options.wide_exceptions and options.max_exceptions > 0 {
    offer(edit shortest, with_wide(tuples, results, options.max_exceptions, shortest))
  }

  shortest
}

// Joins the blocks of each order, with single exceptions, and returns the shortest result.
pub fn without_wide(tuples: [List<Id>], results: Results, max_exceptions: Size) -> List<IdBlock> {
  claim total_size(result) <= total_size(results.blocks(0))
  claim if max_exceptions == 0 { total_size(result) == total_size(results.blocks(0)) }

  // The best result without exceptions comes first and wins a tie, so they're only used to beat it.
  var shortest = results.blocks(0)
  if max_exceptions > 0 {
    joiner = Joiner.new(tuples, max_exceptions)
    for at in 0..results.count() { offer(edit shortest, joiner.join(results.blocks(at))) }
    if joiner.join_all(shortest) is some(block) { offer(edit shortest, [block]) }
  }

  shortest.sort_by(block => block.sets[..])
  shortest
}

// Tries one block for everything, and joins the blocks of the best result so far and of each order.
fn with_wide(
  tuples: [List<Id>],
  results: Results,
  max_exceptions: Size,
  take shortest: List<IdBlock>,
) -> List<IdBlock> {
  merged = results.blocks(0)
  if merged.size < 2 { return shortest }

  allowance = steps_per_key * tuples[0].size * (tuples.size + results.count() * merged.size)
  var steps = allowance
  shortest = widening.join(shortest, max_exceptions, edit steps)
  for at in 0..results.count() {
    if steps <= 0 { break }
    offer(edit shortest, widening.join(results.blocks(at), max_exceptions, edit steps))
  }

  steps = allowance
  if widening.as_one_block(merged, max_exceptions, edit steps) is some(block) {
    offer(edit shortest, [block])
  }

  shortest.sort_by(block => block.sets[..])
  shortest
}

fn offer(edit shortest: List<IdBlock>, take blocks: List<IdBlock>) {
  claim is_shorter_or_same(shortest, old shortest)

  if combos.length(blocks) < combos.length(shortest) { shortest = blocks }
}
