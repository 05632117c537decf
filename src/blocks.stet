// What a block is, and which tuples it stands for.

part of combos

// A tuple of keys, and the value that goes with it.
pub data Row<K, V = ()> { keys: List<K>, value: V }

// Stands for every tuple that takes one member from each set, apart from what its exceptions of
// either kind take out. All of those tuples have the block's value.
pub data Block<K, V = ()> {
  sets: List<List<K>>,
  exceptions: List<List<K>> = [],
  value: V,
  wide_exceptions: List<WideException<K>> = [],
}

// Takes out every combination that matches on all the keys that it names. `named` has an entry for
// each key, which is the members that it names, or none if the key is free.
pub data WideException<K> { named: List<List<K>?> }

// Says whether the tuple has one of the named members, for each key that isn't free.
pub fn WideException.matches<K: Equal>(self, tuple: [K]) -> Bool {
  tuple.size == @named.size and every key in 0..tuple.size {
    if @named[key] is some(members) { members.has(tuple[key]) } else { true }
  }
}

// Counts the members that it names.
fn WideException.length(self) -> Int {
  @named.sum(entry => if entry is some(members) { members.size } else { 0 })
}

// Says whether the tuple is one of those that the block stands for.
pub fn Block.has<K: Equal, V>(self, tuple: [K]) -> Bool {
  is_combination(@sets, tuple)
    and not @exceptions.any(exception => exception == tuple)
    and not @wide_exceptions.any(wide => wide.matches(tuple))
}

internal fn Block.has_exceptions(self) -> Bool {
  not (@exceptions.is_empty() and @wide_exceptions.is_empty())
}

// Lists the tuples that the block stands for. The last key changes fastest.
pub fn Block.tuples<K: Key + Copy + Owned, V>(self) -> List<List<K>> {
  claim every tuple: List<K> { result.has(tuple) == @has(tuple) }

  kept_tuples(@sets, @exceptions, @wide_exceptions)
}

// This isn't given the value, so a proof can tell that a new value doesn't change the list.
fn kept_tuples<K: Key + Copy + Owned>(
  sets: [List<K>],
  exceptions: [List<K>],
  wide_exceptions: [WideException<K>],
) -> List<List<K>> {
  left_out = Set.of(exceptions)
  live = indexes(wide_exceptions.size).filter(i => wide_exceptions[i].named.size == sets.size)
  var tuples = sifting.kept_tails(sets, wide_exceptions, 0, live)
  tuples.retain(tuple => not left_out.has(tuple))
  tuples
}

// Counts one for the block itself, one for each member of a set, one for each key of a single
// exception, and one for each member that a wide exception names.
pub fn Block.length(self) -> Int {
  claim result == rules.written_size(self)

  1
    + @sets.sum(set => set.size)
    + @exceptions.sum(exception => exception.size)
    + @wide_exceptions.sum(wide => wide.length())
}

// Measures how much there is to write. This is what folding tries to make small.
pub fn length<K, V>(blocks: [Block<K, V>]) -> Int {
  claim result == rules.total_size(blocks)

  blocks.sum(block => block.length())
}

// Returns all the rows that the blocks stand for, a block at a time.
pub fn expand<K: Key + Copy + Owned, V: Equal + Copy + Owned>(
  blocks: [Block<K, V>],
) -> List<Row<K, V>> {
  claim every row: Row<K, V> {
    result.has(row) == any block in blocks { block.has(row.keys) and block.value == row.value }
  }

  claim if rules.never_overlap(blocks) and rules.never_repeat(blocks) {
    rules.has_no_repeats(result)
  }

  var rows = List<Row<K, V>>()
  for at, block in blocks {
    invariant every row: Row<K, V> {
      rows.has(row) == any done in blocks[..at] { done.has(row.keys) and done.value == row.value }
    }

    invariant if rules.never_overlap(blocks) and rules.never_repeat(blocks) {
      rules.has_no_repeats(rows)
    }

    rows.append(block.tuples().map(keys => Row { keys, value: block.value }))
  }

  rows
}

internal fn is_combination<K: Equal>(sets: [List<K>], tuple: [K]) -> Bool {
  tuple.size == sets.size and every key in 0..sets.size { sets[key].has(tuple[key]) }
}

// Returns none if there are too many to count.
internal fn combination_count<K>(sets: [List<K>]) -> Int? {
  var count = 1
  for set in sets { count = try count.checked_mul(set.size) }
  count
}

// Lists every way to take one member from each set.
internal fn combinations<K: Equal + Copy + Owned>(sets: [List<K>]) -> List<List<K>> {
  claim every tuple: List<K> { result.has(tuple) == is_combination(sets, tuple) }

  // Otherwise every prefix before an empty set would be listed, only to be dropped.
  if sets.any(set => set.is_empty()) { return [] }

  var tuples: List<List<K>> = [[]]
  for set in sets { tuples = extended(tuples, set) }

  tuples
}

// Follows each prefix with each member.
fn extended<K: Equal + Copy + Owned>(prefixes: [List<K>], members: [K]) -> List<List<K>> {
  claim every tuple: List<K> {
    result.has(tuple)
      == (tuple.size > 0
        and prefixes.has(tuple[..tuple.size - 1])
        and members.has(tuple[tuple.size - 1]))
  }

  var tuples = List<List<K>>()
  for prefix in prefixes {
    for member in members { tuples.push(prefix + [member]) }
  }

  tuples
}
