// The terms and lemmas that only the proofs in mapping.stet use.

part of combos

spec fn is_same_shape<K: Equal, V, W>(a: Block<K, V>, b: Block<K, W>) -> Bool {
  a.sets == b.sets and a.exceptions == b.exceptions and a.wide_exceptions == b.wide_exceptions
}

// The blocks have no more exceptions than the higher limit, and no wide ones unless either allows
// them.
spec fn keep_either<K, V>(blocks: [Block<K, V>], a: Options, b: Options) -> Bool {
  rules.keep_limit(blocks, max(a.max_exceptions, b.max_exceptions))
    and (a.wide_exceptions or b.wide_exceptions or rules.have_none_wide(blocks))
}

spec fn have_same_tuples<K: Equal, V, W>(a: [Block<K, V>], b: [Block<K, W>]) -> Bool {
  every tuple: List<K> {
    (any block in a { block.has(tuple) }) == any block in b { block.has(tuple) }
  }
}

// Each of the new block's tuples is in an old one, whose value became the new block's.
spec fn comes_from<K: Equal, V, W: Equal>(
  mapped: Block<K, W>,
  blocks: [Block<K, V>],
  new_value: fn(V) -> W,
) -> Bool {
  every tuple: List<K> {
    if mapped.has(tuple) {
      any block in blocks { block.has(tuple) and new_value(block.value) == mapped.value }
    }
  }
}

// Each of the old block's tuples is in a new one that has this value.
spec fn is_held_by<K: Equal, V, W: Equal>(
  block: Block<K, V>,
  mapped: [Block<K, W>],
  value: W,
) -> Bool {
  every tuple: List<K> {
    if block.has(tuple) {
      any holder in mapped { holder.has(tuple) and holder.value == value }
    }
  }
}

proof fn no_new_values<K: Key + Copy + Owned, V: Key + Copy + Owned>(
  made: [Block<K, V>],
  blocks: [Block<K, V>],
  values: Map<List<K>, V>,
) {
  require rules.match_values(made, values), rules.match_values(blocks, values)
  require rules.need_every_member(made)
  claim every block in made {
    any other in blocks { other.value == block.value }
  }
}

proof fn some_stay_folded<K: Key + Copy + Owned, V: Equal + Copy + Owned>(
  blocks: [Block<K, V>],
  is_chosen: fn(Block<K, V>) -> Bool,
) {
  require rules.are_as_folded(blocks)
  claim rules.are_as_folded(blocks.filter(is_chosen))
}

// New blocks with different values came from different old ones, so they can't overlap.
proof fn stay_folded_together<K: Key + Copy + Owned, V: Equal, W: Equal + Copy + Owned>(
  a: [Block<K, W>],
  b: [Block<K, W>],
  blocks: [Block<K, V>],
  new_value: fn(V) -> W,
) {
  require rules.are_as_folded(a), rules.are_as_folded(b), rules.never_overlap(blocks)
  require every block in a + b { comes_from(block, blocks, new_value) }
  require every x in a {
    every y in b { x.value != y.value }
  }

  claim rules.are_as_folded(a + b)
}
