// The rules that every result keeps, as claims state them, with their numbers in NOTES.md. Nothing
// here runs. checks.stet has the code that tests a result against them.

import ../combos { Block, Options, Row, WideException, is_combination }

// The rules that can be read off the blocks alone, without the rows and the options of their fold.
pub spec fn are_as_folded<K: Key + Copy + Owned, V: Equal>(blocks: [Block<K, V>]) -> Bool {
  are_sound(blocks) and are_fully_merged(blocks)
}

// Those of them that blocks also keep while they're waiting to be merged.
pub spec fn are_sound<K: Key + Copy + Owned, V: Equal>(blocks: [Block<K, V>]) -> Bool {
  never_overlap(blocks)
    and never_repeat(blocks)
    and need_every_exception(blocks)
    and need_every_member(blocks)
}

// Rules 1 and 2. The blocks stand for these rows, with their values, and for nothing else.
pub spec fn stand_for<K: Equal, V: Equal>(blocks: [Block<K, V>], rows: [Row<K, V>]) -> Bool {
  every row: Row<K, V> {
    rows.has(row) == any block in blocks { block.has(row.keys) and block.value == row.value }
  }
}

// The same, for rows in a map. Each block's tuples have its value there, and each of the map's
// tuples is in a block.
pub spec fn match_values<K: Key, V: Equal>(blocks: [Block<K, V>], values: Map<List<K>, V>) -> Bool {
  (every block in blocks {
    every tuple: List<K> {
      if block.has(tuple) { values.get(tuple) == block.value }
    }
  })
    and every tuple, _ in values {
      any block in blocks { block.has(tuple) }
    }
}

// Rule 3. No tuple is in two blocks, even with different values.
pub spec fn never_overlap<K: Equal, V>(blocks: [Block<K, V>]) -> Bool {
  every j in 0..blocks.size {
    every i in 0..j {
      every tuple: List<K> { not (blocks[i].has(tuple) and blocks[j].has(tuple)) }
    }
  }
}

// Nor does a block list one twice.
pub spec fn never_repeat<K: Key + Copy + Owned, V>(blocks: [Block<K, V>]) -> Bool {
  every block in blocks {
    if block.tuples() returns tuples { has_no_repeats(tuples) }
  }
}

pub spec fn has_no_repeats<T: Equal>(items: [T]) -> Bool {
  every j in 0..items.size {
    every i in 0..j { items[i] != items[j] }
  }
}

// Rule 4. No two blocks without exceptions share a value and differ along just one key.
pub spec fn are_fully_merged<K: Equal, V: Equal>(blocks: [Block<K, V>]) -> Bool {
  every j in 0..blocks.size {
    every i in 0..j {
      every key in 0..blocks[j].sets.size { not can_merge(blocks[i], blocks[j], key) }
    }
  }
}

pub spec fn can_merge<K: Equal, V: Equal>(a: Block<K, V>, b: Block<K, V>, key: Int) -> Bool {
  has_no_exceptions(a)
    and has_no_exceptions(b)
    and a.value == b.value
    and a.sets.size == b.sets.size
    and every other in 0..a.sets.size { other == key or same_members(a.sets[other], b.sets[other]) }
}

pub spec fn has_no_exceptions<K, V>(block: Block<K, V>) -> Bool {
  block.exceptions.is_empty() and block.wide_exceptions.is_empty()
}

pub spec fn same_members<K: Equal>(a: [K], b: [K]) -> Bool {
  (every member in a { b.has(member) }) and every member in b { a.has(member) }
}

// The parts of rules 5 and 9 that say which exceptions the options allow.
pub spec fn keep_options<K, V>(blocks: [Block<K, V>], options: Options) -> Bool {
  keep_limit(blocks, options.max_exceptions) and (options.wide_exceptions or have_none_wide(blocks))
}

// No block has more exceptions than this, of both kinds together.
pub spec fn keep_limit<K, V>(blocks: [Block<K, V>], max_exceptions: Int) -> Bool {
  every block in blocks {
    block.exceptions.size + block.wide_exceptions.size <= max_exceptions
  }
}

pub spec fn have_none_wide<K, V>(blocks: [Block<K, V>]) -> Bool {
  every block in blocks { block.wide_exceptions.is_empty() }
}

// Rule 7. Each exception takes away a combination that its block would otherwise have, and no tuple
// that some block has with the same value. One that didn't would still excuse the block from being
// merged.
pub spec fn need_every_exception<K: Equal, V: Equal>(blocks: [Block<K, V>]) -> Bool {
  every block in blocks {
    has_proper_singles(block) and has_proper_wide(block) and every other in blocks {
      every tuple: List<K> {
        not (other.value == block.value and other.has(tuple) and takes_out(block, tuple))
      }
    }
  }
}

spec fn takes_out<K: Equal, V>(block: Block<K, V>, tuple: [K]) -> Bool {
  block.exceptions.any(exception => exception == tuple) or takes_out_widely(block, tuple)
}

pub spec fn takes_out_widely<K: Equal, V>(block: Block<K, V>, tuple: [K]) -> Bool {
  is_combination(block.sets, tuple) and any wide in block.wide_exceptions { wide.matches(tuple) }
}

// Each single exception is one of the block's combinations, and is listed once.
pub spec fn has_proper_singles<K: Equal, V>(block: Block<K, V>) -> Bool {
  has_no_repeats(block.exceptions) and every tuple in block.exceptions {
    tuple.size == block.sets.size and every key in 0..tuple.size { block.sets[key].has(tuple[key]) }
  }
}

// Each wide exception is truly wide, and no exception of either kind is covered by the others.
pub spec fn has_proper_wide<K: Equal, V>(block: Block<K, V>) -> Bool {
  (every wide in block.wide_exceptions { is_wide(wide, block.sets) }) and are_all_needed(block)
}

pub spec fn are_all_needed<K: Equal, V>(block: Block<K, V>) -> Bool {
  (every i in 0..block.wide_exceptions.size { takes_out_alone(block, i) })
    and every tuple in block.exceptions { not takes_out_widely(block, tuple) }
}

// Rule 9. For each key it's free, or names some but not all of the members, and it has two for some
// key.
pub spec fn is_wide<K: Equal>(wide: WideException<K>, sets: [List<K>]) -> Bool {
  wide.named.size == sets.size
    and (every key in 0..sets.size {
      if wide.named[key] is some(members) { is_part_of(members, sets[key]) }
    })
    and any key in 0..sets.size { (wide.named[key] else sets[key]).size >= 2 }
}

pub spec fn is_part_of<K: Equal>(members: [K], set: [K]) -> Bool {
  members.size > 0
    and has_no_repeats(members)
    and (every member in members { set.has(member) })
    and any member in set { not members.has(member) }
}

pub spec fn takes_out_alone<K: Equal, V>(block: Block<K, V>, i: Int) -> Bool {
  any tuple: List<K> { is_taken_out_only_by(block, i, tuple) }
}

pub spec fn is_taken_out_only_by<K: Equal, V>(block: Block<K, V>, i: Int, tuple: List<K>) -> Bool {
  is_combination(block.sets, tuple)
    and not block.exceptions.has(tuple)
    and every j in 0..block.wide_exceptions.size {
      block.wide_exceptions[j].matches(tuple) == (j == i)
    }
}

// Rule 8. Each block stands for some tuple, and each member of its sets is in one. So no block is
// excused from being merged by a member that's added, and then taken back by exceptions.
pub spec fn need_every_member<K: Equal, V>(blocks: [Block<K, V>]) -> Bool {
  every block in blocks { uses_its_members(block) }
}

pub spec fn uses_its_members<K: Equal, V>(block: Block<K, V>) -> Bool {
  (any tuple: List<K> { block.has(tuple) }) and every key in 0..block.sets.size {
    every member in block.sets[key] { uses(block, key, member) }
  }
}

pub spec fn uses<K: Equal, V>(block: Block<K, V>, key: Int, member: K) -> Bool {
  any tuple: List<K> {
    block.has(tuple) and 0 <= key < tuple.size and tuple[key] == member
  }
}

// What "shorter" measures, in exact arithmetic.
pub spec fn total_size<K, V>(blocks: [Block<K, V>]) -> Int {
  blocks.sum(block => written_size(block))
}

pub spec fn written_size<K, V>(block: Block<K, V>) -> Int {
  1
    + block.sets.sum(set => set.size)
    + block.exceptions.sum(tuple => tuple.size)
    + block.wide_exceptions.sum(wide => named_count(wide))
}

spec fn named_count<K>(wide: WideException<K>) -> Int {
  wide.named.sum(entry => if entry is some(members) { members.size } else { 0 })
}

// Rule 10. For each value, its blocks in `a` are shorter than those in `b`, or exactly the same.
pub spec fn is_each_shorter_or_same<K: Equal + Copy, V: Equal + Copy>(
  a: [Block<K, V>],
  b: [Block<K, V>],
) -> Bool {
  every value: V { is_shorter_or_same(of_value(a, value), of_value(b, value)) }
}

pub spec fn is_shorter_or_same<K: Equal, V: Equal>(a: [Block<K, V>], b: [Block<K, V>]) -> Bool {
  total_size(a) < total_size(b) or a == b
}

pub spec fn of_value<K: Copy, V: Equal + Copy>(blocks: [Block<K, V>], value: V) -> [Block<K, V>] {
  blocks.filter(block => block.value == value)
}

pub spec fn all_have<K, V: Equal>(blocks: [Block<K, V>], value: V) -> Bool {
  every block in blocks { block.value == value }
}
