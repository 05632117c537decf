// The rules that every result keeps, and a check for each. The search isn't proved to keep them, so
// it's free to change. Each of its results has to pass these checks, which are proved to refuse
// just the results that break a rule.

import ../combos { Block, Row, WideException, is_combination }
import ./gaps { Gap }
import ./sifting

// The blocks stand for these rows, with their values, and for nothing else.
pub spec fn stand_for<K: Equal, V: Equal>(blocks: [Block<K, V>], rows: [Row<K, V>]) -> Bool {
  every row: Row<K, V> {
    rows.has(row) == any block in blocks { block.has(row.keys) and block.value == row.value }
  }
}

// No tuple is in two blocks, even with different values.
pub spec fn never_overlap<K: Equal, V>(blocks: [Block<K, V>]) -> Bool {
  every j in 0..blocks.size {
    every i in 0..j {
      every tuple: List<K> { not (blocks[i].has(tuple) and blocks[j].has(tuple)) }
    }
  }
}

// No block lists a tuple twice.
pub spec fn never_repeat<K: Key + Copy + Owned, V>(blocks: [Block<K, V>]) -> Bool {
  every block in blocks {
    if block.tuples() returns tuples { has_no_repeats(tuples) }
  }
}

pub spec fn has_no_repeats<T: Equal>(items: [T]) -> Bool {
  every j in 0..items.size {
    every i in 0..j { items[i] != items[j] }
  }
}

// No two blocks without exceptions share a value and differ along just one key.
pub spec fn are_fully_merged<K: Equal, V: Equal>(blocks: [Block<K, V>]) -> Bool {
  every j in 0..blocks.size {
    every i in 0..j {
      every key in 0..blocks[j].sets.size { not can_merge(blocks[i], blocks[j], key) }
    }
  }
}

spec fn can_merge<K: Equal, V: Equal>(a: Block<K, V>, b: Block<K, V>, key: Int) -> Bool {
  is_plain(a)
    and is_plain(b)
    and a.value == b.value
    and a.sets.size == b.sets.size
    and every other in 0..a.sets.size { other == key or same_members(a.sets[other], b.sets[other]) }
}

spec fn is_plain<K, V>(block: Block<K, V>) -> Bool {
  block.exceptions.is_empty() and block.wide_exceptions.is_empty()
}

spec fn same_members<K: Equal>(a: [K], b: [K]) -> Bool {
  (every member in a { b.has(member) }) and every member in b { a.has(member) }
}

// What "shorter" measures, in exact arithmetic.
pub spec fn total_size<K, V>(blocks: [Block<K, V>]) -> Int {
  blocks.sum(block => written_size(block))
}

pub spec fn written_size<K, V>(block: Block<K, V>) -> Int {
  1
    + block.sets.sum(set => set.size)
    + block.exceptions.sum(tuple => tuple.size)
    + block.wide_exceptions.sum(wide => named_count(wide))
}

spec fn named_count<K>(wide: WideException<K>) -> Int {
  wide.named.sum(entry => if entry is some(members) { members.size } else { 0 })
}

// For each value, its blocks in `a` are shorter than those in `b`, or exactly the same.
pub spec fn is_each_shorter_or_same<K: Equal + Copy, V: Equal + Copy>(
  a: [Block<K, V>],
  b: [Block<K, V>],
) -> Bool {
  every value: V { is_shorter_or_same(of_value(a, value), of_value(b, value)) }
}

pub spec fn is_shorter_or_same<K: Equal, V: Equal>(a: [Block<K, V>], b: [Block<K, V>]) -> Bool {
  total_size(a) < total_size(b) or a == b
}

pub spec fn of_value<K: Copy, V: Equal + Copy>(blocks: [Block<K, V>], value: V) -> [Block<K, V>] {
  blocks.filter(block => block.value == value)
}

// No block has more exceptions than this, of both kinds together.
pub spec fn keep_limit<K, V>(blocks: [Block<K, V>], max_exceptions: Int) -> Bool {
  every block in blocks {
    block.exceptions.size + block.wide_exceptions.size <= max_exceptions
  }
}

pub spec fn have_none_wide<K, V>(blocks: [Block<K, V>]) -> Bool {
  every block in blocks { block.wide_exceptions.is_empty() }
}

// Each exception takes away a combination that its block would otherwise have, and no row with the
// block's value. One that didn't would still excuse the block from being merged.
pub spec fn need_every_exception<K: Equal, V: Equal>(
  blocks: [Block<K, V>],
  rows: [Row<K, V>],
) -> Bool {
  every block in blocks {
    has_distinct_holes(block) and has_proper_wide(block) and every row in rows {
      not (row.value == block.value and takes_out(block, row.keys))
    }
  }
}

spec fn takes_out<K: Equal, V>(block: Block<K, V>, tuple: [K]) -> Bool {
  block.exceptions.any(exception => exception == tuple) or takes_out_widely(block, tuple)
}

spec fn takes_out_widely<K: Equal, V>(block: Block<K, V>, tuple: [K]) -> Bool {
  is_combination(block.sets, tuple) and any wide in block.wide_exceptions { wide.matches(tuple) }
}

// Each wide exception is truly wide, and no exception of either kind is covered by the others.
spec fn has_proper_wide<K: Equal, V>(block: Block<K, V>) -> Bool {
  (every wide in block.wide_exceptions { is_wide(wide, block.sets) }) and are_all_needed(block)
}

spec fn are_all_needed<K: Equal, V>(block: Block<K, V>) -> Bool {
  (every i in 0..block.wide_exceptions.size { takes_out_alone(block, i) })
    and every tuple in block.exceptions { not takes_out_widely(block, tuple) }
}

// For each key it's free, or names some but not all of the members, and it has two for some key.
spec fn is_wide<K: Equal>(wide: WideException<K>, sets: [List<K>]) -> Bool {
  wide.named.size == sets.size
    and (every key in 0..sets.size {
      if wide.named[key] is some(members) { is_part_of(members, sets[key]) }
    })
    and any key in 0..sets.size { (wide.named[key] else sets[key]).size >= 2 }
}

spec fn is_part_of<K: Equal>(members: [K], set: [K]) -> Bool {
  members.size > 0
    and has_no_repeats(members)
    and (every member in members { set.has(member) })
    and any member in set { not members.has(member) }
}

spec fn takes_out_alone<K: Equal, V>(block: Block<K, V>, i: Int) -> Bool {
  any tuple: List<K> { is_taken_out_only_by(block, i, tuple) }
}

spec fn is_taken_out_only_by<K: Equal, V>(block: Block<K, V>, i: Int, tuple: List<K>) -> Bool {
  is_combination(block.sets, tuple)
    and not block.exceptions.has(tuple)
    and every j in 0..block.wide_exceptions.size {
      block.wide_exceptions[j].matches(tuple) == (j == i)
    }
}

spec fn has_distinct_holes<K: Equal, V>(block: Block<K, V>) -> Bool {
  has_no_repeats(block.exceptions) and every tuple in block.exceptions {
    tuple.size == block.sets.size and every key in 0..tuple.size { block.sets[key].has(tuple[key]) }
  }
}

// Each block stands for some tuple, and each member of its sets is in one. So no block is excused
// from being merged by a member that's added, and then taken back by exceptions.
pub spec fn need_every_member<K: Equal, V>(blocks: [Block<K, V>]) -> Bool {
  every block in blocks { uses_its_members(block) }
}

spec fn uses_its_members<K: Equal, V>(block: Block<K, V>) -> Bool {
  (any tuple: List<K> { block.has(tuple) }) and every key in 0..block.sets.size {
    every member in block.sets[key] { uses(block, key, member) }
  }
}

spec fn uses<K: Equal, V>(block: Block<K, V>, key: Int, member: K) -> Bool {
  any tuple: List<K> {
    block.has(tuple) and 0 <= key < tuple.size and tuple[key] == member
  }
}

// The rules that can be read off the blocks alone, without the rows and the options of their fold.
pub spec fn are_as_folded<K: Key + Copy + Owned, V: Equal>(blocks: [Block<K, V>]) -> Bool {
  never_overlap(blocks)
    and never_repeat(blocks)
    and are_fully_merged(blocks)
    and need_their_exceptions(blocks)
    and need_every_member(blocks)
}

// `need_every_exception`, for the rows that the blocks themselves stand for.
pub spec fn need_their_exceptions<K: Equal, V: Equal>(blocks: [Block<K, V>]) -> Bool {
  every block in blocks {
    has_distinct_holes(block) and has_proper_wide(block) and every other in blocks {
      every tuple: List<K> {
        not (other.value == block.value and other.has(tuple) and takes_out(block, tuple))
      }
    }
  }
}

// Says what `stand_for` does from each side, so that a proof needn't think of a Row to try.
pub proof fn rows_and_tuples<K: Equal + Copy + Owned, V: Equal + Copy + Owned>(
  blocks: [Block<K, V>],
  rows: [Row<K, V>],
) {
  require stand_for(blocks, rows)
  claim every row in rows {
    any block in blocks { block.has(row.keys) and block.value == row.value }
  }

  claim every block in blocks {
    every keys: List<K> {
      if block.has(keys) {
        any row in rows { row.keys == keys and row.value == block.value }
      }
    }
  } by {
    prove rows.has(Row { keys, value: block.value }) or not block.has(keys)
  }

  claim need_their_exceptions(blocks) == need_every_exception(blocks, rows)
}

// Checks that the block stands for some tuple, and that each of its members is in one.
pub fn check_members<K: Key + Copy + Owned, V>(block: Block<K, V>) -> Bool {
  claim result == uses_its_members(block)

  if not block.has_exceptions() {
    proof without_exceptions(block)
    return block.sets.all(set => not set.is_empty())
  }

  tuples = block.tuples()
  for key, set in block.sets {
    invariant every done in 0..key {
      every member in block.sets[done] { uses(block, done, member) }
    }

    used = Set.of(tuples.map(tuple => tuple[key]))
    prove every member: K { used.has(member) == uses(block, key, member) }
    if not set.all(member => used.has(member)) { return false }
  }

  not tuples.is_empty()
}

proof fn without_exceptions<K: Equal + Copy + Owned, V>(block: Block<K, V>) {
  require is_plain(block)
  claim uses_its_members(block) == every set in block.sets { not set.is_empty() }

  if every set in block.sets { not set.is_empty() } {
    first = block.sets.map(set => set[0])
    prove block.has(first)
    prove every key in 0..block.sets.size {
      every member in block.sets[key] { uses(block, key, member) }
    } by {
      prove block.has(first.with_item_at(key, member))
    }
  }
}

// Checks that each block's exceptions are within the limit, and that its single ones are all
// needed.
pub fn check_exceptions<K: Key + Copy + Owned, V: Equal>(
  blocks: [Block<K, V>],
  values: Map<List<K>, V>,
  max_exceptions: Size,
) -> Bool {
  claim result
    == (keep_limit(blocks, max_exceptions) and every block in blocks {
      has_distinct_holes(block)
        and every tuple in block.exceptions { values.get(tuple) != block.value }
    })

  blocks.all(
    block => block.exceptions.size + block.wide_exceptions.size <= max_exceptions
      and check_holes(block)
      and block.exceptions.all(tuple => values.get(tuple) != block.value)
  )
}

fn check_holes<K: Key + Copy + Owned, V>(block: Block<K, V>) -> Bool {
  claim result == has_distinct_holes(block)

  if block.exceptions.is_empty() { return true }
  if block.exceptions.any(tuple => tuple.size != block.sets.size) { return false }

  for key, set in block.sets {
    members = Set.of(set)
    if not block.exceptions.all(tuple => members.has(tuple[key])) { return false }
  }

  var seen = Set<List<K>>()
  add_all_new(edit seen, block.exceptions)
}

// Checks the blocks' wide exceptions. Their single ones have to have passed their own check.
pub fn check_all_wide<K: Key + Copy + Owned, V: Key + Copy + Owned>(
  blocks: [Block<K, V>],
  values: Map<List<K>, V>,
  are_allowed: Bool,
) -> Bool {
  proved require every block in blocks { has_distinct_holes(block) }
  claim result
    == ((are_allowed or have_none_wide(blocks))
      and every block in blocks { has_proper_wide(block) and spares_own_value(block, values) })

  blocks.all(block => block.wide_exceptions.is_empty() or (are_allowed and check_wide(block)))
    and check_own_values(blocks, values)
}

fn check_wide<K: Key + Copy + Owned, V>(block: Block<K, V>) -> Bool {
  proved require has_distinct_holes(block)
  claim result == has_proper_wide(block)

  members = block.sets.map(set => Set.of(set))
  block.wide_exceptions.all(wide => check_shape(wide, block.sets, members))
    and check_overlaps(block)
}

spec fn spares_own_value<K: Key, V: Equal>(block: Block<K, V>, values: Map<List<K>, V>) -> Bool {
  every tuple, value in values { value != block.value or not takes_out_widely(block, tuple) }
}

// `members` has each of the sets again, to look things up in.
spec fn are_members_of<K: Key>(members: [Set<K>], sets: [List<K>]) -> Bool {
  members.size == sets.size and every key in 0..sets.size {
    every member: K { members[key].has(member) == sets[key].has(member) }
  }
}

fn check_shape<K: Key + Copy + Owned>(
  wide: WideException<K>,
  sets: [List<K>],
  members: [Set<K>],
) -> Bool {
  proved require are_members_of(members, sets)
  claim result == is_wide(wide, sets)

  if wide.named.size != sets.size { return false }
  for key, entry in wide.named {
    invariant every done in 0..key {
      if wide.named[done] is some(named) { is_part_of(named, sets[done]) }
    }

    named = entry else continue
    var seen = Set<K>()
    if named.is_empty() or not add_all_new(edit seen, named) { return false }
    if not named.all(member => members[key].has(member)) { return false }
    if sets[key].all(member => seen.has(member)) { return false }
  }

  any key in 0..sets.size { (wide.named[key] else sets[key]).size >= 2 }
}

// Checks that each exception, of either kind, takes out something that no other does.
fn check_overlaps<K: Key + Copy + Owned, V>(block: Block<K, V>) -> Bool {
  proved require has_distinct_holes(block)
  proved require every wide in block.wide_exceptions { wide.named.size == block.sets.size }
  claim result == are_all_needed(block)

  all = as_all_wide(block)
  indexes = List.filled_by(all.size, i => Int(i))
  needed = sifting.lone_matches(block.sets, all, 0, indexes)
  spec count = block.wide_exceptions.size
  prove every j in 0..all.size { indexes[j] == j and indexes.has(j) }
  prove every tuple in block.exceptions {
    any j in indexes { j >= count and sifting.matches_tail(all, j, 0, tuple) }
  } by {
    if block.exceptions.find(tuple) is some(at) {
      prove indexes.has(count + at) and sifting.matches_tail(all, count + at, 0, tuple)
    }
  }

  prove every i in 0..count {
    every tuple: List<K> {
      sifting.is_lone_match(block.sets, all, 0, indexes, i, tuple)
        == is_taken_out_only_by(block, i, tuple)
    }
  }

  prove every i in 0..count { needed.has(i) == takes_out_alone(block, i) }
  prove every at in 0..block.exceptions.size {
    needed.has(count + at) == not takes_out_widely(block, block.exceptions[at])
  } by {
    prove every tuple: List<K> {
      sifting.is_lone_match(block.sets, all, 0, indexes, count + at, tuple)
        == (tuple == block.exceptions[at] and not takes_out_widely(block, tuple))
    }
  }

  indexes.all(i => needed.has(i))
}

// Lists a block's wide exceptions, and then its single ones in the same form.
fn as_all_wide<K: Equal + Copy + Owned, V>(block: Block<K, V>) -> List<WideException<K>> {
  spec count = block.wide_exceptions.size
  claim result.size == count + block.exceptions.size
  claim every i in 0..result.size {
    result[i].named.size
      == if i < count {
        block.wide_exceptions[i].named.size
      } else {
        block.exceptions[i - count].size
      }
  }

  claim every i in 0..count {
    every tuple: List<K> {
      sifting.matches_tail(result, i, 0, tuple) == block.wide_exceptions[i].matches(tuple)
    }
  }

  claim every at in 0..block.exceptions.size {
    every tuple: List<K> {
      sifting.matches_tail(result, count + at, 0, tuple) == (tuple == block.exceptions[at])
    }
  }

  block.wide_exceptions
    + block.exceptions.map(tuple => WideException<K> { named: tuple.map(member => [member]) })
}

// Checks that no wide exception takes out a tuple that has its block's value. A value's blocks are
// checked together, since going through its tuples for each of them would take quadratic time.
fn check_own_values<K: Key + Copy + Owned, V: Key + Copy + Owned>(
  blocks: [Block<K, V>],
  values: Map<List<K>, V>,
) -> Bool {
  proved require every block in blocks {
    every wide in block.wide_exceptions { is_wide(wide, block.sets) }
  }

  claim result == every block in blocks { spares_own_value(block, values) }

  wide_blocks = blocks.filter(block => not block.wide_exceptions.is_empty())
  if wide_blocks.is_empty() { return true }

  tuples = tuples_by_value(values)
  groups = wide_blocks.group_by(block => block.value)
  prove every block in blocks {
    block.wide_exceptions.is_empty() or (wide_blocks.has(block) and groups.has(block.value))
  }

  for value, group in groups {
    invariant every block in blocks { _rest.has(block.value) or spares_own_value(block, values) }

    prove group == wide_blocks.filter(block => block.value == value)
    prove every block in group { blocks.has(block) and block.value == value }

    if tuples.get(value) is some(own) and take_out_any(group, own) { return false }
  }

  true
}

fn tuples_by_value<K: Key + Copy + Owned, V: Key + Copy + Owned>(
  values: Map<List<K>, V>,
) -> Map<V, List<List<K>>> {
  claim every value, tuples in result {
    every tuple in tuples { values.get(tuple) == value }
  }

  claim every tuple, value in values { result.get(value) is some(tuples) and tuples.has(tuple) }

  var by_value = Map<V, List<List<K>>>()
  for tuple, value in values { by_value.get_or_insert(value, []).push(tuple) }
  by_value
}

fn take_out_any<K: Key + Copy + Owned, V>(blocks: [Block<K, V>], tuples: [List<K>]) -> Bool {
  proved require every block in blocks {
    every wide in block.wide_exceptions { is_wide(wide, block.sets) }
  }

  claim result == any block in blocks {
    any tuple in tuples { takes_out_widely(block, tuple) }
  }

  var all = List<Gap<K>>()
  for at, block in blocks {
    invariant every tuple: List<K> {
      (any gap in all { is_combination(gap, tuple) })
        == any done in blocks[..at] { takes_out_widely(done, tuple) }
    }

    all.append(gaps_of(block))
  }

  gaps.have_any(all, tuples)
}

fn gaps_of<K: Equal + Copy + Owned, V>(block: Block<K, V>) -> List<Gap<K>> {
  proved require every wide in block.wide_exceptions { is_wide(wide, block.sets) }
  claim every tuple: List<K> {
    (any gap in result { is_combination(gap, tuple) }) == takes_out_widely(block, tuple)
  }

  block.wide_exceptions.map(wide => gap_of(wide, block.sets))
}

fn gap_of<K: Equal + Copy + Owned>(wide: WideException<K>, sets: [List<K>]) -> Gap<K> {
  proved require is_wide(wide, sets)
  claim every tuple: List<K> {
    is_combination(result, tuple) == (is_combination(sets, tuple) and wide.matches(tuple))
  }

  List.filled_by(sets.size, key => wide.named[key] else sets[key])
}

// Checks that the blocks list each of these tuples once, with its value, and list no other.
pub fn check_tuples<K: Key + Copy + Owned, V: Equal>(
  blocks: [Block<K, V>],
  values: Map<List<K>, V>,
) -> Bool {
  claim result == (never_overlap(blocks) and never_repeat(blocks) and match_values(blocks, values))

  var listed = Set<List<K>>()
  for at, block in blocks {
    invariant every tuple: List<K> {
      listed.has(tuple) == any i in 0..at { blocks[i].has(tuple) }
    }

    invariant never_overlap(blocks[..at]) and never_repeat(blocks[..at])
    invariant every i in 0..at {
      every tuple: List<K> {
        if blocks[i].has(tuple) { values.get(tuple) == blocks[i].value }
      }
    }

    tuples = block.tuples()
    if tuples.any(tuple => values.get(tuple) != block.value) { return false }
    if not add_all_new(edit listed, tuples) { return false }
  }

  values.all((tuple, _) => listed.has(tuple))
}

// Each block's tuples have its value in the map, and each of the map's tuples is in a block.
pub spec fn match_values<K: Key, V: Equal>(blocks: [Block<K, V>], values: Map<List<K>, V>) -> Bool {
  (every block in blocks {
    every tuple: List<K> {
      if block.has(tuple) { values.get(tuple) == block.value }
    }
  })
    and every tuple, _ in values {
      any block in blocks { block.has(tuple) }
    }
}

// Adds items to a set, and stops with false at one that's there already.
fn add_all_new<T: Key + Copy + Owned>(edit set: Set<T>, items: [T]) -> Bool {
  claim result == (has_no_repeats(items) and every item in items { not (old set).has(item) })

  claim if result {
    every item: T { set.has(item) == ((old set).has(item) or items.has(item)) }
  }

  for at, item in items {
    invariant every x: T { set.has(x) == ((old set).has(x) or items[..at].has(x)) }

    if not set.add(item) { return false }
  }

  true
}

// Checks that no two blocks could be merged. Comparing every pair would be slow, so this gives each
// set a label, and looks for two blocks whose labels are the same when one key is left out.
pub fn check_merged<K: Key + Copy + Owned, V: Key + Copy + Owned>(blocks: [Block<K, V>]) -> Bool {
  claim result == are_fully_merged(blocks)

  catalog = Catalog.of_blocks(blocks)
  labels = blocks.map(block => block.sets.map(set => catalog.label(set)))
  prove every j in 0..blocks.size {
    every i in 0..j {
      every k in 0..min(blocks[i].sets.size, blocks[j].sets.size) {
        same_members(blocks[i].sets[k], blocks[j].sets[k]) == (labels[i][k] == labels[j][k])
      }
    }
  } by {
    same_label(catalog, blocks[i].sets[k], blocks[j].sets[k])
  }

  key_count = blocks.map(block => block.sets.size).max() else return true
  for key in 0..key_count {
    if not check_merged_along(key, blocks, labels) { return false }
  }

  true
}

fn check_merged_along<K: Equal, V: Key + Copy + Owned>(
  key: Size,
  blocks: [Block<K, V>],
  labels: [List<Int?>],
) -> Bool {
  proved require labels.size == blocks.size
  proved require every i in 0..blocks.size { labels[i].size == blocks[i].sets.size }
  proved require every j in 0..blocks.size {
    every i in 0..j {
      every k in 0..min(blocks[i].sets.size, blocks[j].sets.size) {
        same_members(blocks[i].sets[k], blocks[j].sets[k]) == (labels[i][k] == labels[j][k])
      }
    }
  }

  claim result == every j in 0..blocks.size {
    every i in 0..j {
      key >= blocks[j].sets.size or not can_merge(blocks[i], blocks[j], key)
    }
  }

  var seen = Set<(V, List<Int?>)>()
  for at, block in blocks {
    invariant every i in 0..at {
      if is_plain(blocks[i]) and key < blocks[i].sets.size {
        seen.has((blocks[i].value, without_label(labels[i], key)))
      }
    }

    invariant every entry in seen {
      any i in 0..at {
        is_plain(blocks[i])
          and key < blocks[i].sets.size
          and entry == (blocks[i].value, without_label(labels[i], key))
      }
    }

    invariant every j in 0..at {
      every i in 0..j {
        key >= blocks[j].sets.size or not can_merge(blocks[i], blocks[j], key)
      }
    }

    if block.has_exceptions() or key >= block.sets.size { continue }
    others = without_label(labels[at], key)

    if not seen.put((block.value, others)) { return false }
  }

  true
}

fn without_label(labels: [Int?], key: Size) -> List<Int?> {
  var others = copy labels
  others[key] = none
  others
}

// Labels sets by their members, whatever order those are in.
type Catalog<K: Key> { members: Set<K>, spellings: Set<List<Int>> }

fn Catalog.of_blocks<K: Key + Copy + Owned, V>(blocks: [Block<K, V>]) -> Catalog<K> {
  claim every block in blocks {
    every set in block.sets { result.knows(set) }
  }

  var members = Set<K>()
  for at, block in blocks {
    for set in block.sets {
      invariant every done in blocks[..at] { has_members(members, done.sets) }

      members.extend(set)
    }
  }

  var spellings = Set<List<Int>>()
  for at, block in blocks {
    for key, set in block.sets {
      invariant every done in blocks[..at] {
        every other in done.sets { spellings.has(spelling(other, members)) }
      }

      invariant every other in block.sets[..key] { spellings.has(spelling(other, members)) }

      spellings.put(spelling(set, members))
    }
  }

  Catalog { members, spellings }
}

spec fn has_members<K: Key>(members: Set<K>, sets: [List<K>]) -> Bool {
  every set in sets {
    every member in set { members.has(member) }
  }
}

spec fn Catalog.knows(self, set: [K]) -> Bool {
  (every member in set { @members.has(member) }) and @spellings.has(spelling(set, @members))
}

fn Catalog.label(self, set: [K]) -> Int? { @spellings.position(spelling(set, @members)) }

fn spelling<K: Key>(set: [K], members: Set<K>) -> List<Int> {
  claim every j in 0..result.size {
    every i in 0..j { result[i] < result[j] }
  }

  claim every n in result {
    any member in set { members.position(member) == n }
  }

  claim every member in set {
    if members.position(member) is some(n) { result.has(n) }
  }

  var positions = set.filter_map(member => members.position(member))
  positions.sort()
  positions.dedup()
  positions
}

proof fn same_label<K: Key + Copy>(catalog: Catalog<K>, a: [K], b: [K]) {
  require catalog.knows(a), catalog.knows(b)
  claim same_members(a, b) == (catalog.label(a) == catalog.label(b))

  if same_members(a, b) {
    same_members_sorted(spelling(a, catalog.members), spelling(b, catalog.members), (x, y) => x < y)
  }
}
