// The checks of wide exceptions.

part of checks

// Checks that each wide exception is well formed and needed, and takes out no tuple that has its
// block's value. The single ones have to have passed their own check.
fn check_wide_exceptions<K: Key + Copy + Owned, V: Key + Copy + Owned>(
  blocks: [Block<K, V>],
  values: Map<List<K>, V>,
) -> Bool {
  proved require every block in blocks { has_proper_singles(block) }
  claim result
    == every block in blocks { has_proper_wide(block) and spares_own_value(block, values) }

  blocks.all(block => block.wide_exceptions.is_empty() or check_proper_wide(block))
    and check_own_values(blocks, values)
}

fn check_proper_wide<K: Key + Copy + Owned, V>(block: Block<K, V>) -> Bool {
  proved require has_proper_singles(block)
  claim result == has_proper_wide(block)

  members = block.sets.map(set => Set.of(set))
  block.wide_exceptions.all(wide => check_shape(wide, block.sets, members))
    and check_overlaps(block)
}

spec fn spares_own_value<K: Key, V: Equal>(block: Block<K, V>, values: Map<List<K>, V>) -> Bool {
  every tuple, value in values { value != block.value or not takes_out_widely(block, tuple) }
}

// `members` has each of the sets again, to look things up in.
spec fn are_members_of<K: Key>(members: [Set<K>], sets: [List<K>]) -> Bool {
  members.size == sets.size and every key in 0..sets.size {
    every member: K { members[key].has(member) == sets[key].has(member) }
  }
}

fn check_shape<K: Key + Copy + Owned>(
  wide: WideException<K>,
  sets: [List<K>],
  members: [Set<K>],
) -> Bool {
  proved require are_members_of(members, sets)
  claim result == is_wide(wide, sets)

  if wide.named.size != sets.size { return false }
  for key, entry in wide.named {
    invariant every done in 0..key {
      if wide.named[done] is some(named) { is_part_of(named, sets[done]) }
    }

    named = entry else continue
    var seen = Set<K>()
    if named.is_empty() or not add_all_new(edit seen, named) { return false }
    if not named.all(member => members[key].has(member)) { return false }
    if sets[key].all(member => seen.has(member)) { return false }
  }

  any key in 0..sets.size { (wide.named[key] else sets[key]).size >= 2 }
}

// Checks that each exception, of either kind, takes out something that no other does.
fn check_overlaps<K: Key + Copy + Owned, V>(block: Block<K, V>) -> Bool {
  proved require has_proper_singles(block)
  proved require every wide in block.wide_exceptions { wide.named.size == block.sets.size }
  claim result == are_all_needed(block)

  all = as_all_wide(block)
  live = indexes(all.size)
  needed = sifting.lone_matches(block.sets, all, 0, live)
  spec count = block.wide_exceptions.size
  prove every j in 0..all.size { live[j] == j and live.has(j) }
  prove every tuple in block.exceptions {
    any j in live { j >= count and sifting.matches_tail(all, j, 0, tuple) }
  } by {
    if block.exceptions.find(tuple) is some(at) {
      prove live.has(count + at) and sifting.matches_tail(all, count + at, 0, tuple)
    }
  }

  prove every i in 0..count {
    every tuple: List<K> {
      sifting.is_lone_match(block.sets, all, 0, live, i, tuple)
        == is_taken_out_only_by(block, i, tuple)
    }
  }

  prove every i in 0..count { needed.has(i) == takes_out_alone(block, i) }
  prove every at in 0..block.exceptions.size {
    needed.has(count + at) == not takes_out_widely(block, block.exceptions[at])
  } by {
    prove every tuple: List<K> {
      sifting.is_lone_match(block.sets, all, 0, live, count + at, tuple)
        == (tuple == block.exceptions[at] and not takes_out_widely(block, tuple))
    }
  }

  live.all(i => needed.has(i))
}

// Lists a block's wide exceptions, and then its single ones in the same form.
fn as_all_wide<K: Equal + Copy + Owned, V>(block: Block<K, V>) -> List<WideException<K>> {
  spec count = block.wide_exceptions.size
  claim result.size == count + block.exceptions.size
  claim every i in 0..result.size {
    result[i].named.size
      == if i < count {
        block.wide_exceptions[i].named.size
      } else {
        block.exceptions[i - count].size
      }
  }

  claim every i in 0..count {
    every tuple: List<K> {
      sifting.matches_tail(result, i, 0, tuple) == block.wide_exceptions[i].matches(tuple)
    }
  }

  claim every at in 0..block.exceptions.size {
    every tuple: List<K> {
      sifting.matches_tail(result, count + at, 0, tuple) == (tuple == block.exceptions[at])
    }
  }

  block.wide_exceptions
    + block.exceptions.map(tuple => WideException<K> { named: tuple.map(member => [member]) })
}

// Checks that no wide exception takes out a tuple that has its block's value. A value's blocks are
// checked together, since going through its tuples for each of them would take quadratic time.
fn check_own_values<K: Key + Copy + Owned, V: Key + Copy + Owned>(
  blocks: [Block<K, V>],
  values: Map<List<K>, V>,
) -> Bool {
  proved require every block in blocks {
    every wide in block.wide_exceptions { is_wide(wide, block.sets) }
  }

  claim result == every block in blocks { spares_own_value(block, values) }

  wide_blocks = blocks.filter(block => not block.wide_exceptions.is_empty())
  if wide_blocks.is_empty() { return true }

  tuples = tuples_by_value(values)
  groups = wide_blocks.group_by(block => block.value)
  prove every block in blocks {
    block.wide_exceptions.is_empty() or (wide_blocks.has(block) and groups.has(block.value))
  }

  for value, group in groups {
    invariant every block in blocks { _rest.has(block.value) or spares_own_value(block, values) }

    prove group == wide_blocks.filter(block => block.value == value)
    prove every block in group { blocks.has(block) and block.value == value }

    if tuples.get(value) is some(own) and take_out_any(group, own) { return false }
  }

  true
}

fn tuples_by_value<K: Key + Copy + Owned, V: Key + Copy + Owned>(
  values: Map<List<K>, V>,
) -> Map<V, List<List<K>>> {
  claim every value, tuples in result {
    every tuple in tuples { values.get(tuple) == value }
  }

  claim every tuple, value in values { result.get(value) is some(tuples) and tuples.has(tuple) }

  var by_value = Map<V, List<List<K>>>()
  for tuple, value in values { by_value.get_or_insert(value, []).push(tuple) }
  by_value
}

fn take_out_any<K: Key + Copy + Owned, V>(blocks: [Block<K, V>], tuples: [List<K>]) -> Bool {
  proved require every block in blocks {
    every wide in block.wide_exceptions { is_wide(wide, block.sets) }
  }

  claim result == any block in blocks {
    any tuple in tuples { takes_out_widely(block, tuple) }
  }

  var all = List<Region<K>>()
  for at, block in blocks {
    invariant every tuple: List<K> {
      (any region in all { is_combination(region, tuple) })
        == any done in blocks[..at] { takes_out_widely(done, tuple) }
    }

    all.append(regions_of(block))
  }

  regions.have_any(all, tuples)
}

// What each of the block's wide exceptions takes out.
fn regions_of<K: Equal + Copy + Owned, V>(block: Block<K, V>) -> List<Region<K>> {
  proved require every wide in block.wide_exceptions { is_wide(wide, block.sets) }
  claim every tuple: List<K> {
    (any region in result { is_combination(region, tuple) }) == takes_out_widely(block, tuple)
  }

  block.wide_exceptions.map(wide => region_of(wide, block.sets))
}

fn region_of<K: Equal + Copy + Owned>(wide: WideException<K>, sets: [List<K>]) -> Region<K> {
  proved require is_wide(wide, sets)
  claim every tuple: List<K> {
    is_combination(result, tuple) == (is_combination(sets, tuple) and wide.matches(tuple))
  }

  List.filled_by(sets.size, key => wide.named[key] else sets[key])
}
