// Merges blocks that have come to share a value, until no two without exceptions differ along just
// one key.
//
// Unlike in merging.stet, one pass along each key isn't enough, since these blocks weren't made
// together. Each merge may lead to just one more, so a pass only visits the blocks that are new
// since its key's last.

import ../combos { Block }
import ./ids { Id, as_set, intern }

// Stands for a set of ids, by its position among those that have been made.
type SetId = u32

// Blocks that are being merged, each known by its slot. A merge empties some slots, and adds one.
type Pool {
  key_count: Size,
  sets: Set<List<Id>> = Set(),

  // Each slot has a run of `key_count` cells, which hold its sets.
  cells: List<SetId> = [],

  // Leads from each slot to the later one that it was merged into, or to itself.
  owners: List<Int> = [],
}

// What the passes along one key have seen. `slots` finds a block by its sets for the other keys.
type Index { slots: Map<List<SetId>, Int> = Map(), seen_count: Int = 0 }

// The blocks have to have one value and one number of keys. A merged block takes the place of the
// first that went into it, and the rest are left as they are.
pub fn unite<K: Key + Copy + Owned, V: Copy + Owned>(blocks: [Block<K, V>]) -> List<Block<K, V>> {
  var pool = Pool.of(blocks), indexes = List.filled(pool.key_count, Index {})
  while indexes.any(index => index.seen_count < pool.owners.size) {
    for key, edit index in indexes {
      pool.merge_along(
        key,
        edit index,
        slot => slot >= blocks.size or not blocks[slot].has_exceptions(),
      )
    }
  }

  for slot in reverse 0..pool.owners.size { pool.owners[slot] = pool.owners[pool.owners[slot]] }
  List
    .filled_by(blocks.size, slot => Int(slot))
    .group_by(slot => pool.owners[slot])
    .map((_, slots) => union(blocks, slots))
}

fn Pool.of<K: Key + Copy + Owned, V>(blocks: [Block<K, V>]) -> Pool {
  var pool = Pool { key_count: blocks[0].sets.size }, members = Set<K>(), set_ids = List<Id>()
  for slot, block in blocks {
    pool.owners.push(slot)
    for set in block.sets {
      set_ids.clear()
      for member in set { set_ids.push(intern(edit members, member)) }
      set_ids.sort()
      pool.cells.push(intern(edit pool.sets, set_ids))
    }
  }

  pool
}

fn Pool.has(self, slot: Int) -> Bool { @owners[slot] == slot }

fn Pool.cells_of(self, slot: Int) -> [SetId] { @cells[slot * @key_count..][..@key_count] }

fn Pool.merge_along(edit self, key: Size, edit index: Index, is_plain: fn(Int) -> Bool) {
  var partners = Map<Int, List<Int>>(), others = List<SetId>()
  for slot in index.seen_count..@owners.size {
    if not @has(slot) or not is_plain(slot) { continue }
    others.clear()
    others.extend(@cells_of(slot))
    others[key] = 0

    edit first = index.slots.get_or_insert(others, slot)
    if not @has(first) { first = slot }
    if first != slot { partners.get_or_insert(first, []).push(slot) }
  }

  index.seen_count = @owners.size
  for first, rest in partners { @merge([first] + rest, key) }
}

fn Pool.merge(edit self, slots: [Int], key: Size) {
  var cells = copy @cells_of(slots[0]), members = List<Id>()
  for slot in slots {
    members.extend(@sets.key_at(@cells_of(slot)[key]))
    @owners[slot] = @owners.size
  }

  cells[key] = intern(edit @sets, as_set(members))
  @cells.append(cells)
  @owners.push(@owners.size)
}

// One block for the chosen ones, with their members in the order in which they first appear.
fn union<K: Key + Copy + Owned, V: Copy + Owned>(
  blocks: [Block<K, V>],
  chosen: [Int],
) -> Block<K, V> {
  first = blocks[chosen[0]]
  if chosen.size == 1 { return first }

  sets = List.filled_by(first.sets.size, key => {
    var members = Set<K>()
    for at in chosen { members.extend(blocks[at].sets[key]) }
    members.keys()
  })

  Block { sets, value: first.value }
}
