// Merges blocks that have come to share a value, until no two without exceptions differ along just
// one key.
//
// Unlike in merging.stet, one pass along each key isn't enough, since these blocks weren't made
// together. Each merge may lead to just one more, so a pass only visits the blocks that are new
// since its key's last.

import ../combos { Block }
import ./ids { Id, SetId, SetTable, as_set, intern }
import ./indexing { indexes }
import ./merging
import ./slots { Slots }

// Blocks that are being merged. A merge gives their slots to a new one.
type Remerger {
  key_count: Size,
  slots: Slots,
  sets: SetTable = Set(),

  // Each slot has a run of `key_count` cells, which hold its sets.
  cells: List<SetId> = [],
}

// How far the passes along one key have got. `by_others` finds a slot by its sets for the other
// keys.
type Progress { by_others: Map<List<SetId>, Int> = Map(), seen_count: Int = 0 }

// The blocks have to have one value and one number of keys. A merged block takes the place of the
// first that went into it, and the rest are left as they are.
pub fn remerge<K: Key + Copy + Owned, V: Copy + Owned>(blocks: [Block<K, V>]) -> List<Block<K, V>> {
  var remerger = Remerger.of(blocks), by_key = List.filled(remerger.key_count, Progress {})
  while by_key.any(progress => progress.seen_count < remerger.slots.count()) {
    for key, edit progress in by_key {
      remerger.merge_along(
        key,
        edit progress,
        slot => slot >= blocks.size or not blocks[slot].has_exceptions(),
      )
    }
  }

  remerger.slots.shorten_chains()
  indexes(blocks.size)
    .group_by(slot => remerger.slots.owner(slot))
    .map((_, group) => merged_block(blocks, group))
}

fn Remerger.of<K: Key + Copy + Owned, V>(blocks: [Block<K, V>]) -> Remerger {
  var remerger = Remerger { key_count: blocks[0].sets.size, slots: Slots.new(blocks.size) }
  var members = Set<K>(), set_ids = List<Id>()
  for block in blocks {
    for set in block.sets {
      set_ids.clear()
      for member in set { set_ids.push(intern(edit members, member)) }
      set_ids.sort()
      remerger.cells.push(intern(edit remerger.sets, set_ids))
    }
  }

  remerger
}

fn Remerger.cells_of(self, slot: Int) -> [SetId] { @cells[slot * @key_count..][..@key_count] }

fn Remerger.merge_along(edit self, key: Size, edit progress: Progress, can_merge: fn(Int) -> Bool) {
  var partners = Map<Int, List<Int>>(), others = List<SetId>()
  for slot in progress.seen_count..@slots.count() {
    if not @slots.is_live(slot) or not can_merge(slot) { continue }
    merging.set_others(edit others, @cells_of(slot), key)

    edit first = progress.by_others.get_or_insert(others, slot)
    if not @slots.is_live(first) { first = slot }
    if first != slot { partners.get_or_insert(first, []).push(slot) }
  }

  progress.seen_count = @slots.count()
  for first, rest in partners { @merge([first] + rest, key) }
}

fn Remerger.merge(edit self, group: [Int], key: Size) {
  var cells = copy @cells_of(group[0]), members = List<Id>()
  for slot in group { members.extend(@sets.key_at(@cells_of(slot)[key])) }

  cells[key] = intern(edit @sets, as_set(members))
  @cells.append(cells)
  merged = @slots.add()
  @slots.give(group, merged)
}

// One block for the chosen ones, with their members in the order in which they first appear.
fn merged_block<K: Key + Copy + Owned, V: Copy + Owned>(
  blocks: [Block<K, V>],
  chosen: [Int],
) -> Block<K, V> {
  first = blocks[chosen[0]]
  if chosen.size == 1 { return first }

  sets = List.filled_by(first.sets.size, key => {
    var members = Set<K>()
    for at in chosen { members.extend(blocks[at].sets[key]) }
    members.keys()
  })

  Block { sets, value: first.value }
}
