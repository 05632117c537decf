// Looks for blocks with wide exceptions, for tuples that share a value.
//
// A block takes the place of every block that its sets reach into, so none of its exceptions takes
// out a tuple of its own value. It always has some exception, for the reason in joining.stet.
//
// Work is counted in steps, each of which is about one look at a cell. A search that runs out of
// them keeps what it has found.

import ../combos
import ./covering
import ./grid { Grid }
import ./ids { Id, IdBlock, as_set, has_id }
import ./slots { Slots }

// How many other blocks are tried as a block's partner, and the most that one join may take in.
const partner_count = 16
const largest_join = 32

// The steps that it takes to look up a member, and to set up a grid for each member and each key.
const lookup_steps = 8
const member_steps = 20
const key_steps = 200

// Returns one block in place of these, whose sets mustn't reach into any other of their value. What
// rule 11 asks for is found however few steps are left, if the blocks came straight from merging.
pub fn as_one_block(blocks: [IdBlock], max_exceptions: Size, edit steps: Int) -> IdBlock? {
  steps -= member_steps * combos.length(blocks) + key_steps * blocks[0].sets.size
  grid = try Grid.of(blocks)
  steps -= grid.is_filled.size * grid.axes.size
  found = [
    covering.cover_simply(grid, max_exceptions),
    covering.cover(grid, max_exceptions, edit steps),
  ]
  found.filter_map(block => block).min_by(block => block.length())
}

// Joins blocks wherever that's shorter, beginning with the largest. They have to stand for all of
// their value's tuples, and have no wide exceptions yet.
pub fn join(take blocks: List<IdBlock>, max_exceptions: Size, edit steps: Int) -> List<IdBlock> {
  blocks.sort_by_int(block => {
    -(combos.combination_count(block.sets)
      else panic("a block's combinations have all been listed"))
  })

  steps -= lookup_steps * combos.length(blocks)
  var joiner = WideJoiner.new(blocks, max_exceptions)
  for slot in 0..joiner.blocks.size {
    if steps <= 0 { break }
    if not joiner.slots.is_live(slot) { continue }

    // Its single exceptions may be shorter as wide ones.
    if joiner.blocks[slot].exceptions.size > 1 { _ = joiner.try_join([slot], edit steps) }
    while joiner.join_a_partner(slot, edit steps) {}
  }

  var joined = List<IdBlock>()
  for slot, block in joiner.blocks {
    if joiner.slots.is_live(slot) { joined.push(block) }
  }

  joined
}

// Blocks that are being joined, by slot. `holders` has the slots that began with each key's
// members.
type WideJoiner {
  blocks: List<IdBlock>,
  slots: Slots,
  holders: Map<(Int, Id), List<Int>>,
  max_exceptions: Size,
}

fn WideJoiner.new(take blocks: List<IdBlock>, max_exceptions: Size) -> WideJoiner {
  var holders = Map<(Int, Id), List<Int>>()
  for slot, block in blocks {
    for key, set in block.sets {
      for id in set { holders.get_or_insert((key, id), []).push(slot) }
    }
  }

  WideJoiner { slots: Slots.new(blocks.size), blocks, holders, max_exceptions }
}

fn WideJoiner.holders_of(self, key: Int, id: Id) -> [Int] {
  @holders.get((key, id)) else panic("every member began in some block")
}

// Joins a block to the first of its partners that makes them shorter, and says whether one did.
fn WideJoiner.join_a_partner(edit self, slot: Int, edit steps: Int) -> Bool {
  for partner in @partners(slot, edit steps) {
    if steps <= 0 { break }
    group = @reached(slot, partner, edit steps) else continue
    if @try_join(group, edit steps) { return true }
  }

  false
}

// Finds blocks that share this one's rarest members. Those that may save the most come first.
fn WideJoiner.partners(self, slot: Int, edit steps: Int) -> List<Int> {
  var shared = List<[Int]>()
  for key, set in @blocks[slot].sets {
    for id in set { shared.push(@holders_of(key, id)) }
  }

  shared.sort_by_int(holders => holders.size)
  var found = List<Int>()
  for holders in shared {
    for holder in holders {
      if found.size == partner_count { break }
      steps -= 1
      if @slots.owner(holder) != slot { _ = found.push_unique(@slots.owner(holder)) }
    }
  }

  steps -= lookup_steps * (shared.size + found.sum(other => @blocks[other].length()))
  var ranked = found.map(other => (most_saved(@blocks[slot], @blocks[other]), other))
  ranked.retain(((saved, _)) => saved > 0)
  ranked.sort_by_int(((saved, _)) => -saved)
  ranked.map(((_, other)) => other)
}

// Estimates the most that joining two blocks could save, which is what they share. But if they
// share nothing for two keys or more, exceptions would have to name all of those keys' members.
fn most_saved(a: IdBlock, b: IdBlock) -> Int {
  var saved = 1, keys_apart = 0, members_apart = 0
  for key, set in b.sets {
    shared = set.count(id => has_id(a.sets[key], id))
    saved += shared
    if shared == 0 {
      keys_apart += 1
      members_apart += set.size + a.sets[key].size
    }
  }

  if keys_apart < 2 { saved } else { saved - members_apart }
}

// Returns these two slots and every other that a block around them all would reach into, or none if
// there are too many.
fn WideJoiner.reached(self, slot: Int, partner: Int, edit steps: Int) -> List<Int>? {
  var group: List<Int> = [slot, partner]
  loop {
    decreases largest_join - group.size

    sets = List.filled_by(@blocks[slot].sets.size, key => {
      as_set(group.flat_map(member => @blocks[member].sets[key]))
    })

    // A block that's reached shares a member for every key, so it's enough to look along one.
    counts = List.filled_by(sets.size, key => sets[key].sum(id => @holders_of(key, id).size))
    key = counts.find_min_by(count => count) else panic("two blocks differ along some key")
    steps -= lookup_steps * group.sum(member => @blocks[member].length())

    size_before = group.size
    for id in sets[key] {
      for holder in @holders_of(key, id) {
        steps -= 1
        other = @slots.owner(holder)
        if group.has(other) or not reaches(sets, @blocks[other], edit steps) { continue }
        if group.size == largest_join { return none }
        group.push(other)
      }
    }

    if group.size == size_before { return group }
  }
}

fn reaches(sets: [List<Id>], block: IdBlock, edit steps: Int) -> Bool {
  for key, set in block.sets {
    found = set.find_where(id => has_id(sets[key], id))
    steps -= lookup_steps + (found else set.size)
    if found is none { return false }
  }

  true
}

// Puts one block in the first of these slots in place of them all, if that's shorter.
fn WideJoiner.try_join(edit self, group: [Int], edit steps: Int) -> Bool {
  blocks = group.map(slot => @blocks[slot])
  block = as_one_block(blocks, @max_exceptions, edit steps) else return false
  if block.length() >= combos.length(blocks) { return false }

  @blocks[group[0]] = block
  @slots.give(group, group[0])
  true
}
