// Keeps track of which blocks have been taken in by which others, as they're merged or joined.

import ./indexing { indexes }

// Each block is known by its slot. `owners` leads from a slot to the one whose block took it in, or
// to itself.
pub type Slots { owners: List<Int> }

pub fn Slots.new(count: Size) -> Slots { Slots { owners: indexes(count) } }

pub fn Slots.count(self) -> Size { @owners.size }

// Returns a new slot, after all the others.
pub fn Slots.add(edit self) -> Int {
  slot = @owners.size
  @owners.push(slot)
  slot
}

// Says whether the slot's block is still there, and hasn't been taken in.
pub fn Slots.is_live(self, slot: Int) -> Bool { @owners[slot] == slot }

// Records that the block in `owner` has taken in the others of this group.
pub fn Slots.give(edit self, group: [Int], owner: Int) {
  for slot in group { @owners[slot] = owner }
}

// Returns the live slot whose block now has this one's tuples.
pub fn Slots.owner(self, take slot: Int) -> Int {
  while not @is_live(slot) { slot = @owners[slot] }
  slot
}

// Leads each slot straight to its owner, so that `owner` has no long chain to follow. This takes
// one step for each slot, if blocks were only taken in by later ones.
pub fn Slots.shorten_chains(edit self) {
  for slot in reverse 0..@owners.size { @owners[slot] = @owner(slot) }
}
