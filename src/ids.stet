// Numbers the members of each key, so that the search compares small integers and not the caller's
// own values.

import ../combos { Block, WideException }
import ./rules

// Stands for one member of one key. Members are numbered in the order in which they first appear.
pub type Id = u32

// A block whose members are ids. Each of its sets is in ascending order.
pub type IdBlock = Block<Id, ()>

// Every set of ids that has been made so far, each in ascending order.
pub type SetTable = Set<List<Id>>

// Stands for a set of ids, by its position in a SetTable.
pub type SetId = u32

// The members that have been seen, for each key.
pub type Numbering<K: Key> { members: List<Set<K>> }

pub fn Numbering.new() -> Numbering<K> { Numbering { members: [] } }

// Returns the ids of a tuple, and numbers any member that's new.
pub fn Numbering.encode<K: Key + Copy + Owned>(edit self, tuple: [K]) -> List<Id> {
  @members.grow_to(tuple.size, Set())
  List.filled_by(tuple.size, key => intern(edit @members[key], tuple[key]))
}

// Turns a block of ids back into the caller's members.
pub fn Numbering.decode<K: Key + Copy + Owned, V: Owned>(
  self,
  block: IdBlock,
  take value: V,
) -> Block<K, V> {
  claim rules.written_size(result) == rules.written_size(block)

  sets = List.filled_by(block.sets.size, key => block.sets[key].map(id => @member(key, id)))
  exceptions = block.exceptions.map(ids => List.filled_by(ids.size, key => @member(key, ids[key])))
  wide_exceptions = block.wide_exceptions.map(wide => @decode_wide(wide))
  Block { sets, exceptions, value, wide_exceptions }
}

fn Numbering.decode_wide<K: Key + Copy + Owned>(self, wide: WideException<Id>) -> WideException<K> {
  named = List.filled_by(wide.named.size, key => {
    wide.named[key].map(ids => ids.map(id => @member(key, id)))
  })

  WideException { named }
}

fn Numbering.member<K: Key + Copy + Owned>(self, key: Int, id: Id) -> K { @members[key].key_at(id) }

pub fn as_set(take members: List<Id>) -> List<Id> {
  members.sort()
  members.dedup()
  members
}

pub fn has_id(set: [Id], id: Id) -> Bool { set.get(set.partition_point(other => other < id)) == id }

// Returns an item's position in the set, and adds it first if it's new.
pub fn intern<T: Key + Copy + Owned>(edit known: Set<T>, item: read T) -> u32 {
  if known.position(item) is some(position) { return u32(position) }
  known.add(item)
  u32(known.size - 1)
}
