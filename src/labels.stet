// Labels sets by their members, whatever order those are in, so that two sets can be compared by
// their labels.

import ../combos { Block }
import ./rules { same_members }

// A set's spelling is its members' positions in `members`, in ascending order. Its label is that
// spelling's position in `spellings`.
pub type Catalog<K: Key> { members: Set<K>, spellings: Set<List<Int>> }

pub fn Catalog.of_blocks<K: Key + Copy + Owned, V>(blocks: [Block<K, V>]) -> Catalog<K> {
  claim every block in blocks {
    every set in block.sets { result.knows(set) }
  }

  var members = Set<K>()
  for at, block in blocks {
    for set in block.sets {
      invariant every done in blocks[..at] { has_members(members, done.sets) }

      members.extend(set)
    }
  }

  var spellings = Set<List<Int>>()
  for at, block in blocks {
    for key, set in block.sets {
      invariant every done in blocks[..at] {
        every other in done.sets { spellings.has(spelling(other, members)) }
      }

      invariant every other in block.sets[..key] { spellings.has(spelling(other, members)) }

      spellings.put(spelling(set, members))
    }
  }

  Catalog { members, spellings }
}

spec fn has_members<K: Key>(members: Set<K>, sets: [List<K>]) -> Bool {
  every set in sets {
    every member in set { members.has(member) }
  }
}

pub spec fn Catalog.knows(self, set: [K]) -> Bool {
  (every member in set { @members.has(member) }) and @spellings.has(spelling(set, @members))
}

pub fn Catalog.label(self, set: [K]) -> Int? { @spellings.position(spelling(set, @members)) }

fn spelling<K: Key>(set: [K], members: Set<K>) -> List<Int> {
  claim every j in 0..result.size {
    every i in 0..j { result[i] < result[j] }
  }

  claim every n in result {
    any member in set { members.position(member) == n }
  }

  claim every member in set {
    if members.position(member) is some(n) { result.has(n) }
  }

  var positions = set.filter_map(member => members.position(member))
  positions.sort()
  positions.dedup()
  positions
}

pub proof fn same_label<K: Key + Copy>(catalog: Catalog<K>, a: [K], b: [K]) {
  require catalog.knows(a), catalog.knows(b)
  claim same_members(a, b) == (catalog.label(a) == catalog.label(b))

  if same_members(a, b) {
    same_members_sorted(spelling(a, catalog.members), spelling(b, catalog.members), (x, y) => x < y)
  }
}
