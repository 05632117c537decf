// Finds out whether any of many tuples is in any of many regions, without listing a region's
// combinations or trying every pair. It splits the tuples by one key after another, and each part
// goes on with just the regions that could still have one of its tuples.

import ../combos { is_combination }
import ./indexing { holders_by_member, indexes }

// Some members for each key, which stand for all of their combinations.
pub type Region<K> = List<List<K>>

// The indexes of some regions, and of the tuples that are still to be compared with them.
type Part { regions: List<Int>, tuples: List<Int> }

pub fn have_any<K: Key + Copy + Owned>(regions: [Region<K>], tuples: [List<K>]) -> Bool {
  claim result == any region in regions {
    any tuple in tuples { is_combination(region, tuple) }
  }

  key_counts = Set.of(regions.map(region => region.size))
  key_counts.any(key_count => have_any_of_size(regions, tuples, key_count))
}

fn have_any_of_size<K: Key + Copy + Owned>(
  regions: [Region<K>],
  tuples: [List<K>],
  key_count: Size,
) -> Bool {
  claim result == any region in regions {
    any tuple in tuples { region.size == key_count and is_combination(region, tuple) }
  }

  whole = Part {
    regions: indexes(regions.size).filter(i => regions[i].size == key_count),
    tuples: indexes(tuples.size).filter(j => tuples[j].size == key_count),
  }

  costs =
    indexes(key_count).map(key => splitting_cost(whole.regions.flat_map(i => regions[i][key])))
  keys = indexes(key_count).sorted_by(key => costs[key])
  prove every key: Int { keys.has(key) == (0 <= key < key_count) }
  prove every i: Int {
    whole.regions.has(i) == (0 <= i < regions.size and regions[i].size == key_count)
  }

  prove every j: Int {
    whole.tuples.has(j) == (0 <= j < tuples.size and tuples[j].size == key_count)
  }

  prove every i in 0..regions.size {
    every j in 0..tuples.size {
      (regions[i].size == key_count and is_combination(regions[i], tuples[j]))
        == (whole.regions.has(i) and whole.tuples.has(j) and matches(regions, i, tuples, j, keys))
    }
  }

  has_match(regions, tuples, whole, keys)
}

// Takes all of the regions' members for one key. It's better to split by that key the fewer members
// each region has, and the fewer regions have each member.
fn splitting_cost<K: Key + Copy + Owned>(members: [K]) -> F64 {
  F64(members.size) * F64(members.size) / F64(Set.of(members).size + 1)
}

// Says whether one of the part's regions has one of its tuples, going by just these keys.
fn has_match<K: Key + Copy + Owned>(
  regions: [Region<K>],
  tuples: [List<K>],
  part: Part,
  keys: [Int],
) -> Bool {
  proved require every i in part.regions {
    every key in keys { has_key(regions, i, key) }
  }

  claim result == any i in part.regions {
    any j in part.tuples { matches(regions, i, tuples, j, keys) }
  }

  decreases keys.size

  if part.regions.is_empty() or part.tuples.is_empty() { return false }
  key = keys.first() else return true

  parts = split(regions, tuples, part, key)

  for smaller in parts {
    // allow(deep-input): It goes one level deeper for each key.
    if has_match(regions, tuples, smaller, keys[1..]) { return true }
  }

  false
}

// Puts each tuple with the regions that have its member for this key. Members that are in the same
// regions stay together.
fn split<K: Key + Copy + Owned>(
  regions: [Region<K>],
  tuples: [List<K>],
  part: Part,
  key: Int,
) -> List<Part> {
  proved require every i in part.regions { has_key(regions, i, key) }
  claim every smaller in result {
    every j in smaller.tuples { part.tuples.has(j) }
  }

  claim every smaller in result {
    every i in smaller.regions {
      part.regions.has(i) and every j in smaller.tuples { agree(regions, i, tuples, j, key) }
    }
  }

  claim every i in part.regions {
    every j in part.tuples {
      if agree(regions, i, tuples, j, key) {
        any smaller in result { smaller.regions.has(i) and smaller.tuples.has(j) }
      }
    }
  }

  holders = holders_by_member(part.regions, i => regions[i][key][..])
  groups = tuples_by_member(tuples, part.tuples, key)
  var by_holders = Map<List<Int>, List<Int>>()
  for member, group in groups {
    invariant every holding, held in by_holders {
      every j in held {
        part.tuples.has(j) and has_key(tuples, j, key) and holders.get(tuples[j][key]) == holding
      }
    }

    invariant every holding, _ in by_holders {
      every i in holding { part.regions.has(i) }
    }

    invariant every j in part.tuples {
      if has_key(tuples, j, key)
          and not _rest.has(tuples[j][key])
          and holders.get(tuples[j][key]) is some(holding) {
        by_holders.get(holding) is some(held) and held.has(j)
      }
    }

    by_holders.get_or_insert(holders.get(member) else continue, []).extend(group)
  }

  by_holders.map((holding, held) => Part { regions: holding, tuples: held })
}

fn tuples_by_member<K: Key + Copy + Owned>(
  tuples: [List<K>],
  chosen: [Int],
  key: Int,
) -> Map<K, List<Int>> {
  claim every member, group in result {
    every j in group {
      chosen.has(j) and has_key(tuples, j, key) and tuples[j][key] == member
    }
  }

  claim every j in chosen {
    has_key(tuples, j, key) and result.get(tuples[j][key]) is some(group) and group.has(j)
  }

  var groups = Map<K, List<Int>>()
  for j in chosen { groups.get_or_insert(tuples[j][key], []).push(j) }
  groups
}

spec fn holds<K: Equal>(regions: [Region<K>], i: Int, key: Int, member: K) -> Bool {
  has_key(regions, i, key) and regions[i][key].has(member)
}

// The region or the tuple at this index is there, and has something for this key.
spec fn has_key<T>(items: [List<T>], at: Int, key: Int) -> Bool {
  0 <= at < items.size and 0 <= key < items[at].size
}

spec fn agree<K: Equal>(regions: [Region<K>], i: Int, tuples: [List<K>], j: Int, key: Int) -> Bool {
  has_key(tuples, j, key) and holds(regions, i, key, tuples[j][key])
}

spec fn matches<K: Equal>(
  regions: [Region<K>],
  i: Int,
  tuples: [List<K>],
  j: Int,
  keys: [Int],
) -> Bool {
  every key in keys { agree(regions, i, tuples, j, key) }
}
