// Finds out whether any of many tuples is in any of many gaps, without listing a gap's combinations
// or trying every pair. It splits the tuples by one key after another, and each part goes on with
// just the gaps that could still have one of its tuples.

import ../combos { is_combination }

// Some members for each key, which stand for all of their combinations.
pub type Gap<K> = List<List<K>>

// The indexes of some gaps, and of the tuples that are still to be compared with them.
type Part { gaps: List<Int>, tuples: List<Int> }

pub fn have_any<K: Key + Copy + Owned>(gaps: [Gap<K>], tuples: [List<K>]) -> Bool {
  claim result == any gap in gaps {
    any tuple in tuples { is_combination(gap, tuple) }
  }

  key_counts = Set.of(gaps.map(gap => gap.size))
  key_counts.any(key_count => have_any_of_size(gaps, tuples, key_count))
}

fn have_any_of_size<K: Key + Copy + Owned>(
  gaps: [Gap<K>],
  tuples: [List<K>],
  key_count: Size,
) -> Bool {
  claim result == any gap in gaps {
    any tuple in tuples { gap.size == key_count and is_combination(gap, tuple) }
  }

  whole = Part {
    gaps: indexes(gaps.size).filter(i => gaps[i].size == key_count),
    tuples: indexes(tuples.size).filter(j => tuples[j].size == key_count),
  }

  costs = indexes(key_count).map(key => splitting_cost(whole.gaps.flat_map(i => gaps[i][key])))
  keys = indexes(key_count).sorted_by(key => costs[key])
  prove every key: Int { keys.has(key) == (0 <= key < key_count) }
  prove every i: Int {
    whole.gaps.has(i) == (0 <= i < gaps.size and gaps[i].size == key_count)
  }

  prove every j: Int {
    whole.tuples.has(j) == (0 <= j < tuples.size and tuples[j].size == key_count)
  }

  prove every i in 0..gaps.size {
    every j in 0..tuples.size {
      (gaps[i].size == key_count and is_combination(gaps[i], tuples[j]))
        == (whole.gaps.has(i) and whole.tuples.has(j) and matches(gaps, i, tuples, j, keys))
    }
  }

  has_match(gaps, tuples, whole, keys)
}

// Takes all of the gaps' members for one key. It's better to split by that key the fewer members
// each gap has, and the fewer gaps have each member.
fn splitting_cost<K: Key + Copy + Owned>(members: [K]) -> F64 {
  F64(members.size) * F64(members.size) / F64(Set.of(members).size + 1)
}

// Says whether one of the part's gaps has one of its tuples, going by just these keys.
fn has_match<K: Key + Copy + Owned>(
  gaps: [Gap<K>],
  tuples: [List<K>],
  part: Part,
  keys: [Int],
) -> Bool {
  claim result == any i in part.gaps {
    any j in part.tuples { matches(gaps, i, tuples, j, keys) }
  }

  decreases keys.size

  if part.gaps.is_empty() or part.tuples.is_empty() { return false }
  key = keys.first() else return true

  parts = split(gaps, tuples, part, key)

  for smaller in parts {
    // allow(deep-input): It goes one level deeper for each key.
    if has_match(gaps, tuples, smaller, keys[1..]) { return true }
  }

  false
}

// Puts each tuple with the gaps that have its member for this key. Members that are in the same
// gaps stay together.
fn split<K: Key + Copy + Owned>(
  gaps: [Gap<K>],
  tuples: [List<K>],
  part: Part,
  key: Int,
) -> List<Part> {
  claim every smaller in result {
    every j in smaller.tuples { part.tuples.has(j) }
  }

  claim every smaller in result {
    every i in smaller.gaps {
      part.gaps.has(i) and every j in smaller.tuples { agree(gaps, i, tuples, j, key) }
    }
  }

  claim every i in part.gaps {
    every j in part.tuples {
      if agree(gaps, i, tuples, j, key) {
        any smaller in result { smaller.gaps.has(i) and smaller.tuples.has(j) }
      }
    }
  }

  holders = holders_by_member(gaps, part.gaps, key)
  groups = tuples_by_member(tuples, part.tuples, key)
  var by_holders = Map<List<Int>, List<Int>>()
  for member, group in groups {
    invariant every holding, held in by_holders {
      every j in held {
        part.tuples.has(j) and has_key(tuples, j, key) and holders.get(tuples[j][key]) == holding
      }
    }

    invariant every holding, _ in by_holders {
      every i in holding { part.gaps.has(i) }
    }

    invariant every j in part.tuples {
      if has_key(tuples, j, key)
          and not _rest.has(tuples[j][key])
          and holders.get(tuples[j][key]) is some(holding) {
        by_holders.get(holding) is some(held) and held.has(j)
      }
    }

    by_holders.get_or_insert(holders.get(member) else continue, []).extend(group)
  }

  by_holders.map((holding, held) => Part { gaps: holding, tuples: held })
}

fn holders_by_member<K: Key + Copy + Owned>(
  gaps: [Gap<K>],
  chosen: [Int],
  key: Int,
) -> Map<K, List<Int>> {
  claim every member: K {
    every i: Int {
      (result.get(member) is some(holding) and holding.has(i))
        == (chosen.has(i) and holds(gaps, i, key, member))
    }
  }

  var holders = Map<K, List<Int>>()
  for done, next in chosen {
    invariant every member: K {
      every i: Int {
        (holders.get(member) is some(holding) and holding.has(i))
          == (chosen[..done].has(i) and holds(gaps, i, key, member))
      }
    }

    members = gaps[next][key]
    for at, added in members {
      invariant every member: K {
        every i: Int {
          (holders.get(member) is some(holding) and holding.has(i))
            == ((chosen[..done].has(i) and holds(gaps, i, key, member))
              or (i == next and members[..at].has(member)))
        }
      }

      holders.get_or_insert(added, []).push(next)
    }
  }

  holders
}

fn tuples_by_member<K: Key + Copy + Owned>(
  tuples: [List<K>],
  chosen: [Int],
  key: Int,
) -> Map<K, List<Int>> {
  claim every member, group in result {
    every j in group {
      chosen.has(j) and has_key(tuples, j, key) and tuples[j][key] == member
    }
  }

  claim every j in chosen {
    has_key(tuples, j, key) and result.get(tuples[j][key]) is some(group) and group.has(j)
  }

  var groups = Map<K, List<Int>>()
  for j in chosen { groups.get_or_insert(tuples[j][key], []).push(j) }
  groups
}

fn indexes(count: Size) -> List<Int> {
  claim every i: Int { result.has(i) == (0 <= i < count) }

  List.filled_by(count, i => Int(i))
}

spec fn holds<K: Equal>(gaps: [Gap<K>], i: Int, key: Int, member: K) -> Bool {
  0 <= i < gaps.size and 0 <= key < gaps[i].size and gaps[i][key].has(member)
}

spec fn has_key<K>(tuples: [List<K>], j: Int, key: Int) -> Bool {
  0 <= j < tuples.size and 0 <= key < tuples[j].size
}

spec fn agree<K: Equal>(gaps: [Gap<K>], i: Int, tuples: [List<K>], j: Int, key: Int) -> Bool {
  has_key(tuples, j, key) and holds(gaps, i, key, tuples[j][key])
}

spec fn matches<K: Equal>(gaps: [Gap<K>], i: Int, tuples: [List<K>], j: Int, keys: [Int]) -> Bool {
  every key in keys { agree(gaps, i, tuples, j, key) }
}
