// Lists of indexes, which stand for some of a list's items.

pub fn indexes(count: Size) -> List<Int> {
  claim result.size == count and every i in 0..count { result[i] == i }
  claim every i: Int { result.has(i) == (0 <= i < count) }

  List.filled_by(count, i => Int(i))
}

// For each member, lists those of the chosen indexes that have it, in the order of `chosen`.
pub fn holders_by_member<K: Key + Copy + Owned>(
  chosen: [Int],
  members_of: fn(Int) -> [K],
) -> Map<K, List<Int>> {
  claim every member: K {
    every i: Int {
      is_holder(result, member, i) == (chosen.has(i) and members_of(i).has(member))
    }
  }

  var holders = Map<K, List<Int>>()
  for done, next in chosen {
    members = members_of(next)
    for at, added in members {
      invariant every member: K {
        every i: Int {
          is_holder(holders, member, i)
            == ((chosen[..done].has(i) and members_of(i).has(member))
              or (i == next and members[..at].has(member)))
        }
      }

      holders.get_or_insert(added, []).push(next)
    }
  }

  holders
}

pub spec fn is_holder<K: Key>(holders: Map<K, List<Int>>, member: K, i: Int) -> Bool {
  holders.get(member) is some(holding) and holding.has(i)
}
