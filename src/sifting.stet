// Works out what a block's wide exceptions take out, a key at a time. They may take out far more
// than they leave, so that's never listed. Instead, members that the same exceptions name are
// followed together.
//
// A tail is a tuple without its members before some key. An exception is live if it matches those
// earlier members, and is known by its index.

import ../combos { WideException }
import ./indexing { holders_by_member }

// Lists the tails from this key on that no live exception matches. The last key changes fastest.
pub fn kept_tails<K: Key + Copy + Owned>(
  sets: [List<K>],
  exceptions: [WideException<K>],
  key: Size,
  live: [Int],
) -> List<List<K>> {
  proved require key <= sets.size and are_in_shape(sets, exceptions, live)
  claim every tail in result { tail.size == sets.size - key }
  claim every tuple: List<K> {
    if tuple.size == sets.size {
      result.has(tuple[key..]) == is_kept(sets, exceptions, key, live, tuple)
    }
  }

  decreases sets.size - key

  if live.is_empty() { return combos.combinations(sets[key..]) }
  if live.any(i => exceptions[i].named[key..].all(members => members is none)) { return [] }

  free = live.filter(i => exceptions[i].named[key] is none)
  all_namings = namings(sets[key], exceptions, key, live)
  var known = Map<List<Int>, List<List<K>>>()
  for at, naming in all_namings {
    invariant every done in all_namings[..at] { known.has(done) }
    invariant every done, rests in known {
      (every rest in rests { rest.size == sets.size - key - 1 }) and every tuple: List<K> {
        if tuple.size == sets.size {
          rests.has(tuple[key + 1..]) == is_kept(sets, exceptions, key + 1, free + done, tuple)
        }
      }
    }

    if known.has(naming) { continue }

    // allow(deep-input): It goes one level deeper for each key.
    known[naming] = kept_tails(sets, exceptions, key + 1, (copy free) + naming)
  }

  prove every tuple: List<K> {
    every at in 0..sets[key].size {
      if tuple.size == sets.size and tuple[key] == sets[key][at] {
        is_kept(sets, exceptions, key, live, tuple)
          == is_kept(sets, exceptions, key + 1, free + all_namings[at], tuple)
      }
    }
  }

  prefixed(sets[key], all_namings, known)
}

// Puts each member in front of each of the tails that its naming leaves.
fn prefixed<K: Key + Copy + Owned>(
  set: [K],
  namings: [List<Int>],
  rests_by_naming: Map<List<Int>, List<List<K>>>,
) -> List<List<K>> {
  claim every tail: List<K> {
    result.has(tail)
      == (tail.size > 0 and any at in 0..set.size {
        tail[0] == set[at]
          and rests_by_naming.get(namings[at]) is some(rests)
          and rests.has(tail[1..])
      })
  }

  var tails = List<List<K>>()
  for at, member in set {
    rests = rests_by_naming.get(namings[at]) else panic("every naming has been followed")
    for rest in rests { tails.push([member] + rest) }
  }

  tails
}

// Returns the live exceptions that match some tail from this key on that no other live one does.
pub fn lone_matches<K: Key + Copy + Owned>(
  sets: [List<K>],
  exceptions: [WideException<K>],
  key: Size,
  live: [Int],
) -> Set<Int> {
  proved require key <= sets.size and are_in_shape(sets, exceptions, live)
  proved require every set in sets[..key] { set.size > 0 }
  claim every i: Int {
    result.has(i) == has_lone_match(sets, exceptions, key, live, i)
  }

  decreases sets.size - key

  first = live.first() else return Set()
  if key == sets.size {
    prove if live.all(i => i == first) {
      is_lone_match(sets, exceptions, key, live, first, sets.map(set => set[0]))
    }

    return if live.all(i => i == first) { Set.of(live) } else { Set() }
  }

  free = live.filter(i => exceptions[i].named[key] is none)
  all_namings = namings(sets[key], exceptions, key, live)
  distinct = Set.of(all_namings).keys()
  var found = Set<Int>()
  for at, naming in distinct {
    invariant every i: Int {
      found.has(i)
        == any done in distinct[..at] { has_lone_match(sets, exceptions, key + 1, free + done, i) }
    }

    // allow(deep-input): It goes one level deeper for each key.
    found.add_all(lone_matches(sets, exceptions, key + 1, (copy free) + naming))
  }

  prove every i: Int {
    has_lone_match(sets, exceptions, key, live, i)
      == any naming in all_namings { has_lone_match(sets, exceptions, key + 1, free + naming, i) }
  } by {
    lone_match_by_member(sets, exceptions, key, live, free, all_namings, i)
  }

  found
}

// A lone match from this key on is some member, followed by a lone match among those it leaves
// live.
proof fn lone_match_by_member<K: Equal + Copy + Owned>(
  sets: [List<K>],
  exceptions: [WideException<K>],
  key: Size,
  live: [Int],
  free: [Int],
  all_namings: [List<Int>],
  i: Int,
) {
  require key < sets.size, are_in_shape(sets, exceptions, live), all_namings.size == sets[key].size
  require every j: Int {
    free.has(j) == (live.has(j) and exceptions[j].named[key] is none)
  }

  require every at in 0..all_namings.size {
    every j: Int {
      all_namings[at].has(j) == (live.has(j) and names(exceptions[j], key, sets[key][at]))
    }
  }

  claim has_lone_match(sets, exceptions, key, live, i)
    == any naming in all_namings { has_lone_match(sets, exceptions, key + 1, free + naming, i) }

  prove every at in 0..all_namings.size {
    every tuple: List<K> {
      if tuple.size == sets.size and tuple[key] == sets[key][at] {
        is_lone_match(sets, exceptions, key, live, i, tuple)
          == is_lone_match(sets, exceptions, key + 1, free + all_namings[at], i, tuple)
      }
    }
  }

  prove every at in 0..all_namings.size {
    every tuple: List<K> {
      if is_lone_match(sets, exceptions, key + 1, free + all_namings[at], i, tuple) {
        has_lone_match(sets, exceptions, key, live, i)
      }
    }
  } by {
    changed = tuple.with_item_at(key, sets[key][at])
    prove every j in live {
      matches_tail(exceptions, j, key + 1, changed) == matches_tail(exceptions, j, key + 1, tuple)
    }
  }
}

// For each member of a key's set, lists the live exceptions that name it.
fn namings<K: Key + Copy + Owned>(
  set: [K],
  exceptions: [WideException<K>],
  key: Size,
  live: [Int],
) -> List<List<Int>> {
  proved require every i in live { 0 <= i < exceptions.size and key < exceptions[i].named.size }
  claim result.size == set.size
  claim every at in 0..set.size {
    every i: Int {
      result[at].has(i) == (live.has(i) and names(exceptions[i], key, set[at]))
    }
  }

  by_member = holders_by_member(live, i => named_members(exceptions[i], key))
  set.map(member => by_member.get(member) else [])
}

// There are none if the key is free.
fn named_members<K>(wide: WideException<K>, key: Size) -> [K] {
  if wide.named[key] is some(members) { members[..] } else { [] }
}

pub spec fn are_in_shape<K>(sets: [List<K>], exceptions: [WideException<K>], live: [Int]) -> Bool {
  every i in live {
    0 <= i < exceptions.size and exceptions[i].named.size == sets.size
  }
}

spec fn names<K: Equal>(wide: WideException<K>, key: Int, member: K) -> Bool {
  wide.named.get(key) is some(entry) and entry is some(members) and members.has(member)
}

// The tuple's tail has one member from each set.
pub spec fn is_within<K: Equal>(sets: [List<K>], from: Int, tuple: [K]) -> Bool {
  tuple.size == sets.size and every key in 0..sets.size { key < from or sets[key].has(tuple[key]) }
}

pub spec fn matches_tail<K: Equal>(
  exceptions: [WideException<K>],
  i: Int,
  from: Int,
  tuple: [K],
) -> Bool {
  0 <= i < exceptions.size
    and exceptions[i].named.size == tuple.size
    and every key in 0..tuple.size {
      key < from or exceptions[i].named[key] is none or names(exceptions[i], key, tuple[key])
    }
}

pub spec fn is_kept<K: Equal>(
  sets: [List<K>],
  exceptions: [WideException<K>],
  from: Int,
  live: [Int],
  tuple: [K],
) -> Bool {
  is_within(sets, from, tuple) and every i in live { not matches_tail(exceptions, i, from, tuple) }
}

pub spec fn has_lone_match<K: Equal>(
  sets: [List<K>],
  exceptions: [WideException<K>],
  from: Int,
  live: [Int],
  i: Int,
) -> Bool {
  any tuple: List<K> { is_lone_match(sets, exceptions, from, live, i, tuple) }
}

pub spec fn is_lone_match<K: Equal>(
  sets: [List<K>],
  exceptions: [WideException<K>],
  from: Int,
  live: [Int],
  i: Int,
  tuple: [K],
) -> Bool {
  is_within(sets, from, tuple)
    and live.has(i)
    and every j in live { matches_tail(exceptions, j, from, tuple) == (j == i) }
}
