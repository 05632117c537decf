// Works out what a block's wide exceptions take out, a key at a time. They may take out far more
// than they leave, so that's never listed. Instead, members that the same exceptions name are
// followed together.
//
// A tail is a tuple without its members before some key. An exception is live if it matches those
// earlier members, and is known by its index.

import ../combos { WideException }

// Lists the tails from this key on that no live exception matches. The last key changes fastest.
pub fn kept_tails<K: Key + Copy + Owned>(
  sets: [List<K>],
  exceptions: [WideException<K>],
  key: Size,
  live: [Int],
) -> List<List<K>> {
  if live.is_empty() { return combos.combinations(sets[key..]) }
  if live.any(i => exceptions[i].named[key..].all(members => members is none)) { return [] }

  free = live.filter(i => exceptions[i].named[key] is none)
  var tails = List<List<K>>(), known = Map<List<Int>, List<List<K>>>()
  for at, naming in namings(sets[key], exceptions, key, live) {
    rests = known.get_or_insert_by(
      naming,
      () => kept_tails(sets, exceptions, key + 1, (copy free) + naming),
    )
    tails.append(rests.map(rest => [sets[key][at]] + rest))
  }

  tails
}

// Returns the live exceptions that match some tail from this key on that no other live one does.
pub fn lone_matches<K: Key + Copy + Owned>(
  sets: [List<K>],
  exceptions: [WideException<K>],
  key: Size,
  live: [Int],
) -> Set<Int> {
  first = live.first() else return Set()
  if key == sets.size {
    return if live.all(i => i == first) { Set.of(live) } else { Set() }
  }

  free = live.filter(i => exceptions[i].named[key] is none)
  var found = Set<Int>()
  for naming in Set.of(namings(sets[key], exceptions, key, live)) {
    found.add_all(lone_matches(sets, exceptions, key + 1, (copy free) + naming))
  }

  found
}

// For each member of a key's set, lists the live exceptions that name it.
fn namings<K: Key + Copy + Owned>(
  set: [K],
  exceptions: [WideException<K>],
  key: Size,
  live: [Int],
) -> List<List<Int>> {
  var by_member = Map<K, List<Int>>()
  for i in live {
    members = exceptions[i].named[key] else continue
    for member in members { by_member.get_or_insert(member, []).push(i) }
  }

  set.map(member => by_member.get(member) else [])
}
