// Finds the consecutive members of a set, which can be shown as ranges.

part of combos

// Splits a set into runs of consecutive members. `position_of` gives a member's place on its key's
// scale, or none if it has none. Runs are in the order of the scale, and any members with no
// position come last, each in a run of its own.
pub fn runs<K: Equal + Copy + Owned>(set: [K], position_of: fn(K) -> Int?) -> List<List<K>> {
  claim every member: K {
    set.has(member) == any run in result { run.has(member) }
  }

  claim every run in result {
    run.size > 0
      and every i in 1..run.size { follows(position_of(run[i - 1]), position_of(run[i])) }
  }

  in_order = set.sorted_by(member => sort_key(position_of(member)))
  var found = List<List<K>>(), run = List<K>()
  for at, member in in_order {
    invariant every done: K {
      in_order[..at].has(done) == (run.has(done) or any earlier in found { earlier.has(done) })
    }

    if run.last() is some(last) and not follows(position_of(last), position_of(member)) {
      found.push(replace(edit run, []))
    }

    run.push(member)
  }

  if not run.is_empty() { found.push(run) }
  found
}

// The position of a text that's a whole number. Only the usual spelling counts, so that "007" isn't
// hidden in a range that reads as having "7".
pub fn whole_number(text: Text) -> Int? {
  claim if result is some(number) { text == "{number}" }

  number = try text.to_int()
  if "{number}" == text { number } else { none }
}

fn follows(earlier: Int?, later: Int?) -> Bool {
  claim result == (earlier is some(a) and later is some(b) and b == a + 1)

  earlier is some(a) and later is some(b) and a < b and a == b - 1
}

fn sort_key(position: Int?) -> (Bool, Int) {
  if position is some(known) { (false, known) } else { (true, 0) }
}
