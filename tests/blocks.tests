import combos { Block, WideException }
import random
import ../test/support/inputs { numbers }
import ./helpers { all_combinations, takes_out }

fn shirts() -> Block<Text, Int> {
  Block { sets: [["S", "M"], ["red", "blue"]], exceptions: [["M", "red"]], value: 12 }
}

test "a block stands for every combination but its exceptions" {
  expect shirts().tuples() == [["S", "red"], ["S", "blue"], ["M", "blue"]]
  expect shirts().has(["M", "blue"])
  expect not shirts().has(["M", "red"]) and not shirts().has(["L", "red"])
}

test "a tuple of another size isn't in a block" {
  expect not shirts().has(["S"]) and not shirts().has(["S", "red", "red"])
}

test "no sets make one empty tuple, and an empty set makes none" {
  expect Block<Int, ()> { sets: [], value: () }.tuples() == [[]]
  expect Block<Int, ()> { sets: [[1, 2], []], value: () }.tuples() == []
}

test "an empty set makes no tuples at once, however many combinations the others have" {
  var sets = List.filled(40, [0, 1].list())
  sets[each(0..40)] = []
  expect Block { sets, value: () }.tuples() == []
}

test "expanding gives each tuple its block's value" {
  hat = Block<Text, Int> { sets: [["L"], ["red"]], value: 5 }
  expect combos.expand([shirts(), hat]).map(row => "{row.keys.join(" ")} {row.value}")
    == ["S red 12", "S blue 12", "M blue 12", "L red 5"]
}

expect shirts().length() == 7

test "a wide exception takes out every combination that matches it, and counts what it names" {
  block = Block<Int> {
    sets: [[1, 2], [3, 4], [5, 6, 7]],
    exceptions: [[1, 3, 5]],
    wide_exceptions: [
      WideException { named: [[2], [4], none] },
      WideException { named: [none, [4], [5, 7]] },
    ],
    value: (),
  }

  expect block.tuples() == [[1, 3, 6], [1, 3, 7], [1, 4, 6], [2, 3, 5], [2, 3, 6], [2, 3, 7]]
  expect block.has([1, 4, 6]) and not block.has([1, 4, 7]) and not block.has([2, 4, 6])
  expect combos.expand([block]).map(row => row.keys) == block.tuples()
  expect block.length() == 8 + 3 + 2 + 3
}

test "a wide exception with too few keys or too many takes out nothing, like a single one" {
  wide = WideException<Int> { named: List.filled(each(0, 2), none) }
  block = Block<Int> { sets: [[1]], wide_exceptions: [wide], value: () }
  expect block.tuples() == [[1]] and block.has([1])
}

test "any wide exceptions are obeyed, even those that no fold would make" (seed: u64) {
  var rng = random.new(seed)
  sets = List.filled_by(rng.below(5), _ => numbers(0, 1 + rng.below(4)))
  wide_exceptions = List.filled_by(rng.below(5), _ => WideException<Int> {
    named: sets.map(_ => {
      if rng.below(3) == 0 { none } else { List.filled_by(rng.below(4), _ => Int(rng.below(5))) }
    }),
  })

  block = Block { sets, wide_exceptions, value: () }
  all = all_combinations(sets)
  kept = all.filter(keys => not wide_exceptions.any(wide => takes_out(wide, keys)))
  expect block.tuples() == kept
  expect all.filter(keys => block.has(keys)) == kept
}

test "tuples are listed without visiting the countless ones that are taken out" {
  rest = numbers(1, 19_999)
  corner = Block<Int> {
    sets: List.filled(2, [0] + rest),
    wide_exceptions: [WideException { named: [rest, rest] }],
    value: (),
  }

  expect corner.tuples().size == 39_999

  // No 1 is followed by a 0.
  steps = List.filled_by(59, at => WideException<Int> {
    named: List.filled_by(60, key => if key - at is 0..=1 { [1 - (key - at)] } else { none }),
  })

  stairs = Block<Int> { sets: List.filled(60, [0, 1].list()), wide_exceptions: steps, value: () }
  expect stairs.tuples().size == 61
}
