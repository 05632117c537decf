import combos { Options, Row }
import random
import ../test/support/inputs { numbers }
import ./helpers { all_combinations, expect_rules, spelled, tuples }

test "the better order is found, whichever key comes first" {
  expect spelled(combos.fold(tuples("a1 a2 a3 b3 b4 b5"))) == ["a*123", "b*345"]
  expect spelled(combos.fold(tuples("1a 2a 3a 3b 4b 5b"))) == ["123*a", "345*b"]
}

test "each value gets the order that suits it" {
  by_letter = tuples("a1 a2 a3 b3 b4 b5").map(keys => Row { keys, value: 1 })
  by_digit = tuples("p8 q8 r8 r9 s9 t9").map(keys => Row { keys, value: 2 })
  expect spelled(combos.fold_rows(by_letter + by_digit)) == ["a*123", "b*345", "pqr*8", "rst*9"]
}

test "twelve keys are folded without trying all their orders" {
  folded = combos.fold(all_combinations(List.filled(12, [0, 1].list())))
  expect folded.map(block => block.sets) == [List.filled(12, [0, 1].list())]
}

// Merges along each key in turn, by comparing every two blocks.
fn plain_length(given: [List<Int>], order: [Int]) -> Int {
  var blocks = given.map(tuple => tuple.map(member => Set.of([member])))
  for key in order {
    var merged = List<List<Set<Int>>>()
    for block in blocks {
      partner = merged.find_where(other => order.all(k => k == key or other[k] == block[k]))
      if partner is some(at) { merged[at][key].add_all(block[key]) } else { merged.push(block) }
    }

    blocks = merged
  }

  blocks.sum(block => 1 + block.sum(set => set.size))
}

test "with four keys, the result is as short as the best of all 24 orders" {
  var rng = random.new(each(0..30))
  tenths = 1 + rng.below(9)
  given =
    all_combinations([[0, 1, 2], [0, 1], [0, 1, 2], [0, 1]]).filter(_ => rng.below(10) < tenths)
  orders =
    all_combinations(List.filled(4, [0, 1, 2, 3].list())).filter(order => Set.of(order).size == 4)

  expect combos.length(combos.fold(given, Options { max_exceptions: 0 }))
    == orders.map(order => plain_length(given, order)).min()
}

test "the rules hold when there are more orders than can be followed" {
  var rng = random.new(each(0..10))
  grid = all_combinations(List.filled(6, [0, 1].list()))
  rows = grid.filter(_ => rng.below(4) > 0).map(keys => Row { keys, value: Int(rng.below(2)) })

  expect_rules(rows, combos.fold_rows(rows, Options { max_orders: each(1, 2, 24) }))
}

test "a stray row can make the result far longer, and fewer orders can then do better" {
  grid = all_combinations([2, 2, 2, 2, 3, 3].map(size => numbers(0, size)))
    .filter(keys => keys != [0, 1, 1, 1, 2, 1] and keys != [1, 0, 0, 0, 0, 1])
  expect combos.length(combos.fold(grid)) == 27

  with_stray = grid + [[2, 0, 2, 0, 2, 0]]
  expect combos.length(combos.fold(with_stray)) == 111
  expect combos.length(combos.fold(with_stray, Options { max_orders: 1 })) == 34
}
