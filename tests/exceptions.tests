import combos { Block, Options, Row }
import random
import ../test/support/inputs { numbers }
import ./helpers { all_combinations, expect_rules, spelled, tuples }

fn all_but_one() -> List<List<Char>> { tuples("ax ay az bx by bz cx cy") }

test "a missing tuple becomes an exception" {
  expect spelled(combos.fold(all_but_one())) == ["abc*xyz-cz"]
}

test "exceptions can be turned off" {
  expect spelled(combos.fold(all_but_one(), Options { max_exceptions: 0 })) == ["ab*z", "abc*xy"]
}

test "an exception isn't used if it's no shorter" {
  expect spelled(combos.fold(tuples("ax ay bx"))) == ["a*y", "ab*x"]
}

test "a tuple with another value is an exception to one block, and has its own" {
  rows = all_but_one().map(keys => Row { keys, value: 5 }) + [Row { keys: ['c', 'z'], value: 9 }]
  folded = combos.fold_rows(rows)
  expect spelled(folded) == ["abc*xyz-cz", "c*z"]
  expect folded.map(block => block.value) == [5, 9]
}

test "a block may have as many exceptions as are allowed, and no more" {
  given = all_combinations([numbers(0, 8), numbers(0, 8)])
    .filter(tuple => tuple[0] != tuple[1] or tuple[0] >= 4)
  expect combos.fold(given, Options { max_exceptions: 4 }).map(block => block.exceptions)
    == [[[0, 0], [1, 1], [2, 2], [3, 3]]]
  expect combos.fold(given).map(block => block.exceptions.size).sorted() == [0, 3]
}

test "a grid that lacks up to three tuples is never longer than one block" {
  var rng = random.new(each(0..100))
  sets = List.filled_by(2 + rng.below(3), _ => numbers(0, 3 + rng.below(2)))
  var given = all_combinations(sets)
  rng.shuffle(edit given)
  exceptions = given.split_off(given.size - 1 - rng.below(3))

  expect combos.length(combos.fold(given)) <= Block { sets, exceptions, value: () }.length()
}

test "each of many separate grids gets its own exception" {
  var rng = random.new(each(0..5))
  var given = List<List<Int>>()
  for grid in 0..100 {
    var part = all_combinations([numbers(grid * 10, 4), numbers(grid * 10, 5)])
    _ = part.remove(rng.below(part.size))
    given.append(part)
  }

  rng.shuffle(edit given)
  expect combos.fold(given).map(block => block.exceptions.size) == List.filled(100, 1)
}

test "tuples with nothing in common are left alone, however many exceptions are allowed" {
  key_count = each(3, 70)
  given = List.filled_by(50, n => List.filled(key_count, Int(n)))
  expect combos.fold(given, Options { max_exceptions: 1 << 56 }).size == 50
}

test "on nearly full grids, exceptions keep the rules and only ever shorten" {
  var rng = random.new(each(0..150))
  grid = all_combinations(List.filled_by(2 + rng.below(3), _ => numbers(0, 2 + rng.below(3))))
  rarity = 3 + rng.below(12)
  rows = grid
    .filter(_ => rng.below(rarity) > 0)
    .map(keys => Row { keys, value: Int(rng.below(rarity) == 0) })
  max_exceptions = each(1, 3, 1000)

  folded = combos.fold_rows(rows, Options { max_exceptions })
  expect_rules(rows, folded, Options { max_exceptions })

  without = combos.fold_rows(rows, Options { max_exceptions: 0 })
  expect without.all(block => block.exceptions.is_empty())
  expect folded == without or combos.length(folded) < combos.length(without)
}

// Joining is greedy, so a join that a higher limit allows can get in the way of better ones.
test "a higher limit may lose to a lower one, but not to a limit of 0" {
  given = tuples("00 01 02 03 04 10 11 13 14 21 24 30 31 33 34 40 41 42 43")
  lengths =
    [0, 1, 2, 3].map(limit => combos.length(combos.fold(given, Options { max_exceptions: limit })))
  expect lengths[1..3] == [21, 23]
  expect lengths.all(length => length <= lengths[0])
}

test "thousands of tuples with scattered gaps come back whole" {
  var rng = random.new(1)
  sizes = each([20, 20, 20].list(), [300, 12].list(), [6, 6, 6, 6, 4].list())
  given = all_combinations(sizes.map(size => numbers(0, size))).filter(_ => rng.below(20) > 0)

  folded = combos.fold(given)
  expect combos.expand(folded).map(row => row.keys).sorted() == given
  expect folded.all(block => block.exceptions.size <= 3)
  expect combos.length(folded) < combos.length(combos.fold(given, Options { max_exceptions: 0 }))
}
