// The claims say nothing about a fold that panics. These show that valid rows get an answer, in
// shapes that the other tests don't reach.

import combos { Block, Options, Row }
import random { Rng }
import ./drawing { notched, patches, tangle }
import ./helpers { all_combinations, expect_rules, tuples }

// Folds with several options, and compares each result with the one that has no exceptions.
fn expect_answers(edit rng: Rng, values: Map<List<Int>, Int>) {
  var rows = values.map((keys, value) => Row { keys, value })
  rows.append(rows.filter(_ => rng.below(10) == 0))
  rng.shuffle(edit rows)

  plain = Options { max_exceptions: 0, max_orders: [1, 2, 24][rng.below(3)] }
  without = combos.fold_rows(rows, plain)
  expect_rules(rows, without, plain)
  for max_exceptions in [1 + rng.below(4), 1 << 56] {
    options = Options { ..plain, max_exceptions }
    folded = combos.fold_rows(rows, options)
    expect_rules(rows, folded, options)
    expect folded == without or combos.length(folded) < combos.length(without)
    expect_wide_answer(rows, folded, options)
  }
}

// With wide exceptions, each value's blocks are shorter than they were without, or the same.
fn expect_wide_answer(rows: [Row<Int, Int>], without: [Block<Int, Int>], options: Options) {
  wide = Options { ..options, wide_exceptions: true }
  folded = combos.fold_rows(rows, wide)
  expect_rules(rows, folded, wide)
  for value in Set.of(rows.map(row => row.value)) {
    after = folded.filter(block => block.value == value)
    before = without.filter(block => block.value == value)
    expect after == before or combos.length(after) < combos.length(before)
  }
}

test "grids with large gaps get an answer" (seed: u64) {
  var rng = random.new(seed)
  key_count = 2 + rng.below(4)
  expect_answers(edit rng, notched(edit rng, key_count))
}

test "patches of several values get an answer, with up to 12 keys" (seed: u64) {
  var rng = random.new(seed)
  key_count = 1 + rng.below(12)
  expect_answers(edit rng, patches(edit rng, key_count))
}

test "tangles of several values get an answer, with up to 12 keys" (seed: u64) {
  var rng = random.new(seed)
  (key_count, value_count) = (1 + rng.below(12), 1 + rng.below(4))
  expect_answers(edit rng, tangle(edit rng, key_count, value_count))
}

// Past 63 keys, the combinations of two members each are too many for an Int to count.
test "rows with dozens of keys get an answer" {
  var rng = random.new(each(0..4))
  key_count = each(20, 63, 64, 130)
  expect_answers(edit rng, patches(edit rng, key_count))
  expect_answers(edit rng, tangle(edit rng, key_count, 3))
}

// Each line has gaps of its own, so there are more blocks of a value than are compared at once.
test "many lines that are nearly alike get an answer, with several values" {
  var rng = random.new(each(0..10))
  var values = Map<List<Int>, Int>()
  for keys in all_combinations([60, 2, 12].map(size => List.filled_by(size, n => Int(n)))) {
    if rng.below(8) > 0 {
      values[keys] = if rng.below(12) == 0 { 3 } else { keys[0] % 2 }
    }
  }

  expect_answers(edit rng, values)
}

test "every way to give a 3 by 3 grid two values and gaps gets an answer" {
  grid = all_combinations([[0, 1, 2], [0, 1, 2]])
  for choices in all_combinations(List.filled(grid.size, [0, 1, 2].list())) {
    rows = List
      .filled_by(grid.size, at => Row { keys: grid[at], value: choices[at] })
      .filter(row => row.value > 0)
    folded = combos.fold_rows(rows)
    expect_rules(rows, folded)
    expect_wide_answer(rows, folded, Options {})
  }
}

// The second half differs from the first along 54 keys, which were chosen so that the joiner's
// hashes collide. It then weighs a block with almost 2^56 exceptions, of 140 keys each.
test "rows whose hashes collide are folded, however many exceptions are allowed" {
  far = "1101000000111001000110110000000011000010111101000110011111111000001000"
    + "010010000000010010000000011100000100110101100110110000010011001001110"
  given = ["0".repeat(far.size), far].flat_map(rest => tuples("a{rest} b{rest} c{rest} d{rest}"))
  options = Options { max_exceptions: 1 << 56, wide_exceptions: each(false, true) }
  expect combos.fold(given, options).size == 2
}
