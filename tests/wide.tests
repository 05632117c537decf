// What the search for wide exceptions has to find.

import combos { Block, Options, Row, WideException }
import random { Rng }
import ../test/support/inputs { numbers }
import ./helpers { all_combinations, expect_rules, takes_out }

// For each key, the members that a gap has.
type Gap = List<List<Int>>

// Folds a grid without its gaps. It has to be no longer than one block with an exception for each.
fn expect_one_block(edit rng: Rng, sets: [List<Int>], gaps: [Gap], max_exceptions: Size) {
  exceptions = gaps.map(gap => WideException<Int> { named: gap.map(members => some(members)) })
  var rows = all_combinations(sets)
    .filter(keys => not exceptions.any(wide => takes_out(wide, keys)))
    .map(keys => Row { keys, value: 0 })
  rng.shuffle(edit rows)

  options = Options { max_exceptions, max_orders: [1, 24][rng.below(2)], wide_exceptions: true }
  folded = combos.fold_rows(rows, options)
  expect_rules(rows, folded, options)

  // Gaps that take back a whole member don't make a block that rule 8 allows.
  for key, set in sets {
    if Set.of(rows.map(row => row.keys[key])) != Set.of(set) { return }
  }

  expect combos.length(folded)
    <= 1 + sets.sum(set => set.size) + gaps.sum(gap => gap_length(gap, sets))
}

fn gap_length(gap: Gap, sets: [List<Int>]) -> Int {
  if gap.all(members => members.size == 1) { return gap.size }
  numbers(0, gap.size).sum(key => if gap[key] == sets[key] { 0 } else { gap[key].size })
}

fn some_of(edit rng: Rng, set: [Int]) -> List<Int> {
  chosen = set.filter(_ => rng.below(3) > 0)
  if chosen.is_empty() { [set[0]] } else { chosen }
}

test "one gap of any shape is found" {
  var rng = random.new(each(0..200))
  sets = List.filled_by(2 + rng.below(4), _ => numbers(0, 1 + rng.below(5)))
  expect_one_block(edit rng, sets, [sets.map(set => some_of(edit rng, set))], 1 + rng.below(3))
}

test "one gap is found even if it takes out nearly everything" {
  rest = numbers(1, 39)
  given = [[[0], [0] + rest, [0] + rest], [rest, [0], [0] + rest], [rest, rest, [0]]].flat_map(
    sets => all_combinations(sets)
  )
  expect combos.fold(given, Options { wide_exceptions: true }).map(block => block.wide_exceptions)
    == [[WideException { named: [rest, rest, rest] }]]
}

test "up to three gaps that name one member of some keys are found, however they overlap" {
  var rng = random.new(each(0..600))
  sets = List.filled_by(2 + rng.below(5), _ => numbers(0, [1, 2, 2, 2, 3, 4][rng.below(6)]))
  gaps = List.filled_by(2 + rng.below(2), _ => {
    sets.map(set => if rng.below(3) == 0 { set } else { [set[rng.below(set.size)]] })
  })

  expect_one_block(edit rng, sets, gaps, gaps.size + rng.below(2))
}

test "so is every choice of three such gaps in a 2 by 2 by 2 by 2 grid" {
  var rng = random.new(1)
  choices: List<List<Int>> = [[0], [1], [0, 1]]
  gaps = all_combinations(List.filled(4, numbers(0, 3)))
    .filter(picks => picks.count(pick => pick < 2) >= 2)
    .map(picks => picks.map(pick => choices[pick]))

  // Swapping keys or members turns any gap into one of these.
  for first in gaps.filter(gap => gap.is_sorted() and not gap.has([1])) {
    for at, second in gaps {
      for third in gaps[..at] {
        expect_one_block(edit rng, List.filled(4, choices[2]), [first, second, third], 3)
      }
    }
  }
}

test "each of many grids of one value gets its own wide exceptions, even if they share members" {
  var rng = random.new(each(0..3)), given = List<List<Int>>()
  is_shared = each(false, true)
  for grid in 0..100 {
    from = grid * 10
    sets = [numbers(from, 5), numbers(from, 5), numbers(if is_shared { 0 } else { from }, 6)]
    given.append(all_combinations(sets).filter(keys => {
      keys[..2] != [from, from] and keys[1..] != [from + 1, sets[2][grid % 6]]
    }))
  }

  rng.shuffle(edit given)
  folded = combos.fold(given, Options { wide_exceptions: true })
  expect folded.map(block => block.length()) == List.filled(100, 17 + 2 + 2)
}

test "with a high limit, scattered gaps in one line share an exception" {
  var rng = random.new(1)
  grid = all_combinations(List.filled(3, numbers(0, 12))).filter(_ => rng.below(20) > 0)
  rows = (grid + grid.map(keys => keys.map(key => key + 12))).map(keys => Row { keys, value: 0 })

  options = Options { max_exceptions: 1000, wide_exceptions: true }
  folded = combos.fold_rows(rows, options)
  expect folded.map(block => block.wide_exceptions.size > 10) == [true, true]
  expect_rules(rows, folded, options)
}

test "a grid gets its wide exceptions beside many longer blocks that can't be joined" {
  var rng = random.new(1)
  grid = all_combinations(List.filled(3, numbers(0, 8))).filter(keys => keys[..2] != [0, 0])
  lines = all_combinations([numbers(10, 100), [0], numbers(10, 100)]).filter(_ => rng.below(2) == 0)
  expect combos.fold(grid + lines, Options { wide_exceptions: true })[0].length() == 25 + 2
}
