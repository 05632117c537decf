// Draws tuples and their values, in shapes that make the search work.

import random { Rng }
import ../test/support/inputs { numbers }
import ./helpers { all_combinations }

// Grids that overlap, each with one of five values and a few holes or odd values.
pub fn patches(edit rng: Rng, key_count: Size) -> Map<List<Int>, Int> {
  var values = Map<List<Int>, Int>()
  var sets = List.filled(key_count, [0].list())
  for _ in 0..1 + rng.below(5) {
    // Each grid keeps a corner of the one before, and spreads along up to three keys.
    sets = sets.map(set => [set[rng.below(set.size)]].list())
    for _ in 0..3 {
      from = rng.below(3)
      sets[rng.below(key_count)] = List.filled_by(2 + rng.below(3), n => from + n)
    }

    value = rng.below(5)
    for keys in all_combinations(sets) {
      match rng.below(16) {
        0 => {}
        1 => values[keys] = rng.below(5)
        else => values[keys] = value
      }
    }
  }

  values
}

// Tuples that each differ from an earlier one along one key, so that many key orders compete.
pub fn tangle(edit rng: Rng, key_count: Size, value_count: Int) -> Map<List<Int>, Int> {
  var values = Map.of_pairs([(List.filled(key_count, 0), 0)])
  for _ in 0..rng.below(80) {
    var keys = copy values.keys()[rng.below(values.size)]
    keys[rng.below(key_count)] = rng.below(3)
    values[keys] = rng.below(value_count)
  }

  values
}

// Grids that overlap, each with some large gaps, and with one of two values.
pub fn notched(edit rng: Rng, key_count: Size) -> Map<List<Int>, Int> {
  var values = Map<List<Int>, Int>()
  for _ in 0..1 + rng.below(3) {
    sets = List.filled_by(key_count, _ => numbers(rng.below(3), 1 + rng.below(4)))
    value = Int(rng.below(4) == 0)
    for keys in all_combinations(sets) { values[keys] = value }
    for _ in 0..rng.below(5) {
      gap = sets.map(set => if rng.below(3) == 0 {
        set
      } else {
        set.filter(_ => rng.below(2) == 0)
      })

      for keys in all_combinations(gap) { _ = values.swap_remove(keys) }
    }
  }

  values
}

// Grids that share members but no tuples, each cut in two values. A fold that doesn't know where
// they came from tends to cut them up further.
pub fn interlocked(edit rng: Rng, key_count: Size) -> Map<List<Int>, Int> {
  var values = Map<List<Int>, Int>()
  for _ in 0..6 {
    sets = List.filled_by(key_count, _ => numbers(rng.below(4), 1 + rng.below(3)))
    grid = all_combinations(sets)
    if grid.any(keys => values.has(keys)) { continue }

    (key, first, rest) = (rng.below(key_count), rng.below(5), rng.below(5))
    for keys in grid {
      values[keys] = if keys[key] == sets[key][0] { first } else { rest }
    }
  }

  values
}
