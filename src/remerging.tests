import random { Rng }
import ./checks

fn block(take sets: List<List<Int>>) -> Block<Int> { Block { sets, value: () } }

test "a merged block takes the first one's place, whatever order their members are in" {
  expect remerge([block([[2, 1], [7]]), block([[3], [3]]), block([[1, 2], [5]])])
    == [block([[2, 1], [7, 5]]), block([[3], [3]])]
}

test "a block with an exception is left alone" {
  blocks: List<Block<Int>> = [
    Block { ..block([[1, 2], [1, 2]]), exceptions: [[1, 1]] },
    block([[1, 2], [3]]),
  ]
  expect remerge(blocks) == blocks
}

test "each merge may lead to another" {
  var strips: List<Block<Int>> = [block([[0], [0]])], side: List<Int> = [0]
  for next in 1..50 {
    strips.push(block([[next], side]))
    side.push(next)
    strips.push(block([side, [next]]))
  }

  expect remerge(strips) == [block([side, side])]
}

// Cuts a grid into blocks, and drops a few of them.
fn pieces(edit rng: Rng, key_count: Size) -> List<Block<Int>> {
  var blocks: List<Block<Int>> = [block(List.filled(key_count, [0, 1, 2, 3].list()))]
  for _ in 0..rng.below(60) {
    var sets = blocks.swap_remove(rng.below(blocks.size)).sets
    key = rng.below(key_count)
    rng.shuffle(edit sets[key])
    if sets[key].size > 1 {
      rest = sets[key].split_off(1 + rng.below(sets[key].size - 1))
      blocks.push(block(sets))
      sets[key] = rest
    }

    blocks.push(block(sets))
  }

  rng.shuffle(edit blocks)
  blocks.truncate(blocks.size - rng.below(1 + blocks.size / 4))
  blocks
}

test "the pieces of a grid are fully merged, and keep their tuples" {
  var rng = random.new(each(0..200))
  blocks = pieces(edit rng, each(1..5))
  merged = remerge(blocks)
  expect checks.check_merged(merged) and remerge(merged) == merged
  expect merged.flat_map(piece => piece.tuples()).sorted()
    == blocks.flat_map(piece => piece.tuples()).sorted()
}
