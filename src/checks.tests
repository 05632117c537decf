// The proofs say that the checks agree with the rules. These show what the rules allow and refuse.

fn block(take sets: List<List<Int>>, value: Int = 0) -> Block<Int, Int> { Block { sets, value } }

fn three_tuples() -> Map<List<Int>, Int> { Map.of_pairs([([1, 1], 0), ([1, 2], 0), ([2, 1], 0)]) }

test "blocks that list just the right tuples pass" {
  expect check_tuples([block([[1], [1, 2]]), block([[2], [1]])], three_tuples())
  expect check_tuples([Block { ..block([[1, 2], [1, 2]]), exceptions: [[2, 2]] }], three_tuples())
}

test "a tuple that's lost, added, repeated or given another value is caught" {
  row = block([[1], [1, 2]])
  expect not check_tuples([row], three_tuples())
  expect not check_tuples([block([[1, 2], [1, 2]])], three_tuples())
  expect not check_tuples([row, block([[1, 2], [1]])], three_tuples())
  expect not check_tuples([row, block([[2, 2], [1]])], three_tuples())
  expect not check_tuples([row, block([[2], [1]], value: 9)], three_tuples())
}

test "blocks that could merge are caught, whatever order their sets are in" {
  expect not check_merged([block([[1], [1, 2]]), block([[2], [2, 1]])])
  expect not check_merged([block([[1, 2], [1]]), block([[2, 1], [2]])])
}

test "another value, a second difference or an exception keeps two blocks apart" {
  row = block([[1], [1, 2]])
  expect check_merged([row, block([[2], [1, 2]], value: 9)])
  expect check_merged([row, block([[2], [1, 3]])])
  expect check_merged([row, Block { ..block([[2], [1, 2]]), exceptions: [[2, 2]] }])
}

fn square(take exceptions: List<List<Int>>) -> Block<Int, Int> {
  Block { sets: [[1, 2], [1, 2]], exceptions, value: 0 }
}

test "exceptions may reach the limit, but not pass it" {
  blocks = [square([[2, 2]])]
  expect first_fault(blocks, three_tuples(), Options { max_exceptions: 1 }) is none
  expect first_fault(blocks, three_tuples(), Options { max_exceptions: 0 }) == :not_allowed
}

test "an exception that's repeated, or isn't one of the block's combinations, is caught" {
  idle = each([2, 2].list(), [2, 3].list(), [2].list(), [2, 2, 2].list())
  expect not check_single_exceptions([square([[2, 2], idle])], three_tuples())
}

test "an exception may have another value, but not the block's own" {
  blocks: List<Block<Int, Int>> = [square([[2, 2]])]
  var values = three_tuples()
  values[[2, 2]] = 9
  expect check_single_exceptions(blocks, values)
  values[[2, 2]] = 0
  expect not check_single_exceptions(blocks, values)
}

// Searching the large set for each exception would go far past a test's limit.
test "many exceptions to a large set are checked quickly" {
  members = List.filled_by(300_000, n => Int(n))
  large = Block { ..block([members, [0, 1, 2]]), exceptions: members.map(n => [n, n % 3].list()) }
  expect check_options([large], Options { max_exceptions: members.size })
  expect check_single_exceptions([large], Map())
}

test "a block that stands for no tuple is caught" {
  expect not check_members(block([[1, 2], []]))
  expect not check_members(Block { ..block([[1], [1]]), exceptions: [[1, 1]] })
  expect not check_members(Block { ..block([]), exceptions: [[]] })
  expect check_members(block([]))
}

test "a member that exceptions take back is caught, along either key" {
  expect not check_members(square([[2, 1], [2, 2]]))
  expect not check_members(square([[1, 2], [2, 2]]))
  expect check_members(square([[1, 2], [2, 1]]))
}

// A 3 by 3 square, with a wide exception for each pair of lists. An empty list is a free key.
fn with_wide(named: [List<List<Int>>]) -> Block<Int, Int> {
  wide_exceptions = named.map(sets => WideException<Int> {
    named: sets.map(set => if set.is_empty() { none } else { set }),
  })

  Block { ..block([[1, 2, 3], [1, 2, 3]]), wide_exceptions }
}

test "a wide exception counts toward the limit, and keeps its block from being merged" {
  both = Block { ..with_wide([[[1], [1, 2]]]), exceptions: [[3, 3]] }
  expect check_single_exceptions([both], Map())
  expect check_options([both], Options { max_exceptions: 2, wide_exceptions: true })
  expect not check_options([both], Options { max_exceptions: 1, wide_exceptions: true })
  expect check_merged([with_wide([[[1], [1, 2]]]), block([[4], [1, 2, 3]])])
}

test "a wide exception is caught if none are allowed" {
  blocks = [with_wide([[[1], [1, 2]]])]
  expect check_wide_exceptions(blocks, Map())
  expect check_options(blocks, Options { wide_exceptions: true })
  expect not check_options(blocks, Options { wide_exceptions: false })
}

test "a wide exception names some but not all members, once each, and is more than one tuple" {
  expect check_proper_wide(with_wide([[[1], [1, 2]]])) and check_proper_wide(with_wide([[[1], []]]))

  improper: List<List<List<Int>>> = [
    [[1], [2]],
    [[1], [1, 2, 3]],
    [[1], [1, 4]],
    [[1], [2, 2]],
    [[1, 2]],
    [[1], [1, 2], []],
  ]
  for sets in improper { expect not check_proper_wide(with_wide([sets])) }

  empty = WideException<Int> { named: [[1, 2], []] }
  expect not check_proper_wide(Block { ..with_wide([]), wide_exceptions: [empty] })
  expect not check_proper_wide(Block { ..with_wide([[[1], []]]), sets: [[1, 2], [1]] })
}

test "exceptions may overlap, but one that the others cover is caught" {
  expect check_proper_wide(with_wide([[[1], [1, 2]], [[1, 2], [1]]]))
  expect not check_proper_wide(with_wide([[[1], [1, 2]], [[1], [1, 2]]]))
  expect not check_proper_wide(with_wide([[[1], [1, 2]], [[2], [1, 3]], [[1, 2], [1]]]))
  expect not check_proper_wide(Block { ..with_wide([[[1], [1, 2]]]), exceptions: [[1, 2]] })
}

test "a wide exception may take out another value, but not its block's own" {
  // Rows of its value that are outside the block make no difference.
  var values = Map.of(List.filled_by(each(0, 1000), n => n + 4), n => ([1, n].list(), 0))
  values[[1, 2]] = 9
  expect check_wide_exceptions([with_wide([[[1], []]])], values)
  values[[1, 2]] = 0
  expect not check_wide_exceptions([with_wide([[[1], []]])], values)
}

test "a member that a wide exception takes back is caught" {
  expect not check_members(with_wide([[[1], []]]))
  expect check_members(with_wide([[[1], [1, 2]]]))
}

test "blocks are only called unmerged if they keep every other rule" {
  apart = [block([[1], [1]]), block([[1], [2]]), block([[2], [1]])]
  expect first_fault(apart, three_tuples(), Options {}) == :unmerged
  expect first_fault(apart[..2], three_tuples(), Options {}) == :wrong_tuples
}
