// The proofs say that the checks agree with the rules. These show what the rules allow and refuse.

fn block(take sets: List<List<Int>>, value: Int = 0) -> Block<Int, Int> { Block { sets, value } }

fn three_tuples() -> Map<List<Int>, Int> { Map.of_pairs([([1, 1], 0), ([1, 2], 0), ([2, 1], 0)]) }

test "blocks that list just the right tuples pass" {
  expect check_tuples([block([[1], [1, 2]]), block([[2], [1]])], three_tuples())
  expect check_tuples([Block { ..block([[1, 2], [1, 2]]), exceptions: [[2, 2]] }], three_tuples())
}

test "a tuple that's lost, added, repeated or given another value is caught" {
  row = block([[1], [1, 2]])
  expect not check_tuples([row], three_tuples())
  expect not check_tuples([block([[1, 2], [1, 2]])], three_tuples())
  expect not check_tuples([row, block([[1, 2], [1]])], three_tuples())
  expect not check_tuples([row, block([[2, 2], [1]])], three_tuples())
  expect not check_tuples([row, block([[2], [1]], value: 9)], three_tuples())
}

test "blocks that could merge are caught, whatever order their sets are in" {
  expect not check_merged([block([[1], [1, 2]]), block([[2], [2, 1]])])
  expect not check_merged([block([[1, 2], [1]]), block([[2, 1], [2]])])
}

test "another value, a second difference or an exception keeps two blocks apart" {
  row = block([[1], [1, 2]])
  expect check_merged([row, block([[2], [1, 2]], value: 9)])
  expect check_merged([row, block([[2], [1, 3]])])
  expect check_merged([row, Block { ..block([[2], [1, 2]]), exceptions: [[2, 2]] }])
}

fn square(take exceptions: List<List<Int>>) -> Block<Int, Int> {
  Block { sets: [[1, 2], [1, 2]], exceptions, value: 0 }
}

test "exceptions may reach the limit, but not pass it" {
  expect check_exceptions([square([[2, 2]])], three_tuples(), 1)
  expect not check_exceptions([square([[2, 2]])], three_tuples(), 0)
}

test "an exception that's repeated, or isn't one of the block's combinations, is caught" {
  idle = each([2, 2].list(), [2, 3].list(), [2].list(), [2, 2, 2].list())
  expect not check_exceptions([square([[2, 2], idle])], three_tuples(), 3)
}

test "an exception may have another value, but not the block's own" {
  blocks: List<Block<Int, Int>> = [square([[2, 2]])]
  var values = three_tuples()
  values[[2, 2]] = 9
  expect check_exceptions(blocks, values, 3)
  values[[2, 2]] = 0
  expect not check_exceptions(blocks, values, 3)
}

// Searching the large set for each exception would go far past a test's limit.
test "many exceptions to a large set are checked quickly" {
  members = List.filled_by(300_000, n => Int(n))
  large = Block { ..block([members, [0, 1, 2]]), exceptions: members.map(n => [n, n % 3].list()) }
  expect check_exceptions([large], Map(), members.size)
}

test "a block that stands for no tuple is caught" {
  expect not check_members(block([[1, 2], []]))
  expect not check_members(Block { ..block([[1], [1]]), exceptions: [[1, 1]] })
  expect not check_members(Block { ..block([]), exceptions: [[]] })
  expect check_members(block([]))
}

test "a member that exceptions take back is caught, along either key" {
  expect not check_members(square([[2, 1], [2, 2]]))
  expect not check_members(square([[1, 2], [2, 2]]))
  expect check_members(square([[1, 2], [2, 1]]))
}
