import combos { Block }

fn shirts() -> Block<Text, Int> {
  Block { sets: [["S", "M"], ["red", "blue"]], exceptions: [["M", "red"]], value: 12 }
}

test "a block stands for every combination but its exceptions" {
  expect shirts().tuples() == [["S", "red"], ["S", "blue"], ["M", "blue"]]
  expect shirts().has(["M", "blue"])
  expect not shirts().has(["M", "red"]) and not shirts().has(["L", "red"])
}

test "a tuple of another size isn't in a block" {
  expect not shirts().has(["S"]) and not shirts().has(["S", "red", "red"])
}

test "no sets make one empty tuple, and an empty set makes none" {
  expect Block<Int, ()> { sets: [], value: () }.tuples() == [[]]
  expect Block<Int, ()> { sets: [[1, 2], []], value: () }.tuples() == []
}

test "an empty set makes no tuples at once, however many combinations the others have" {
  var sets = List.filled(40, [0, 1].list())
  sets[each(0..40)] = []
  expect Block { sets, value: () }.tuples() == []
}

test "expanding gives each tuple its block's value" {
  hat = Block<Text, Int> { sets: [["L"], ["red"]], value: 5 }
  expect combos.expand([shirts(), hat]).map(row => "{row.keys.join(" ")} {row.value}")
    == ["S red 12", "S blue 12", "M blue 12", "L red 5"]
}

expect shirts().length() == 7
