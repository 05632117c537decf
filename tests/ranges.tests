import combos { runs, whole_number }

test "consecutive members make a run, and a gap ends it" {
  expect runs([5, 2, 1, 8, 3, 7], n => n) == [[1, 2, 3], [5], [7, 8]]
  expect runs<Int>([], n => n) == []
}

test "the ends of Int's range aren't neighbors" {
  (low, high) = (Int.min_value(), Int.max_value())
  expect runs([high, low, high - 1, low + 1], n => n) == [[low, low + 1], [high - 1, high]]
}

test "members with no position come last, and alone" {
  expect runs<Text>(["x", "10", "09", "9", "y", "-1", "0"], whole_number)
    == [["-1", "0"], ["9", "10"], ["x"], ["09"], ["y"]]
}

test "members that share a position are both kept" {
  expect runs([10, 20, 21, 30], n => n / 10) == [[10, 20], [21, 30]]
}

test "only the usual spelling of a number has a position" {
  expect whole_number(each("", "+1", "-0", "007", " 1", "1.0", "9223372036854775808")) is none
}

test "runs are as long as they can be" (numbers: Set<u8>) {
  found = runs(numbers.keys(), n => Int(n))
  expect found.flat_map(run => run) == numbers.keys().sorted()
  for at in 1..found.size { expect found[at - 1].last() != found[at][0] - 1 }
}
