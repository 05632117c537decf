import combos { Block, Column, WideException, whole_number }
import sim
import tasks
import ./shop { columns }

test "ordered keys are shown as ranges, and exceptions come last" {
  block = Block<Text> {
    sets: [["L", "S", "M"], ["red", "blue", "green"], ["11", "1", "9", "2", "10", "5"]],
    exceptions: [["S", "red", "1"], ["M", "blue", "9"]],
    value: (),
  }

  expect block.describe(columns())
    == "size S..L; color red, blue, green; warehouse 1, 2, 5, 9..11; except (S, red, 1), (M, blue, 9)"
}

test "wide exceptions follow the single ones, with parentheses for more than one member or range" {
  block = Block<Text> {
    sets: [["S", "M", "L", "XL"], ["red", "*", "blue"], ["1", "2", "3", "4", "5", "6"]],
    exceptions: [["S", "red", "1"]],
    wide_exceptions: [
      WideException { named: [["M", "L", "XL"], ["*"], none] },
      WideException { named: [["S", "M"], none, ["5", "1", "3", "4"]] },
    ],
    value: (),
  }

  expect block.describe(columns()).cut_text("; except ").1
    == `(S, red, 1), (M..XL, "*", *), ((S, M), *, (1, 3..5))`
}

test "a wide exception with too few or too many entries isn't written" {
  sim.allow_panics(1)
  entry: List<Text>? = ["S"]
  wide = WideException { named: List.filled(each(0, 2), entry) }
  block = Block<Text> { sets: [["S", "M"]], wide_exceptions: [wide], value: () }
  expect tasks.isolated(() => block.describe([Column.plain("size")])) fails tasks.StopReport { .. }
}

fn described(take set: List<Text>, take column: Column<Text>) -> Text {
  Block { sets: [set], value: () }.describe([column])
}

test "a range doesn't cross a member that the set lacks" {
  expect described(["S", "L", "XL", "XXL"], columns()[0]) == "size S, L..XXL"
}

test "a member that isn't on the scale is still shown" {
  expect described(["kids", "S", "M", "L"], columns()[0]) == "size S..L, kids"
}

test "a member that's repeated on a listed scale counts once" {
  expect described(["S", "M", "L"], Column.listed("size", ["S", "M", "S", "L"])) == "size S..L"
}

test "a key with no order has no ranges, and needs no name" {
  expect described(["3", "1", "2"], Column.plain("")) == "3, 1, 2"
}

test "a member that could be misread is quoted" {
  members: List<Text> = [
    "1..5", "a, b", "", " x", "x.", "a;b", "(", "6\"", "a\nb", "1.5", "navy blue",
  ]
  expect described(members, Column.plain(""))
    == `"1..5", "a, b", "", " x", "x.", "a;b", "(", "6\"", "a\nb", 1.5, navy blue`
}

test "a member that's just a star is quoted, wherever it's written" {
  members: List<Text> = ["*", "**", "a*"]
  block = Block<Text> { sets: [members, members], exceptions: [["*", "**"]], value: () }
  expect block.describe([Column.listed("a", members), Column.plain("*")])
    == `a "*"..a*; * "*", **, a*; except ("*", **)`
}

fn itself(number: Int) -> Int? { number }

test "members needn't be text" {
  block = Block<Int> { sets: [[-1, -2, -3, 1]], value: () }
  expect block.describe([Column.numbered("floor", itself)]) == "floor -3..-1, 1"
}

test "reading the ranges back gives the set" (drawn: Set<u8>) {
  numbers = Set.of(drawn.map(n => Int(n % 32)) + [40])
  var found = List<Int>()
  for part in described(numbers.map(n => "{n}"), Column.numbered("", whole_number))
      .split_text(", ") {
    (first, last) = part.cut_text("..")
    [from, to] = [first, last else first].filter_map(end => end.to_int()) else panic("not a number")
    for n in from..=to { found.push(n) }
  }

  expect found == numbers.keys().sorted()
}

test "a range's ends and an exception's members are quoted too" {
  sizes: List<Text> = ["< 1, or none", "2", "3.", "4"]
  block = Block<Text> { sets: [sizes[..3], ["(a)", "b"]], exceptions: [["3.", "(a)"]], value: () }
  expect block.describe([Column.listed("size", sizes), Column.plain("kind")])
    == `size "< 1, or none".."3."; kind "(a)", b; except ("3.", "(a)")`
}

test "a member can't break the line, or turn the ranges after it around" {
  expect described(["a\u{2028}b", "\u{85}", "\u{202e}", "\u{7f}", "\u{10fe80}"], Column.plain(""))
    == `"a\u2028b", "\u0085", "\u202e", "\u007f", "\udbff\ude80"`
}

test "a no-break space or a wide one at either end is quoted, as a plain space is" {
  expect described(["red", "red\u{a0}", "\u{3000}", "navy\u{a0}blue"], Column.plain(""))
    == "red, \"red\u{a0}\", \"\u{3000}\", navy\u{a0}blue"
}

test "a column's name can't break the line, or pass for two keys" {
  expect described(["S"], Column.plain("size\n(EU)")) == `"size\n(EU)" S`
  expect described(["S"], Column.plain("size; fit")) == `"size; fit" S`
  expect described(["S"], Column.plain("size (EU), no.")) == "size (EU), no. S"
}
