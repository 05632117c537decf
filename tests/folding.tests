import combos { Conflict, Row, UnevenRow }
import ./helpers { expect_rules, spelled, tuples }

test "every combination folds into one block" {
  expect spelled(combos.fold(tuples("ax1 ax2 ay1 ay2 bx1 bx2 by1 by2"))) == ["ab*xy*12"]
}

test "tuples that differ along two keys stay apart" {
  expect spelled(combos.fold(tuples("ax by"))) == ["a*x", "b*y"]
}

test "a repeated tuple counts once" {
  expect spelled(combos.fold(tuples("ax ay ax ax"))) == ["a*xy"]
}

test "each key's members come out in the order in which they first appeared" {
  expect spelled(combos.fold(tuples("ba aa ab bb"))) == ["ba*ab"]
}

test "there may be no tuples, no keys or one key" {
  expect combos.fold<Int>([]) == []
  expect combos.expand(combos.fold<Int>([[], []])).map(row => row.keys) == [[]]
  expect spelled(combos.fold(tuples("c a b"))) == ["cab"]
}

test "tuples of different sizes are refused" {
  expect combos.fold(tuples("ax ay b")) fails UnevenRow { row: 2 }
  expect combos.fold(tuples("a bx")) fails UnevenRow { row: 1 }
  expect "{UnevenRow { row: 2 }}" == "the row at index 2 doesn't have as many keys as the first row"
}

fn priced(words: Str, price: Int) -> List<Row<Char, Int>> {
  tuples(words).map(keys => Row { keys, value: price })
}

test "tuples with different values don't share a block" {
  folded = combos.fold_rows(priced("ax ay", 7) + priced("bx by", 5))
  expect spelled(folded) == ["a*xy", "b*xy"]
  expect folded.map(block => block.value) == [7, 5]
}

test "two values for one tuple are refused" {
  expect combos.fold_rows(priced("ax ay ay", 7) + priced("ay", 5)) fails Conflict {
    earlier: 1,
    later: 3,
  }

  expect "{Conflict { earlier: 1, later: 3 }}"
    == "the rows at indexes 1 and 3 have the same keys but different values"
}

test "a failure names the first row at fault" {
  expect combos.fold(tuples("ax b c")) fails UnevenRow { row: 1 }
  expect combos.fold_rows(priced("ax ay", 7) + priced("ay ax", 5)) fails Conflict {
    earlier: 1,
    later: 2,
  }
}

test "an uneven row is reported before an earlier conflict" {
  rows: List<Row<Text, Int>> = [
    Row { keys: ["S", "red"], value: 1 },
    Row { keys: ["S", "red"], value: 2 },
    Row { keys: ["M"], value: 1 },
  ]
  expect combos.fold_rows(rows) fails UnevenRow { row: 2 }
}

type Detail = color(Text) | warehouse(Int)

test "a variant lets the keys have different types" {
  folded = combos.fold<Detail>([[:color("red"), :warehouse(4)], [:color("red"), :warehouse(2)]])
  expect folded.map(block => block.sets) == [[[:color("red")], [:warehouse(4), :warehouse(2)]]]
}

type Small = Int where 0 <= it <= 2

test "the rules hold for any rows" (key_count: Small, drawn: [([Small; 4], Small)]) {
  var rows = List<Row<Int, Int>>()
  for (members, value) in drawn {
    keys = members[..key_count + 2].map(member => Int(member))
    if rows.all(row => row.keys != keys or row.value == value) { rows.push(Row { keys, value }) }
  }

  expect_rules(rows, combos.fold_rows(rows))
}

test "the rules hold for every part of a 2 by 2 by 3 grid" {
  grid = helpers.all_combinations([[0, 1], [0, 1], [0, 1, 2]])
  for chosen in 0..1 << grid.size {
    var rows = List<Row<Int, Int>>()
    for bit, keys in grid {
      if (chosen >> bit) & 1 == 1 { rows.push(Row { keys, value: 0 }) }
    }

    expect_rules(rows, combos.fold_rows(rows))
  }
}
