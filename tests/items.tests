import combos { Block, Conflict, Options }

data Shirt { size: Text, color: Text, price: Int }

fn size_of(shirt: Shirt) -> Text { shirt.size }
fn color_of(shirt: Shirt) -> Text { shirt.color }

// Every shirt costs 10, apart from the large blue one.
fn shirts() -> List<Shirt> {
  var all = List<Shirt>()
  for size in ["S", "M", "L"] {
    for color in ["red", "green", "blue"] {
      all.push(Shirt { size, color, price: if size == "L" and color == "blue" { 12 } else { 10 } })
    }
  }

  all
}

test "items are folded by their keys, in the order that the functions are given" {
  expect combos.fold_items(shirts(), [color_of, size_of], shirt => shirt.price) == [
    Block {
      sets: [["red", "green", "blue"], ["S", "M", "L"]],
      exceptions: [["blue", "L"]],
      value: 10,
    },
    Block { sets: [["blue"], ["L"]], value: 12 },
  ]
}

test "the options apply to items too" {
  options = Options { max_exceptions: 0 }
  expect combos.fold_items(shirts(), [color_of, size_of], shirt => shirt.price, options).size == 3
}

test "items that have the same keys count once if their values agree" {
  expect combos.fold_items(shirts(), [size_of], _ => ())
    == [Block { sets: [["S", "M", "L"]], value: () }]
}

test "keys that don't decide the value are refused" {
  expect combos.fold_items(shirts(), [size_of], shirt => shirt.price) fails Conflict {
    earlier: 6,
    later: 8,
  }
}
