// Times folding on large inputs of several shapes.

import combos { Options, Row }
import random

// Keeps about `percent` of a grid's tuples, each with one of `value_count` values.
fn grid(sizes: [Int], percent: Int, value_count: Int = 1) -> List<Row<Int, Int>> {
  var rng = random.new(1)
  whole = combos.Block { sets: sizes.map(size => List.filled_by(size, n => Int(n))), value: () }
  kept = whole.tuples().filter(_ => rng.below(100) < percent)
  kept.map(keys => Row { keys, value: Int(rng.below(value_count)) })
}

// Rows with many keys, each of which differs from an earlier one along one key.
fn wide(row_count: Int, key_count: Int) -> List<Row<Int, Int>> {
  var rng = random.new(1)
  var rows: List<Row<Int, Int>> = [Row { keys: List.filled(key_count, 0), value: 0 }]
  while rows.size < row_count {
    var row = copy rows[rng.below(rows.size)]
    row.keys[rng.below(key_count)] = rng.below(5)
    rows.push(row)
  }

  rows
}

fn time(name: Str, rows: [Row<Int, Int>], options: Options = Options {}) {
  start = Clock.monotonic()
  blocks = combos.fold_rows(rows, options)
  elapsed = Clock.monotonic() - start
  length = combos.length(blocks)
  Console.print(
    "{name}: {rows.size} rows, {blocks.size} blocks, length {length}, {elapsed.ms()} ms"
  )
}

fn main() {
  time("small", grid([5, 6, 7], 97))
  time("full grid", grid([100, 100, 100], 100))
  time("nearly full grid", grid([100, 100, 100], 99))
  time("a few gaps in each line", grid([100, 100, 100], 97))
  time("two keys at random", grid([1000, 1000], 50))
  time("three keys at random", grid([100, 100, 100], 10))
  time("four keys at random", grid([21, 21, 21, 21], 50))
  time("eight keys at random", grid(List.filled(8, 4), 30))
  time("many values", grid([100, 100, 100], 100, value_count: 100_000))
  time("thirty keys", wide(2000, 30))
  time("unlimited exceptions", grid([100, 100, 100], 99), Options { max_exceptions: 1 << 56 })

  with_wide = Options { wide_exceptions: true }
  time("wide, nearly full grid", grid([100, 100, 100], 99), with_wide)
  time("wide, thirty keys", wide(2000, 30), with_wide)
  time("wide, unlimited", grid([100, 100, 100], 99), Options {
    ..with_wide,
    max_exceptions: 1 << 56,
  })
}
