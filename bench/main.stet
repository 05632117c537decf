// Times folding on large inputs of several shapes.

import combos { Options, Row }
import ../test/support/inputs { scattered, tangle }

fn time(name: Str, rows: [Row<Int, Int>], options: Options = Options {}) {
  start = Clock.monotonic()
  blocks = combos.fold_rows(rows, options)
  elapsed = Clock.monotonic() - start
  length = combos.length(blocks)
  Console.print(
    "{name}: {rows.size} rows, {blocks.size} blocks, length {length}, {elapsed.ms()} ms"
  )
}

fn main() {
  time("small", scattered([5, 6, 7], 97))
  time("full grid", scattered([100, 100, 100], 100))
  time("nearly full grid", scattered([100, 100, 100], 99))
  time("a few gaps in each line", scattered([100, 100, 100], 97))
  time("two keys at random", scattered([1000, 1000], 50))
  time("three keys at random", scattered([100, 100, 100], 10))
  time("four keys at random", scattered([21, 21, 21, 21], 50))
  time("eight keys at random", scattered(List.filled(8, 4), 30))
  time("many values", scattered([100, 100, 100], 100, value_count: 100_000))
  time("thirty keys", tangle(2000))
  time("unlimited exceptions", scattered([100, 100, 100], 99), Options { max_exceptions: 1 << 56 })

  with_wide = Options { wide_exceptions: true }
  time("wide, nearly full grid", scattered([100, 100, 100], 99), with_wide)
  time("wide, thirty keys", tangle(2000), with_wide)
  time("wide, unlimited", scattered([100, 100, 100], 99), Options {
    ..with_wide,
    max_exceptions: 1 << 56,
  })
}
