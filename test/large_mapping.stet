// Adding one to the values of a million rows takes time by their blocks' length.

import combos { Block, Row }
import ./support/inputs { numbers }

fn main() -> u8 {
  sets = List.filled(3, numbers(1, 100))
  rows = Block { sets, value: () }.tuples()
    .map(keys => Row { keys, value: if keys[0] <= 50 { 1 } else { 2 } })

  start = Clock.monotonic()
  blocks = combos.fold_rows(rows)
  fold_time = Clock.monotonic() - start
  [low, high] = blocks else return 1
  expected: List<Block<Int, Int>> = [Block { ..low, value: 2 }, Block { ..high, value: 3 }]

  // A busy machine can stall one call, so a time that's too long is measured again.
  for _ in 0..3 {
    before = Clock.monotonic()
    raised = combos.map_values(blocks, value => value + 1)
    elapsed = Clock.monotonic() - before
    Console.print("folding took {fold_time}, and adding one took {elapsed}")
    if raised != expected or combos.length(raised) != 502 { return 1 }
    if elapsed * 100 < fold_time { return 0 }
  }

  1
}
