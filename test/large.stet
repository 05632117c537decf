// A million rows with several values get an answer from the built package. Each fold checks its own
// result against the rules, and panics if it breaks one.

import combos { Row }
import random
import ./support/inputs { grid }

fn main() -> u8 {
  var rng = random.new(1)
  rows = grid([100, 100, 100])
    .filter(_ => rng.below(200) > 0)
    .map(keys => Row { keys, value: if rng.below(200) == 0 { 9 } else { keys[0] % 4 } })

  blocks = combos.fold_rows(rows)
  Console.print("{rows.size} rows in {blocks.size} blocks")
  if Set.of(combos.expand(blocks)) == Set.of(rows) and blocks.size < rows.size / 100 {
    0
  } else {
    1
  }
}
