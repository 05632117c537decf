// Giving new values takes at most about twice as long as expanding and folding again.

import combos { Block, Options }
import random
import ./support/inputs { Rows, fold, row }
import ./support/timing

const one_order = Options { max_orders: 1 }

fn one_price_costs_little(name: Str, blocks: [Block<Text, Int>], options: Options) -> Bool {
  timing.is_within(
    2.5,
    name,
    () => combos.map_values(blocks, _ => 20),
    () => {
      var rows = combos.expand(blocks)
      for edit changed in rows { changed.value = 20 }
      fold(rows, options)
    },
  )
}

// Rows of thirty keys, each of which differs from an earlier one along one key.
fn tangle() -> Rows {
  var rng = random.new(1), tuples = Set.of([List.filled(30, 0)])
  while tuples.size < 10_000 {
    var keys = copy tuples.key_at(rng.below(tuples.size))
    keys[rng.below(30)] = rng.below(5)
    tuples.add(keys)
  }

  List.filled_by(
    tuples.size,
    at => row(tuples.key_at(at), if at <= 2 or at % 10 == 0 { 9 } else { 20 }),
  )
}

fn main() -> u8 {
  verdicts = [one_price_costs_little("thirty keys", fold(tangle(), one_order), one_order)]
  if verdicts.has(false) { 1 } else { 0 }
}
