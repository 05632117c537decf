// Giving new values takes at most about twice as long as expanding and folding again.

import combos { Block, Options }
import random
import ./support/inputs { Rows, fold, numbers, paired_options, row }
import ./support/timing

const one_order = Options { max_orders: 1 }
const quickest = Options { max_orders: 1, max_exceptions: 0 }
const wide = Options { wide_exceptions: true }

fn one_price_costs_little(name: Str, blocks: [Block<Text, Int>], options: Options) -> Bool {
  timing.is_within(
    2.5,
    name,
    () => combos.map_values(blocks, _ => 20, options),
    () => {
      var rows = combos.expand(blocks)
      for edit changed in rows { changed.value = 20 }
      fold(rows, options)
    },
  )
}

// Rows of thirty keys, each of which differs from an earlier one along one key.
fn tangle() -> Rows {
  var rng = random.new(1), tuples = Set.of([List.filled(30, 0)])
  while tuples.size < 10_000 {
    var keys = copy tuples.key_at(rng.below(tuples.size))
    keys[rng.below(30)] = rng.below(5)
    tuples.add(keys)
  }

  List.filled_by(
    tuples.size,
    at => row(tuples.key_at(at), if at <= 2 or at % 10 == 0 { 9 } else { 20 }),
  )
}

// Some of a grid's tuples, chosen at random, each with one of `value_count` values.
fn scattered(sizes: [Int], percent: Int, value_count: Int) -> Rows {
  var rng = random.new(1)
  Block { sets: sizes.map(size => numbers(size)), value: () }.tuples()
    .filter(_ => rng.below(100) < percent)
    .map(keys => row(keys, rng.below(value_count)))
}

// A square that grew by a row and a column in turn, each at a new price, so that each merge leads
// to just one more. Beside it are many rows that can't be merged.
fn grown_square() -> Rows {
  square = Block { sets: [numbers(400), numbers(400)], value: () }.tuples()
  square.map(keys => row(keys, max(2 * keys[0], 2 * keys[1] + 1)))
    + numbers(40_000).map(n => row([400 + n, 400 + n], 0))
}

fn main() -> u8 {
  stores = fold(paired_options(15, 300, (product, store) => product + [store]), wide)
  var verdicts: List<Bool> = [
    one_price_costs_little("thirty keys", fold(tangle(), one_order), one_order),
    one_price_costs_little("a grown square", fold(grown_square(), quickest), quickest),
    one_price_costs_little("stores with wide exceptions", stores, wide),
    one_price_costs_little("those stores, with the quickest options", stores, quickest),
  ]

  shapes: List<List<Int>> = [[300, 300], [40, 40, 40], List.filled(6, 6)]
  for sizes in shapes {
    for (percent, value_count) in [(99, 2), (50, 20), (100, 1 << 40)] {
      blocks = fold(scattered(sizes, percent, value_count), one_order)
      verdicts.push(one_price_costs_little("{percent}% of {sizes}", blocks, quickest))
    }
  }

  if verdicts.has(false) { 1 } else { 0 }
}
