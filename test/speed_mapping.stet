// Giving new values takes at most about twice as long as expanding and folding again.

import combos { Block, Options, Row }
import ./support/inputs { Rows, as_text, grid, numbers, paired_options, scattered, tangle }
import ./support/timing { fold }

const one_order = Options { max_orders: 1 }
const quickest = Options { max_orders: 1, max_exceptions: 0 }
const wide = Options { wide_exceptions: true }

fn one_price_costs_little(name: Str, blocks: [Block<Text, Int>], options: Options) -> Bool {
  timing.is_within(
    2.5,
    name,
    () => combos.map_values(blocks, _ => 20, options),
    () => {
      var rows = combos.expand(blocks)
      for edit changed in rows { changed.value = 20 }
      fold(rows, options)
    },
  )
}

// A tangle with about a tenth of its rows on sale.
fn tangled_sale() -> Rows<Int> {
  var rows = tangle(10_000)
  for at, edit row in rows {
    row.value = if at <= 2 or at % 10 == 0 { 9 } else { 20 }
  }

  rows
}

// A square that grew by a row and a column in turn, each at a new price, so that each merge leads
// to just one more. Beside it are many rows that can't be merged.
fn grown_square() -> Rows<Int> {
  grid([400, 400]).map(keys => Row { keys, value: max(2 * keys[0], 2 * keys[1] + 1) })
    + numbers(400, 40_000).map(n => Row<Int, Int> { keys: [n, n], value: 0 })
}

fn main() -> u8 {
  stores = fold(as_text(paired_options(15, 300, (product, store) => product + [store])), wide)
  var verdicts: List<Bool> = [
    one_price_costs_little("thirty keys", fold(as_text(tangled_sale()), one_order), one_order),
    one_price_costs_little("a grown square", fold(as_text(grown_square()), quickest), quickest),
    one_price_costs_little("stores with wide exceptions", stores, wide),
    one_price_costs_little("those stores, with the quickest options", stores, quickest),
  ]

  shapes: List<List<Int>> = [[300, 300], [40, 40, 40], List.filled(6, 6)]
  for sizes in shapes {
    for (percent, value_count) in [(99, 2), (50, 20), (100, 1 << 40)] {
      blocks = fold(as_text(scattered(sizes, percent, value_count)), one_order)
      verdicts.push(one_price_costs_little("{percent}% of {sizes}", blocks, quickest))
    }
  }

  if verdicts.has(false) { 1 } else { 0 }
}
