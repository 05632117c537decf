// Wide exceptions cost little even if there are many, and they take out far more than they leave.

import combos { Options }
import ./support/inputs { Rows, fold, paired_options }
import ./support/timing

const wide = Options { wide_exceptions: true }

fn wide_costs_little(name: Str, rows: Rows) -> Bool {
  timing.is_within(3.0, name, () => fold(rows, wide), () => fold(rows, Options {}))
}

fn each_store_gets_one_block() -> Bool {
  rows = paired_options(1200, (product, store) => product + [store])
  rows.size == 1_009_200
    and combos.length(fold(rows, wide)) <= 141_600
    and wide_costs_little("1,200 stores", rows)
}

fn main() -> u8 {
  verdicts = [each_store_gets_one_block()]
  if verdicts.has(false) { 1 } else { 0 }
}
