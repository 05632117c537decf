// Wide exceptions cost little even if there are many, and they take out far more than they leave.

import combos { Options }
import random
import ./support/inputs { as_text, numbers, paired_options }
import ./support/timing { fold, wide_costs_little }

fn each_store_gets_one_block() -> Bool {
  rows = paired_options(15, 1200, (product, store) => product + [store])
  rows.size == 1_009_200
    and combos.length(fold(as_text(rows), Options { wide_exceptions: true })) <= 141_600
    and wide_costs_little("1,200 stores", rows)
}

// Each store draws its 11 members for a key from `member_count`, so stores may share all of them or
// few. Its number is written as `digit_count` keys. The keys and the rows are in no order.
fn stores_may_differ(member_count: Size, base: Int, digit_count: Size) -> Bool {
  var rng = random.new(u64(member_count + digit_count))
  var members = List.filled(600, List.filled(4, numbers(0, member_count)))
  for edit sets in members {
    for edit set in sets { rng.shuffle(edit set) }
  }

  var order = numbers(0, 4 + digit_count)
  rng.shuffle(edit order)
  var rows = paired_options(11, members.size, (product, store) => {
    keys = List.filled_by(4, key => members[store][key][product[key]])
      + List.filled_by(digit_count, place => store / base.pow(place) % base)
    order.map(key => keys[key])
  })

  rng.shuffle(edit rows)
  wide_costs_little("{member_count} members, and stores in base {base}", rows)
}

fn main() -> u8 {
  verdicts = [
    each_store_gets_one_block(),
    stores_may_differ(11, 9, 3),
    stores_may_differ(22, 600, 1),
    stores_may_differ(22, 25, 2),
    stores_may_differ(1000, 600, 1),
  ]
  if verdicts.has(false) { 1 } else { 0 }
}
