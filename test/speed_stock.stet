// With a high limit, the order of the rows makes little difference to a fold's time.

import combos { Options, Row }
import random { Rng }
import ./support/inputs { Rows, as_text, numbers, of_one_value }
import ./support/timing { fold, folds_within }

const high_limit = Options { max_exceptions: 1_000_000 }

// Each store has the first few of 300 products, the last one, and some others at random.
table Store | first_count: Size | other_count: Size {
  small     | 30                | 40
  usual     | 1                 | 203
  complete  | 299               | 0
}

// Lists (store, product) by store. A complete store's block can take in each usual one's, and no
// two usual ones can be joined.
fn stock(stores: [Store]) -> Rows<Int> {
  var rng = random.new(1), tuples = List<List<Int>>()
  for number, store in stores {
    var others = copy numbers(0, 299)[store.first_count..]
    rng.shuffle(edit others)
    products = numbers(0, store.first_count) + others[..store.other_count].sorted() + [299]
    for product in products { tuples.push([number, product]) }
  }

  of_one_value(tuples)
}

fn is_no_longer(most: Int, name: Str, rows: [Row<Int, Int>]) -> Bool {
  length = combos.length(fold(as_text(rows), high_limit))
  Console.print("{name}: a length of {length}, and {most} is allowed")
  length <= most
}

fn stock_can_be_listed_by_product() -> Bool {
  by_store = stock(List.filled(20, Store.small) + List.filled(2500, Store.usual) + [Store.complete])
  by_product = by_store.sorted_by(row => row.keys[1])
  folds_within(3.0, "stock by product against by store", by_product, by_store, high_limit)
    and is_no_longer(479_262, "stock by store", by_store)
    and is_no_longer(479_262, "stock by product", by_product)
}

// Runs of small and usual stores, and a complete one near the end.
fn drawn_stores(edit rng: Rng) -> List<Store> {
  var stores = List.filled(20 + rng.below(40), Store.small)
  longest_run = 1 << (3 + rng.below(7))
  while stores.size < 2000 {
    stores.grow_by(1 + rng.below(longest_run), Store.usual)
    stores.grow_by(rng.below(4), Store.small)
  }

  stores.insert(stores.size - rng.below(200), Store.complete)
  stores
}

// No way to sort the rows takes much longer than leaving them in no order.
fn rows_can_be_in_any_order(seed: u64) -> Bool {
  var rng = random.new(seed)
  by_store = stock(drawn_stores(edit rng))
  by_product = by_store.sorted_by(row => row.keys[1])
  var shuffled = copy by_store
  rng.shuffle(edit shuffled)

  [("store", by_store), ("product", by_product)].all(((key, sorted)) => {
    backward = sorted.reversed()
    folds_within(3.0, "stock {seed} by {key} against shuffled", sorted, shuffled, high_limit)
      and folds_within(
        3.0,
        "stock {seed} backward by {key} against shuffled",
        backward,
        shuffled,
        high_limit,
      )
  })
}

fn main() -> u8 {
  verdicts = [
    stock_can_be_listed_by_product(),
    rows_can_be_in_any_order(1),
    rows_can_be_in_any_order(2),
  ]
  if verdicts.has(false) { 1 } else { 0 }
}
