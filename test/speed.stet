// Compares the times of folds whose costs should be related. Only ratios are tested, so the
// machine's own speed doesn't matter.

import combos { Block, Options }
import random { Rng }

const no_limit = 1 << 56
const unlimited = Options { max_exceptions: no_limit }

data Job { tuples: List<List<Text>>, options: Options }

// All of a grid's tuples, apart from some that are chosen at random.
fn grid(sizes: [Int], gap_count: Int, options: Options) -> Job {
  var rng = random.new(1)
  whole = Block { sets: sizes.map(size => List.filled_by(size, n => "item {n}")), value: () }
  var tuples = whole.tuples()
  for _ in 0..gap_count { _ = tuples.swap_remove(rng.below(tuples.size)) }
  Job { tuples, options }
}

fn Job.fold(self) -> List<Block<Text>> {
  combos.fold(@tuples, @options) catch _ { panic("a grid's rows are even") }
}

fn seconds(job: Job) -> F64 {
  start = Clock.monotonic()
  if job.fold().is_empty() { panic("every job has tuples") }
  (Clock.monotonic() - start).float_seconds()
}

// A busy machine can slow either job, so a ratio that's too high is measured again.
fn is_within(most: F64, name: Str, job: Job, baseline: Job) -> Bool {
  for _ in 0..3 {
    ratio = seconds(job) / seconds(baseline)
    Console.print("{name}: {ratio.to_fixed(1)} times as long, and {most} is allowed")
    if ratio <= most { return true }
  }

  false
}

// The order in which the caller lists the keys makes little difference.
fn any_key_can_be_first(sizes: [Int], gap_count: Int, max_exceptions: Size) -> Bool {
  options = Options { max_exceptions }
  baseline = grid(sizes, gap_count, options)
  var is_passing = true
  for first in 1..sizes.size {
    rotated = sizes[first..] + sizes[..first]
    name = "{rotated} against {sizes}, with a limit of {max_exceptions}"
    if not is_within(5.0, name, grid(rotated, gap_count, options), baseline) { is_passing = false }
  }

  is_passing
}

// Eight times the rows would take 64 times as long if the work were quadratic. It takes somewhat
// over eight as it is, since less of them fits in the processor's caches.
fn time_follows_rows(other_sizes: [Int], gaps_per_member: Int, max_exceptions: Size) -> Bool {
  options = Options { max_exceptions }
  few = grid([2000] + other_sizes, 2000 * gaps_per_member, options)
  many = grid([16_000] + other_sizes, 16_000 * gaps_per_member, options)
  name = "8 times the members by {other_sizes}, with a limit of {max_exceptions}"
  is_within(28.0, name, many, few)
}

// Following 32 times the orders takes about 32 times as long, or less if there aren't so many.
fn time_follows_orders(sizes: [Int], gap_count: Int, max_exceptions: Size) -> Bool {
  few = grid(sizes, gap_count, Options { max_exceptions, max_orders: 1260 })
  many = Job { ..few, options: Options { max_exceptions, max_orders: 40_320 } }
  is_within(64.0, "32 times the orders of {sizes}, with {gap_count} gaps", many, few)
}

fn numbers(from: Int, count: Size) -> List<Int> { List.filled_by(count, n => from + n) }

// Each store has the first few of 300 products, the last one, and some others at random.
table Store | first_count: Size | other_count: Size {
  small     | 30                | 40
  usual     | 1                 | 203
  complete  | 299               | 0
}

// Lists (store, product) by store. A complete store's block can take in each usual one's, and no
// two usual ones can be joined.
fn stock(stores: [Store]) -> List<List<Int>> {
  var rng = random.new(1), tuples = List<List<Int>>()
  for number, store in stores {
    var others = copy numbers(0, 299)[store.first_count..]
    rng.shuffle(edit others)
    products = numbers(0, store.first_count) + others[..store.other_count].sorted() + [299]
    for product in products { tuples.push([number, product]) }
  }

  tuples
}

fn with_high_limit(tuples: [List<Int>]) -> Job {
  Job {
    tuples: tuples.map(keys => keys.map(key => "{key}")),
    options: Options { max_exceptions: 1_000_000 },
  }
}

fn is_no_longer(most: Int, name: Str, job: Job) -> Bool {
  length = combos.length(job.fold())
  Console.print("{name}: a length of {length}, and {most} is allowed")
  length <= most
}

fn stock_can_be_listed_by_product() -> Bool {
  tuples = stock(List.filled(20, Store.small) + List.filled(2500, Store.usual) + [Store.complete])
  by_store = with_high_limit(tuples)
  by_product = with_high_limit(tuples.sorted_by(keys => keys[1]))
  is_within(3.0, "stock by product against by store", by_product, by_store)
    and is_no_longer(479_262, "stock by store", by_store)
    and is_no_longer(479_262, "stock by product", by_product)
}

// Runs of small and usual stores, and a complete one near the end.
fn drawn_stores(edit rng: Rng) -> List<Store> {
  var stores = List.filled(20 + rng.below(40), Store.small)
  longest_run = 1 << (3 + rng.below(7))
  while stores.size < 2000 {
    stores.grow_by(1 + rng.below(longest_run), Store.usual)
    stores.grow_by(rng.below(4), Store.small)
  }

  stores.insert(stores.size - rng.below(200), Store.complete)
  stores
}

// No way to sort the rows takes much longer than leaving them in no order.
fn rows_can_be_in_any_order(seed: u64) -> Bool {
  var rng = random.new(seed)
  var tuples = stock(drawn_stores(edit rng))
  by_store = with_high_limit(tuples)
  by_product = with_high_limit(tuples.sorted_by(keys => keys[1]))
  rng.shuffle(edit tuples)
  shuffled = with_high_limit(tuples)

  [("store", by_store), ("product", by_product)].all(((key, job)) => {
    backward = Job { ..job, tuples: job.tuples.reversed() }
    is_within(3.0, "stock {seed} by {key} against shuffled", job, shuffled)
      and is_within(3.0, "stock {seed} backward by {key} against shuffled", backward, shuffled)
  })
}

// Rows of thirty keys that have little in common.
fn sparse(member_count: Int, options: Options) -> Job {
  var rng = random.new(1)
  tuples = List.filled_by(3000, _ => List.filled_by(30, _ => "item {rng.below(member_count)}"))
  Job { tuples, options }
}

// Three faces of a cube, whose one exception takes out a hundred times as many tuples as it leaves.
fn faces() -> Job {
  rest = List.filled_by(300, n => "item {n}")
  first: List<Text> = ["first"]
  all = first + rest
  tuples = [[first, all, all], [rest, first, all], [rest, rest, first]].flat_map(
    sets => Block { sets, value: () }.tuples()
  )
  Job { tuples, options: Options {} }
}

fn wide_costs_little(name: Str, job: Job) -> Bool {
  wide = Job { ..job, options: Options { ..job.options, wide_exceptions: true } }
  is_within(3.0, "wide exceptions for {name}", wide, job)
}

fn main() -> u8 {
  verdicts = [
    any_key_can_be_first([1, 1, 1, 300, 300], 900, no_limit),
    any_key_can_be_first([1, 1, 2, 1000, 40], 800, 100),
    any_key_can_be_first([1, 1, 1, 1, 1, 1, 12, 12, 12, 12], 3, 3),
    time_follows_rows([40], 8, no_limit),
    time_follows_rows([40], 8, 3),
    time_follows_rows([30], 3, 10_000),
    time_follows_rows([20, 2], 4, no_limit),
    time_follows_orders(List.filled(8, 2), 128, 0),
    time_follows_orders(List.filled(9, 2), 450, 3),
    time_follows_orders(List.filled(9, 2), 0, 3),
    stock_can_be_listed_by_product(),
    rows_can_be_in_any_order(1),
    rows_can_be_in_any_order(2),
    wide_costs_little("a cube", grid([60, 60, 60], 2000, Options {})),
    wide_costs_little("a cube, with no limit", grid([60, 60, 60], 20_000, unlimited)),
    wide_costs_little("long lines, with no limit", grid([5000, 40], 40_000, unlimited)),
    wide_costs_little("ten keys, with no limit", grid(List.filled(10, 3), 20_000, unlimited)),
    wide_costs_little("three faces of a cube", faces()),
    wide_costs_little("thirty keys", sparse(2, Options {})),
    wide_costs_little("thirty keys, with no limit", sparse(100, unlimited)),
  ]
  if verdicts.has(false) { 1 } else { 0 }
}
