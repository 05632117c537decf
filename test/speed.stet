// Compares the times of folds whose costs should be related.

import combos { Block, Options }
import random
import ./support/timing

const no_limit = 1 << 56
const unlimited = Options { max_exceptions: no_limit }

data Job { tuples: List<List<Text>>, options: Options }

// All of a grid's tuples, apart from some that are chosen at random.
fn grid(sizes: [Int], gap_count: Int, options: Options) -> Job {
  var rng = random.new(1)
  whole = Block { sets: sizes.map(size => List.filled_by(size, n => "item {n}")), value: () }
  var tuples = whole.tuples()
  for _ in 0..gap_count { _ = tuples.swap_remove(rng.below(tuples.size)) }
  Job { tuples, options }
}

fn Job.fold(self) -> List<Block<Text>> {
  combos.fold(@tuples, @options) catch _ { panic("a grid's rows are even") }
}

fn is_within(most: F64, name: Str, job: Job, baseline: Job) -> Bool {
  timing.is_within(most, name, () => job.fold(), () => baseline.fold())
}

// The order in which the caller lists the keys makes little difference.
fn any_key_can_be_first(sizes: [Int], gap_count: Int, max_exceptions: Size) -> Bool {
  options = Options { max_exceptions }
  baseline = grid(sizes, gap_count, options)
  var is_passing = true
  for first in 1..sizes.size {
    rotated = sizes[first..] + sizes[..first]
    name = "{rotated} against {sizes}, with a limit of {max_exceptions}"
    if not is_within(5.0, name, grid(rotated, gap_count, options), baseline) { is_passing = false }
  }

  is_passing
}

// Eight times the rows would take 64 times as long if the work were quadratic. It takes somewhat
// over eight as it is, since less of them fits in the processor's caches.
fn time_follows_rows(other_sizes: [Int], gaps_per_member: Int, max_exceptions: Size) -> Bool {
  options = Options { max_exceptions }
  few = grid([2000] + other_sizes, 2000 * gaps_per_member, options)
  many = grid([16_000] + other_sizes, 16_000 * gaps_per_member, options)
  name = "8 times the members by {other_sizes}, with a limit of {max_exceptions}"
  is_within(28.0, name, many, few)
}

// Following 32 times the orders takes about 32 times as long, or less if there aren't so many.
fn time_follows_orders(sizes: [Int], gap_count: Int, max_exceptions: Size) -> Bool {
  few = grid(sizes, gap_count, Options { max_exceptions, max_orders: 1260 })
  many = Job { ..few, options: Options { max_exceptions, max_orders: 40_320 } }
  is_within(64.0, "32 times the orders of {sizes}, with {gap_count} gaps", many, few)
}

// Rows of thirty keys that have little in common.
fn sparse(member_count: Int, options: Options) -> Job {
  var rng = random.new(1)
  tuples = List.filled_by(3000, _ => List.filled_by(30, _ => "item {rng.below(member_count)}"))
  Job { tuples, options }
}

// Three faces of a cube, whose one exception takes out a hundred times as many tuples as it leaves.
fn faces() -> Job {
  rest = List.filled_by(300, n => "item {n}")
  first: List<Text> = ["first"]
  all = first + rest
  tuples = [[first, all, all], [rest, first, all], [rest, rest, first]].flat_map(
    sets => Block { sets, value: () }.tuples()
  )
  Job { tuples, options: Options {} }
}

fn wide_costs_little(name: Str, job: Job) -> Bool {
  wide = Job { ..job, options: Options { ..job.options, wide_exceptions: true } }
  is_within(3.0, "wide exceptions for {name}", wide, job)
}

fn main() -> u8 {
  verdicts = [
    any_key_can_be_first([1, 1, 1, 300, 300], 900, no_limit),
    any_key_can_be_first([1, 1, 2, 1000, 40], 800, 100),
    any_key_can_be_first([1, 1, 1, 1, 1, 1, 12, 12, 12, 12], 3, 3),
    time_follows_rows([40], 8, no_limit),
    time_follows_rows([40], 8, 3),
    time_follows_rows([30], 3, 10_000),
    time_follows_rows([20, 2], 4, no_limit),
    time_follows_orders(List.filled(8, 2), 128, 0),
    time_follows_orders(List.filled(9, 2), 450, 3),
    time_follows_orders(List.filled(9, 2), 0, 3),
    wide_costs_little("a cube", grid([60, 60, 60], 2000, Options {})),
    wide_costs_little("a cube, with no limit", grid([60, 60, 60], 20_000, unlimited)),
    wide_costs_little("long lines, with no limit", grid([5000, 40], 40_000, unlimited)),
    wide_costs_little("ten keys, with no limit", grid(List.filled(10, 3), 20_000, unlimited)),
    wide_costs_little("three faces of a cube", faces()),
    wide_costs_little("thirty keys", sparse(2, Options {})),
    wide_costs_little("thirty keys, with no limit", sparse(100, unlimited)),
  ]
  if verdicts.has(false) { 1 } else { 0 }
}
