// Compares the times of folds whose costs should be related.

import combos { Block, Options }
import random
import ./support/inputs { Rows, as_text, numbers, of_one_value, with_gaps }
import ./support/timing { fold, folds_within, is_within, wide_costs_little }

const no_limit = 1 << 56
const unlimited = Options { max_exceptions: no_limit }

// The order in which the caller lists the keys makes little difference.
fn any_key_can_be_first(sizes: [Int], gap_count: Int, max_exceptions: Size) -> Bool {
  options = Options { max_exceptions }
  baseline = with_gaps(sizes, gap_count)
  var is_passing = true
  for first in 1..sizes.size {
    rotated = sizes[first..] + sizes[..first]
    name = "{rotated} against {sizes}, with a limit of {max_exceptions}"
    if not folds_within(5.0, name, with_gaps(rotated, gap_count), baseline, options) {
      is_passing = false
    }
  }

  is_passing
}

// Eight times the rows would take 64 times as long if the work were quadratic. It takes somewhat
// over eight as it is, since less of them fits in the processor's caches.
fn time_follows_rows(other_sizes: [Int], gaps_per_member: Int, max_exceptions: Size) -> Bool {
  few = with_gaps([2000] + other_sizes, 2000 * gaps_per_member)
  many = with_gaps([16_000] + other_sizes, 16_000 * gaps_per_member)
  name = "8 times the members by {other_sizes}, with a limit of {max_exceptions}"
  folds_within(28.0, name, many, few, Options { max_exceptions })
}

// Following 32 times the orders takes about 32 times as long, or less if there aren't so many.
fn time_follows_orders(sizes: [Int], gap_count: Int, max_exceptions: Size) -> Bool {
  rows = as_text(with_gaps(sizes, gap_count))
  is_within(
    64.0,
    "32 times the orders of {sizes}, with {gap_count} gaps",
    () => fold(rows, Options { max_exceptions, max_orders: 40_320 }),
    () => fold(rows, Options { max_exceptions, max_orders: 1260 }),
  )
}

// Rows of thirty keys that have little in common.
fn sparse(member_count: Int) -> Rows<Int> {
  var rng = random.new(1)
  of_one_value(List.filled_by(3000, _ => List.filled_by(30, _ => Int(rng.below(member_count)))))
}

// Three faces of a cube, whose one exception takes out a hundred times as many tuples as it leaves.
fn faces() -> Rows<Int> {
  (first, rest, all) = (numbers(0, 1), numbers(1, 300), numbers(0, 301))
  tuples = [[first, all, all], [rest, first, all], [rest, rest, first]].flat_map(
    sets => Block { sets, value: () }.tuples()
  )
  of_one_value(tuples)
}

fn main() -> u8 {
  verdicts = [
    any_key_can_be_first([1, 1, 1, 300, 300], 900, no_limit),
    any_key_can_be_first([1, 1, 2, 1000, 40], 800, 100),
    any_key_can_be_first([1, 1, 1, 1, 1, 1, 12, 12, 12, 12], 3, 3),
    time_follows_rows([40], 8, no_limit),
    time_follows_rows([40], 8, 3),
    time_follows_rows([30], 3, 10_000),
    time_follows_rows([20, 2], 4, no_limit),
    time_follows_orders(List.filled(8, 2), 128, 0),
    time_follows_orders(List.filled(9, 2), 450, 3),
    time_follows_orders(List.filled(9, 2), 0, 3),
    wide_costs_little("a cube", with_gaps([60, 60, 60], 2000)),
    wide_costs_little("a cube, with no limit", with_gaps([60, 60, 60], 20_000), unlimited),
    wide_costs_little("long lines, with no limit", with_gaps([5000, 40], 40_000), unlimited),
    wide_costs_little("ten keys, with no limit", with_gaps(List.filled(10, 3), 20_000), unlimited),
    wide_costs_little("three faces of a cube", faces()),
    wide_costs_little("thirty keys", sparse(2)),
    wide_costs_little("thirty keys, with no limit", sparse(100), unlimited),
  ]
  if verdicts.has(false) { 1 } else { 0 }
}
