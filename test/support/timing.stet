// Compares the times of calls whose costs should be related. Only ratios are tested, so the
// machine's own speed doesn't matter.

import combos { Block, Options, Row }
import ./inputs { as_text }

pub fn fold(rows: [Row<Text, Int>], options: Options) -> List<Block<Text, Int>> {
  combos.fold_rows(rows, options) catch _ { panic("a script's rows are valid") }
}

// Folding `rows` takes at most this many times as long as folding `baseline`.
pub fn folds_within(
  most: F64,
  name: Str,
  rows: [Row<Int, Int>],
  baseline: [Row<Int, Int>],
  options: Options,
) -> Bool {
  (timed, compared) = (as_text(rows), as_text(baseline))
  is_within(most, name, () => fold(timed, options), () => fold(compared, options))
}

pub fn wide_costs_little(name: Str, rows: [Row<Int, Int>], options: Options = Options {}) -> Bool {
  (timed, wide) = (as_text(rows), Options { ..options, wide_exceptions: true })
  is_within(3.0, "wide exceptions for {name}", () => fold(timed, wide), () => fold(timed, options))
}

// A busy machine can slow either call, so a ratio that's too high is measured again.
pub fn is_within(
  most: F64,
  name: Str,
  call: fn() -> List<Block<Text, Int>>,
  baseline: fn() -> List<Block<Text, Int>>,
) -> Bool {
  for _ in 0..3 {
    ratio = seconds(call) / seconds(baseline)
    Console.print("{name}: {ratio.to_fixed(1)} times as long, and {most} is allowed")
    if ratio <= most { return true }
  }

  false
}

fn seconds(call: fn() -> List<Block<Text, Int>>) -> F64 {
  start = Clock.monotonic()
  if call().is_empty() { panic("every call is given tuples") }
  (Clock.monotonic() - start).float_seconds()
}
