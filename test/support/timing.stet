// Compares the times of calls whose costs should be related. Only ratios are tested, so the
// machine's own speed doesn't matter.

import combos { Block }

// A busy machine can slow either call, so a ratio that's too high is measured again.
pub fn is_within<V>(
  most: F64,
  name: Str,
  call: fn() -> List<Block<Text, V>>,
  baseline: fn() -> List<Block<Text, V>>,
) -> Bool {
  for _ in 0..3 {
    ratio = seconds(call) / seconds(baseline)
    Console.print("{name}: {ratio.to_fixed(1)} times as long, and {most} is allowed")
    if ratio <= most { return true }
  }

  false
}

fn seconds<V>(call: fn() -> List<Block<Text, V>>) -> F64 {
  start = Clock.monotonic()
  if call().is_empty() { panic("every call is given tuples") }
  (Clock.monotonic() - start).float_seconds()
}
