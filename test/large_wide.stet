// A million rows with three wide gaps become one block.

import combos { Block, Options, WideException }
import ./support/inputs { numbers }

fn main() -> u8 {
  sets = List.filled(3, numbers(1, 100))
  given = Block { sets, value: () }.tuples()
    .filter(keys => keys[..2] != [1, 2] and keys[1..] != [3, 4] and (keys[0], keys[2]) != (5, 6))

  gaps: List<WideException<Int>> = [
    WideException { named: [[1], [2], none] },
    WideException { named: [none, [3], [4]] },
    WideException { named: [[5], none, [6]] },
  ]

  blocks = combos.fold(given, Options { wide_exceptions: true })
  Console.print("{given.size} rows in {blocks.size} blocks, of length {combos.length(blocks)}")
  [block] = blocks else return 1
  is_right = given.size == 999_700
    and block.length() == 307
    and Set.of(block.wide_exceptions) == Set.of(gaps)
    and Set.of(block.tuples()) == Set.of(given)
  if is_right { 0 } else { 1 }
}
