// The claims say nothing about a fold that panics. These show that valid rows get an answer, in
// shapes that the other tests don't reach.

import combos { Options }
import ./helpers { tuples }

// The second half differs from the first along 54 keys, which were chosen so that the joiner's
// hashes collide. It then weighs a block with almost 2^56 exceptions, of 140 keys each.
test "rows whose hashes collide are folded, however many exceptions are allowed" {
  far = "1101000000111001000110110000000011000010111101000110011111111000001000"
    + "010010000000010010000000011100000100110101100110110000010011001001110"
  given = ["0".repeat(far.size), far].flat_map(rest => tuples("a{rest} b{rest} c{rest} d{rest}"))
  expect combos.fold(given, Options { max_exceptions: 1 << 56 }).size == 2
}
