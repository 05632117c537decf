// Looks for blocks with wide exceptions, for tuples that share a value.

import ./covering
import ./grid { Grid }
import ./ids { IdBlock }

// Returns one block in place of all these, which have to stand for all of their value's tuples.
pub fn as_one_block(blocks: [IdBlock], max_exceptions: Size, take steps: Int) -> IdBlock? {
  grid = try Grid.of(blocks)
  found = [
    covering.cover_simply(grid, max_exceptions),
    covering.cover(grid, max_exceptions, edit steps),
  ]
  found.filter_map(block => block).min_by(block => block.length())
}
