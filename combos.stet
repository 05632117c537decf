// Rewrites a list of tuples as a short list of blocks, each of which means every combination of
// some sets of values.

pub module

import ./src/blocks

pub type Row<K, V = ()> = blocks.Row<K, V>
pub type Block<K, V = ()> = blocks.Block<K, V>

// Returns all the rows that the blocks stand for, a block at a time.
pub fn expand<K: Key + Copy + Owned, V: Copy + Owned>(folded: [Block<K, V>]) -> List<Row<K, V>> {
  blocks.expand(folded)
}

// Measures how much there is to write. This is what folding tries to make small.
pub fn length<K, V>(folded: [Block<K, V>]) -> Int { folded.sum(block => block.length()) }
