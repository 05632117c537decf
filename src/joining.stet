// Joins blocks into one that has a few exceptions, wherever that's shorter.
//
// An exception is always a tuple that doesn't have the block's value, so a reader never finds one
// taken back by another block. It follows that a join never makes a block without exceptions: the
// blocks would have been all the combinations of its sets, and so been merged before.

import ../combos { Block, combination_count }
import ./ids { Id, IdBlock, as_set, has_id }

// How many of its neighbors each block is compared with. Comparing every pair would take quadratic
// time, and a pair that's missed only leaves the result longer.
const neighbor_count = 16

// In a sweep, a piece can take in any number of those after it, but only one of those before it.
// Nearly all blocks are done in this many rounds of forward sweeps. Later rounds sweep back too, or
// else they could be as many as the pieces.
const forward_rounds = 4

type Sweep = forward | there_and_back

// A block, with what's needed to compare it quickly. `hashes` has one for each set, and `hash` is
// all of them combined. The block's exceptions are in no order.
type Piece { block: IdBlock, tuple_count: Int, hashes: List<u64>, hash: u64 }

// All the tuples that have the blocks' value, and the most exceptions that a block may have.
pub type Joiner { tuples: Set<List<Id>>, max_exceptions: Size }

pub fn Joiner.new(tuples: [List<Id>], max_exceptions: Size) -> Joiner {
  Joiner { tuples: Set.of(tuples), max_exceptions }
}

// Joins pairs of blocks until it finds no more. The blocks have to stand for the joiner's tuples.
pub fn Joiner.join(self, take blocks: List<IdBlock>) -> List<IdBlock> {
  if blocks.size < 2 { return blocks }

  key_count = blocks[0].sets.size
  var pieces = blocks.map(block => Piece.new(block)), round = 0
  loop {
    decreases pieces.size

    round += 1
    sweep = if round <= forward_rounds { Sweep.forward } else { Sweep.there_and_back }
    count_before = pieces.size
    has_several =
      List.filled_by(key_count, key => pieces.any(piece => piece.block.sets[key].size > 1))
    for second in 0..key_count {
      for first in 0..second {
        // With one member for both keys, half of a joined block would be exceptions.
        if has_several[first] or has_several[second] {
          pieces = @join_along(pieces, first, second, sweep)
        }
      }
    }

    if pieces.size >= count_before { return pieces.map(piece => piece.sorted_block()) }
  }
}

// Returns one block in place of all these, or none if it would need too many exceptions. Joining
// by pairs can get stuck short of it.
pub fn Joiner.join_all(self, blocks: [IdBlock]) -> IdBlock? {
  if blocks.size < 2 { return none }

  sets =
    List.filled_by(blocks[0].sets.size, key => as_set(blocks.flat_map(block => block.sets[key])))
  exception_count = (try combination_count(sets)) - @tuples.size

  // The second test saves listing a vast number of exceptions that couldn't be shorter anyway.
  if exception_count > @max_exceptions or exception_count > combos.length(blocks) { return none }
  exceptions = combos.combinations(sets).filter(tuple => not @tuples.has(tuple))
  Block { sets, exceptions, value: () }
}

// Joins pieces that differ along only these two keys. A join of pieces that differed along more
// would seldom have few enough exceptions.
fn Joiner.join_along(
  self,
  take pieces: List<Piece>,
  first: Size,
  second: Size,
  sweep: Sweep,
) -> List<Piece> {
  var groups = Map<u64, List<Piece>>()
  for piece in take pieces {
    groups.get_or_insert(piece.hash ^ piece.hashes[first] ^ piece.hashes[second], []).push(piece)
  }

  var joined = List<Piece>()
  for (_, group) in groups.into_list() { joined.append(@join_group(group, first, second, sweep)) }
  joined
}

fn Joiner.join_group(
  self,
  take group: List<Piece>,
  first: Size,
  second: Size,
  sweep: Sweep,
) -> List<Piece> {
  if group.size <= neighbor_count { return @join_neighbors(group) }

  // Sets that are nearly the same usually begin or end alike, so sorting brings them together.
  for key in [first, second] {
    group.sort_by(piece => piece.block.sets[key][..])
    group = @join_sorted(group, sweep)
    group.sort_by_int(piece => piece.block.sets[key].last() else panic("a set is never empty"))
    group = @join_sorted(group, sweep)
  }

  group
}

fn Joiner.join_sorted(self, take pieces: List<Piece>, sweep: Sweep) -> List<Piece> {
  pieces = @join_neighbors(pieces)
  if sweep is :there_and_back {
    pieces.reverse()
    pieces = @join_neighbors(pieces)
    pieces.reverse()
  }

  pieces
}

// Joins each piece to whichever of those just before it saves the most.
fn Joiner.join_neighbors(self, take pieces: List<Piece>) -> List<Piece> {
  if pieces.size < 2 { return pieces }

  var kept = List<Piece>()
  for piece in take pieces {
    var best: (Int, List<List<Id>>)? = none, best_saving = 0
    for at in max(kept.size - neighbor_count, 0)..kept.size {
      saving = @saving(kept[at], piece) else continue
      if saving > best_saving and @added_exceptions(kept[at], piece) is some(exceptions) {
        (best, best_saving) = ((at, exceptions), saving)
      }
    }

    if take best is some((at, exceptions)) {
      partner = kept.remove(at)
      kept.push(joined(partner, piece, exceptions))
    } else {
      kept.push(piece)
    }
  }

  kept
}

// Returns how much shorter one block would be than these two, or none if it would need too many
// exceptions.
fn Joiner.saving(self, a: Piece, b: Piece) -> Int? {
  tuple_count = a.tuple_count + b.tuple_count
  var product = 1, member_count = 0
  for key, set in a.block.sets {
    size = union_size(set, b.block.sets[key])
    product = try product.checked_mul(size)
    member_count += size
  }

  exception_count = product - tuple_count
  if exception_count > @max_exceptions { return none }

  // So many exceptions couldn't be shorter, and their length might overflow.
  length_apart = a.length() + b.length()
  if exception_count > length_apart { return none }
  length_apart - (1 + member_count + exception_count * a.block.sets.size)
}

// Returns the exceptions that the larger piece would gain by taking in the other, or none if it
// would cut into a third piece. Only the combinations outside the larger one are visited.
fn Joiner.added_exceptions(self, a: Piece, b: Piece) -> List<List<Id>>? {
  large = if a.tuple_count >= b.tuple_count { a } else { b }
  small = if a.tuple_count >= b.tuple_count { b } else { a }
  added = large.lacking(small)

  var exceptions = List<List<Id>>(), gained = 0
  for key, members in added {
    if members.is_empty() { continue }

    // These make the combinations whose last new member is this key's.
    sets = List.filled_by(added.size, other => {
      if other == key { return members }
      if other < key {
        with_ids(large.block.sets[other], added[other])
      } else {
        large.block.sets[other]
      }
    })

    for tuple in combos.combinations(sets) {
      if @tuples.has(tuple) { gained += 1 } else { exceptions.push(tuple) }
    }
  }

  // Any tuple that's gained, beyond the smaller piece's own, belongs to another.
  if gained > small.tuple_count { none } else { exceptions }
}

// One piece may take in thousands of others, so the larger one is extended and not built again.
fn joined(take a: Piece, take b: Piece, take added_exceptions: List<List<Id>>) -> Piece {
  var large = a, small = b
  if large.tuple_count < small.tuple_count { swap(edit large, edit small) }

  for key, members in large.lacking(small) {
    if members.is_empty() { continue }
    large.block.sets[key] = with_ids(large.block.sets[key], members)
    large.hashes[key] ^= hash_of(key, members)
    large.hash ^= hash_of(key, members)
  }

  large.block.exceptions.append(added_exceptions)
  large.tuple_count += small.tuple_count
  large
}

fn Piece.new(take block: IdBlock) -> Piece {
  var hashes = List<u64>(), hash: u64 = 0
  for key, set in block.sets {
    hashes.push(hash_of(key, set))
    hash ^= hashes[key]
  }

  count = combination_count(block.sets) else panic("a block's combinations have all been listed")
  Piece { tuple_count: count - block.exceptions.size, block, hashes, hash }
}

// For each key, the other piece's members that this one doesn't have.
fn Piece.lacking(self, other: Piece) -> List<List<Id>> {
  sets = @block.sets
  List.filled_by(sets.size, key => other.block.sets[key].filter(id => not has_id(sets[key], id)))
}

// The block's length, without visiting each exception.
fn Piece.length(self) -> Int {
  1 + @block.sets.sum(set => set.size) + @block.exceptions.size * @block.sets.size
}

fn Piece.sorted_block(self) -> IdBlock {
  Block { ..@block, exceptions: @block.exceptions.sorted() }
}

// Each member adds a part of its own, so a set's hash can be updated as it grows. A collision does
// no harm, since it only has two pieces compared that needn't have been.
fn hash_of(key: Size, set: [Id]) -> u64 {
  seed = scrambled(u64(key) + 1)
  var hash: u64 = 0
  for id in set { hash ^= scrambled(seed +% u64(id)) }
  hash
}

fn scrambled(n: u64) -> u64 {
  product = n *% 0x9e37_79b9_7f4a_7c15
  product ^ (product >> 29)
}

// Adds members that the set lacks, which have to be in ascending order too.
fn with_ids(set: [Id], added: [Id]) -> List<Id> {
  var all = List<Id>(), from = 0
  all.reserve(set.size + added.size)
  for id in added {
    to = set.partition_point(other => other < id)
    all.extend(set[from..to])
    all.push(id)
    from = to
  }

  all.extend(set[from..])
  all
}

fn union_size(a: [Id], b: [Id]) -> Int {
  if a.size < b.size {
    b.size + a.count(id => not has_id(b, id))
  } else {
    a.size + b.count(id => not has_id(a, id))
  }
}
