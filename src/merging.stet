// Folds tuples into blocks that have no exceptions, by merging along one key after another.
//
// One pass along each key is enough. Until a key has had its pass, each block has a single member
// for it. So if two blocks differed along just that key later on, the blocks that they were made
// from would have differed along just that key during its pass, and been merged then.

import ../combos { Block }
import ./ids { Id, IdBlock, intern }

// Stands for a set of ids, by its position in a SetTable.
type SetId = u32

// Every set that has been made so far, each in ascending order.
type SetTable = Set<List<Id>>

// Blocks that are being merged. Each is a run of `key_count` cells, which hold its sets.
type Layout { key_count: Size, cells: List<SetId> }

// The tuples have to be distinct and of one size, and there has to be at least one.
pub fn fold(tuples: [List<Id>]) -> List<IdBlock> {
  if tuples is [only] { return [Block { sets: only.map(id => [id]), value: () }] }

  var sets = SetTable()
  var layout = Layout.of_tuples(tuples, edit sets)
  for key in 0..layout.key_count { layout = layout.merged_along(key, edit sets) }
  layout.blocks(sets)
}

// Gives each tuple a block of its own.
fn Layout.of_tuples(tuples: [List<Id>], edit sets: SetTable) -> Layout {
  var cells = List<SetId>()
  for tuple in tuples {
    for id in tuple { cells.push(intern(edit sets, [id])) }
  }

  Layout { key_count: tuples[0].size, cells }
}

// Joins the blocks that have the same sets for all the other keys.
fn Layout.merged_along(self, key: Size, edit sets: SetTable) -> Layout {
  var groups = Map<List<SetId>, List<Id>>(), others = List<SetId>()
  for block in @cells.chunks(@key_count) {
    others.clear()
    others.extend(block)
    others[key] = 0
    groups.get_or_insert(others, []).extend(sets.key_at(block[key]))
  }

  var cells = List<SetId>()
  for block, edit members in groups {
    members.sort()
    cells.extend(block[..key])
    cells.push(intern(edit sets, members))
    cells.extend(block[key + 1..])
  }

  Layout { key_count: @key_count, cells }
}

fn Layout.blocks(self, sets: SetTable) -> List<IdBlock> {
  @cells.chunks(@key_count)
    .map(block => Block { sets: block.map(set => sets.key_at(set)), value: () })
}
