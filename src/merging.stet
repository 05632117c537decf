// Folds tuples into blocks that have no exceptions, by merging along one key after another.
//
// One pass along each key is enough. Until a key has had its pass, each block has a single member
// for it. So if two blocks differed along just that key later on, the blocks that they were made
// from would have differed along just that key during its pass, and been merged then.

import ../combos { Block }
import ./ids { Id, IdBlock, SetId, SetTable, intern }

// Blocks that are being merged. Each is a run of `key_count` cells, which hold its sets.
type Layout { key_count: Size, cells: List<SetId> }

// One order of the keys, as far as it has been followed.
type Attempt { layout: Layout, length: Int, keys_left: List<Size> }

// Where each order that was followed to its end got to, shortest first. There's at least one.
pub type Results { sets: SetTable, finished: List<Attempt> }

pub fn Results.count(self) -> Size { @finished.size }

pub fn Results.blocks(self, at: Size) -> List<IdBlock> { @finished[at].layout.blocks(@sets) }

// Follows up to `max_orders` orders of the keys side by side, dropping those that have saved the
// least whenever there are more. The tuples have to be distinct and of one size, and there have to
// be at least two.
pub fn follow_orders(tuples: [List<Id>], max_orders: Size) -> Results {
  var sets = SetTable()
  start = Layout.of_tuples(tuples, edit sets)
  all_keys = List.filled_by(start.key_count, key => Size(key))
  var open: List<Attempt> = [
    Attempt { length: start.length(sets), layout: start, keys_left: all_keys },
  ]
  var finished = List<Attempt>()

  // Each round takes one more key, and the last finds that there are none left.
  for _ in 0..=tuples[0].size {
    for attempt in replace(edit open, []) {
      followers = attempt.followers(edit sets)
      if followers.is_empty() { add_attempts(edit finished, [attempt], max_orders) }
      add_attempts(edit open, followers, max_orders)
    }

    keep_shortest(edit open, max_orders)
  }

  keep_shortest(edit finished, max_orders)
  Results { sets, finished }
}

// Tries each key that's left as the next one. A key that merges nothing now never will, for the
// reason at the top of this file, so it's dropped.
fn Attempt.followers(self, edit sets: SetTable) -> List<Attempt> {
  var layouts = Map<Size, Layout>()
  for key in @keys_left {
    layout = @layout.merged_along(key, edit sets)
    if layout.cells.size < @layout.cells.size { layouts[key] = layout }
  }

  useful_keys = layouts.keys()
  var followers = List<Attempt>()
  for (key, layout) in layouts.into_list() {
    keys_left = useful_keys.filter(other => other != key)
    followers.push(Attempt { length: layout.length(sets), layout, keys_left })
  }

  followers
}

// Lets up to twice `count` attempts gather, since sorting after each would take quadratic time.
fn add_attempts(edit kept: List<Attempt>, take more: List<Attempt>, count: Size) {
  kept.append(more)
  if kept.size >= 2 * count { keep_shortest(edit kept, count) }
}

fn keep_shortest(edit kept: List<Attempt>, count: Size) {
  kept.sort_by(attempt => (attempt.length, attempt.layout.cells.size))
  kept.truncate(count)
}

// Gives each tuple a block of its own.
fn Layout.of_tuples(tuples: [List<Id>], edit sets: SetTable) -> Layout {
  var cells = List<SetId>()
  for tuple in tuples {
    for id in tuple { cells.push(intern(edit sets, [id])) }
  }

  Layout { key_count: tuples[0].size, cells }
}

// Merges the blocks that have the same sets for all the other keys.
fn Layout.merged_along(self, key: Size, edit sets: SetTable) -> Layout {
  var groups = Map<List<SetId>, List<Id>>(), others = List<SetId>()
  for block in @cells.chunks(@key_count) {
    set_others(edit others, block, key)
    groups.get_or_insert(others, []).extend(sets.key_at(block[key]))
  }

  var cells = List<SetId>()
  for block, edit members in groups {
    members.sort()
    cells.extend(block[..key])
    cells.push(intern(edit sets, members))
    cells.extend(block[key + 1..])
  }

  Layout { key_count: @key_count, cells }
}

// Makes `others` a list that's the same for any two blocks that can be merged along this key. Each
// gets 0 in place of its own set there, so that only the other keys' sets tell them apart. The
// caller's list is used again, to save making one for each block.
pub fn set_others(edit others: List<SetId>, block: [SetId], key: Size) {
  others.clear()
  others.extend(block)
  others[key] = 0
}

// The length that the blocks would have.
fn Layout.length(self, sets: SetTable) -> Int {
  @cells.size / @key_count + @cells.sum(set => sets.key_at(set).size)
}

fn Layout.blocks(self, sets: SetTable) -> List<IdBlock> {
  @cells.chunks(@key_count)
    .map(block => Block { sets: block.map(set => sets.key_at(set)), value: () })
}
