// Lays out some blocks of one value in the smallest block that surrounds them, to see what they
// leave empty.
//
// Members that all the blocks treat alike make one class, and the grid has a cell for each
// combination of classes. So a wide exception of any size is usually just a few cells.

import ../combos { Block, WideException, combination_count }
import ./ids { Id, IdBlock, as_set, intern }
import ./indexing { indexes }

// A grid has to have at least one cell in this many filled, which keeps it small. Those that rule
// 11 is about do: each of their exceptions names two keys or more, so three take out at most 3/4 of
// the cells, and a lone one of any shape takes out just one.
const sparsest = 4

// `is_filled` says whether a cell's combinations are in one of the blocks. The first key changes
// fastest in it.
pub type Grid { pub readonly axes: List<Axis>, pub readonly is_filled: List<Bool> }

// One key's members, in ascending order, and their classes. Cells whose classes are next to each
// other are `stride` apart.
pub data Axis { set: List<Id>, class_of: List<Int>, classes: List<List<Id>>, stride: Int }

// Some classes for each key, which stand for the cells of all their combinations.
pub type Patch = List<List<Int>>

// Returns none if the grid would be too sparse. No exception of the blocks' may take out a tuple
// that another of them has.
pub fn Grid.of(blocks: [IdBlock]) -> Grid? {
  var axes = List<Axis>(), cell_count = 1
  for key in 0..blocks[0].sets.size {
    axes.push(Axis.of(blocks, key, cell_count))
    cell_count = try cell_count.checked_mul(axes[key].classes.size)
  }

  var grid = Grid { axes, is_filled: [] }
  patches = blocks.map(block => grid.patch((axis, key) => axis.classes_of(block.sets[key])))
  var most_filled = 0
  for patch in patches {
    most_filled = try most_filled.checked_add(try combination_count(patch))
  }

  if cell_count.ceil_div(sparsest) > most_filled { return none }

  grid.is_filled = List.filled(cell_count, false)
  for patch in patches { grid.mark(patch, true) }
  for block in blocks {
    for tuple in block.exceptions {
      grid.mark(grid.patch((axis, key) => axis.classes_of([tuple[key]])), false)
    }

    for wide in block.wide_exceptions {
      taken_out = grid.patch((axis, key) => axis.classes_of(wide.named[key] else block.sets[key]))
      grid.mark(taken_out, false)
    }
  }

  if cell_count > sparsest * grid.is_filled.count(is_filled => is_filled) { none } else { grid }
}

pub fn Grid.patch(self, classes_for: fn(Axis, Int) -> List<Int>) -> Patch {
  List.filled_by(@axes.size, key => classes_for(@axes[key], key))
}

fn Grid.mark(edit self, patch: Patch, is_filled: Bool) {
  for cell in @cells(patch) { @is_filled[cell] = is_filled }
}

pub fn Grid.cells(self, patch: Patch) -> List<Int> {
  var cells: List<Int> = [0]
  for key, classes in patch {
    stride = @axes[key].stride
    spread(edit cells, classes.map(class => class * stride))
  }

  cells
}

// Replaces the cells with a copy of them at each offset.
pub fn spread(edit cells: List<Int>, offsets: [Int]) {
  count = cells.size
  for offset in offsets[1..] {
    for at in 0..count { cells.push(cells[at] + offset) }
  }

  for edit cell in cells[..count] { cell += offsets[0] }
}

// The block that has the whole grid, with an exception for each of these patches.
pub fn Grid.block(self, patches: [Patch]) -> IdBlock {
  var block: IdBlock = Block { sets: @axes.map(axis => axis.set), value: () }
  for patch in patches {
    named = List.filled_by(patch.size, key => @axes[key].named(patch[key]))
    if every key in 0..patch.size { (named[key] else block.sets[key]).size == 1 } {
      block.exceptions.push(List.filled_by(patch.size, key => @axes[key].classes[patch[key][0]][0]))
    } else {
      block.wide_exceptions.push(WideException { named })
    }
  }

  block.exceptions.sort()
  block
}

fn Axis.of(blocks: [IdBlock], key: Size, stride: Int) -> Axis {
  set = as_set(blocks.flat_map(block => block.sets[key]))
  var sorter = Sorter { labels: List.filled(set.size, 0) }
  for block in blocks {
    sorter.split_off(set, block.sets[key])
    for tuple in block.exceptions { sorter.split_off(set, [tuple[key]]) }
    for wide in block.wide_exceptions { sorter.split_off(set, wide.named[key] else continue) }
  }

  var labels = Set<Int>()
  class_of = sorter.labels.map(label => Int(intern(edit labels, label)))
  var classes = List.filled(labels.size, List<Id>())
  for at, class in class_of { classes[class].push(set[at]) }
  Axis { set, class_of, classes, stride }
}

pub fn Axis.class_at(self, cell: Int) -> Int { cell / @stride % @classes.size }

pub fn Axis.all_classes(self) -> List<Int> { indexes(@classes.size) }

fn Axis.classes_of(self, members: [Id]) -> List<Int> {
  var classes = members.map(id => @class_of[position(@set, id)])
  classes.sort()
  classes.dedup()
  classes
}

// The members of these classes, or none if that's all of them.
fn Axis.named(self, classes: [Int]) -> List<Id>? {
  if classes.size == @classes.size { return none }
  as_set(classes.flat_map(class => @classes[class]))
}

// Two members have the same label until a split takes one and not the other. `successors` has, for
// each label, the label that the latest split of it gave to the members that it took.
type Sorter { labels: List<Int>, successors: List<Int> = [0] }

fn Sorter.split_off(edit self, set: [Id], members: [Id]) {
  first_new = @successors.size
  for id in members {
    edit label = @labels[position(set, id)]
    if @successors[label] < first_new {
      @successors[label] = @successors.size
      @successors.push(0)
    }

    label = @successors[label]
  }
}

fn position(set: [Id], id: Id) -> Int { set.partition_point(other => other < id) }
