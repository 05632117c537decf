// Chooses exceptions that take out just the empty cells of a grid. Each is a patch of those cells.

import ./grid { Grid, Patch, spread }
import ./ids { IdBlock }
import ./indexing { indexes }

// Grows a patch from each empty cell that's left, so if one patch can take them all out, there's
// just that one. Returns none if it needs too many, or if `steps` runs out after the first.
pub fn cover(grid: Grid, max_exceptions: Size, edit steps: Int) -> IdBlock? {
  // Adding to a long key first leaves the fewest exceptions to grow.
  keys = indexes(grid.axes.size)
    .filter(key => grid.axes[key].classes.size > 1)
    .sorted_by(key => -grid.axes[key].classes.size)

  // `depths` counts the exceptions that take out each cell.
  var patches = List<Patch>(), depths = List.filled(grid.is_filled.size, u32(0))
  for cell, is_filled in grid.is_filled {
    if is_filled or depths[cell] > 0 { continue }

    // The limit may be passed for now, since some may turn out not to be needed.
    if patches.size >= 2 * max_exceptions or (steps < 0 and not patches.is_empty()) { return none }
    (patch, cells) = grow(grid, cell, keys, depths, edit steps)
    for taken in cells { depths[taken] += 1 }
    patches.push(patch)
  }

  var needed = List<Patch>()
  for patch in take patches {
    cells = grid.cells(patch)
    if cells.any(cell => depths[cell] == 1) {
      needed.push(patch)
    } else {
      for cell in cells { depths[cell] -= 1 }
    }
  }

  if needed.size > max_exceptions { none } else { grid.block(needed) }
}

// Returns a patch of empty cells around this one, and its cells. Freeing a key makes an exception
// shorter, so that's tried first. Then each class is added that takes out something new.
fn grow(grid: Grid, start: Int, keys: [Int], depths: [u32], edit steps: Int) -> (Patch, List<Int>) {
  var patch: Patch = grid.axes.map(axis => [axis.class_at(start)]), cells: List<Int> = [start]
  for is_freeing in [true, false] {
    for key in keys {
      [own] = patch[key] else continue
      axis = grid.axes[key]
      var classes: List<Int> = [own]
      for class in 0..axis.classes.size {
        if class == own { continue }
        offset = (class - own) * axis.stride
        blocker = cells.find_where(cell => grid.is_filled[cell + offset])
        steps -= 1 + (blocker else (2 * cells.size))
        if blocker is not none {
          if is_freeing { break }
        } else if is_freeing or cells.any(cell => depths[cell + offset] == 0) {
          classes.push(class)
        }
      }

      if is_freeing and classes.size < axis.classes.size { continue }
      spread(edit cells, classes.map(class => (class - own) * axis.stride))
      patch[key] = classes
    }
  }

  (patch, cells)
}

// A simple exception names at most one class for each key. Rule 11 is about up to this many.
const most_simple = 3

// Returns the shortest block with up to three simple exceptions, if there is one. Growing them one
// by one can miss it. Members of one class never have to be named apart: the exceptions of
// whichever is named least would do for them all.
pub fn cover_simply(grid: Grid, max_exceptions: Size) -> IdBlock? {
  covers = simple_covers(grid, grid.is_filled, min(max_exceptions, most_simple))
  covers.map(patches => grid.block(patches)).min_by(block => block.length())
}

// Lists the ways to take out every cell that isn't done, with up to `count` more exceptions.
fn simple_covers(grid: Grid, is_done: [Bool], count: Size) -> List<List<Patch>> {
  decreases count

  cell = is_done.find(false) else return [[]]
  if count == 0 { return [] }

  var covers = List<List<Patch>>()
  for patch in widest_simple_patches(grid, cell) {
    var is_done_now = copy is_done
    for taken in grid.cells(patch) { is_done_now[taken] = true }

    // allow(deep-input): `count` begins at three or less.
    for rest in simple_covers(grid, is_done_now, count - 1) { covers.push([patch] + rest) }
  }

  covers
}

// Lists the simple exceptions around an empty cell that can't free another key, which would make
// them shorter. It lists none if there are more than three exceptions could account for: each would
// be what some of those three make together, and they have only seven such choices.
fn widest_simple_patches(grid: Grid, cell: Int) -> List<Patch> {
  // Each pass trades the fastest key's classes for a new top bit of the index, which says whether
  // the key is free. In the end, an entry says whether that exception would take out a filled cell.
  var is_blocked = copy grid.is_filled, bits = List<Int>()
  for axis in grid.axes {
    if axis.classes.size == 1 {
      bits.push(0)
      continue
    }

    bits.push(1 << bits.count(bit => bit > 0))
    own = axis.class_at(cell)
    is_blocked = is_blocked.chunks(axis.classes.size).map(line => line[own])
      + is_blocked.chunks(axis.classes.size).map(line => line.has(true))
  }

  var patches = List<Patch>()
  for freed in 0..is_blocked.size {
    if is_blocked[freed]
        or bits.any(bit => (freed | bit) != freed and not is_blocked[freed | bit]) {
      continue
    }

    if patches.size == (1 << most_simple) - 1 { return [] }
    patches.push(grid.patch((axis, key) => {
      if (freed & bits[key]) != 0 { axis.all_classes() } else { [axis.class_at(cell)] }
    }))
  }

  patches
}
