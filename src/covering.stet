// Chooses exceptions that take out just the gaps of a grid.

import ./grid { Grid, Patch, spread }
import ./ids { IdBlock }

// Grows an exception from each gap that's left, so a gap that one exception can take out gets just
// that one. Returns none if it needs too many, or if `steps` runs out after the first.
pub fn cover(grid: Grid, max_exceptions: Size, edit steps: Int) -> IdBlock? {
  // Adding to a long key first leaves the fewest exceptions to grow.
  keys = List
    .filled_by(grid.axes.size, key => Int(key))
    .filter(key => grid.axes[key].classes.size > 1)
    .sorted_by(key => -grid.axes[key].classes.size)

  // `depths` counts the exceptions that take out each cell.
  var gaps = List<Patch>(), depths = List.filled(grid.is_filled.size, u32(0))
  for cell, is_filled in grid.is_filled {
    if is_filled or depths[cell] > 0 { continue }

    // The limit may be passed for now, since some may turn out not to be needed.
    if gaps.size >= 2 * max_exceptions or (steps < 0 and not gaps.is_empty()) { return none }
    (gap, cells) = grow(grid, cell, keys, depths, edit steps)
    for taken in cells { depths[taken] += 1 }
    gaps.push(gap)
  }

  var needed = List<Patch>()
  for gap in take gaps {
    cells = grid.cells(gap)
    if cells.any(cell => depths[cell] == 1) {
      needed.push(gap)
    } else {
      for cell in cells { depths[cell] -= 1 }
    }
  }

  if needed.size > max_exceptions { none } else { grid.block(needed) }
}

// Returns a patch of empty cells around this one, and its cells. Freeing a key makes an exception
// shorter, so that's tried first. Then each class is added that takes out something new.
fn grow(grid: Grid, start: Int, keys: [Int], depths: [u32], edit steps: Int) -> (Patch, List<Int>) {
  var patch: Patch = grid.axes.map(axis => [axis.class_at(start)]), cells: List<Int> = [start]
  for is_freeing in [true, false] {
    for key in keys {
      [own] = patch[key] else continue
      axis = grid.axes[key]
      var classes: List<Int> = [own]
      for class in 0..axis.classes.size {
        if class == own { continue }
        offset = (class - own) * axis.stride
        blocker = cells.find_where(cell => grid.is_filled[cell + offset])
        steps -= 1 + (blocker else (2 * cells.size))
        if blocker is not none {
          if is_freeing { break }
        } else if is_freeing or cells.any(cell => depths[cell + offset] == 0) {
          classes.push(class)
        }
      }

      if is_freeing and classes.size < axis.classes.size { continue }
      spread(edit cells, classes.map(class => (class - own) * axis.stride))
      patch[key] = classes
    }
  }

  (patch, cells)
}
