// The check that no blocks are left to merge.

part of checks

// Checks that no two blocks could be merged. Comparing every pair would be slow, so this gives each
// set a label, and looks for two blocks whose labels are the same when one key is left out.
pub fn check_merged<K: Key + Copy + Owned, V: Key + Copy + Owned>(blocks: [Block<K, V>]) -> Bool {
  claim result == are_fully_merged(blocks)

  catalog = Catalog.of_blocks(blocks)
  set_labels = blocks.map(block => block.sets.map(set => catalog.label(set)))
  prove every j in 0..blocks.size {
    every i in 0..j {
      every k in 0..min(blocks[i].sets.size, blocks[j].sets.size) {
        same_members(blocks[i].sets[k], blocks[j].sets[k]) == (set_labels[i][k] == set_labels[j][k])
      }
    }
  } by {
    labels.same_label(catalog, blocks[i].sets[k], blocks[j].sets[k])
  }

  key_count = blocks.map(block => block.sets.size).max() else return true
  for key in 0..key_count {
    if not check_merged_along(key, blocks, set_labels) { return false }
  }

  true
}

fn check_merged_along<K: Equal, V: Key + Copy + Owned>(
  key: Size,
  blocks: [Block<K, V>],
  labels: [List<Int?>],
) -> Bool {
  proved require labels.size == blocks.size
  proved require every i in 0..blocks.size { labels[i].size == blocks[i].sets.size }
  proved require every j in 0..blocks.size {
    every i in 0..j {
      every k in 0..min(blocks[i].sets.size, blocks[j].sets.size) {
        same_members(blocks[i].sets[k], blocks[j].sets[k]) == (labels[i][k] == labels[j][k])
      }
    }
  }

  claim result == every j in 0..blocks.size {
    every i in 0..j {
      key >= blocks[j].sets.size or not can_merge(blocks[i], blocks[j], key)
    }
  }

  var seen = Set<(V, List<Int?>)>()
  for at, block in blocks {
    invariant every i in 0..at {
      if has_no_exceptions(blocks[i]) and key < blocks[i].sets.size {
        seen.has((blocks[i].value, without_label(labels[i], key)))
      }
    }

    invariant every entry in seen {
      any i in 0..at {
        has_no_exceptions(blocks[i])
          and key < blocks[i].sets.size
          and entry == (blocks[i].value, without_label(labels[i], key))
      }
    }

    invariant every j in 0..at {
      every i in 0..j {
        key >= blocks[j].sets.size or not can_merge(blocks[i], blocks[j], key)
      }
    }

    if block.has_exceptions() or key >= block.sets.size { continue }
    others = without_label(labels[at], key)

    if not seen.put((block.value, others)) { return false }
  }

  true
}

fn without_label(labels: [Int?], key: Size) -> List<Int?> {
  var others = copy labels
  others[key] = none
  others
}
