// The rules, written plainly from the spec. They call nothing of the package's, except where a rule
// is about the length of a new fold.

import combos { Block, Options, Row, WideException, length }

// Reads tuples such as "ax ay", where each character is a key.
pub fn tuples(words: Str) -> List<List<Char>> { words.words().map(word => word.char_list()) }

// Writes each block as in "ab*xy-by", which is a or b with x or y, except b with y.
pub fn spelled<V>(folded: [Block<Char, V>]) -> List<Text> {
  folded.map(
    block => ([block.sets.map(letters).join("*")] + block.exceptions.map(letters)).join("-")
  )
}

fn letters(chars: [Char]) -> Text { chars.map(char => "{char}").join("") }

pub fn all_combinations(sets: [List<Int>]) -> List<List<Int>> {
  first = sets.first() else return [[]]
  rests = all_combinations(sets[1..])
  first.flat_map(member => rests.map(rest => [member] + rest))
}

pub fn takes_out(wide: WideException<Int>, keys: [Int]) -> Bool {
  for key, entry in wide.named {
    if entry is some(members) and not members.has(keys[key]) { return false }
  }

  true
}

pub fn expect_rules(
  rows: [Row<Int, Int>],
  folded: [Block<Int, Int>],
  options: Options = Options {},
) {
  expect_rules_in_any_order(rows, folded, options)
  expect_order(rows, folded)
}

fn expect_rules_in_any_order(rows: [Row<Int, Int>], folded: [Block<Int, Int>], options: Options) {
  given = Set.of(rows)
  var expanded = List<Row<Int, Int>>()
  for block in folded {
    all = all_combinations(block.sets)
    expect block.exceptions.all(keys => all.has(keys))
    expect options.wide_exceptions or block.wide_exceptions.is_empty()
    gaps = block.exceptions.map(keys => Set.of([keys]))
      + block.wide_exceptions.map(wide => taken_out(wide, block.sets))
    kept = all.filter(keys => not gaps.any(gap => gap.has(keys)))
    expect kept.size > 0 and gaps.size <= options.max_exceptions
    for gap in gaps {
      expect gap.any(keys => gaps.count(other => other.has(keys)) == 1)
      expect gap.all(keys => not given.has(Row { keys, value: block.value }))
    }

    for key, set in block.sets { expect Set.of(set) == Set.of(kept.map(keys => keys[key])) }
    expanded.append(kept.map(keys => Row { keys, value: block.value }))
  }

  expect Set.of(expanded) == given
  expect Set.of(expanded.map(row => row.keys)).size == expanded.size

  expect not has_pair_to_merge(folded)
}

fn is_plain(block: Block<Int, Int>) -> Bool {
  block.exceptions.is_empty() and block.wide_exceptions.is_empty()
}

fn has_pair_to_merge(blocks: [Block<Int, Int>]) -> Bool {
  plain = blocks.filter(is_plain)
  for at, a in plain {
    if plain[..at].any(b => a.value == b.value and differing_keys(a, b) <= 1) { return true }
  }

  false
}

// `mapped` is what became of the rows' `folded` blocks, when each value v became `new_values[v]`.
pub fn expect_mapped(
  rows: [Row<Int, Int>],
  folded: [Block<Int, Int>],
  options: Options,
  new_values: [Int],
  new_options: Options?,
  mapped: [Block<Int, Int>],
) {
  new_rows = rows.map(row => Row { keys: row.keys, value: new_values[row.value] })
  fold_options = new_options else options_shown_by(folded)
  expect_rules_in_any_order(new_rows, mapped, Options {
    max_exceptions: max(options.max_exceptions, fold_options.max_exceptions),
    wide_exceptions: options.wide_exceptions or fold_options.wide_exceptions,
  })

  kept = folded.map(block => Block { ..block, value: new_values[block.value] })
  values = Set.of(kept.map(block => block.value)).keys()
  expect mapped == values.flat_map(value => mapped.filter(block => block.value == value))

  for value in values {
    own = kept.filter(block => block.value == value)
    after = mapped.filter(block => block.value == value)
    old_values = Set.of(folded.map(block => block.value))
    if old_values.count(old_value => new_values[old_value] == value) == 1 {
      expect after == own
      continue
    }

    own_rows = own
      .flat_map(block => all_combinations(block.sets).filter(keys => not is_excepted(block, keys)))
      .map(keys => Row { keys, value })
    new_fold = combos.fold_rows(own_rows, fold_options)
    expect length(after) <= length(new_fold)
    expect after == new_fold or after.all(block => own.has(block) or is_plain(block))

    takes_out_own =
      new_rows.any(row => row.value == value and own.any(block => is_excepted(block, row.keys)))

    if takes_out_own { continue }

    expect length(after) <= length(own)
    if not has_pair_to_merge(own) and length(own) <= length(new_fold) { expect after == own }
  }
}

// No more exceptions than some block has, and wide ones only if some block has one.
fn options_shown_by(blocks: [Block<Int, Int>]) -> Options {
  var options = Options { max_exceptions: 0 }
  for block in blocks {
    count = block.exceptions.size + block.wide_exceptions.size
    if count > options.max_exceptions { options.max_exceptions = count }
    if block.wide_exceptions.size > 0 { options.wide_exceptions = true }
  }

  options
}

fn is_excepted(block: Block<Int, Int>, keys: List<Int>) -> Bool {
  (every key in 0..keys.size { block.sets[key].has(keys[key]) })
    and (block.exceptions.has(keys) or block.wide_exceptions.any(wide => takes_out(wide, keys)))
}

// Expects a wide exception to be well formed, and returns its combinations.
fn taken_out(wide: WideException<Int>, sets: [List<Int>]) -> Set<List<Int>> {
  expect wide.named.size == sets.size
  for key, entry in wide.named {
    members = entry else continue
    expect 0 < members.size < sets[key].size
    expect members == sets[key].filter(member => members.has(member))
  }

  taken = Set.of(all_combinations(sets).filter(keys => takes_out(wide, keys)))
  expect taken.size >= 2
  taken
}

// Values, and each key's members, come in the order in which they first appear.
fn expect_order(rows: [Row<Int, Int>], folded: [Block<Int, Int>]) {
  var values = folded.map(block => block.value)
  values.dedup()
  expect values == Set.of(rows.map(row => row.value)).keys()

  first = rows.first() else return
  for key in 0..first.keys.size {
    members = Set.of(rows.map(row => row.keys[key])).keys()
    for block in folded {
      expect block.sets[key] == members.filter(member => block.sets[key].has(member))
    }
  }
}

fn differing_keys(a: Block<Int, Int>, b: Block<Int, Int>) -> Int {
  var count = 0
  for key, set in a.sets { count += Int(Set.of(set) != Set.of(b.sets[key])) }
  count
}
