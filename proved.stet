// Laws about more than one call. Users can't import this file.

import ./combos { Block, Conflict, Options, Row, UnevenRow }
import ./src/lemmas
import ./src/rules

// Expanding the blocks gives back the rows that were folded, once each, and no others.
pub fn fold_then_expand(rows: [Row<Text, Int>]) -> List<Row<Text, Int>> fails UnevenRow | Conflict {
  claim if succeeds {
    every row: Row<Text, Int> { result.has(row) == rows.has(row) }
  }

  claim if succeeds { rules.has_no_repeats(result) }

  combos.expand(combos.fold_rows(rows))
}

// The same round trip, for tuples that have no values.
pub fn fold_tuples_then_expand(tuples: [List<Text>]) -> List<Row<Text>> fails UnevenRow {
  claim if succeeds {
    every keys: List<Text> { result.has(Row { keys, value: () }) == tuples.has(keys) }
  }

  claim if succeeds { rules.has_no_repeats(result) }

  combos.expand(combos.fold(tuples))
}

// A run has a member at every position between its ends, so a range adds nothing to the set.
pub fn number_runs(set: [Int]) -> List<List<Int>> {
  claim every number in set {
    any run in result { run.has(number) }
  }

  claim every run in result {
    run.size > 0 and every number in run[0]..=run[run.size - 1] { set.has(number) }
  }

  combos.runs(set, number => number)
}

// No two texts share a position, so a range of whole numbers takes in only members of its set.
pub proof fn whole_numbers_differ(a: Text, b: Text) {
  claim if combos.whole_number(a) is some(number) and combos.whole_number(b) == number { a == b }
}

// Allowing exceptions never gives a longer result than allowing none, if as many orders are tried.
pub fn lengths_with_and_without(rows: [Row<Text, Int>], options: Options) -> (Int, Int)
    fails UnevenRow | Conflict {
  claim if succeeds { result.0 <= result.1 }

  without = Options { ..options, max_exceptions: 0 }
  (combos.length(combos.fold_rows(rows, options)), combos.length(combos.fold_rows(rows, without)))
}

// With wide exceptions, each value's blocks are shorter than they are without, or exactly the same.
pub fn blocks_with_and_without_wide(
  rows: [Row<Text, Int>],
  options: Options,
) -> (List<Block<Text, Int>>, List<Block<Text, Int>>) fails UnevenRow | Conflict {
  claim if succeeds { rules.is_each_shorter_or_same(result.0, result.1) }

  (
    combos.fold_rows(rows, Options { ..options, wide_exceptions: true }),
    combos.fold_rows(rows, Options { ..options, wide_exceptions: false }),
  )
}

// A fold's blocks with new values keep the fold's rules, for the same rows with those values. This
// function gives many prices one label.
pub fn fold_then_label(rows: [Row<Text, Int>], options: Options) -> List<Block<Text, Text>>
    fails UnevenRow | Conflict {
  spec labeled = rows.map(row => Row { keys: row.keys, value: label(row.value) })

  claim if succeeds { rules.stand_for(result, labeled) }
  claim if succeeds { rules.never_overlap(result) and rules.never_repeat(result) }
  claim if succeeds { rules.are_fully_merged(result) }
  claim if succeeds { rules.keep_limit(result, options.max_exceptions) }
  claim if succeeds { options.wide_exceptions or rules.have_none_wide(result) }
  claim if succeeds { rules.need_every_exception(result) }
  claim if succeeds { rules.need_every_member(result) }

  blocks = combos.fold_rows(rows, options)
  proof lemmas.rows_and_tuples(blocks, rows)
  combos.map_values(blocks, label)
}

fn label(price: Int) -> Text {
  if price < 10 { "sale" } else { "regular" }
}
