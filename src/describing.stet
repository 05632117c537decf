// Writes a block as a line of text.

part of combos

import json

// A run of two is no shorter as a range.
const shortest_range = 3

// How to show one key.
pub type Column<K: Key> { name: Text, scale: Scale<K> }

type Scale<K: Key> = unordered | listed(Set<K>) | numbered(fn(K) -> Int?)

// A key that has no order, so each of its members is written out.
pub fn Column.plain(take name: Text) -> Column<K> { Column { name, scale: :unordered } }

// A key whose members go in the order of `scale`. List all of them, and not just those in your
// data, or a range will seem to have the ones that were left out.
pub fn Column.listed<K: Key + Copy>(take name: Text, scale: [K]) -> Column<K> {
  Column { name, scale: :listed(Set.of(scale)) }
}

// A key whose members are consecutive if their positions differ by one.
pub fn Column.numbered(take name: Text, take position_of: fn(K) -> Int?) -> Column<K> {
  Column { name, scale: :numbered(position_of) }
}

// Writes the block's sets and exceptions, but not its value, as in
// "size S..L; color red, blue; except (M, red)". There has to be a column for each key.
pub fn Block.describe<K: Key + Copy + Owned + Shown, V>(self, columns: [Column<K>]) -> Text {
  require columns.size == @sets.size

  var parts = List.filled_by(@sets.size, key => columns[key].describe(@sets[key]))
  if not @exceptions.is_empty() {
    tuples = @exceptions.map(tuple => "({tuple.map(member => spelled(member)).join(", ")})")
    parts.push("except {tuples.join(", ")}")
  }

  parts.join("; ")
}

fn Column.describe<K: Key + Copy + Owned + Shown>(self, set: [K]) -> Text {
  members = runs(set, member => @position_of(member)).map(run => describe_run(run)).join(", ")
  if @name.is_empty() { members } else { "{@name} {members}" }
}

fn Column.position_of(self, member: K) -> Int? {
  match @scale {
    :unordered => none
    :listed(members) => members.position(member)
    :numbered(position_of) => position_of(member)
  }
}

fn describe_run<K: Shown>(run: [K]) -> Text {
  if run.size >= shortest_range { return "{spelled(run[0])}..{spelled(run[run.size - 1])}" }
  run.map(member => spelled(member)).join(", ")
}

// Quotes a member that could be misread as several, as a range or as none.
fn spelled<K: Shown>(member: K) -> Text {
  text = "{member}"
  is_clear = not text.is_empty()
    and not text.contains("..")
    and text.trim_chars(ascii_set(" .")) == text
    and not text.chars.any(char => char is ',' | ';' | '(' | ')' | '"' or char.is_unsafe_to_print())
  if is_clear { text } else { json.quote(text).chars.map(char => printable(char)).join("") }
}

// `json.quote` leaves some characters as they are that would end the line, or reverse the way that
// the rest of it reads. JSON escapes a character by its UTF-16 units.
fn printable(char: Char) -> Text {
  if not char.is_unsafe_to_print() { return "{char}" }
  code = Int(char)
  if code < 0x10000 { return "\\u{code.hex(4)}" }
  (high, low) = (0xd800 + (code - 0x10000) / 0x400, 0xdc00 + code % 0x400)
  "\\u{high.hex(4)}\\u{low.hex(4)}"
}
