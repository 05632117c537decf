// Writes a block as a line of text.

part of combos

import json

// A run of two is no shorter as a range.
const shortest_range = 3

// How to show one key.
pub type Column<K: Key> { name: Text, scale: Scale<K> }

type Scale<K: Key> = unordered | listed(Set<K>) | numbered(fn(K) -> Int?)

// A key that has no order, so each of its members is written out.
pub fn Column.plain(take name: Text) -> Column<K> { Column { name, scale: :unordered } }

// A key whose members go in the order of `scale`. List all of them, and not just those in your
// data, or a range will seem to have the ones that were left out.
pub fn Column.listed<K: Key + Copy>(take name: Text, scale: [K]) -> Column<K> {
  Column { name, scale: :listed(Set.of(scale)) }
}

// A key whose members are consecutive if their positions differ by one. Give each member its own
// position, or a range will seem to have all those that share one.
pub fn Column.numbered(take name: Text, take position_of: fn(K) -> Int?) -> Column<K> {
  Column { name, scale: :numbered(position_of) }
}

// Writes the block's sets and exceptions, but not its value, as in
// "size S..L; color red, blue; shop A, B; except (M, red, A), ((S, L), blue, *)". There has to be a
// column for each key, and an entry for each in a wide exception.
pub fn Block.describe<K: Key + Copy + Owned + Shown, V>(self, columns: [Column<K>]) -> Text {
  require columns.size == @sets.size

  var parts = List.filled_by(@sets.size, key => columns[key].describe(@sets[key]))
  var exceptions = @exceptions.map(tuple => tuple.map(member => spelled(member)))
  for wide in @wide_exceptions {
    // As a `require`, this would be a loop that each caller is warned of.
    if wide.named.size != @sets.size { panic("a wide exception needs an entry for each key") }
    exceptions.push(List.filled_by(@sets.size, key => columns[key].describe_named(wide.named[key])))
  }

  if not exceptions.is_empty() {
    parts.push("except {exceptions.map(keys => "({keys.join(", ")})").join(", ")}")
  }

  parts.join("; ")
}

fn Column.describe<K: Key + Copy + Owned + Shown>(self, set: [K]) -> Text {
  members = @entries(set).map(entry => entry.text()).join(", ")
  if @name.is_empty() { return members }
  name = if @name.chars.any(breaks_up_line) { quoted(@name) } else { @name }
  "{name} {members}"
}

// Writes one key of a wide exception.
fn Column.describe_named<K: Key + Copy + Owned + Shown>(self, named: List<K>?) -> Text {
  members = named else return "*"
  texts = @entries(members).map(entry => entry.text())
  if texts is [only] { only } else { "({texts.join(", ")})" }
}

// What's written between two commas.
type Entry<K> = single(K) | range(K, K)

// Chooses the ranges and the single members that a set is written as.
fn Column.entries<K: Key + Copy + Owned>(self, set: [K]) -> List<Entry<K>> {
  // No member is left out.
  claim every member in set {
    any entry in result { @scale.takes_in(entry, member) }
  }

  // Nothing else is taken in, unless the caller's own function gives two members one position.
  claim if @scale is not :numbered(_) or @scale.tells_members_apart() {
    every entry in result {
      every member: K {
        if @scale.takes_in(entry, member) { set.has(member) }
      }
    }
  }

  var entries = List<Entry<K>>()
  found = runs(set, member => @position_of(member))
  for at, run in found {
    invariant every done in found[..at] {
      every member in done {
        any entry in entries { @scale.takes_in(entry, member) }
      }
    }

    entries.append(@run_entries(run))
  }

  entries
}

fn Column.run_entries<K: Key + Copy + Owned>(self, run: [K]) -> List<Entry<K>> {
  proved require every i in 1..run.size {
    @scale.place(run[i - 1]) is some(a) and @scale.place(run[i]) is some(b) and b == a + 1
  }

  claim every member in run {
    any entry in result { @scale.takes_in(entry, member) }
  }

  claim if @scale.tells_members_apart() {
    every entry in result {
      every member: K {
        if @scale.takes_in(entry, member) { run.has(member) }
      }
    }
  }

  if run.size >= shortest_range { return [:range(run[0], run[run.size - 1])] }
  run.map(member => Entry.single(member))
}

fn Column.position_of(self, member: K) -> Int? {
  claim result == @scale.place(member)

  match @scale {
    :unordered => none
    :listed(members) => members.position(member)
    :numbered(position_of) => position_of(member)
  }
}

// How a reader takes an entry: a range has everything on the scale from one end to the other.
spec fn Scale.takes_in(self, entry: Entry<K>, member: K) -> Bool {
  match entry {
    :single(only) => member == only
    :range(first, last) => @place(first) is some(from)
      and @place(last) is some(to)
      and @place(member) is some(at)
      and from <= at <= to
  }
}

spec fn Scale.place(self, member: K) -> Int? {
  match self {
    :unordered => none
    :listed(members) => members.position(member)
    :numbered(position_of) => position_of(member)
  }
}

spec fn Scale.tells_members_apart(self) -> Bool {
  every a: K {
    every b: K {
      if @place(a) is not none and @place(a) == @place(b) { a == b }
    }
  }
}

fn Entry.text<K: Shown>(self) -> Text {
  match self {
    :single(member) => spelled(member)
    :range(first, last) => "{spelled(first)}..{spelled(last)}"
  }
}

// Quotes a member that could be misread as several, as a range, as a free key or as none.
fn spelled<K: Shown>(member: K) -> Text {
  text = "{member}"
  chars = text.char_list()
  is_clear = not chars.is_empty()
    and text != "*"
    and not text.contains("..")
    and not [chars[0], chars[chars.size - 1]].any(end => end == '.' or end.is_space())
    and not chars.any(char => char is ',' | '(' | ')' or breaks_up_line(char))
  if is_clear { text } else { quoted(text) }
}

// These have to be in quotes wherever they are, or they'd hide where a key or the line ends.
fn breaks_up_line(char: Char) -> Bool { char is ';' | '"' or char.is_unsafe_to_print() }

fn quoted(text: Str) -> Text { json.quote(text).chars.map(char => printable(char)).join("") }

// `json.quote` leaves some characters as they are that would end the line, or reverse the way that
// the rest of it reads. JSON escapes a character by its UTF-16 units.
fn printable(char: Char) -> Text {
  if not char.is_unsafe_to_print() { return "{char}" }
  code = Int(char)
  if code < 0x10000 { return "\\u{code.hex(4)}" }
  (high, low) = (0xd800 + (code - 0x10000) / 0x400, 0xdc00 + code % 0x400)
  "\\u{high.hex(4)}\\u{low.hex(4)}"
}
