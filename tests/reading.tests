// Reads what `describe` writes, as a person who knows the scales would, and expects the same block.

import combos { Block, Column, WideException, whole_number }
import json
import random { Rng }
import unicode

type Scale = plain | listed(List<Text>) | numbered
data Heading { name: Text, scale: Scale }

fn column(heading: Heading) -> Column<Text> {
  match heading.scale {
    :plain => Column.plain(heading.name)
    :listed(members) => Column.listed(heading.name, members)
    :numbered => Column.numbered(heading.name, whole_number)
  }
}

// Splits at each separator that isn't between quotes, or between parentheses if `is_nested`.
fn split(text: Str, separator: Str, is_nested: Bool = false) -> List<Text> {
  var parts: List<Text> = [""], is_quoted = false, is_escaped = false, depth = 0
  for char in text.chars {
    edit part = parts[parts.size - 1]
    part.push_char(char)
    if char == '"' and not is_escaped { is_quoted = not is_quoted }
    is_escaped = is_quoted and char == '\\' and not is_escaped
    if not is_quoted { depth += Int(char == '(') - Int(char == ')') }
    if not is_quoted and not (is_nested and depth > 0) and part.ends_with(separator) {
      part.truncate(part.size - separator.size)
      parts.push("")
    }
  }

  parts
}

// Spaces around a member can't be seen, so they're dropped.
fn read_member(written: Str) -> Text {
  text = unicode.trim(written)
  expect not text.is_empty() and text != "*"
  if text.starts_with("\"") { json.unquote(text) else panic("bad quotes in {text}") } else { text }
}

fn read_range(first: Text, last: Text, scale: Scale) -> List<Text> {
  match scale {
    :plain => panic("a key with no order has a range")
    :listed(members) => {
      [from, to] = [first, last].filter_map(end => members.find(end)) else panic("off the scale")
      copy members[from..to + 1]
    }
    :numbered => {
      [from, to] = [first, last].filter_map(end => end.to_int()) else panic("not a number")
      List.filled_by(to - from + 1, n => "{from + n}")
    }
  }
}

// Returns what follows a key's name, which may be in quotes.
fn after_name(text: Str, name: Str) -> Str {
  if name.is_empty() { return text }
  if not text.starts_with("\"") {
    return text.strip_prefix(name) else panic("no name in {text}")
  }

  quoted = split(text, " ")[0]
  expect json.unquote(quoted) == name
  text[quoted.size..]
}

fn read_set(text: Str, scale: Scale) -> List<Text> {
  var members = List<Text>()
  for entry in split(text, ",") {
    match split(entry, "..").map(end => read_member(end)) {
      [only] => members.push(only)
      [first, last] => {
        range = read_range(first, last, scale)
        expect range.size >= 3
        members.append(range)
      }
      else => panic("a range has two ends")
    }
  }

  members
}

fn in_parentheses(text: Str) -> Str? { text.strip_prefix("(")?.strip_suffix(")") }

// Returns each exception's members for each key, in sorted order, or none for a free key.
fn read_exceptions(text: Str, headings: [Heading]) -> List<List<List<Text>?>> {
  list = text.strip_prefix("except ") else panic("not exceptions: {text}")
  split(list, ", ", is_nested: true).map(exception => {
    inside = in_parentheses(exception) else panic("not an exception: {exception}")
    keys = split(inside, ", ", is_nested: true)
    List.filled_by(keys.size, key => read_named(keys[key], headings[key].scale))
  })
}

fn read_named(text: Str, scale: Scale) -> List<Text>? {
  if text == "*" { return none }
  inside = in_parentheses(text) else text
  expect (inside != text) == (split(inside, ",").size > 1)
  read_set(inside, scale).sorted()
}

fn expect_to_read_back(block: Block<Text>, headings: [Heading]) {
  line = block.describe(headings.map(heading => column(heading)))
  expect not line.chars.any(char => char.is_unsafe_to_print())
  parts = split(line, "; ")
  expect split(line, ";").size == parts.size
  for key, heading in headings {
    expect read_set(after_name(parts[key], heading.name), heading.scale).sorted()
      == block.sets[key].sorted()
  }

  singles =
    block.exceptions.map(tuple => WideException<Text> { named: tuple.map(member => [member]) })

  expect parts[headings.size..].flat_map(part => read_exceptions(part, headings))
    == (singles + block.wide_exceptions).map(
      wide => wide.named.map(entry => entry.map(members => members.sorted()))
    )
}

const numbers: List<Text> = ["-3", "-2", "-1", "0", "1", "2", "3", "4", "9", "10", "11", "12"]

const awkward: List<Text> = [
  "", " ", "03", "+5", "-0", "1..3", "1.", ".2", "a, b", "a; b", "(x)", "), (", "except", "\"",
  "\"1\"", "\\", "\\\"", "a\nb", " x", "x ", "navy blue", "é", "*",
]

fn most_of(edit rng: Rng, members: [Text]) -> List<Text> {
  var chosen = members.filter(_ => rng.below(5) > 0)
  if chosen.is_empty() { chosen.push(members[0]) }
  rng.shuffle(edit chosen)
  chosen
}

test "any block reads back, whatever its names, scales, members and exceptions" (
  seed: u64,
  drawn: [Text],
) {
  var rng = random.new(seed), headings = List<Heading>(), sets = List<List<Text>>()
  members = Set.of(numbers + awkward + drawn).keys()
  for key in 0..1 + rng.below(3) {
    scale: Scale = match rng.below(3) {
      0 => :plain
      1 => :listed(most_of(edit rng, members))
      else => :numbered
    }

    name = ["", "key {key}", members[rng.below(members.size)]][rng.below(3)]
    headings.push(Heading { name, scale })
    sets.push(most_of(edit rng, members))
  }

  exceptions = List.filled_by(rng.below(4), _ => sets.map(set => set[rng.below(set.size)]))
  wide_exceptions = List.filled_by(rng.below(3), _ => WideException<Text> {
    named: sets.map(set => {
      if rng.below(3) == 0 { none } else { most_of(edit rng, set[rng.below(set.size)..]) }
    }),
  })

  expect_to_read_back(Block { sets, exceptions, wide_exceptions, value: () }, headings)
}

test "every set of a listed scale reads back, with quoted ends and a member that's off it" {
  scale: List<Text> = ["", "S", "1..3", "a, b", "L.", "\"", "XL"]
  for chosen in 1..1 << (scale.size + 1) {
    var set = List<Text>()
    for bit, member in scale + ["kids"] {
      if (chosen >> bit) & 1 == 1 { set.push(member) }
    }

    block = Block<Text> { sets: [set], exceptions: [[set[0]]], value: () }
    expect_to_read_back(block, [Heading { name: "size", scale: :listed(scale) }])
  }
}

test "a member reads back with any of Unicode's spaces at either end, or alone" {
  spaces = List
    .filled_by(0x10000, code => Char.of(u32(code)))
    .filter_map(char => char)
    .filter(char => char.is_space())
  for space in spaces {
    members: List<Text> = ["x", "{space}", "{space}x", "x{space}", "x{space}y"]
    block = Block<Text> {
      sets: [members],
      exceptions: members.map(member => [member].list()),
      value: (),
    }

    expect_to_read_back(block, [Heading { name: "key", scale: :plain }])
  }
}
