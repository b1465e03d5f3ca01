// Reads a property from a text in the format of Unicode's data files.

import ../ranges { Property, Range }
import ./entries { ContradictingLines, Entry, combine }
import ./lines { Fault, Line }
import ./values { BadKind, Kind, ValueReader }

// For the kind `any_name`, a value is a position in `names`. The other kinds leave that empty.
pub data Reading { property: Property, names: List<Text> }

// Lines count from 1.
pub data BadLine { property: Text, line: Int, fault: Fault }

// No data line has one of the words to keep as its field 1.
pub data NothingKept { property: Text, words: List<Text> }

BadLine is Shown {
  fn text(self) -> Text { "{@property}: line {@line}: {@fault}" }
}

NothingKept is Shown {
  fn text(self) -> Text {
    "{@property}: no data line has {@words.map(word => "\"{word}\"").join(" or ")} in field 1"
  }
}

pub fn read(text: Str, name: Str, kind: Kind, keep: [Str]) -> Reading
    fails BadKind | BadLine | NothingKept | ContradictingLines {
  lines = text.lines().map(line => Line(line))
  names = values.names_in(kind, lines, keep)
  reader = ValueReader(kind, names) catch fault { fail BadKind { property: name, fault } }
  var entries = List<Entry>()
  for at, line in lines {
    given = range_at(lines, at, reader, keep) catch fault {
      fail BadLine { property: name, line: at + 1, fault }
    }

    if given is some(range) {
      entries.push(Entry { line: at + 1, is_data: line.role is :data, range })
    }
  }

  if not keep.is_empty() and not lines.any(line => line.role is :data and line.is_kept(keep)) {
    fail NothingKept { property: name, words: keep.map(word => "{word}") }
  }

  Reading { property: combine(name, reader.default, entries), names }
}

// Returns the value that a line gives to its codes, if it gives one. The first half of a pair
// speaks for both.
fn range_at(lines: [Line], at: Int, reader: ValueReader, keep: [Str]) -> Range? fails Fault {
  line = lines[at]
  if reader.ignores(line) { return none }
  (first, last) = line.codes()
  if line.field(1) is none { fail :no_field(1) }
  match line.half() {
    none => {
      if not line.is_kept(keep) { return none }
      Range { first, last, value: try reader.value_of(line, first, last) }
    }
    some(_) if line.role is :missing => fail :no_partner
    some(:first) => {
      next = lines[at + 1..].first_where(other => other.role is :data) else fail :no_partner
      if next.half() != :last { fail :no_partner }
      range_of_pair(line, next, reader, keep)
    }
    some(:last) => {
      previous = lines[..at].last_where(other => other.role is :data) else fail :no_partner
      if previous.half() != :first { fail :no_partner }
      none
    }
  }
}

fn range_of_pair(start: Line, end: Line, reader: ValueReader, keep: [Str]) -> Range? fails Fault {
  (first, last) = (start.only_code(), end.only_code())
  if last < first { fail :backward_codes }
  if not start.is_kept(keep) { return none }
  value = reader.value_of(start, first, last)

  // Without a list, a name that only a last half has is given no number.
  other = reader.value_of(end, first, last) catch :unlisted_name(_) { fail :partner_differs }
  if other != value { fail :partner_differs }
  Range { first, last, value: try value }
}
