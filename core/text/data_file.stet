// Reads the lines of a text in the format of Unicode's data files.

import ../ranges { Range, is_well_formed }
import ./entries { Entry }
import ./lines { Fault, Line, lines_of }
import ./names { Matching }
import ./statements { statement_at }
import ./values { BadKind, Kind, ValueReader }

// Lines count from 1.
pub data BadLine { property: Text, line: Int, fault: Fault }

// These words to keep, which are in the caller's order, are no data line's field 1.
pub data NothingKept { property: Text, words: List<Text> }

BadLine is Shown {
  fn text(self) -> Text { "{@property}: line {@line}: {@fault}" }
}

NothingKept is Shown {
  fn text(self) -> Text {
    "{@property}: no data line has {@words.map(word => "\"{word}\"").join(" or ")} in field 1"
  }
}

// What a text's lines say, before they're compared with each other. `default` is the kind's.
pub data Parsed { entries: List<Entry>, default: i32, names: List<Text> }

pub fn parse(text: Str, name: Str, kind: Kind, keep: [Str], matching: Matching) -> Parsed
    fails BadKind | BadLine | NothingKept {
  claim if succeeds {
    every entry in result.entries { is_well_formed(entry.range) }
  }

  // The entries come from all of the text's lines.
  claim if succeeds {
    ValueReader(kind, lines_of(text), keep, matching) returns reader
      and result.names == reader.names()
      and result.default == reader.default
      and result.entries == entries_of(name, lines_of(text), reader, keep)
  }

  // Every word keeps a data line, and a refusal names all the words that don't, and no others.
  claim if succeeds {
    every word in keep { keeps_data(word, lines_of(text)) }
  }

  claim if fails NothingKept(found) {
    not found.words.is_empty()
      and (every word in keep { found.words.has(word) or keeps_data(word, lines_of(text)) })
      and every word in found.words { keep.has(word) and not keeps_data(word, lines_of(text)) }
  }

  lines = lines_of(text)
  reader = ValueReader(kind, lines, keep, matching) catch fault {
    fail BadKind { property: name, fault }
  }

  entries = entries_of(name, lines, reader, keep)
  unused = unused_words(keep, lines)
  if not unused.is_empty() { fail NothingKept { property: name, words: unused } }

  Parsed { entries, default: reader.default, names: reader.into_names() }
}

// This and `is_kept` say in terms of lines what the code works out from statements. A pair is kept
// by its first half's field 1.
pub spec fn keeps_data(word: Str, lines: [Line]) -> Bool {
  any line in lines {
    line.role is :data and line.half() != :last and line.field(1) == word
  }
}

spec fn is_kept(line: Line, keep: [Str]) -> Bool {
  line.half() != :last and (keep.is_empty() or (line.field(1) is some(word) and keep.has(word)))
}

spec fn is_unpaired_data(lines: [Line], at: Int) -> Bool {
  0 <= at < lines.size
    and lines[at].role is :data
    and statement_at(lines, at)?.form is some(:unpaired)
}

// Returns the words that keep no data line, in their order. By now every half has a partner.
fn unused_words(keep: [Str], lines: [Line]) -> List<Text> {
  proved require every at in 0..lines.size { not is_unpaired_data(lines, at) }
  claim every word in keep { result.has(word) or keeps_data(word, lines) }
  claim every word in result { keep.has(word) and not keeps_data(word, lines) }

  var unused: List<Text> = keep.map(word => word)
  for at, line in lines {
    if unused.is_empty() { break }
    if line.role is :data and statement_at(lines, at)?.word() is some(word) {
      if unused.has(word) { unused.retain(other => other != word) }
    }
  }

  unused
}

fn entries_of(name: Str, lines: [Line], reader: ValueReader, keep: [Str]) -> List<Entry>
    fails BadLine {
  // No line is skipped, and the entries are just what the lines give, in their order.
  claim if succeeds {
    every at in 0..lines.size {
      range_at(lines, at, reader, keep) is none or any entry in result { entry.line == at + 1 }
    }
  }

  claim if succeeds {
    every entry in result {
      1 <= entry.line <= lines.size
        and entry.is_data == (lines[entry.line - 1].role is :data)
        and range_at(lines, entry.line - 1, reader, keep) == entry.range
        and is_well_formed(entry.range)
    }
  }

  claim if succeeds {
    every at in 1..result.size { result[at - 1].line < result[at].line }
  }

  // Half a pair is never accepted.
  claim if succeeds {
    every at in 0..lines.size { not is_unpaired_data(lines, at) }
  }

  // The line that's refused is the first that can't be read.
  claim if fails bad {
    1 <= bad.line <= lines.size
      and (range_at(lines, bad.line - 1, reader, keep) fails fault and fault == bad.fault)
      and every at in 0..bad.line - 1 { range_at(lines, at, reader, keep) succeeds }
  }

  var entries = List<Entry>()
  for at, line in lines {
    given = range_at(lines, at, reader, keep) catch fault {
      fail BadLine { property: name, line: at + 1, fault }
    }

    if given is some(range) {
      entries.push(Entry { line: at + 1, is_data: line.role is :data, range })
    }
  }

  entries
}

// Returns the value that the statement at a line gives to its codes, if it gives one.
fn range_at(lines: [Line], at: Int, reader: ValueReader, keep: [Str]) -> Range? fails Fault {
  // A plain `require` would keep a Table in a const from being released. AGENTS.md says why.
  proved require 0 <= at < lines.size
  claim never panics
  claim terminates
  claim if succeeds and result is some(range) { is_well_formed(range) }
  claim if succeeds { not is_unpaired_data(lines, at) }

  // A kept line is only passed over if its field is empty.
  claim if succeeds and result is none {
    reader.ignores(lines[at]) or not is_kept(lines[at], keep) or reader.has_empty_field(lines[at])
  }

  if reader.ignores(lines[at]) { return none }
  statement = try statement_at(lines, at)
  (first, last) = statement.codes()
  if not statement.is_kept(keep) { return none }
  value = reader.value_of(statement.line, first, last)
  if statement.form is :pair(last_half) {
    // The first half's name has a number, so one that has none differs from it.
    other = reader.value_of(last_half, first, last) catch :unlisted_name(_) {
      fail :partner_differs
    }

    if other != value { fail :partner_differs }
  }

  Range { first, last, value: try value }
}
