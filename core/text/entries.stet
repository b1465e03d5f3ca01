// Puts together what a text's lines say, once each has been read.

import ../ranges { Property, Range, checked_order, code_text, covers, is_well_formed, max_code }
import ./layers { flatten }

// The value that one line gives to its codes. It's a data line or an `@missing` comment.
pub data Entry { line: Int, is_data: Bool, range: Range }

// Data lines give a code different values, and agree about all lower codes. `earlier` is the number
// of the first line that gives it a value, and `later` of the first that disagrees.
pub data ContradictingLines { property: Text, code: Int, earlier: Int, later: Int }

ContradictingLines is Shown {
  fn text(self) -> Text {
    "{@property}: lines {@earlier} and {@later} contradict each other at {code_text(@code)}"
  }
}

spec fn Entry.is_data_for(self, code: Int) -> Bool { @is_data and covers(@range, code) }

// Returns the value of the last comment that covers every code, or else the original default.
pub spec fn default_of(entries: [Entry], original: i32) -> i32 {
  entries.last_where(
    entry => not entry.is_data and entry.range.first == 0 and entry.range.last == 0x10FFFF
  )?.range.value else original
}

// Returns the value that a data line gives a code, or else the last comment that covers it does.
pub spec fn value_at(entries: [Entry], original: i32, code: Int) -> i32 {
  entries.first_where(entry => entry.is_data_for(code))?.range.value
    else entries.last_where(entry => covers(entry.range, code))?.range.value
    else default_of(entries, original)
}

pub spec fn agree_at(entries: [Entry], code: Int) -> Bool {
  every a in entries {
    every b in entries {
      if a.is_data_for(code) and b.is_data_for(code) { a.range.value == b.range.value }
    }
  }
}

pub spec fn names_first_two(found: ContradictingLines, entries: [Entry]) -> Bool {
  entries.first_where(entry => entry.is_data_for(found.code)) is some(a)
    and entries.first_where(
      entry => entry.is_data_for(found.code) and entry.range.value != a.range.value
    ) is some(b)
    and found.earlier == a.line
    and found.later == b.line
}

// The entries are in the order of their lines.
pub fn combine(name: Str, default: i32, entries: [Entry]) -> Property fails ContradictingLines {
  proved require every entry in entries { is_well_formed(entry.range) }
  claim never panics
  claim terminates
  claim if succeeds { result.name == name and ranges.is_consistent(result.ranges) }
  claim if succeeds {
    every code: Int { agree_at(entries, code) }
  }

  claim if succeeds {
    every code: Int { result.given(code) == value_at(entries, default, code) }
  }

  claim if fails found {
    found.property == name
      and names_first_two(found, entries)
      and every code in 0..found.code { agree_at(entries, code) }
  }

  data = entries.filter(entry => entry.is_data).map(entry => entry.range)
  _ = checked_order(Property { name, ranges: data }) catch problem {
    ranges.Contradiction(found) = problem else panic("a line with bad codes gives no entry")
    fail blame(name, entries, found.code)
  }

  defaults = entries.filter(entry => not entry.is_data).map(entry => entry.range)
  whole = entries.last_where(
    entry => not entry.is_data and entry.range.first == 0 and entry.range.last == max_code
  )
  Property { name, default: whole?.range.value else default, ranges: flatten(defaults + data) }
}

// `checked_order` finds the lowest disputed code, but may name any two ranges that disagree there.
fn blame(name: Str, entries: [Entry], code: Int) -> ContradictingLines {
  proved require not agree_at(entries, code)
  claim never panics
  claim result.property == name and result.code == code and names_first_two(result, entries)

  earlier = entries.first_where(entry => entry.gives_value_to(code)) else panic("it's disputed")
  later = entries.first_where(entry => {
    entry.gives_value_to(code) and entry.range.value != earlier.range.value
  }) else panic("it's disputed")

  ContradictingLines { property: name, code, earlier: earlier.line, later: later.line }
}

fn Entry.gives_value_to(self, code: Int) -> Bool {
  @is_data and @range.first <= code <= @range.last
}
