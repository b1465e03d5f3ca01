// Puts together what a text's lines say, once each has been read.

import ../ranges { Property, Range, checked_order, code_text, max_code }
import ./layers { flatten }

// The value that one line gives to its codes. It's a data line or an `@missing` comment.
pub data Entry { line: Int, is_data: Bool, range: Range }

// Data lines give a code different values, and agree about all lower codes. `earlier` is the number
// of the first line that gives it a value, and `later` of the first that disagrees.
pub data ContradictingLines { property: Text, code: Int, earlier: Int, later: Int }

ContradictingLines is Shown {
  fn text(self) -> Text {
    "{@property}: lines {@earlier} and {@later} contradict each other at {code_text(@code)}"
  }
}

// The entries are in the order of their lines.
pub fn combine(name: Str, default: i32, entries: [Entry]) -> Property fails ContradictingLines {
  data = entries.filter(entry => entry.is_data)
  check_agreement(name, data)
  defaults = entries.filter(entry => not entry.is_data)
  whole = defaults.last_where(entry => entry.range.first == 0 and entry.range.last == max_code)
  Property {
    name,
    default: whole?.range.value else default,
    ranges: flatten((defaults + data).map(entry => entry.range)),
  }
}

fn check_agreement(name: Str, entries: [Entry]) fails ContradictingLines {
  _ = checked_order(Property { name, ranges: entries.map(entry => entry.range) }) catch problem {
    ranges.Contradiction(found) = problem else panic("a line with bad codes gives no entry")
    fail blame(name, entries, found.code)
  }
}

// `checked_order` finds the lowest disputed code, but may name any two ranges that disagree there.
fn blame(name: Str, entries: [Entry], code: Int) -> ContradictingLines {
  earlier = entries.first_where(entry => entry.gives_value_to(code)) else panic("it's disputed")
  later = entries.first_where(entry => {
    entry.gives_value_to(code) and entry.range.value != earlier.range.value
  }) else panic("it's disputed")

  ContradictingLines { property: name, code, earlier: earlier.line, later: later.line }
}

fn Entry.gives_value_to(self, code: Int) -> Bool { @range.first <= code <= @range.last }
