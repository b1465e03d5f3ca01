// Puts together what a text's lines say, once each has been read.

import ../ranges { Property, Range, checked_order, code_text }

// The value that one line gives to its codes.
pub data Entry { line: Int, range: Range }

// Data lines give a code different values, and agree about all lower codes. `earlier` is the number
// of the first line that gives it a value, and `later` of the first that disagrees.
pub data ContradictingLines { property: Text, code: Int, earlier: Int, later: Int }

ContradictingLines is Shown {
  fn text(self) -> Text {
    "{@property}: lines {@earlier} and {@later} contradict each other at {code_text(@code)}"
  }
}

// The entries are in the order of their lines.
pub fn combine(name: Str, default: i32, entries: [Entry]) -> Property fails ContradictingLines {
  given = Property { name, default, ranges: entries.map(entry => entry.range) }
  _ = checked_order(given) catch problem {
    ranges.Contradiction(found) = problem else panic("a line with bad codes gives no entry")
    fail blame(name, entries, found.code)
  }

  given
}

// `checked_order` finds the lowest disputed code, but may name any two ranges that disagree there.
fn blame(name: Str, entries: [Entry], code: Int) -> ContradictingLines {
  earlier = entries.first_where(entry => entry.gives_value_to(code)) else panic("it's disputed")
  later = entries.first_where(entry => {
    entry.gives_value_to(code) and entry.range.value != earlier.range.value
  }) else panic("it's disputed")

  ContradictingLines { property: name, code, earlier: earlier.line, later: later.line }
}

fn Entry.gives_value_to(self, code: Int) -> Bool { @range.first <= code <= @range.last }
