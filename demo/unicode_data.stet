// Real properties to build tables from, taken from the unicode library.

import chartable { Property, Range }
import unicode

// The position of each property in the list below.
pub const is_letter = 0
pub const width = 1
pub const capital_offset = 2

pub fn properties() -> List<Property> {
  [
    collect("is_letter", 0, char => Int(unicode.is_letter(char))),
    collect("width", 1, unicode.char_width),

    // As a distance, this is the same for a whole alphabet, so that blocks can be shared.
    collect("capital_offset", 0, char => Int(unicode.upper_char(char)) - Int(char)),
  ]
}

// Makes a range for each run of characters with the same value.
pub fn collect(name: Str, default: Int, value_of: fn(Char) -> Int) -> Property {
  var ranges = List<Range>()
  for code in 0..=chartable.max_code {
    char = Char.of(u32(code)) else continue  // A surrogate isn't a Char, and keeps the default.
    value = i32(value_of(char))
    if edit ranges.last() is some(range) and range.last == code - 1 and range.value == value {
      range.last = code
    } else if value != default {
      ranges.push(Range { first: code, last: code, value })
    }
  }

  Property { name, default: i32(default), ranges }
}
