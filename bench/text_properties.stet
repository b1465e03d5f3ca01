// Sixteen real Unicode properties, such as a text library would keep in one table.

import chartable { Property, Range }
import unicode
import extra/ucd/breaks
import ../demo/unicode_data { collect }

const unassigned = '\u{10ffff}'

// The first three are the ones that the benchmark looks up.
pub fn properties() -> List<Property> {
  [
    collect("category", Int(unicode.category(unassigned)), char => Int(unicode.category(char))),
    as_listed("script", char => Int(unicode.script(char))),
    as_listed("line_break", line_break),
    collect("width", 1, unicode.char_width),
    case_mapping("upper", unicode.upper_char),
    case_mapping("lower", unicode.lower_char),
    case_mapping("title", unicode.title_char),
    case_mapping("fold", unicode.fold_char),
    collect("digit", -1, char => unicode.digit_value(char) else -1),
    collect("decomposed_size", 1, char => unicode.nfkd("{char}").char_count()),
    flag("Alphabetic"),
    flag("Uppercase"),
    flag("Lowercase"),
    flag("XID_Start"),
    flag("XID_Continue"),
    flag("Grapheme_Base"),
  ]
}

// Unicode's own files start a new range wherever the category changes, so this does too.
fn as_listed(name: Str, value_of: fn(Char) -> Int) -> Property {
  default = with_category(value_of(unassigned), unassigned)
  var property = collect(name, default, char => with_category(value_of(char), char))
  for edit range in property.ranges { range.value >>= 8 }
  property.default >>= 8
  property
}

fn with_category(value: Int, char: Char) -> Int { (value << 8) + Int(unicode.category(char)) }

fn case_mapping(name: Str, map: fn(Char) -> Char) -> Property {
  collect(name, 0, char => Int(map(char)) - Int(char))
}

fn flag(name: Str) -> Property {
  bounds = unicode.property_ranges(name) else panic("Unicode has this property")
  ranges = bounds.chunks(2).map(pair => Range { first: pair[0], last: pair[1], value: 1 })
  Property { name, ranges }
}

// No library gives the line-breaking class itself, so this tells classes apart by where a line can
// break when the character is next to a few others.
fn line_break(char: Char) -> Int {
  var class = 0
  for text in ["a{char}", "{char}a", "字{char}", "{char}字", "1{char}", "{char}\u{11a8}"] {
    class = 2 * class + Int(breaks.line_segments(text).count() > 1)
  }

  class
}
