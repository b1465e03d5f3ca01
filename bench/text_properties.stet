// Sixteen real Unicode properties, such as a text library would keep in one table.

import chartable { Property, Range }
import unicode
import ../demo/unicode_data { collect }

const unassigned = '\u{10ffff}'

// The first three are the ones that the benchmark looks up.
pub fn properties() -> List<Property> {
  [
    collect("category", Int(unicode.category(unassigned)), char => Int(unicode.category(char))),
    as_listed("script", char => Int(unicode.script(char))),
    as_listed("line_break", line_break),
    collect("width", 1, unicode.char_width),
    case_mapping("upper", unicode.upper_char),
    case_mapping("lower", unicode.lower_char),
    case_mapping("title", unicode.title_char),
    case_mapping("fold", unicode.fold_char),
    collect("digit", -1, char => unicode.digit_value(char) else -1),
    collect("decomposed_size", 1, char => unicode.nfkd("{char}").char_count()),
    flag("Alphabetic"),
    flag("Uppercase"),
    flag("Lowercase"),
    flag("XID_Start"),
    flag("XID_Continue"),
    flag("Grapheme_Base"),
  ]
}

// Unicode's own files start a new range wherever the category changes, so this does too.
fn as_listed(name: Str, value_of: fn(Char) -> Int) -> Property {
  default = with_category(value_of(unassigned), unassigned)
  var property = collect(name, default, char => with_category(value_of(char), char))
  for edit range in property.ranges { range.value >>= 8 }
  property.default >>= 8
  property
}

fn with_category(value: Int, char: Char) -> Int { (value << 8) + Int(unicode.category(char)) }

fn case_mapping(name: Str, map: fn(Char) -> Char) -> Property {
  collect(name, 0, char => Int(map(char)) - Int(char))
}

fn flag(name: Str) -> Property {
  bounds = unicode.property_ranges(name) else panic("Unicode has this property")
  ranges = bounds.chunks(2).map(pair => Range { first: pair[0], last: pair[1], value: 1 })
  Property { name, ranges }
}

// The unicode library has no line-breaking classes, so this makes rough ones from what it does
// have.
fn line_break(char: Char) -> Int {
  // Hangul syllables have two classes, by whether they end in a consonant.
  if char is '가'..='힣' { return 100 + unicode.nfd("{char}").char_count() }

  match unicode.category(char) {
    :unassigned | :private_use => 0
    :nonspacing_mark | :spacing_mark | :enclosing_mark | :control | :format => 1
    :decimal_number => 2
    :open_punctuation | :initial_punctuation => 3
    :close_punctuation | :final_punctuation | :other_punctuation => 4
    :space_separator | :line_separator | :paragraph_separator | :dash_punctuation => 5
    :currency_symbol => 6
    else => if unicode.char_width(char) == 2 { 7 } else { 8 }
  }
}
