// The lines of a data file, their fields, and the codes that they're about.

import ../ranges { max_code }

const blank = ascii_set(" \t")

pub type Code = Int where 0 <= it <= max_code

// What's wrong with a line. A Text is the field that couldn't be read.
pub type Fault =
  | bad_codes(Text)
  | backward_codes
  | no_field(Int)
  | not_a_number(Text)
  | not_a_code(Text)
  | several_codes
  | unlisted_name(Text)
  | no_partner
  | partner_differs

Fault is Shown {
  fn text(self) -> Text {
    match self {
      :bad_codes(field) => "\"{field}\" isn't a code from 0000 to 10FFFF, or two joined by \"..\""
      :backward_codes => "its codes run backward"
      :no_field(index) => "it has no field {index}"
      :not_a_number(field) => "\"{field}\" isn't a decimal number that fits 32 signed bits"
      :not_a_code(field) => "\"{field}\" isn't a code from 0000 to 10FFFF"
      :several_codes => "it must have just one code"
      :unlisted_name(field) => "\"{field}\" isn't a listed name"
      :no_partner => "it has no partner in a pair of First and Last lines"
      :partner_differs => "its value isn't that of its Last line"
    }
  }
}

// A line with only blanks and a comment is ignored, unless that's an `@missing` comment.
pub type Role = ignored | data | missing

// `fields` is the part of the line that has them, with the semicolons between.
pub data Line { role: Role, fields: Str }

// A line ends in LF, in CRLF, or in a CR that no LF follows. `Str.lines` only knows the first two.
pub fn lines_of(text: Str) -> List<Line> {
  pieces = text.lines()
  var lines = List<Line>()
  lines.reserve(pieces.size)
  for piece in pieces {
    for line in piece.split('\r') { lines.push(Line(line)) }
  }

  lines
}

fn Line.new(text: Str) -> Line {
  (fields, comment) = text.trim_start_chars(blank).cut('#')
  if not fields.is_empty() { return Line { role: :data, fields } }
  if comment is some(words)
      and words.trim_start_chars(blank).strip_prefix("@missing:") is some(rest) {
    return Line { role: :missing, fields: rest.cut('#').0 }
  }

  Line { role: :ignored, fields }
}

pub fn Line.field(self, index: Int) -> Str? {
  field = try @fields.split(';').get(index)
  field.trim_chars(blank)
}

// Returns the first and last codes of field 0.
pub fn Line.codes(self) -> (Code, Code) fails Fault {
  field = @fields.cut(';').0.trim_chars(blank)
  (from, to) = field.cut_text("..")
  first = parse_code(from) else fail :bad_codes(field)
  last = parse_code(to else from) else fail :bad_codes(field)
  if last < first { fail :backward_codes }
  (first, last)
}

// Two data lines may give the ends of one range.
pub type Half = first | last

pub fn Line.half(self) -> Half? {
  label = try @field(1)
  if label.ends_with(", First>") {
    :first
  } else if label.ends_with(", Last>") {
    :last
  } else {
    none
  }
}

// Returns the code of a line that's half of a pair.
pub fn Line.only_code(self) -> Code fails Fault {
  (first, last) = @codes()
  if first != last { fail :several_codes }
  first
}

// In an `@missing` comment, a field such as `<none>` stands for the default.
pub fn Line.means_default(self, field: Str) -> Bool {
  @role is :missing and field.starts_with("<") and field.ends_with(">")
}

pub fn parse_code(digits: Str) -> Code? {
  if not (4 <= digits.size <= 6) { return none }
  Code.of(try digits.parse_digits(16))
}
