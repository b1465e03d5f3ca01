// The kinds of value that a data file can give, and how each becomes a number.

import ./lines { Code, Fault, Line, parse_code }
import ./names { Matching, Numbering }

pub type Kind =
  // Each kept line gives 1, and the default is 0.
  | flag

  // The field has a decimal number.
  | number(field: Int, default: i32)

  // The field has a code, which is stored as its distance from the line's. The default is 0.
  | code(field: Int)

  // The field has one of the listed names, and several of them may share a number.
  | listed_name(field: Int, default: Text, list: List<(Text, i32)>)

  // The field has any name. The default and the names that are read are numbered in byte order.
  | any_name(field: Int, default: Text)

pub type KindFault = field_below_one(Int) | two_numbers(Text) | unlisted_default(Text)

// No text could be read as this kind.
pub data BadKind { property: Text, fault: KindFault }

KindFault is Shown {
  fn text(self) -> Text {
    match self {
      :field_below_one(field) => "values start at field 1, but field {field} was chosen"
      :two_numbers(name) => "\"{name}\" is listed with two numbers"
      :unlisted_default(name) => "the default \"{name}\" isn't listed"
    }
  }
}

BadKind is Shown {
  fn text(self) -> Text { "{@property}: {@fault}" }
}

fn Kind.field(self) -> Int? {
  match self {
    :flag => none
    :number(field, _) | :code(field) | :listed_name(field, _, _) | :any_name(field, _) => field
  }
}

// A kind that has been checked, with what it needs to read values.
pub type ValueReader { kind: Kind, numbers: Numbering, pub readonly default: i32 }

// The lines are only needed if the kind has names, and no list of them.
pub fn ValueReader.new(kind: Kind, lines: [Line], keep: [Str], matching: Matching) -> ValueReader
    fails KindFault {
  claim if succeeds { result.kind == kind }

  // Names that match get the same number, or none.
  claim if succeeds {
    every a: Text {
      every b: Text {
        if matching.matches(a, b) { result.number_of(a) == result.number_of(b) }
      }
    }
  }

  // Without a list, a number is the position of a name that matches, so no others can share it.
  claim if succeeds and kind is :any_name(_, _) {
    every name: Text {
      if result.number_of(name) is some(at) {
        0 <= at < result.names().size and matching.matches(result.names()[at], name)
      }
    }
  }

  // With one, each listed name has its number, and a name that matches none of them has none.
  claim if succeeds and kind is :listed_name(_, _, list) {
    (every listed in list { result.number_of(listed.0) == listed.1 }) and every name: Text {
      result.number_of(name) is none or any listed in list { matching.matches(listed.0, name) }
    }
  }

  claim if succeeds and kind is (:listed_name(_, name, _) | :any_name(_, name)) {
    result.number_of(name) == result.default
  }

  if kind.field() is some(field) and field < 1 { fail :field_below_one(field) }

  numbers = match kind {
    :flag | :number(_, _) | :code(_) => Numbering.empty(matching)
    :listed_name(_, _, list) => Numbering.of_list(list, matching) catch clash {
      fail :two_numbers(clash.name)
    }
    :any_name(field, default) => Numbering.of_text(lines, field, default, keep, matching)
  }

  default = match kind {
    :flag | :code(_) => 0
    :number(_, number) => number
    :listed_name(_, name, _) | :any_name(_, name) =>
      numbers.get(name) else fail :unlisted_default(name)
  }

  ValueReader { kind, numbers, default }
}

pub spec fn ValueReader.number_of(self, name: Str) -> i32? { @numbers.number_of(name) }

pub spec fn ValueReader.names(self) -> [Text] { @numbers.names }

// Returns the names that were gathered from the text, in the order of their numbers.
pub fn ValueReader.into_names(take self) -> List<Text> {
  claim result == @names()

  @numbers.into_names()
}

pub fn ValueReader.ignores(self, line: Line) -> Bool {
  line.role is :ignored or (line.role is :missing and @kind is :flag)
}

pub spec fn ValueReader.has_empty_field(self, line: Line) -> Bool {
  @kind.field() is some(index) and line.field(index) is some(field) and field.is_empty()
}

// Returns the value that a line gives to the codes from first to last, if it gives one.
pub fn ValueReader.value_of(self, line: Line, first: Code, last: Code) -> i32? fails Fault {
  // A name gives its number. If it has none, it's refused and quoted as it's written.
  claim if @kind is (:listed_name(at, _, _) | :any_name(at, _))
      and line.field(at) is some(name)
      and not name.is_empty()
      and not line.means_default(name) {
    match @number_of(name) {
      some(number) => succeeds and result == number
      none => fails :unlisted_name(quoted) and quoted == name
    }
  }

  index = @kind.field() else return 1
  field = line.field(index) else fail :no_field(index)
  if field.is_empty() { return none }
  if line.means_default(field) { return @default }
  match @kind {
    :flag => 1
    :number(_, _) => parse_number(field) else fail :not_a_number(field)
    :code(_) => {
      code = parse_code(field) else fail :not_a_code(field)
      if first != last { fail :several_codes }
      i32(code - first)
    }
    :listed_name(_, _, _) | :any_name(_, _) => @numbers.get(field) else fail :unlisted_name(field)
  }
}

fn parse_number(digits: Str) -> i32? { i32.of(try digits.to_int()) }
