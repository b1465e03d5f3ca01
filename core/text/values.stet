// The kinds of value that a data file can give, and how each becomes a number.

import ./lines { Code, Fault, Line, parse_code }

pub type Kind =
  // Each kept line gives 1, and the default is 0.
  | flag

  // The field has a decimal number.
  | number(field: Int, default: i32)

  // The field has a code, which is stored as its distance from the line's. The default is 0.
  | code(field: Int)

pub type KindFault = field_below_one(Int)

// No text could be read as this kind.
pub data BadKind { property: Text, fault: KindFault }

BadKind is Shown {
  fn text(self) -> Text {
    match @fault {
      :field_below_one(field) =>
        "{@property}: values start at field 1, but field {field} was chosen"
    }
  }
}

fn Kind.field(self) -> Int? {
  match self {
    :flag => none
    :number(field, _) | :code(field) => field
  }
}

// A kind that has been checked, with what it needs to read values.
pub type ValueReader { kind: Kind, pub readonly default: i32 }

pub fn ValueReader.new(kind: Kind) -> ValueReader fails KindFault {
  if kind.field() is some(field) and field < 1 { fail :field_below_one(field) }
  default = match kind {
    :flag | :code(_) => 0
    :number(_, number) => number
  }

  ValueReader { kind, default }
}

// Returns the value that a line gives to the codes from first to last, if it gives one.
pub fn ValueReader.value_of(self, line: Line, first: Code, last: Code) -> i32? fails Fault {
  index = @kind.field() else return 1
  field = line.field(index) else fail :no_field(index)
  if field.is_empty() { return none }
  match @kind {
    :flag => 1
    :number(_, _) => parse_number(field) else fail :not_a_number(field)
    :code(_) => {
      code = parse_code(field) else fail :not_a_code(field)
      if first != last { fail :several_codes }
      i32(code - first)
    }
  }
}

fn parse_number(digits: Str) -> i32? { i32.of(try digits.to_int()) }
