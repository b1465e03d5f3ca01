// Decides which lines make a pair, and which lines are kept. Everything else that reads a text goes
// by the statements that it finds here.

import ./lines { Code, Fault, Line }

// What a data line, an `@missing` comment or a pair says. A pair's `line` is its first half.
pub data Statement { line: Line, form: Form }

pub type Form =
  | single

  // Two data lines in a row give the ends of one range.
  | pair(last_half: Line)

  // The line is marked as half of a pair, but it has no partner.
  | unpaired

// Returns the statement that starts at a line. None does at an ignored line, or a pair's last half.
pub fn statement_at(lines: [Line], at: Int) -> Statement? {
  proved require 0 <= at < lines.size

  line = lines[at]
  if line.role is :ignored { return none }
  half = line.half() else return Statement { line, form: :single }
  if line.role is :data {
    match half {
      :first => if lines[at + 1..].first_where(is_data) is some(next) and next.half() == :last {
        return Statement { line, form: :pair(next) }
      }
      :last => if lines[..at].last_where(is_data)?.half() == :first { return none }
    }
  }

  Statement { line, form: :unpaired }
}

fn is_data(line: Line) -> Bool { line.role is :data }

// Returns its first and last codes. It also checks all else that's needed even if it isn't kept.
pub fn Statement.codes(self) -> (Code, Code) fails Fault {
  match @form {
    :single => {
      codes = @line.codes()
      if @word() is none { fail :no_field(1) }
      codes
    }
    :pair(last_half) => {
      (first, last) = (@line.only_code(), last_half.only_code())
      if last < first { fail :backward_codes }
      (first, last)
    }
    :unpaired => {
      _ = @line.codes()  // Bad codes are reported ahead of the missing partner.
      fail :no_partner
    }
  }
}

// Returns the word that keeps it.
pub fn Statement.word(self) -> Str? { @line.field(1) }

// With no words, every statement is kept.
pub fn Statement.is_kept(self, keep: [Str]) -> Bool {
  keep.is_empty() or (@word() is some(word) and keep.has(word))
}
