// Writes generated statements out as a text, and compares what's read with their plain meaning.

import chartable { BadLine, ContradictingLines, Kind, Property, Range, build }
import random
import ./helpers { image_of, reading_of }

// With only a few codes and values, statements often overlap, and often agree.
type Small = Int where 0 <= it < 8
type Value = i32 where 0 <= it < 3

type Statement =
  | data(first: Small, extra: Small, value: Value?)
  | missing(first: Small, extra: Small, value: Value?)
  | missing_everywhere(Value?)

type Statements = List<Statement> where it.size <= 12

const code_count = 16
const original_default: i32 = 1
const number = Kind.number(field: 2, default: original_default)

// Every spelling of a value is also listed as a name.
const listed =
  Kind.listed_name(2, "1", [("0", 0), ("00", 0), ("1", 1), ("01", 1), ("2", 2), ("02", 2)])

fn Statement.value_at(self, code: Int) -> Value? {
  match self {
    :data(first, extra, value) | :missing(first, extra, value) => if first
        <= code
        <= first + extra {
      value
    } else {
      none
    }
    :missing_everywhere(value) => value
  }
}

fn plain_value(statements: [Statement], code: Int) -> i32 {
  data = statements.filter(statement => statement is :data(_, _, _))
  data.filter_map(statement => statement.value_at(code)).first()
    else statements.filter_map(statement => statement.value_at(code)).last()
    else original_default
}

fn by_hand(statements: [Statement]) -> Property {
  ranges = List.filled_by(code_count, code => {
    Range { first: code, last: code, value: plain_value(statements, code) }
  })

  Property { name: "by hand", default: plain_value(statements, code_count), ranges }
}

// Returns the lowest disputed code, and the positions of the two statements to name.
fn plain_contradiction(statements: [Statement]) -> (Int, Int, Int)? {
  for code in 0..code_count {
    var earlier: Int? = none
    for at, statement in statements {
      if statement is not :data(_, _, _) or statement.value_at(code) is none { continue }
      first = earlier else at
      if statements[first].value_at(code) != statement.value_at(code) { return (code, first, at) }
      earlier = first
    }
  }

  none
}

fn without_contradictions(drawn: [Statement]) -> List<Statement> {
  var statements = List<Statement>()
  for statement in drawn {
    statements.push(statement)
    if plain_contradiction(statements) is not none { _ = statements.pop() }
  }

  statements
}

fn one_of(edit rng: random.Rng, choices: [Text]) -> Text { choices[rng.below(choices.size)] }

fn spelled(edit rng: random.Rng, value: Value?, is_comment: Bool) -> Text {
  digit = value else return ""
  if is_comment and digit == original_default and rng.below(2) == 0 { return "<none>" }
  one_of(edit rng, ["{digit}", "\t0{digit} "])
}

// Returns one of the ways to write it, which may take two lines.
fn Statement.written(self, edit rng: random.Rng) -> Text {
  match self {
    :data(first, extra, value) => {
      (from, to) = (first.hex(4), (first + extra).hex(4 + rng.below(3)))
      (field, again) = (spelled(edit rng, value, false), spelled(edit rng, value, false))
      one_of(edit rng, [
        "{from}..{to};;{field}",
        "{from};<a, First>;{field}\n{to};<a, Last>;{again}",
      ])
    }
    :missing(first, extra, value) =>
      "# @missing: {first.hex(4)}..{(first + extra).hex(4)};;{spelled(edit rng, value, true)}"
    :missing_everywhere(value) => "# @missing: 0000..10FFFF;;{spelled(edit rng, value, true)}"
  }
}

// Returns the text, and the number of each statement's line.
fn write_out(statements: [Statement], edit rng: random.Rng) -> (Text, List<Int>) {
  var text = "", line_numbers = List<Int>()
  for statement in statements {
    line_numbers.push(text.count("\n") + 1)
    text.add(statement.written(edit rng))
    text.add(one_of(edit rng, ["\n", "\r\n", ";more\n\n", " # a; b\r\n \t# c\n"]))
  }

  (text, line_numbers)
}

test "just the texts with a contradiction are refused" (statements: Statements, seed: u64) {
  var rng = random.new(seed)
  (text, line_numbers) = write_out(statements, edit rng)
  expected = plain_contradiction(statements)
    .map(((code, earlier, later)) => { (code, line_numbers[earlier], line_numbers[later]) })

  _ = reading_of(text, each(number, listed)) catch ContradictingLines(found) {
    expect expected == (found.code, found.earlier, found.later)
    return
  }

  expect expected is none
}

test "any order or splitting of data lines gives the image made by hand" (
  drawn: Statements,
  seed: u64,
) {
  set_time_limit(120s)
  var rng = random.new(seed)
  statements = without_contradictions(drawn)
  var reworded = statements.filter(statement => statement is not :data(_, _, _))
  for statement in statements {
    :data(first, extra, value) = statement else continue
    cut = rng.below(min(extra + 1, 8 - first))
    for piece in [
      Statement.data(first, max(cut - 1, 0), value),
      :data(first + cut, extra - cut, value),
    ] {
      reworded.insert(rng.below(reworded.size + 1), piece)
    }
  }

  expected = build([by_hand(statements)], 3)
  expect image_of(reading_of(write_out(statements, edit rng).0, number)) == expected
  expect image_of(reading_of(write_out(reworded, edit rng).0, listed)) == expected
}

test "a bad line is refused after any others" (statements: Statements, seed: u64) {
  var rng = random.new(seed)
  (text, _) = write_out(statements, edit rng)
  bad = one_of(edit rng, ["0041", "0041;", "41;;1", "0041;;x", "0041;<a, Last>;1", "# @missing:"])
  _ = reading_of("{text}{bad}\n{text}", each(number, listed)) catch BadLine(found) {
    expect found.line == text.count("\n") + 1
    return
  }

  expect false
}
