// With words to keep, only the lines whose field 1 is one of them give values.

import chartable { BadLine, NothingKept }
import ./helpers { case_folding, look_up, reading_of, refusal }

const emoji = """
  # @missing: 0000..10FFFF; Emoji; No
  0023; Emoji
  231A..231B; Emoji
  1F3FB..1F3FF; Emoji_Modifier
  """

test "a flag is 1 for each kept line" {
  expect look_up(reading_of(emoji, :flag, ["Emoji"]), [0x23, 0x231A, 0x231B, 0x24, 0x1F3FB])
    == [1, 1, 1, 0, 0]
  expect look_up(reading_of(emoji, :flag), [0x23, 0x24, 0x1F3FB]) == [1, 0, 1]
}

test "only a kept line needs the chosen field" {
  text = "0041; A; 1\n0042; B"
  expect look_up(reading_of(text, :number(2, 0), ["A"]), [0x41, 0x42]) == [1, 0]
  expect refusal(text, :number(2, 0)) == "sample: line 2: it has no field 2"
  expect reading_of(text, :code(Int.max_value())) fails BadLine { line: 1, .. }
}

test "a line that isn't kept still needs its codes and a field 1" {
  expect refusal("# first\r\n\r\n41; B", :flag, ["A"])
    == `sample: line 3: "41" isn't a code from 0000 to 10FFFF, or two joined by ".."`
  expect refusal("0042..0041; B\n0041", :flag, ["A"]) == "sample: line 1: its codes run backward"
  expect refusal("0041; A\n0042 # ; A", :flag, ["A"]) == "sample: line 2: it has no field 1"
}

test "a line counts as kept even if it gives no value" {
  expect reading_of("0041; A;", :number(2, 0), ["A"]).property.ranges == []
}

test "a comment is kept like a data line, but isn't one" {
  text = "# @missing: 0041; A; 1\n# @missing: 0042; B; bad\n0043; C; 3"
  kept = reading_of("{text}\n0044; A; 4", :number(2, 0), ["A", "C"])
  expect look_up(kept, [0x41, 0x42, 0x43]) == [1, 0, 3]
  expect reading_of(text, :number(2, 0), ["A"]) fails NothingKept { .. }
}

test "words that keep no data line are refused" {
  expect reading_of(emoji, :flag, ["emoji"]) fails NothingKept { property: "sample", .. }
  expect refusal("", :flag, ["C", "S"]) == `sample: no data line has "C" or "S" in field 1`
}

test "each word must keep a data line, and the refusal names those that don't" {
  expect look_up(reading_of(case_folding, :code(2), ["C", "S", "C"]), [0x41, 0x1E9E]) == [32, -7615]
  expect reading_of(case_folding, :code(2), ["C", "s"]) fails NothingKept { words: ["s"], .. }
  expect refusal(case_folding, :code(2), ["s", "S", "c"])
    == `sample: no data line has "s" or "c" in field 1`
}

test "a word that's given twice is named twice, and the empty word keeps an empty field 1" {
  text = "0041;C;1\n0042;;2"
  expect refusal(text, :number(2, 0), ["s", "C", "s"])
    == `sample: no data line has "s" or "s" in field 1`
  expect look_up(reading_of(text, :number(2, 0), [""]), [0x41, 0x42]) == [0, 2]
}

test "a comment isn't enough for a word, but a line with an empty field is" {
  text = "# @missing: 0000..10FFFF; T; <code point>\n{case_folding}"
  expect reading_of(text, :code(2), ["C", "T"]) fails NothingKept { words: ["T"], .. }
  expect look_up(reading_of("{text}\n0049; T;", :code(2), ["C", "T"]), [0x49]) == [0]
}

test "a word that keeps nothing is refused after a bad line, and before a contradiction" {
  expect reading_of("{case_folding}\n0042; C; x", :code(2), ["C", "T"]) fails BadLine {
    line: 6,
    ..,
  }

  expect reading_of("{case_folding}\n0041; C; 0062", :code(2), ["C", "T"]) fails NothingKept { .. }
}
