// Reads texts as a caller would, and looks their codes up in a table.

import chartable { BadLine, Kind, NothingKept, Property, Table, build, read_property }

fn property_of(text: Str, kind: Kind, keep: [Str] = []) -> Property {
  read_property(text, "sample", kind, keep).property
}

fn look_up(property: Property, codes: [Int]) -> List<i32> {
  table = Table.load(build([property], 3))
  codes.map(code => table.get(code, 0))
}

fn refusal(text: Str, kind: Kind, keep: [Str] = []) -> Text {
  _ = property_of(text, kind, keep) catch e { return "{e}" }
  "accepted"
}

const emoji = """
  # @missing: 0000..10FFFF; Emoji; No
  0023; Emoji
  231A..231B; Emoji
  1F3FB..1F3FF; Emoji_Modifier
  """

test "a flag is 1 for each kept line" {
  expect look_up(property_of(emoji, :flag, ["Emoji"]), [0x23, 0x231A, 0x231B, 0x24, 0x1F3FB])
    == [1, 1, 1, 0, 0]
  expect look_up(property_of(emoji, :flag), [0x23, 0x24, 0x1F3FB]) == [1, 0, 1]
}

test "words that keep no data line are refused" {
  expect property_of(emoji, :flag, ["emoji"]) fails NothingKept { property: "sample", .. }
  expect refusal("", :flag, ["C", "S"]) == `sample: no data line has "C" or "S" in field 1`
}

test "a line that isn't kept still needs its codes and a field 1" {
  expect refusal("# first\r\n\r\n41; B", :flag, ["A"])
    == `sample: line 3: "41" isn't a code from 0000 to 10FFFF, or two joined by ".."`
  expect refusal("0042..0041; B\n0041", :flag, ["A"]) == "sample: line 1: its codes run backward"
  expect refusal("0041; A\n0042 # ; A", :flag, ["A"]) == "sample: line 2: it has no field 1"
}

test "a byte order mark is only ignored at the start" {
  expect look_up(property_of("\u{feff}0041;", :flag), [0x41]) == [1]
  expect property_of("\n\u{feff}0041;", :flag) fails BadLine { line: 2, .. }
}
