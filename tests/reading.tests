// Reads texts as a caller would, and looks their codes up in a table.

import chartable {
  BadKind, BadLine, ContradictingLines, Kind, LineFault, NothingKept, Property, Range, Table, build,
}
import ./helpers { case_folding, image_of, look_up, reading_of, refusal }

test "a byte order mark is only ignored at the start" {
  expect look_up(reading_of("\u{feff}0041;", :flag), [0x41]) == [1]
  expect reading_of("\n\u{feff}0041;", :flag) fails BadLine { line: 2, .. }
}

const number = Kind.number(field: 1, default: 0)

test "a number may be any that fits 32 signed bits" {
  text = "0030; 1\n0041; -2147483648\n0042; 2147483647\n0043; +007"
  expect look_up(reading_of(text, number), [0x30, 0x41, 0x42, 0x43, 0x44])
    == [1, -2147483648, 2147483647, 7, 0]
}

test "an empty field or text gives no value" {
  expect look_up(reading_of("0030; 1\n0030;", number), [0x30]) == [1]
  expect look_up(reading_of("0030; 1; \t", :number(2, -1)), [0x30]) == [-1]
  expect look_up(reading_of("", number), [-1, 0, 0x41, 0x10FFFF]) == [0, 0, 0, 0]
}

test "a bad line is refused, with its number and what's wrong" {
  (line, fault) = each(
    ("41; 1", `"41" isn't a code from 0000 to 10FFFF, or two joined by ".."`),
    ("110000; 1", `"110000" isn't a code from 0000 to 10FFFF, or two joined by ".."`),
    ("0042..0041; 1", "its codes run backward"),
    ("0041", "it has no field 1"),
    ("0041; 2147483648", `"2147483648" isn't a decimal number that fits 32 signed bits`),
    ("0041; -2147483649", `"-2147483649" isn't a decimal number that fits 32 signed bits`),
    ("0041; 1/2", `"1/2" isn't a decimal number that fits 32 signed bits`),
    ("0041; <none>", `"<none>" isn't a decimal number that fits 32 signed bits`),
    ("# @missing: 0000..; 1", `"0000.." isn't a code from 0000 to 10FFFF, or two joined by ".."`),
  )

  expect refusal("0030; 1\n{line}\nalso bad", number) == "sample: line 2: {fault}"
}

test "a field below 1 is refused before any line" {
  expect refusal("bad", :code(0)) == "sample: values start at field 1, but field 0 was chosen"
  expect reading_of("", :number(Int.min_value(), 0)) fails BadKind { .. }
}

test "a code is stored as its distance from the line's" {
  expect look_up(reading_of(case_folding, :code(2), ["C", "S"]), [0x41, 0xDF, 0x1E9E])
    == [32, 0, -7615]
  expect refusal(case_folding, :code(2))
    == `sample: line 3: "0073 0073" isn't a code from 0000 to 10FFFF`
  expect look_up(reading_of("0000; 10FFFF\n10FFFF; 0000", :code(1)), [0, 0x10FFFF])
    == [0x10FFFF, -0x10FFFF]
}

test "a line that gives a code must cover just one" {
  expect refusal("0041..0042; 0061", :code(1)) == "sample: line 1: it must have just one code"
  expect look_up(reading_of("0041..0041; 0061\n0041..005A;", :code(1)), [0x41, 0x42]) == [32, 0]
}

const widths = """
  # widths
  0100..0110; 2
  0105; 0

  0041..005A; 1
  0050..0060; 1
  005A..0070; 2
  """

test "lines that contradict each other are named, at the lowest code" {
  expect refusal(widths, :number(1, 1)) == "sample: lines 5 and 7 contradict each other at U+005A"
}

test "they're the first to give it a value and the first to disagree, wherever they start" {
  text = "0050;\n0050; 1\n0040..0060; 1\n0050; 3\n0050..0070; 2"
  expect reading_of(text, number) fails ContradictingLines { code: 0x50, earlier: 2, later: 4, .. }
}

test "a bad line is refused before a contradiction" {
  expect reading_of("{widths}\n0200; two", :number(1, 1)) fails BadLine { line: 8, .. }
}

const bidi_classes: List<(Text, i32)> = [
  ("ON", 0),
  ("L", 1),
  ("Left_To_Right", 1),
  ("R", 2),
  ("Right_To_Left", 2),
  ("NSM", 3),
]

const bidi_class = Kind.listed_name(field: 1, default: "ON", list: bidi_classes)

test "listed names are matched exactly, and agree if they share a number" {
  expect look_up(reading_of("05BE;R\n05BE;Right_To_Left", bidi_class), [0x5BE, 0x41]) == [2, 0]
  expect refusal("05BE;r", bidi_class) == `sample: line 1: "r" isn't a listed name`
}

test "a list may repeat a name, but not with another number, and needs the default" {
  expect refusal("", :listed_name(1, "A", [("A", 1), ("A", 1)])) == "accepted"

  clashing: List<(Text, i32)> = [("A", 1), ("B", 1), ("B", 2), ("A", 2)]
  expect reading_of("bad", :listed_name(0, "C", clashing)) fails BadKind {
    fault: :field_below_one(0),
    ..,
  }

  expect refusal("bad", :listed_name(1, "C", clashing)) == `sample: "B" is listed with two numbers`
  expect refusal("bad", :listed_name(1, "C", [])) == `sample: the default "C" isn't listed`
}

test "without a list, the default and the names that are read are numbered" {
  kind = Kind.any_name(field: 1, default: "Unknown")
  lines = ["0391..03A1; Greek", "0041..005A; Latin", "0030..0039; Common"]
  script = reading_of(lines.join("\n") + "\n", kind)
  expect script.names == ["Common", "Greek", "Latin", "Unknown"]
  expect look_up(script, [0x30, 0x391, 0x41, 0x3A2]) == [0, 1, 2, 3]

  reversed = reading_of(lines.reversed().join("\r\n"), kind)
  expect reversed.names == script.names
  expect image_of(reversed) == image_of(script)
}

test "they're in byte order, once each, and only from kept lines" {
  text = "0041;x;é\n0042;x;b\n0043;x;Z\n0044;y;A\n0045;x;\n0046;x;b\n0047;x;<none>"
  expect reading_of(text, :any_name(2, "b"), ["x"]).names == ["<none>", "Z", "b", "é"]
}

const unicode_data = """
  0061;LATIN SMALL LETTER A;Ll;0;L;;;;;N;;;0041;;0041
  0301;COMBINING ACUTE ACCENT;Mn;230;NSM;;;;;N;NON-SPACING ACUTE;;;;
  4E00;<CJK Ideograph, First>;Lo;0;L;;;;;N;;;;;
  9FFF;<CJK Ideograph, Last>;Lo;0;L;;;;;N;;;;;
  """

const three_kinds: List<Kind> = [:code(12), :number(3, -1), :any_name(2, "Cn")]

fn three_properties() -> List<Property> {
  three_kinds.map(kind => reading_of(unicode_data, kind).property)
}

test "one text gives three properties, and a pair of lines covers its whole range" {
  expect reading_of(unicode_data, three_kinds[2]).names == ["Cn", "Ll", "Lo", "Mn"]
  table = Table.load(build(three_properties(), 3))
  (code, expected) = each(
    (0x61, "-32 0 1"),
    (0x301, "0 230 3"),
    (0x4E00, "0 0 2"),
    (0x5B57, "0 0 2"),
    (0x9FFF, "0 0 2"),
    (0xA000, "0 -1 0"),
  )

  expect "{table.get(code, 0)} {table.get(code, 1)} {table.get(code, 2)}" == expected
}

const compiled_image: List<u8> = build(three_properties(), 3)

test "reading in a const gives the same image" {
  expect compiled_image == build(three_properties(), 3)
}

test "a first half needs a last" {
  expect refusal(unicode_data.lines()[..3].join("\n"), three_kinds[each(0..3)])
    == "sample: line 3: it has no partner in a pair of First and Last lines"
}

test "a pair needs both halves, with one code each, even if it isn't kept" {
  (text, line, fault) = each(
    ("0041;A\n0042;<a, Last>", 2, LineFault.no_partner),
    ("# none before\n0042;<a, Last>", 2, LineFault.no_partner),
    ("0041;<a, First>\n0042;A\n0043;<a, Last>", 1, LineFault.no_partner),
    ("0041;<a, First>\n0042;<a, First>\n0043;<a, Last>", 1, LineFault.no_partner),
    ("0041;<a, First>\n0042;<a, Last>\n0043;<a, Last>", 3, LineFault.no_partner),
    ("0041;<a, First>\nbad", 1, LineFault.no_partner),
    ("41;<a, First>", 1, LineFault.bad_codes("41")),
    ("0041..0042;<a, First>", 1, LineFault.no_partner),
    ("0041;<a, First>\n42;<a, Last>", 1, LineFault.bad_codes("42")),
    ("0042;<a, First>\n0041;<a, Last>", 1, LineFault.backward_codes),
    ("0041..0042;<a, First>\n0043;<a, Last>", 1, LineFault.several_codes),
    ("0041;<a, First>\n0042..0043;<a, Last>", 1, LineFault.several_codes),
  )

  expect refusal(text, :flag, ["A"]) == "sample: line {line}: {fault}"
}

fn pair(first: Str, last: Str) -> Text {
  "0041;<a, First>;{first}\n\n# between\n005A;<b, Last>;{last}"
}

test "a pair's values must match, once they're read" {
  differs = "sample: line 1: its value isn't that of its Last line"
  (first, last) = each(("1", "2"), ("1", ""), ("", "1"))
  expect refusal(pair(first, last), :number(2, 1)) == differs
  expect refusal(pair(first, last), :any_name(2, "A")) == differs
  expect refusal(pair(first, last) + "\n0030;A;1", :number(2, 1), ["A"]) == "accepted"
  expect look_up(reading_of(pair("7", "07"), :number(2, 0)), [0x50]) == [7]
  expect refusal(pair("R", "Right_To_Left"), :listed_name(2, "ON", bidi_classes)) == "accepted"
}

const left_or_right = Kind.listed_name(2, "L", [("L", 1), ("R", 2)])

test "a name that isn't listed is quoted in a first half, but just differs in a last" {
  expect refusal("0041;<a, First>;R\n0045;<a, Last>;Q", left_or_right)
    == "sample: line 1: its value isn't that of its Last line"
  expect refusal("0041;<a, First>;Q\n0045;<a, Last>;R", left_or_right)
    == `sample: line 1: "Q" isn't a listed name`
}

test "any other fault in a last half's value is told under the first's number" {
  expect refusal("0041;<a, First>;R\n0045;<a, Last>", left_or_right)
    == "sample: line 1: it has no field 2"
  expect refusal("0041;<a, First>;7\n0045;<a, Last>;x", :number(2, 0))
    == `sample: line 1: "x" isn't a decimal number that fits 32 signed bits`
}

test "a pair that isn't kept may have any names" {
  text = "0041;<a, First>;R\n0045;<a, Last>;Q\n0046;k;R"
  expect look_up(reading_of(text, left_or_right, ["k"]), [0x41, 0x45, 0x46]) == [1, 1, 2]
}

test "a pair counts as one line, with the first's number and field 1" {
  expect refusal(pair("1", "1") + "\n005A;;2", :number(2, 0))
    == "sample: lines 1 and 5 contradict each other at U+005A"
  expect refusal(pair("0061", "0061"), :code(2)) == "sample: line 1: it must have just one code"
  expect look_up(reading_of(pair("", ""), :flag, ["<a, First>"]), [0x5A]) == [1]
  expect reading_of(pair("", ""), :flag, ["<b, Last>"]) fails NothingKept { .. }
}

const bidi = """
  # @missing: 0000..10FFFF; Left_To_Right
  # @missing: 0590..05FF; Right_To_Left
  0591..05BD ; NSM # marks; and points
  05BE;R
  05BE;Right_To_Left
  0041..005A;L
  """

test "@missing comments reach the codes that no data line does" {
  reading = reading_of(bidi, bidi_class)
  expect look_up(reading, [0x41, 0x600, 0x10FFFF, -1]) == [1, 1, 1, 1]
  expect look_up(reading, [0x590, 0x5BE, 0x5FF, 0x591, 0x5BD]) == [2, 2, 2, 3, 3]

  ranges: List<Range> = [
    Range { first: 0x590, last: 0x590, value: 2 },
    Range { first: 0x591, last: 0x5BD, value: 3 },
    Range { first: 0x5BE, last: 0x5FF, value: 2 },
  ]

  expect image_of(reading) == build([Property { name: "by hand", default: 1, ranges }], 3)
}

test "the later of two comments wins, but not over a data line" {
  var lines = bidi.lines()
  lines.swap(0, each(1, 5))
  expect look_up(reading_of(lines.join("\n"), bidi_class), [0x590, 0x5FF, 0x5BE]) == [1, 1, 2]
}

test "angle brackets mean the original default, and an empty field means nothing" {
  text = """
    # @missing: 0000..10FFFF; 4
    # @missing: 0000..10FFFF; 5
    # @missing: 0041..005A; <none>
    # @missing: 0000..10FFFF;
    0042;
    """

  expect look_up(reading_of(text, :number(1, 9)), [-1, 0x40, 0x41, 0x42]) == [5, 5, 9, 9]
}

test "it takes a single comment that covers every code to change the default" {
  text = each("0000..10FFFF; 5", "# @missing: 0000..10FFFE; 5\n# @missing: 0001..10FFFF; 5")
  expect look_up(reading_of(text, number), [-1, 0, 0x10FFFF]) == [0, 5, 5]
}

test "an @missing comment has a line to itself, and may have a comment of its own" {
  text = """
    \t#@missing:0041;1 # why; not
    0030; 2 # @missing: 0042; 1
    ## @missing: 0043; 1
    # @missing lines give defaults.
    """

  expect look_up(reading_of(text, number), [0x41, 0x42, 0x43]) == [1, 0, 0]
}

test "a mistyped @missing is a plain comment" {
  text = "# @Missing: 0041; 7\n# @missing 0042; 7\n# @missing: 0043; 7"
  expect look_up(reading_of(text, number), [0x41, 0x42, 0x43]) == [0, 0, 7]
}

test "a comment's names are numbered too, unless they're in angle brackets" {
  text = "# @missing: 0041; Hidden\n# @missing: 0000..10FFFF; <script>\n0041; Latin"
  expect reading_of(text, :any_name(1, "Zzzz")).names == ["Hidden", "Latin", "Zzzz"]
}

test "a comment may stand inside a pair, but can't be half of one" {
  text = "0041;<a, First>;1\n# @missing: 0040..0060;;2\n005A;<a, Last>;1"
  expect look_up(reading_of(text, :number(2, 0)), [0x40, 0x50]) == [2, 1]

  unpaired = each(
    "0041;<a, First>;1\n# @missing: 005A;<a, Last>;1",
    "# @missing: 0041;<a, First>;1\n005A;<a, Last>;1",
    "0041;<a, First>;1\n# @missing: bad",
  )

  expect reading_of(unpaired, :number(2, 0)) fails BadLine { line: 1, fault: :no_partner, .. }
}

test "a flag ignores even a bad comment" {
  expect look_up(reading_of("# @missing: 0000..\n0041; A", :flag), [0, 0x41]) == [0, 1]
}
