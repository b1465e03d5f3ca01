// Matches names loosely as a caller would, and looks their codes up in a table.

import chartable { Kind, Matching, Reading }
import ./helpers { image_of, look_up, reading_of, refusal }

test "a name gets the number of the listed name that it matches" {
  kind = Kind.listed_name(1, "no block", [
    ("No_Block", 0),
    ("Basic_Latin", 1),
    ("Latin_1_Supplement", 2),
    ("Greek_And_Coptic", 3),
  ])
  text = """
    # @missing: 0000..10FFFF; NO-BLOCK
    0000..007F; Basic Latin
    0080..00FF; Latin-1 Supplement
    0370..03FF; Greek and Coptic
    """

  expect look_up(reading_of(text, kind, matching: :loose), [0x41, 0xE9, 0x391, 0x100])
    == [1, 2, 3, 0]
  expect refusal(text, kind, matching: :exact) == `sample: the default "no block" isn't listed`
}

const script = Kind.any_name(field: 1, default: "Unknown")
const scripts = """
  10300..1031F; Old_Italic
  0391..03A1; Greek
  10310..10323; Old Italic
  03A3; GREEK
  0378; UNKNOWN
  """

test "without a list, names that match are one name, spelled as it's first met" {
  reading = reading_of(scripts, script, matching: :loose)
  expect reading.names == ["Greek", "Old_Italic", "Unknown"]
  expect look_up(reading, [0x391, 0x3A3, 0x10300, 0x10323, 0x378, 0x41]) == [0, 0, 1, 1, 2, 2]
  expect refusal(scripts, script, matching: :exact)
    == "sample: lines 1 and 3 contradict each other at U+10310"
}

const compiled: Reading = chartable.read_property(scripts, "sample", script, matching: :loose)

test "matching loosely in a const gives the same" {
  expect compiled == reading_of(scripts, script, matching: :loose)
}

test "listed names that match must have the same number" {
  clashing = Kind.listed_name(1, "L", [("L", 1), ("R", 2), ("r", 3)])
  expect refusal("05BE; r", clashing, matching: :loose) == `sample: "r" is listed with two numbers`
  expect look_up(reading_of("05BE; r", clashing, matching: :exact), [0x5BE]) == [3]

  agreeing = Kind.listed_name(1, "L", [("L", 1), ("R", 2), ("r", 2)])
  expect look_up(reading_of("05BE; r", agreeing, matching: each(Matching.all)), [0x5BE]) == [2]
}

test "accents and dots count, and a name of which nothing is left is still a name" {
  reading = reading_of(
    "0041; É\n0042; é\n0043; 1.1\n0044; 11\n0045; -\n0046; --",
    :any_name(1, "x"),
    matching: :loose,
  )
  expect reading.names == ["-", "1.1", "11", "x", "É", "é"]
  expect look_up(reading, [0x41, 0x42, 0x43, 0x44, 0x45, 0x46, 0x47]) == [4, 5, 1, 2, 0, 0, 3]
}

test "such a name matches an empty one in the list, but an empty field doesn't" {
  text = "0041; -\n0042;"
  with_empty = Kind.listed_name(1, "x", [("x", 1), ("", 2)])
  expect look_up(reading_of(text, with_empty, matching: :loose), [0x41, 0x42]) == [2, 1]
  expect refusal(text, :listed_name(1, "x", [("x", 1)]), matching: :loose)
    == `sample: line 1: "-" isn't a listed name`
  expect reading_of(text, :any_name(1, ""), matching: :loose).names == [""]
}

test "a minus sign is dropped like any hyphen, unless names are matched exactly" {
  (text, kind) = ("0F33; -1/2\n00BD; 1/2", Kind.any_name(1, "NaN"))
  (exact, loose) =
    (reading_of(text, kind, matching: :exact), reading_of(text, kind, matching: :loose))
  expect exact.names == ["-1/2", "1/2", "NaN"] and look_up(exact, [0xF33, 0xBD]) == [0, 1]
  expect loose.names == ["-1/2", "NaN"] and look_up(loose, [0xF33, 0xBD]) == [0, 0]
}

test "a pair's names match loosely, but its labels don't" {
  kind = Kind.any_name(2, "Cn")
  text = "4E00;<CJK Ideograph, First>;Lo\n9FFF;<CJK Ideograph, Last>;LO"
  reading = reading_of(text, kind, matching: :loose)
  expect reading.names == ["Cn", "Lo"] and look_up(reading, [0x5B57]) == [1]

  // LO is before Ll.
  expect reading_of("{text}\n0061;;Ll", kind, matching: :loose).names == ["Cn", "Lo", "Ll"]

  differs = "sample: line 1: its value isn't that of its Last line"
  expect refusal(text.replace("LO", "Lu"), kind, matching: :loose) == differs
  expect refusal(text.replace("LO", "").replace("Lo", "-"), kind, matching: :loose) == differs
  expect refusal(text.replace("Last", "last"), kind, matching: :loose)
    == "sample: line 1: it has no partner in a pair of First and Last lines"
}

test "the words to keep are matched exactly, and a refusal quotes a name as it's written" {
  kind = Kind.listed_name(2, "Yes", [("Yes", 0), ("No", 1)])
  text = "0340; NFC_QC; no\n0341; nfc qc; no"
  expect look_up(reading_of(text, kind, ["NFC_QC"], matching: :loose), [0x340, 0x341]) == [1, 0]
  expect refusal("{text}\n0343; NFC_QC; Not_Sure", kind, ["NFC_QC"], matching: :loose)
    == `sample: line 3: "Not_Sure" isn't a listed name`

  unclosed = "{text}\n# @missing: 0000..10FFFF; NFC_QC; <none"
  expect refusal(unclosed, kind, ["NFC_QC"], matching: :loose)
    == `sample: line 3: "<none" isn't a listed name`
  expect refusal(text, :listed_name(2, "Not_Sure", []), matching: :loose)
    == `sample: the default "Not_Sure" isn't listed`
}

test "only kept lines spell a name, and comments are told apart as they're written" {
  text = """
    0041; other; LATIN
    # @MISSING: 0042; sc; Greek
    # @missing: 0043; sc; <none>
    # @missing: 0044; sc; <None>_
    0045; sc; Latin
    """

  reading = reading_of(text, :any_name(2, "Zzzz"), ["sc"], matching: :loose)
  expect reading.names == ["<None>_", "Latin", "Zzzz"]
  expect look_up(reading, [0x41, 0x42, 0x43, 0x44, 0x45]) == [2, 2, 2, 0, 1]
}

test "numbers and codes aren't names" {
  expect look_up(reading_of("0041; -1", :number(1, 0), matching: :loose), [0x41]) == [-1]
  kind = each(Kind.number(1, 0), Kind.code(1))
  expect refusal("0041; 00_61", kind, matching: :loose)
    == refusal("0041; 00_61", kind, matching: :exact)
}

test "the order of data lines may change a name's spelling, but not its number" {
  one = reading_of("0041; a\n0042; A\n0043; B", :any_name(1, "x"), matching: :loose)
  other = reading_of("0042; A\n0041; a\n0043; B", :any_name(1, "x"), matching: :loose)
  expect one.names == ["a", "B", "x"] and other.names == ["A", "B", "x"]
  expect image_of(one) == image_of(other)
}

test "both halves of a pair count as spellings, so splitting it changes nothing" {
  kind = Kind.any_name(2, "Unknown")
  (first, last) = each(("greek", "Greek"), ("Greek", "greek"))
  paired = reading_of(
    "0041;<x, First>;{first}\n0042;<x, Last>;{last}\n0043;;Latin",
    kind,
    matching: :loose,
  )
  split = reading_of("0041;;{first}\n0042;;{last}\n0043;;Latin", kind, matching: :loose)
  expect paired.names == [first, "Latin", "Unknown"] and split.names == paired.names
  expect look_up(paired, [0x41, 0x42, 0x43, 0x44]) == [0, 0, 1, 2]

  image = image_of(reading_of("0041..0042;;Greek\n0043;;Latin", kind, matching: :loose))
  expect image_of(paired) == image and image_of(split) == image
}

test "a last half spells a name just if its first half is kept" {
  text = """
    0041;<x, First>;greek
    # @missing: 0050;other;Thai
    0042;<x, Last>;Greek
    0043;kept;Latin
    0044;<y, First>;armenian
    # @missing: 0050;kept;<none>
    0045;<y, Last>;Armenian
    """

  expect reading_of(text, :any_name(2, "Unknown"), ["<x, First>", "kept"], matching: :loose).names
    == ["greek", "Latin", "Unknown"]
}
