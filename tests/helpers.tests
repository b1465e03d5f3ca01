// Reads, builds and looks up as a caller would, for the tests in this folder.

import chartable { Kind, Matching, Reading, Table, build, read_property }

pub fn reading_of(text: Str, kind: Kind, keep: [Str] = [], matching: Matching = :exact) -> Reading {
  read_property(text, "sample", kind, keep, matching)
}

// Returns the words in which a text is refused, or else "accepted".
pub fn refusal(text: Str, kind: Kind, keep: [Str] = [], matching: Matching = :exact) -> Text {
  _ = reading_of(text, kind, keep, matching) catch e { return "{e}" }
  "accepted"
}

pub fn image_of(reading: Reading) -> List<u8> { build([reading.property], 3) }

pub fn look_up(reading: Reading, codes: [Int]) -> List<i32> {
  table = Table.load(image_of(reading))
  codes.map(code => table.get(code, 0))
}

// Some lines of CaseFolding.txt, whose field 1 says which kind of folding each is for.
pub const case_folding = """
  # @missing: 0000..10FFFF; C; <code point>
  0041; C; 0061;
  00DF; F; 0073 0073;
  1E9E; F; 0073 0073;
  1E9E; S; 00DF;
  """
