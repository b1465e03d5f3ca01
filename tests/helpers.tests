// Reads, builds and looks up as a caller would, for the tests in this folder.

import chartable { Kind, Matching, Reading, Table, build, read_property }

pub fn reading_of(text: Str, kind: Kind, keep: [Str] = [], matching: Matching = :exact) -> Reading {
  read_property(text, "sample", kind, keep, matching)
}

// Returns the words in which a text is refused, or else "accepted".
pub fn refusal(text: Str, kind: Kind, keep: [Str] = [], matching: Matching = :exact) -> Text {
  _ = reading_of(text, kind, keep, matching) catch e { return "{e}" }
  "accepted"
}

pub fn image_of(reading: Reading) -> List<u8> { build([reading.property], 3) }

pub fn look_up(reading: Reading, codes: [Int]) -> List<i32> {
  table = Table.load(image_of(reading))
  codes.map(code => table.get(code, 0))
}
