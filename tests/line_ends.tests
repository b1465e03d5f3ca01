// A line ends in LF, in CRLF, or in a CR that no LF follows.

import chartable { BadLine, Kind }
import ./helpers { image_of, look_up, reading_of, refusal }

const script = Kind.any_name(field: 1, default: "Unknown")
const number = Kind.number(field: 1, default: 0)

test "lines may end in CR, even a comment" {
  text = "# scripts\r0041; Latin\r0391; Greek\r"
  reading = reading_of(text, script)
  expect reading.names == ["Greek", "Latin", "Unknown"]
  expect look_up(reading, [0x391, 0x41, 0x42]) == [0, 1, 2]
  expect image_of(reading) == image_of(reading_of(text.replace("\r", "\n"), script))
}

test "a text that has lost its last LF has no CR in its last name" {
  reading = reading_of("0041; Latin\r\n0042; Latin\r", script)
  expect reading.names == ["Latin", "Unknown"] and look_up(reading, [0x41, 0x42]) == [0, 0]
}

test "each end counts once in line numbers" {
  text = "0041; 1\r\r\n0042; 2\n\r0043; x"
  expect reading_of(text, number) fails BadLine { line: 5, .. }
}

test "a CR ends an @missing comment" {
  reading = reading_of("# @missing: 0590..05FF; 7\r05BE; 2", number)
  expect look_up(reading, [0x590, 0x5BE, 0x600]) == [7, 2, 0]
}

// Some of these contradict each other, need each other, or can't be read.
const samples: List<Text> = [
  "",
  " ",
  "# a comment",
  "# @missing: 0040..0050;;7",
  "0041;;1",
  "0041;;2",
  "0042;;3 # a comment",
  "0043;<a, First>;4\n0045;<a, Last>;4",
  "0046;<a, First>;5",
  "bad",
]

type Sample = Int where 0 <= it < 10
type Samples = List<Sample> where it.size <= 8

table End | bytes: Str {
  lf      | "\n"
  crlf    | "\r\n"
  cr      | "\r"
}

test "any mix of ends gives the answer that LFs do" (drawn: Samples, ends: [End; 17]) {
  with_lfs = each("", "\u{feff}") + drawn.map(at => samples[at]).join("\n") + each("", "\n")
  var mixed = ""
  for at, line in with_lfs.split('\n').list() {
    // Right after a CR, an LF would be part of the same end.
    if at > 0 {
      mixed.add(if mixed.ends_with("\r") and ends[at] is :lf { "\r\n" } else { ends[at].bytes })
    }

    mixed.add(line)
  }

  kind = each(Kind.flag, Kind.number(2, 0), Kind.any_name(2, "none"))
  verdict = refusal(with_lfs, kind)  // A refusal's words have its line numbers.
  expect refusal(mixed, kind) == verdict
  if verdict == "accepted" { expect reading_of(mixed, kind) == reading_of(with_lfs, kind) }
}
