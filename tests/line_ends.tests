// A line ends in LF, in CRLF, or in a CR that no LF follows.

import chartable { BadLine, Kind, Reading, Table, build, read_property }

const script = Kind.any_name(field: 1, default: "Unknown")
const number = Kind.number(field: 1, default: 0)

fn image_of(reading: Reading) -> List<u8> { build([reading.property], 3) }

fn look_up(reading: Reading, codes: [Int]) -> List<i32> {
  table = Table.load(image_of(reading))
  codes.map(code => table.get(code, 0))
}

test "lines may end in CR, even a comment" {
  text = "# scripts\r0041; Latin\r0391; Greek\r"
  reading = read_property(text, "sample", script)
  expect reading.names == ["Greek", "Latin", "Unknown"]
  expect look_up(reading, [0x391, 0x41, 0x42]) == [0, 1, 2]
  expect image_of(reading) == image_of(read_property(text.replace("\r", "\n"), "sample", script))
}

test "a text that has lost its last LF has no CR in its last name" {
  reading = read_property("0041; Latin\r\n0042; Latin\r", "sample", script)
  expect reading.names == ["Latin", "Unknown"] and look_up(reading, [0x41, 0x42]) == [0, 0]
}

test "each end counts once in line numbers" {
  text = "0041; 1\r\r\n0042; 2\n\r0043; x"
  expect read_property(text, "sample", number) fails BadLine { line: 5, .. }
}

test "a CR ends an @missing comment" {
  reading = read_property("# @missing: 0590..05FF; 7\r05BE; 2", "sample", number)
  expect look_up(reading, [0x590, 0x5BE, 0x600]) == [7, 2, 0]
}
