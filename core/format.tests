// Eight codes, in two blocks of four that share three records.
const sample: List<u8> = [
  'C', 'P', 'T', '1', 8, 0, 0, 0, 5, 0, 0, 0, 1, 0, 0, 0, 1,
  0xFF, 0xFF, 0xFF, 0xFF, 2,
  2, 0, 0, 0, 2, 1, 0,
  0b01_00_1_0_01, 0b00_11_10_00,
]

fn sample_with(at: Int, byte: u8) -> List<u8> {
  var image = copy sample
  image[at] = byte
  image
}

test "a header, worked by hand" {
  header = Header {
    code_limit: 8,
    record_count: 5,
    fields: [Field { base: -1, width: 2 }],
    directories: [Directory { size: 2, shift: 2, width: 1, alignment: 0 }],
  }

  expect Header.decode(sample) == header
  expect header.encode() == sample[..29]
  expect header.size() == 29 and header.image_size() == 31
}

test "an image that's cut short anywhere, or has a byte too many, is refused" {
  for size in 0..4 { expect Header.decode(sample[..size]) fails :not_an_image }
  for size in 4..sample.size { expect Header.decode(sample[..size]) fails :wrong_size }
  expect Header.decode(sample + [0]) fails :wrong_size
}

test "a huge count of fields is refused before anything is allocated" {
  expect Header.decode(sample_with(15, 0xFF)) fails :wrong_size
}

test "a number that's out of range, or doesn't fit the others, is refused" {
  (at, byte) = each((6, 0x12), (4, 9), (10, 0x21), (21, 33), (22, 3), (26, 22), (27, 22), (28, 22))
  expect Header.decode(sample_with(at, u8(byte))) fails :bad_header
}

test "the directories have to get finer, and without one each code needs a record" {
  directory = Directory { size: 2, shift: 2, width: 0, alignment: 0 }
  header = Header { code_limit: 8, record_count: 4, fields: [], directories: [directory] }
  expect Header.decode(header.encode()) succeeds
  expect Header.decode(
    Header { ..header, directories: [directory, directory] }.encode()
  ) fails :bad_header
  expect Header.decode(Header { ..header, directories: [] }.encode()) fails :bad_header
}
