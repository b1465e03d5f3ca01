// The format of an image. Numbers are little-endian.
//
//   4 bytes   "CPT1"
//   4 bytes   the code limit. Codes from here on have the default record
//   4 bytes   how many records the last stage has
//   4 bytes   how many fields a record has, which is one for each property
//   1 byte    how many directories there are
//   5 bytes   for each field: its base (4, signed) and its width (1)
//   7 bytes   for each directory: its size (4), shift (1), width (1) and alignment (1)
//   the rest  the default record, each directory's entries, and then the records. They're packed
//             with no gaps, lowest bit first, and padded with zeros to a whole byte
//
// A table's stages are its directories and then its records, and a lookup reads one entry of each.
// It starts at entry `code >> shift` of the first stage, where the records' shift is 0. A
// directory's entry, shifted left by its alignment, is where a block starts in the next stage. The
// bits of the code between the two stages' shifts choose an entry in that block.

// A header may come from anywhere, so every index and sum in this file has to be proved safe.
must not panic

import ./ranges { max_code }

const magic = "CPT1"
const fixed_header_size = 17
const field_header_size = 5
pub const directory_header_size = 7

pub const max_code_bits = 21

pub type Shift = Int where 0 <= it <= max_code_bits
pub type StageSize = Int where 0 <= it <= 1 << max_code_bits
pub type CodeLimit = Int where 0 <= it <= max_code + 1
pub type FieldWidth = Int where 0 <= it <= 32
pub type RecordWidth = Int where 0 <= it < 1 << 37

// A property's value is its base plus the unsigned number in its bits, modulo 2^32.
pub data Field { base: i32, width: FieldWidth }

pub spec fn Field.value_of(self, number: Int) -> i32 {
  @base +% i32.wrap(u32(number.floor_mod(1 << 32)))
}

// Returns where a property's bits start in a record.
pub spec fn offset(fields: [Field], property: Int) -> Int {
  fields[..property.clamp(0, fields.size)].sum(field => field.width)
}

// It has `size` entries of `width` bits, and each stands for 2^shift codes.
pub data Directory { size: StageSize, shift: Shift, width: Shift, alignment: Shift }

pub data Header {
  code_limit: CodeLimit,
  record_count: StageSize,
  fields: List<Field>,
  directories: List<Directory>,
} where fields.size < 1 << 32 and directories.size < 1 << 8

pub type BadImage = not_an_image | wrong_size | bad_header | bad_entry

BadImage is Shown {
  fn text(self) -> Text {
    match self {
      :not_an_image => "this isn't the image of a character table"
      :wrong_size => "the table's image is cut short, or has extra bytes"
      :bad_header => "the table's header describes an impossible layout"
      :bad_entry => "one of the table's directories points outside the next stage"
    }
  }
}

pub fn header_size(field_count: u32, directory_count: u8) -> Size {
  fixed_header_size
    + field_header_size * Int(field_count)
    + directory_header_size * Int(directory_count)
}

pub fn Header.size(self) -> Size { header_size(u32(@fields.size), u8(@directories.size)) }

pub fn record_width(fields: [Field]) -> RecordWidth {
  require fields.size < 1 << 32
  claim result == fields.sum(field => field.width)

  var width = 0
  for field in fields { width += field.width }

  width
}

pub spec fn directory_bits(directories: [Directory]) -> Int {
  directories.sum(directory => directory.size * directory.width)
}

// Returns how many bits follow the header, before the padding.
pub spec fn Header.body_bits(self) -> Int {
  (1 + @record_count) * record_width(@fields) + directory_bits(@directories)
}

// Stages are numbered in the order that a lookup reads them, so the records come last.
pub spec fn Header.shift(self, stage: Int) -> Int { @directories.get(stage)?.shift else 0 }

pub spec fn Header.stage_size(self, stage: Int) -> Int {
  @directories.get(stage)?.size else @record_count
}

pub spec fn Header.entry_width(self, stage: Int) -> Int {
  @directories.get(stage)?.width else record_width(@fields)
}

// Returns how many entries a block has, in a stage after the first.
pub spec fn Header.block_size(self, stage: Int) -> Int {
  claim result >= 1

  1 << max(@shift(stage - 1) - @shift(stage), 0)
}

// Returns how many bits come between the header and a stage.
pub spec fn Header.stage_start(self, stage: Int) -> Int {
  record_width(@fields) + directory_bits(@directories[..stage.clamp(0, @directories.size)])
}

pub spec fn Header.position(self, stage: Int, index: Int) -> Int {
  @stage_start(stage) + index * @entry_width(stage)
}

// Returns the size in bytes of the whole image, including this header.
pub fn Header.image_size(self) -> Int {
  claim result == @size() + @body_bits().ceil_div(8)

  var bits = (1 + @record_count) * record_width(@fields)
  for directory in @directories { bits += directory.size * directory.width }

  @size() + bits.ceil_div(8)
}

// Returns how many directories an image says that it has.
pub spec fn directory_count(image: [u8]) -> Int { image.get(16) else 0 }

// Whether these bytes start with this header, as the top of this file describes it.
pub spec fn Header.is_at_start_of(self, image: [u8]) -> Bool {
  image.size >= @size() and @is_written_in(image, @fields.size, @directories.size)
}

// The same, but only for its first few fields and directories.
spec fn Header.is_written_in(self, image: [u8], field_count: Int, directory_count: Int) -> Bool {
  image.size >= 17
    and image[..4] == "CPT1".bytes
    and number_in(image, 4) == @code_limit
    and number_in(image, 8) == @record_count
    and number_in(image, 12) == @fields.size
    and image[16] == @directories.size
    and (every at, field in @fields { at >= field_count or field.is_at(image, 17 + 5 * at) })
    and every at, directory in @directories {
      at >= directory_count or directory.is_at(image, 17 + 5 * @fields.size + 7 * at)
    }
}

spec fn Field.is_at(self, image: [u8], at: Int) -> Bool {
  0 <= at <= image.size - 5 and number_in(image, at) == u32.wrap(@base) and image[at + 4] == @width
}

spec fn Directory.is_at(self, image: [u8], at: Int) -> Bool {
  0 <= at <= image.size - 7
    and number_in(image, at) == @size
    and image[at + 4] == @shift
    and image[at + 5] == @width
    and image[at + 6] == @alignment
}

spec fn number_in(image: [u8], at: Int) -> Int {
  require 0 <= at <= image.size - 4

  image[at]
    + 0x100 * Int(image[at + 1])
    + 0x1_0000 * Int(image[at + 2])
    + 0x100_0000 * Int(image[at + 3])
}

pub fn Header.encode(self) -> List<u8> {
  claim result.size == @size() and @is_at_start_of(result)

  var bytes = copy magic.bytes
  bytes.put_le32(u32(@code_limit))
  bytes.put_le32(u32(@record_count))
  bytes.put_le32(u32(@fields.size))
  bytes.push(u8(@directories.size))
  for at, field in @fields {
    invariant bytes.size == 17 + 5 * at and @is_written_in(bytes, at, 0)

    bytes.put_le32(u32.wrap(field.base))
    bytes.push(u8(field.width))
  }

  for at, directory in @directories {
    invariant bytes.size == 17 + 5 * @fields.size + 7 * at
      and @is_written_in(bytes, @fields.size, at)

    bytes.put_le32(u32(directory.size))
    bytes.extend([u8(directory.shift), u8(directory.width), u8(directory.alignment)])
  }

  bytes
}

// Reads the header of a whole image.
pub fn Header.decode(image: [u8]) -> Header fails BadImage {
  claim if succeeds {
    result.image_size() == image.size and result.has_possible_stages()
  }

  claim if succeeds { result.directories.size == directory_count(image) }
  claim never panics
  claim terminates

  // It reads back any header that an image could have.
  claim every header: Header {
    if header.is_at_start_of(image)
        and header.has_possible_stages()
        and header.image_size() == image.size {
      succeeds and result == header
    }
  }

  if not image.starts_with(magic) { fail :not_an_image }
  if image.size < fixed_header_size { fail :wrong_size }
  field_count = image.load_le32(12)
  directory_count = image[16]
  if image.size < header_size(field_count, directory_count) { fail :wrong_size }

  header = Header {
    code_limit: CodeLimit.of(image.load_le32(4)) else fail :bad_header,
    record_count: StageSize.of(image.load_le32(8)) else fail :bad_header,
    fields: List.filled_by(field_count, at => {
      decode_field(image[fixed_header_size + field_header_size * at..])
        else fail BadImage.bad_header
    }),
    directories: List.filled_by(directory_count, at => {
      decode_directory(image[header_size(field_count, u8(at))..]) else fail BadImage.bad_header
    }),
  }

  prove header.is_at_start_of(image)
  prove every other: Header { not other.is_at_start_of(image) or other == header }

  if not header.has_possible_stages() { fail :bad_header }
  if header.image_size() != image.size { fail :wrong_size }
  header
}

pub proof fn Header.stays_at_start(self, start: [u8], rest: [u8]) {
  require @is_at_start_of(start)
  claim @is_at_start_of(start + rest)
}

fn decode_field(bytes: [u8]) -> Field? {
  require bytes.size >= field_header_size
  claim if result is some(field) { field.is_at(bytes, 0) } else { bytes[4] > 32 }

  Field { base: i32.wrap(bytes.load_le32(0)), width: try FieldWidth.of(bytes[4]) }
}

fn decode_directory(bytes: [u8]) -> Directory? {
  require bytes.size >= directory_header_size

  Directory {
    size: try StageSize.of(bytes.load_le32(0)),
    shift: try Shift.of(bytes[4]),
    width: try Shift.of(bytes[5]),
    alignment: try Shift.of(bytes[6]),
  }
}

// Whether the first stage just covers the codes, and each directory is finer than the one before.
pub fn Header.has_possible_stages(self) -> Bool {
  claim result
    == (@stage_size(0) == @code_limit.ceil_div(1 << @shift(0))
      and every at in 1..@directories.size { @shift(at) < @shift(at - 1) })

  first = @directories.first() else return @record_count == @code_limit
  for at in 1..@directories.size {
    if @directories[at].shift >= @directories[at - 1].shift { return false }
  }

  first.size == @code_limit.ceil_div(1 << first.shift)
}
