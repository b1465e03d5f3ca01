// Looks codes up in an image, without unpacking it. format.stet describes the bits.

import ./format { BadImage, CodeLimit, Header, RecordWidth, Shift, record_width }

// With this many spare bytes at the end, any entry can be read with a single 64-bit load.
const padding = 8

type BitOffset = Int where 0 <= it < 1 << 60

// Where a stage's entries are, and which bits of a code choose one within a block.
type Stage { start: BitOffset, size: u32, width: RecordWidth, shift: Shift, block_mask: u32 }

spec fn Stage.end(self) -> Int { @start + @size * @width }

// How to get from a directory's entry to the next stage. A block starts `stride` bits into that
// stage for each unit of the entry.
type Step { entry_mask: u32, stride: BitOffset, next: Stage }

// Where one property is in a record.
type Column { offset: RecordWidth, mask: u32, base: i32 }

pub type Table {
  bits: List<u8>,
  code_limit: CodeLimit,
  first: Stage,
  steps: List<Step>,
  columns: List<Column>,
}

// All the properties of one code. It borrows its table.
pub type Record { table: read Table, start: Int }

// Copies an image, and checks that no lookup can lead outside it.
pub fn Table.load(image: [u8]) -> Table fails BadImage {
  claim never panics
  claim if succeeds { result.reads() == format.directory_count(image) + 1 }

  header = Header.decode(image)
  stages = locate_stages(header)
  var bits = concat([image[header.size()..], [u8(0); padding]]), steps = List<Step>()
  for at, directory in header.directories {
    next = stages[at + 1]
    entry_mask = low_bits(directory.width)
    for index in 0..directory.size {
      entry = read_bits(bits, stages[at].start + index * directory.width, entry_mask)
      if (Int(entry) << directory.alignment) + next.block_mask >= next.size { fail :bad_entry }
    }

    steps.push(Step { entry_mask, stride: next.width << directory.alignment, next })
  }

  Table { bits, code_limit: header.code_limit, first: stages[0], steps, columns: columns(header) }
}

fn locate_stages(header: Header) -> List<Stage> {
  proved require header.has_possible_stages()
  claim result.size == header.directories.size + 1
  claim every stage in result { stage.end() <= header.body_bits() }
  claim every at, directory in header.directories {
    result[at].size == directory.size and result[at].width == directory.width
  }

  width = record_width(header.fields)

  // The default record comes first, and the first stage is one block that covers every code.
  var stages = List<Stage>(), start = width, shift_above = format.max_code_bits
  for at, directory in header.directories {
    invariant start == width + format.directory_bits(header.directories[..at])
    invariant every stage in stages { stage.end() <= start }
    invariant shift_above
      == if at == 0 { format.max_code_bits } else { header.directories[at - 1].shift }

    block_mask = low_bits(shift_above - directory.shift)
    stages.push(Stage {
      start,
      size: u32(directory.size),
      width: directory.width,
      shift: directory.shift,
      block_mask,
    })

    start += directory.size * directory.width
    shift_above = directory.shift
  }

  stages.push(Stage {
    start,
    size: u32(header.record_count),
    width,
    shift: 0,
    block_mask: low_bits(shift_above),
  })

  stages
}

fn columns(header: Header) -> List<Column> {
  var offset = 0
  header.fields.map(field => {
    column = Column { offset, mask: low_bits(field.width), base: field.base }
    offset += field.width
    column
  })
}

// Returns one property of a code. Properties are numbered in the order that they were built in.
pub inline fn Table.get(self, code: Int, property: Int) -> i32 {
  require 0 <= property < @property_count()

  @record(code).get(property)
}

// Finds a code's properties, which is quicker than a `get` for each. A number that isn't a code has
// the defaults.
pub inline fn Table.record(self, code: Int) -> Record {
  if code < 0 or code >= @code_limit { return Record { table: self, start: 0 } }

  var at = @first.start + (code >> @first.shift) * @first.width
  for step in @steps {
    // Only the last line has to wait for the read.
    next = step.next
    place = next.start + ((code >> next.shift) & Int(next.block_mask)) * next.width
    at = place + Int(read_bits(@bits, at, step.entry_mask)) * step.stride
  }

  Record { table: self, start: at }
}

pub inline fn Record.get(self, property: Int) -> i32 {
  require 0 <= property < @table.property_count()

  column = @table.columns[property]
  column.base +% i32.wrap(read_bits(@table.bits, @start + column.offset, column.mask))
}

pub fn Table.property_count(self) -> Size { @columns.size }

// Returns how many array reads a `get` takes at most.
pub fn Table.reads(self) -> Size { @steps.size + 1 }

// Returns how many entries a block has, in each stage after the first.
pub fn Table.block_sizes(self) -> List<Int> { @steps.map(step => Int(step.next.block_mask) + 1) }

inline fn read_bits(bits: [u8], at: Int, mask: u32) -> u32 {
  u32.wrap(bits.load_le64(at >> 3) >> (at & 7)) & mask
}

fn low_bits(count: Int) -> u32 {
  require 0 <= count <= 32

  u32((1 << count) - 1)
}
