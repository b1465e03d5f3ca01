// Looks codes up in an image. format.stet describes the bits.

part shortcut, proofs/reader, proofs/shortcut

import cursor/low_bits as stream { bit_at, number_at }
import ./format { BadImage, CodeLimit, Header, RecordWidth, Shift, record_width }
import ./meaning { Image }

// With this many spare bytes at the end, any entry can be read with a single 64-bit load.
const padding = 8

type BitOffset = Int where 0 <= it < 1 << 60

// Where a stage's entries are, and which bits of a code choose one within a block.
type Stage { start: BitOffset, size: u32, width: RecordWidth, shift: Shift, block_mask: u32 }

spec fn Stage.position(self, index: Int) -> Int { @start + index * @width }
spec fn Stage.end(self) -> Int { @start + @size * @width }

// How to get from a directory's entry to the next stage. For each unit of the entry, a block starts
// `scale` entries into that stage, which is `stride` bits.
type Step { entry_mask: u32, scale: u32, stride: BitOffset, next: Stage }

// Whether the block that an entry points to ends inside the next stage.
spec fn Step.stays_inside(self, stage: Stage, bits: [u8], index: Int) -> Bool {
  at = stage.position(index)
  0 <= at
    and (at >> 3) + padding <= bits.size
    and read_bits(bits, at, @entry_mask) * @scale + @next.block_mask < @next.size
}

spec fn Step.is_safe_from(self, stage: Stage, bits: [u8]) -> Bool {
  @stride == @next.width * @scale
    and every index in 0..stage.size { @stays_inside(stage, bits, index) }
}

fn stage_at(first: Stage, steps: [Step], at: Int) -> Stage {
  if 1 <= at <= steps.size { steps[at - 1].next } else { first }
}

spec fn fits(end: Int, bits: [u8]) -> Bool { end <= 8 * (bits.size - padding) }

// Where one property is in a record, and how its bits become a value.
type FieldReader { offset: RecordWidth, mask: u32, base: i32 }

pub type Table {
  bits: List<u8>,
  code_limit: CodeLimit,
  first: Stage,
  steps: List<Step>,
  field_readers: List<FieldReader>,
  shortcut: Shortcut,

  // The image that it was loaded from.
  image: ProofOnly<Image>,
} where shortcut.width == field_readers.size
  // What `load` checked, which keeps every lookup inside the bits.
  claim @first.size == @code_limit.ceil_div(1 << @first.shift)
  claim every at in 0..@steps.size + 1 { fits(stage_at(@first, @steps, at).end(), @bits) }
  claim every at, step in @steps { step.is_safe_from(stage_at(@first, @steps, at), @bits) }
  claim fits(@record_width(), @bits) and @steps.size < 256
  claim every field_reader in @field_readers { field_reader.offset <= @record_width() }

  // The rest of the table is just a quicker form of its image.
  claim is_padded(@bits, @image.body)
  claim @code_limit == @image.header.code_limit and @image.header.has_possible_stages()
  claim are_stages_of(@first, @steps, @image.header)
    and are_readers_of(@field_readers, @image.header)
  claim @shortcut.agrees_with(@image)

  // The shortcut takes two reads, which a table of one stage may not be allowed.
  claim @shortcut.rows.is_empty() or @steps.size >= 1

fn Table.stage(self, at: Int) -> Stage { stage_at(@first, @steps, at) }
spec fn Table.record_width(self) -> Int { @stage(@steps.size).width }

// All the properties of one code. It borrows its table. `start` is a position in the shortcut's
// values if the record is unpacked, and otherwise in the bits.
pub type Record { table: read Table, start: Int, is_unpacked: Bool }
  where not is_unpacked or 0 <= start <= table.shortcut.values.size - table.field_readers.size
  claim @is_unpacked or @table.has_record_at(@start)

spec fn Record.value(self, property: Int) -> i32 {
  require 0 <= property < @table.field_readers.size

  if @is_unpacked {
    @table.shortcut.values[@start + property]
  } else {
    @table.image.field_at(@start, property)
  }
}

spec fn Table.has_record_at(self, start: Int) -> Bool {
  0 <= start and fits(start + @record_width(), @bits)
}

// Copies an image, and checks that no lookup can lead outside it. It also unpacks the codes below
// 0x10000, which takes up to 384 KB more, and makes them several times quicker to look up.
pub fn Table.load(image: [u8]) -> Table fails BadImage {
  claim never panics
  claim terminates
  claim if succeeds { result.reads() == format.directory_count(image) + 1 }
  claim succeeds == (Image.parse(image) returns parsed and parsed.stays_inside())
  claim if succeeds { identical(result.image, Image.parse(image)) }

  var table = Table.load_packed(image)
  if table.reads() >= 2 { table.shortcut = Shortcut.new(table) }
  table
}

// Like `load`, but it unpacks nothing, so the table is hardly larger than its image.
pub fn Table.load_packed(image: [u8]) -> Table fails BadImage {
  claim never panics
  claim terminates
  claim if succeeds { result.reads() == format.directory_count(image) + 1 }
  claim succeeds == (Image.parse(image) returns parsed and parsed.stays_inside())
  claim if succeeds { identical(result.image, Image.parse(image)) }

  header = Header.decode(image)
  spec parsed = Image { header, body: image[header.size()..] }
  stages = locate_stages(header)
  var bits = concat([image[header.size()..], [u8(0); padding]]), steps = List<Step>()
  for at, directory in header.directories {
    invariant steps.size == at
    invariant every k, done in steps {
      done.next == stages[k + 1]
        and done.is_safe_from(stages[k], bits)
        and done.follows(header.directories[k])
    }

    invariant every k in 0..at {
      every index in 0..header.directories[k].size {
        parsed.block_start(k, index) + header.block_size(k + 1) <= header.stage_size(k + 1)
      }
    }

    next = stages[at + 1]
    scale = u32(1) << directory.alignment
    step = Step { entry_mask: low_bits(directory.width), scale, stride: next.width * scale, next }
    stage = stages[at]
    for index in 0..stage.size {
      invariant every done in 0..index { step.stays_inside(stage, bits, done) }
      invariant every done in 0..index {
        parsed.block_start(at, done) + header.block_size(at + 1) <= header.stage_size(at + 1)
      }

      proof reads_number(bits, parsed.body, stage.position(index), directory.width, step.entry_mask)
      entry = read_bits(bits, stage.start + index * stage.width, step.entry_mask)
      prove Int(entry) * scale == parsed.block_start(at, index)
      if Int(entry) * scale + next.block_mask >= next.size { fail :bad_entry }
    }

    steps.push(step)
  }

  Table {
    bits,
    code_limit: header.code_limit,
    first: stages[0],
    steps,
    field_readers: locate_fields(header),
    shortcut: Shortcut { width: header.fields.size },
    image: proof_only(parsed),
  }
}

fn locate_stages(header: Header) -> List<Stage> {
  proved require header.has_possible_stages()
  claim result.size == header.directories.size + 1
  claim result[header.directories.size].width == record_width(header.fields)
  claim result[0].size == header.code_limit.ceil_div(1 << result[0].shift)
  claim every stage in result { stage.end() <= header.body_bits() }
  claim every at, directory in header.directories {
    result[at].size == directory.size and result[at].width == directory.width
  }

  claim every at, stage in result { stage.is_stage_of(header, at) }

  width = record_width(header.fields)

  // The default record comes first, and the first stage is one block that covers every code.
  var stages = List<Stage>(), start = width, shift_above = format.max_code_bits
  for at, directory in header.directories {
    invariant start == width + format.directory_bits(header.directories[..at])
    invariant stages.size == at and every k, stage in stages { stage.is_stage_of(header, k) }
    invariant shift_above == if at > 0 { header.shift(at - 1) } else { format.max_code_bits }

    block_mask = low_bits(shift_above - directory.shift)
    stages.push(Stage {
      start,
      size: u32(directory.size),
      width: directory.width,
      shift: directory.shift,
      block_mask,
    })

    start += directory.size * directory.width
    shift_above = directory.shift
  }

  stages.push(Stage {
    start,
    size: u32(header.record_count),
    width,
    shift: 0,
    block_mask: low_bits(shift_above),
  })

  stages
}

fn locate_fields(header: Header) -> List<FieldReader> {
  claim are_readers_of(result, header)
  claim every field_reader in result { field_reader.offset <= record_width(header.fields) }

  var located = List<FieldReader>(), offset = 0
  for at, field in header.fields {
    invariant offset == header.fields[..at].sum(done => done.width)

    located.push(FieldReader { offset, mask: low_bits(field.width), base: field.base })
    offset += field.width
  }

  located
}

// How many array reads a call has made. A lookup only reads entries through these three functions.
spec fn reads_made() -> Int {
  read_bits.calls.size + Shortcut.read_row.calls.size + Shortcut.read_value.calls.size
}

// Returns one property of a code. Properties are numbered in the order that they were built in.
pub inline fn Table.get(self, code: Int, property: Int) -> i32 {
  require 0 <= property < @property_count()
  claim never panics
  claim result == @image.value(code, property)
  claim reads_made() <= @reads()

  if @shortcut.has(code) {
    return @shortcut.read_value(@shortcut.read_row(code) + property)
  }

  start = @find_packed(code)
  proof reader_gives_field(self, start, property)
  @field_readers[property].read(@bits, start)
}

// Finds a code's properties, which is quicker than a `get` for each. A number that isn't a code has
// the defaults.
pub inline fn Table.record(self, code: Int) -> Record {
  claim never panics

  claim identical(result.table, self)
  claim every property in 0..@property_count() {
    result.value(property) == @image.value(code, property)
  }

  // That leaves one read for `Record.get`.
  claim reads_made() <= @reads() - 1

  if @shortcut.has(code) {
    return Record { table: self, start: @shortcut.read_row(code), is_unpacked: true }
  }

  Record { table: self, start: @find_packed(code), is_unpacked: false }
}

// Follows the directories, and returns where a code's record starts in the bits.
inline fn Table.find_packed(self, code: Int) -> Int {
  claim never panics
  claim @has_record_at(result)
  claim result == @image.record_start(code)
  claim read_bits.calls.size <= @steps.size

  if code < 0 or code >= @code_limit { return 0 }

  var at = @first.start + (code >> @first.shift) * @first.width
  spec var index = code >> @first.shift
  for depth, step in @steps {
    invariant 0 <= index < @stage(depth).size and at == @stage(depth).position(index)
    invariant index == @image.index(depth, code >> @stage(depth).shift)
    invariant read_bits.calls.size == depth

    next = step.next
    digit = (code >> next.shift) & Int(next.block_mask)
    proof step_is_safe(step, @stage(depth), @bits, index, digit)
    proof entry_is_block_start(self, depth, index)
    proof code_splits(code, @stage(depth).shift, next.shift, next.block_mask)
    entry = Int(read_bits(@bits, at, step.entry_mask))
    spec index = entry * step.scale + digit

    // The digit's part doesn't have to wait for the read, so it's added first.
    at = next.start + digit * next.width + entry * step.stride
  }

  at
}

pub inline fn Record.get(self, property: Int) -> i32 {
  require 0 <= property < @table.property_count()
  claim never panics
  claim result == @value(property)
  claim reads_made() == 1

  if @is_unpacked { return @table.shortcut.read_value(@start + property) }

  @table.get_packed(@start, property)
}

// Being `simd` keeps this out of line. That leaves `Record.get` so small that several in a row test
// `is_unpacked` just once, which nearly halves their time.
simd fn Table.get_packed(self, start: Int, property: Int) -> i32 {
  proved require @has_record_at(start), 0 <= property < @property_count()
  claim never panics
  claim result == @image.field_at(start, property)

  proof reader_gives_field(self, start, property)
  @field_readers[property].read(@bits, start)
}

inline fn FieldReader.read(self, bits: [u8], record_start: Int) -> i32 {
  @base +% i32.wrap(read_bits(bits, record_start + @offset, @mask))
}

pub fn Table.property_count(self) -> Size { @field_readers.size }

// Returns how many array reads a `get` takes at most.
pub fn Table.reads(self) -> Size { @steps.size + 1 }

// Returns how many entries a block has, in each stage after the first.
pub fn Table.block_sizes(self) -> List<Int> { @steps.map(step => Int(step.next.block_mask) + 1) }

inline fn read_bits(bits: [u8], at: Int, mask: u32) -> u32 {
  u32.wrap(bits.load_le64(at >> 3) >> (at & 7)) & mask
}

fn low_bits(count: Int) -> u32 {
  require 0 <= count <= 32

  u32((1 << count) - 1)
}
