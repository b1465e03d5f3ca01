// Unpacks the codes that nearly all text is made of, so that a lookup is two plain array reads.

part of reader

// These are Unicode's Basic Multilingual Plane.
const shortcut_codes = 0x10000

// A row's position has to fit in a u16.
const max_values = 0xFFFF

// A code's `width` properties are in `values`, from `rows[code]` on. If the codes have too many
// different records to fit, `rows` just ends sooner. The `where` spares a lookup its bounds check.
type Shortcut { width: Size, rows: List<u16> = [], values: List<i32> = [], last_row: u16 = 0 }
  where rows.all(row => row <= last_row) and (rows.is_empty() or last_row + width <= values.size)

inline fn Shortcut.has(self, code: Int) -> Bool { 0 <= code < @rows.size }
inline fn Shortcut.read_row(self, code: Int) -> u16 { @rows[code] }
inline fn Shortcut.read_value(self, at: Int) -> i32 { @values[at] }

simd fn Shortcut.new(table: Table) -> Shortcut {
  claim never panics
  claim result.width == table.columns.size

  width = table.columns.size
  if width > max_values { return Shortcut { width } }

  size = min(table.code_limit, shortcut_codes)
  cache_size = 1 + size / 16
  var unpacker = Unpacker {
    table,
    rows: List.filled(size, u16(0)),
    values: table.columns.map(column => column.read(table.bits, 0)),
    blocks: List.filled(cache_size, SeenBlock {}),
    records: List.filled(cache_size, SeenRecord {}),
  }

  var pending: List<Span> = [Span { depth: 0, start: 0, end: table.first.size }]
  while pending.pop() is some(span) {
    invariant every waiting in pending { waiting.is_inside(table) }

    if span.depth == table.steps.size {
      unpacker.unpack_records(span)
    } else if unpacker.copy_seen_blocks(span) is some((block, rest)) {
      pending.push(rest)
      pending.push(block)
    }
  }

  last_row = u16(unpacker.values.size - width)

  // allow(slow-guard): the rows are tested once here, in vectors, so that no lookup has to.
  Shortcut { width, rows: unpacker.rows, values: unpacker.values, last_row }
}

// The entries in start..end of one stage.
type Span { depth: u8, start: Size, end: Size }

spec fn Span.is_inside(self, table: Table) -> Bool {
  @depth <= table.steps.size and @end <= table.stage(@depth).size
}

// Fills in the rows in order, and has done `done` of them. The first row is the default record.
//
// `blocks` and `records` are caches of what's been unpacked. Each has one place for a hash, so a
// collision only means that something is unpacked twice.
type Unpacker {
  table: read Table,
  rows: List<u16>,
  done: Size = 0,
  values: List<i32>,
  blocks: List<SeenBlock>,
  records: List<SeenRecord>,
}
  claim @done <= @rows.size <= shortcut_codes
  claim @table.columns.size <= @values.size <= max_values
  claim every row in @rows { row + @table.columns.size <= @values.size }
  claim @blocks.size > 0 and every seen in @blocks { seen.code <= @done }
  claim @records.size > 0 and every seen in @records {
    @table.has_record_at(seen.position) and seen.row + @table.columns.size <= @values.size
  }

// The block at entry `start` of stage `depth`, whose rows are those from `code` on. A directory
// never points into stage 0, so that marks an empty place.
type SeenBlock { start: u32 = 0, code: u16 = 0, depth: u8 = 0 }

// The record at this position in the bits, and its row. Each place starts with the default record.
type SeenRecord { position: BitOffset = 0, row: u16 = 0 }

// Goes through some entries of a directory, and copies the rows of each block that's been seen
// before. It stops at the first new block, and returns that with the entries that are left.
inline fn Unpacker.copy_seen_blocks(edit self, span: Span) -> (Span, Span)? {
  proved require span.is_inside(@table), span.depth < @table.steps.size
  claim never panics
  claim identical(@table, old @table)
  claim if result is some((block, rest)) { block.is_inside(@table) and rest.is_inside(@table) }

  stage = @table.stage(span.depth)
  step = @table.steps[span.depth]
  for index in span.start..span.end {
    if @done == @rows.size { break }

    prove step.stays_inside(stage, @table.bits, index)
    entry = read_bits(@table.bits, stage.start + index * stage.width, step.entry_mask)
    block = SeenBlock { start: entry * step.scale, code: u16(@done), depth: span.depth + 1 }
    place = place_for((u64(block.start) << 8) + block.depth, @blocks.size)
    seen = @blocks[place]
    if seen.start != block.start or seen.depth != block.depth {
      @blocks[place] = block
      end = Int(block.start) + step.next.block_mask + 1
      return (
        Span { depth: block.depth, start: block.start, end },
        Span { ..span, start: index + 1 },
      )
    }

    size = min(1 << stage.shift, @rows.size - @done)
    @rows.copy_items(seen.code, @done, size)
    @done += size
  }

  none
}

// Gives a row to each of some entries of the last stage. If the values fill up, the rows end there.
inline fn Unpacker.unpack_records(edit self, span: Span) {
  proved require span.is_inside(@table), span.depth == @table.steps.size
  claim never panics
  claim identical(@table, old @table)

  stage = @table.stage(span.depth)
  for index in span.start..span.end {
    if @done == @rows.size { return }

    row = @row_for(stage.start + index * stage.width, stage.width) else return @rows.truncate(@done)
    @rows[@done] = row
    @done += 1
  }
}

// Unpacks a record unless an equal one already is, and returns its row, or none if there's no room.
inline fn Unpacker.row_for(edit self, position: Int, width: RecordWidth) -> u16? {
  proved require @table.has_record_at(position), width == @table.record_width()
  claim never panics
  claim if result is some(row) { row + @table.columns.size <= @values.size }
  claim identical(@table, old @table) and @done == old @done and @rows == old @rows

  bits = @table.bits
  place = place_for(hash_bits(bits, position, width), @records.size)
  seen = @records[place]
  if are_equal(bits, position, seen.position, width) { return seen.row }
  if @values.size + @table.columns.size > max_values { return none }

  row = u16(@values.size)
  for column in @table.columns { @values.push(column.read(bits, position)) }
  @records[place] = SeenRecord { position, row }
  row
}

const multiplier: u64 = 0x9E37_79B9_7F4A_7C15

inline fn place_for(key: u64, cache_size: Size) -> Int {
  proved require cache_size > 0
  claim 0 <= result < cache_size

  Int((key *% multiplier).mul_high(u64(cache_size)))
}

// One load holds this many bits, wherever they start.
const piece_bits = 56

inline fn hash_bits(bits: [u8], start: Int, width: RecordWidth) -> u64 {
  proved require 0 <= start, fits(start + width, bits)
  claim never panics

  var hash: u64 = 0, done = 0
  while width - done > piece_bits {
    hash = ((hash ^ read_piece(bits, start + done, piece_bits)) *% multiplier).rotate_left(29)
    done += piece_bits
  }

  hash ^ read_piece(bits, start + done, width - done)
}

inline fn are_equal(bits: [u8], a: Int, b: Int, width: RecordWidth) -> Bool {
  proved require 0 <= a, fits(a + width, bits), 0 <= b, fits(b + width, bits)
  claim never panics

  var done = 0
  while width - done > piece_bits {
    if read_piece(bits, a + done, piece_bits) != read_piece(bits, b + done, piece_bits) {
      return false
    }

    done += piece_bits
  }

  read_piece(bits, a + done, width - done) == read_piece(bits, b + done, width - done)
}

inline fn read_piece(bits: [u8], at: Int, width: Int) -> u64 {
  (bits.load_le64(at >> 3) >> (at & 7)) & ((u64(1) << width) - 1)
}
