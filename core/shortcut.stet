// Unpacks the codes that nearly all text is made of, so that a lookup is two plain array reads.

part of reader

// These are Unicode's Basic Multilingual Plane.
const shortcut_codes = 0x10000

// A row's position has to fit in a u16.
const max_values = 0xFFFF

// A code's `width` properties are in `values`, from `rows[code]` on. If the codes have too many
// different records to fit, `rows` just ends sooner. The `where` spares a lookup its bounds check.
type Shortcut { width: Size, rows: List<u16> = [], values: List<i32> = [], last_row: u16 = 0 }
  where are_at_most(rows, last_row) and (rows.is_empty() or last_row + width <= values.size)

// With this loop in the `where` itself, Stet couldn't prove a program that has a Table in a const.
fn are_at_most(rows: [u16], last: u16) -> Bool { rows.all(row => row <= last) }

// Whether each code that has a row gets the values there that the image has for it.
spec fn Shortcut.agrees_with(self, image: Image) -> Bool {
  every code, row in @rows { has_record(@values, row, image, image.record_start(code)) }
}

// Whether the values from `row` on are those of the record at this position in an image.
spec fn has_record(values: [i32], row: Int, image: Image, position: Int) -> Bool {
  0 <= row <= values.size - image.header.fields.size
    and every property in 0..image.header.fields.size {
      values[row + property] == image.field_at(position, property)
    }
}

inline fn Shortcut.has(self, code: Int) -> Bool { 0 <= code < @rows.size }
inline fn Shortcut.read_row(self, code: Int) -> u16 { @rows[code] }
inline fn Shortcut.read_value(self, at: Int) -> i32 { @values[at] }

simd fn Shortcut.new(table: Table) -> Shortcut {
  claim never panics
  claim result.width == table.field_readers.size and result.agrees_with(table.image)

  width = table.field_readers.size
  if width > max_values { return Shortcut { width } }

  size = min(table.code_limit, shortcut_codes)
  cache_size = 1 + size / 16
  proof readers_give_record(table, 0)
  var unpacker = Unpacker {
    table,
    rows: List.filled(size, u16(0)),
    values: table.field_readers.map(field_reader => field_reader.read(table.bits, 0)),
    blocks: List.filled(cache_size, SeenBlock {}),
    records: List.filled(cache_size, SeenRecord {}),
  }

  var pending: List<Span> = [Span { depth: 0, start: 0, end: table.first.size }]
  while pending.pop() is some(span) {
    invariant every waiting in pending { waiting.is_inside(table) }
    invariant unpacker.is_full() or covers_rest(pending, table.image, unpacker.done)
    invariant if pending.last() is some(next) { unpacker.is_ready_for(next) }
    decreases pending.sum(waiting => waiting.work())

    if span.depth == table.steps.size {
      unpacker.unpack_records(span)
    } else if unpacker.copy_seen_blocks(span) is some((block, rest)) {
      pending.push(rest)
      pending.push(block)
    }
  }

  unpacker.values.shrink_to_fit()
  last_row = u16(unpacker.values.size - width)

  // allow(slow-guard): the rows are tested once here, in vectors, so that no lookup has to.
  Shortcut { width, rows: unpacker.rows, values: unpacker.values, last_row }
}

// The entries in start..end of one stage.
type Span { depth: u8, start: Size, end: Size }

spec fn Span.is_inside(self, table: Table) -> Bool {
  @depth <= table.steps.size and @end <= table.stage(@depth).size
}

// Fills in the rows in order, and has done `done` of them. The first row is the default record.
//
// `blocks` and `records` are caches of what's been unpacked, with one place for each hash. A block
// that loses its place is gone through again. A record is found in `records_by_hash` instead, since
// a second copy would use up room in the values.
type Unpacker {
  table: read Table,
  rows: List<u16>,
  done: Size = 0,
  values: List<i32>,
  blocks: List<SeenBlock>,
  records: List<SeenRecord>,
  records_by_hash: Map<u64, SeenRecord> = Map(),
}
  claim @done <= @rows.size <= min(@table.code_limit, shortcut_codes)
  claim @table.field_readers.size <= @values.size <= max_values
  claim every row in @rows { row + @table.field_readers.size <= @values.size }
  claim @blocks.size > 0 and every seen in @blocks { seen.code <= @done }
  claim @records.size > 0 and every seen in @records {
    @table.has_record_at(seen.position) and seen.row + @table.field_readers.size <= @values.size
  }

  // The rows that are done are right, and so is all that's in the caches.
  claim every code in 0..@done {
    has_record(@values, @rows[code], @table.image, @table.image.record_start(code))
  }

  claim has_record(@values, 0, @table.image, 0)
  claim every seen in @blocks { seen.depth == 0 or seen.is_true_of(@table.image) }
  claim every seen in @records { has_record(@values, seen.row, @table.image, seen.position) }
  claim every hash: u64 {
    if @records_by_hash.get(hash) is some(seen) {
      @table.has_record_at(seen.position)
        and has_record(@values, seen.row, @table.image, seen.position)
    }
  }

// The block at entry `start` of stage `depth`, whose rows are those from `code` on. A directory
// never points into stage 0, so that marks an empty place.
type SeenBlock { start: u32 = 0, code: u16 = 0, depth: u8 = 0 }

// The record at this position in the bits, and its row. Each place starts with the default record.
type SeenRecord { position: BitOffset = 0, row: u16 = 0 }

// Goes through some entries of a directory, and copies the rows of each block that's been seen
// before. It stops at the first new block, and returns that with the entries that are left.
inline fn Unpacker.copy_seen_blocks(edit self, span: Span) -> (Span, Span)? {
  proved require span.is_inside(@table), span.depth < @table.steps.size, @is_ready_for(span)
  claim never panics
  claim identical(@table, old @table)
  claim if result is some((block, rest)) { block.is_inside(@table) and rest.is_inside(@table) }
  claim if result is some((block, rest)) { block.work() + rest.work() < span.work() }
  claim if result is some((block, rest)) {
    not (old self).is_full()
      and @is_ready_for(block)
      and not @is_full()
      and rest.starts_at(@table.image, block.end_code(@table.image, @done))
      and rest.end_code(@table.image, block.end_code(@table.image, @done))
        == span.end_code(@table.image, old @done)
  } else {
    @has_finished(span, old self)
  }

  stage = @table.stage(span.depth)
  step = @table.steps[span.depth]
  for index in span.start..span.end {
    invariant identical(@table, old @table) and @rows.size == old @rows.size
    invariant @done >= old @done
    invariant @is_ready_for(Span { ..span, start: index })
    invariant @is_full()
      or Span { ..span, start: index }.end_code(@table.image, @done)
        == span.end_code(@table.image, old @done)

    if @done == @rows.size { break }

    proof entry_is_block_start(@table, span.depth, index)
    proof span_splits(@table.image, Span { ..span, start: index }, @done)
    prove step.stays_inside(stage, @table.bits, index)
    entry = read_bits(@table.bits, stage.start + index * stage.width, step.entry_mask)
    block = SeenBlock { start: entry * step.scale, code: u16(@done), depth: span.depth + 1 }
    place = place_for((u64(block.start) << 8) + block.depth, @blocks.size)
    seen = @blocks[place]
    if seen.start != block.start or seen.depth != block.depth {
      @blocks[place] = block
      end = Int(block.start) + step.next.block_mask + 1
      return (
        Span { depth: block.depth, start: block.start, end },
        Span { ..span, start: index + 1 },
      )
    }

    size = min(1 << stage.shift, @rows.size - @done)
    proof seen_block_repeats(@table.image, seen, block)
    spec before = @rows
    @rows.copy_items(seen.code, @done, size)
    prove every code in @done..@done + size {
      @rows[code] == before[code - @done + seen.code]
        and @table.image.record_start(code) == @table.image.record_start(code - @done + seen.code)
    }

    @done += size
  }

  none
}

// Gives a row to each of some entries of the last stage. If the values fill up, the rows end there.
inline fn Unpacker.unpack_records(edit self, span: Span) {
  proved require span.is_inside(@table), span.depth == @table.steps.size, @is_ready_for(span)
  claim never panics
  claim identical(@table, old @table) and @has_finished(span, old self)

  stage = @table.stage(span.depth)
  for index in span.start..span.end {
    invariant identical(@table, old @table) and @rows.size == old @rows.size
    invariant @blocks == old @blocks and @done == old @done + index - span.start

    if @done == @rows.size { return }

    prove @table.image.record_start(@done) == stage.position(index)
    row = @row_for(stage.start + index * stage.width, stage.width) else return @rows.truncate(@done)
    @rows[@done] = row
    @done += 1
  }
}

// Unpacks a record unless an equal one already is, and returns its row, or none if there's no room.
inline fn Unpacker.row_for(edit self, position: Int, width: RecordWidth) -> u16? {
  proved require @table.has_record_at(position), width == @table.record_width()
  claim never panics
  claim if result is some(row) { has_record(@values, row, @table.image, position) }
  claim @blocks == old @blocks
  claim identical(@table, old @table) and @done == old @done and @rows == old @rows

  bits = @table.bits
  hash = hash_bits(bits, position, width)
  place = place_for(hash, @records.size)
  cached = @records[place]
  if are_equal(bits, position, cached.position, width) {
    proof same_bits_are_same_record(@table, position, cached.position)
    return cached.row
  }

  // The default record isn't in the map.
  seen = @records_by_hash.get(hash) else SeenRecord {}
  if are_equal(bits, position, seen.position, width) {
    proof same_bits_are_same_record(@table, position, seen.position)
    @records[place] = seen
    return seen.row
  }

  if @values.size + @table.field_readers.size > max_values { return none }

  row = u16(@values.size)
  spec before = @values
  for at, field_reader in @table.field_readers {
    invariant @values.size == row + at and @values[..row] == before

    proof reader_gives_field(@table, position, at)
    @values.push(field_reader.read(bits, position))
  }

  @records[place] = SeenRecord { position, row }
  @records_by_hash[hash] = SeenRecord { position, row }
  row
}

const multiplier: u64 = 0x9E37_79B9_7F4A_7C15

inline fn place_for(key: u64, cache_size: Size) -> Int {
  proved require cache_size > 0
  claim 0 <= result < cache_size

  Int((key *% multiplier).mul_high(u64(cache_size)))
}

// One load holds this many bits, wherever they start.
const piece_bits = 56

inline fn hash_bits(bits: [u8], start: Int, width: RecordWidth) -> u64 {
  proved require 0 <= start, fits(start + width, bits)
  claim never panics

  var hash: u64 = 0, done = 0
  while width - done > piece_bits {
    hash = ((hash ^ read_piece(bits, start + done, piece_bits)) *% multiplier).rotate_left(29)
    done += piece_bits
  }

  hash ^ read_piece(bits, start + done, width - done)
}

inline fn are_equal(bits: [u8], a: Int, b: Int, width: RecordWidth) -> Bool {
  proved require 0 <= a, fits(a + width, bits), 0 <= b, fits(b + width, bits)
  claim never panics
  claim if result { same_bits(bits, a, b, width) }

  var done = 0
  while width - done > piece_bits {
    invariant 0 <= done <= width and same_bits(bits, a, b, done)

    proof pieces_compare(bits, a, b, done, piece_bits)
    if read_piece(bits, a + done, piece_bits) != read_piece(bits, b + done, piece_bits) {
      return false
    }

    done += piece_bits
  }

  proof pieces_compare(bits, a, b, done, width - done)
  read_piece(bits, a + done, width - done) == read_piece(bits, b + done, width - done)
}

inline fn read_piece(bits: [u8], at: Int, width: Int) -> u64 {
  (bits.load_le64(at >> 3) >> (at & 7)) & ((u64(1) << width) - 1)
}
